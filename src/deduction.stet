// Works out the products that follow from cited ones, by checking rules 1 to 3. It never sees the
// hidden group, so its claims are about every group that the cited products could have come from.
part proofs/deduction

import ./group { Element, Group, GroupSize, Product, max_size }
import ./rules
import ./theorems

// A multiplication table that's partly filled in.
pub type Knowledge {
  pub readonly size: GroupSize,
  pub readonly identity: Element? = none,
  cells: [[Element?; max_size]; max_size] = [[none; max_size]; max_size],
}

pub fn Knowledge.times(self, left: Element, right: Element) -> Element? { @cells[left][right] }

pub spec fn Knowledge.is_true_of(self, world: Group) -> Bool {
  world.size == @size
    and (@identity is none or @identity == world.identity)
    and every x in 0..@size, y in 0..@size {
      @times(x, y) is none or @times(x, y) == world.times(x, y)
    }
}

// Whether the other knowledge has all that this has.
pub spec fn Knowledge.is_part_of(self, other: Knowledge) -> Bool {
  other.size == @size
    and (@identity is none or @identity == other.identity)
    and every x in 0..max_size, y in 0..max_size {
      @times(x, y) is none or @times(x, y) == other.times(x, y)
    }
}

pub fn deduce(size: GroupSize, cited: [Product]) -> Knowledge {
  claim terminates
  claim never panics
  claim result.size == size
  claim every world: Group {
    if world.size == size and world.agrees_with(cited) { result.is_true_of(world) }
  }

  // It finds all that the rules lead to.
  claim every world: Group {
    if world.size == size and world.agrees_with(cited) { rules.is_complete(result, cited) }
  } by {
    stuck_knowledge_obeys_the_rules(result, world)
  }

  // And it finds nothing more, even if that would be true.
  claim every other: Knowledge {
    if other.size == size and rules.is_complete(other, cited) { result.is_part_of(other) }
  }

  var known = Knowledge { size }
  for at, product in cited {
    invariant known.is_on_track(cited, at)

    known.learn(product)
  }

  // A shutdown deduces for every student at once, so each search carries on from the last one's
  // cell, and starts again only when it reaches the end of the table.
  var row: Element = 0, column: Element = 0
  while (known.next_product(row, column) else known.next_product(0, 0)) is some(product) {
    decreases known.empty_cells()
    invariant known.is_on_track(cited, cited.size)

    known.learn(product)
    row = product.left
    column = product.right
  }

  known
}

fn Knowledge.learn(edit self, product: Product) {
  claim every world: Group {
    if (old self).is_true_of(world) and world.confirms(product) { @is_true_of(world) }
  }

  claim every other: Knowledge {
    if (old self).is_part_of(other)
        and rules.obeys_cancellation(other)
        and rules.has_product(other, product) {
      @is_part_of(other)
    }
  }

  claim if (old self).times(product.left, product.right) is none {
    @empty_cells() < old @empty_cells()
  }

  @cells[product.left][product.right] = product.value
  if product.value == product.right { @identity = product.left }
  if product.value == product.left { @identity = product.right }
}

// Finds a product that isn't known yet, and follows in one step from those that are. It looks only
// from the given cell on.
fn Knowledge.next_product(self, row: Element, column: Element) -> Product? {
  claim every world: Group {
    if @is_true_of(world) and result is some(product) { world.confirms(product) }
  }

  claim every other: Knowledge {
    if @is_part_of(other) and rules.obeys_product_rules(other) and result is some(product) {
      rules.has_product(other, product)
    }
  }

  claim if result is some(product) { @times(product.left, product.right) is none }
  claim if result is none and row == 0 and column == 0 { @is_stuck() }

  for left in row..@size {
    for right in 0..@size {
      if (left == row and right < column) or @times(left, right) is not none { continue }
      deduced =
        @by_identity(left, right) else @by_inverses(left, right) else @by_associativity(left, right)
      if deduced is some(value) { return Product { left, right, value } }
    }
  }

  none
}

fn Knowledge.by_identity(self, left: Element, right: Element) -> Element? {
  if @identity == left { right } else if @identity == right { left } else { none }
}

fn Knowledge.by_inverses(self, left: Element, right: Element) -> Element? {
  proved require left < @size and right < @size
  claim every world: Group {
    if @is_true_of(world) and result is some(value) { value == world.times(left, right) }
  }

  if @times(right, left) == @identity { @identity } else { none }
}

// Writes either factor as a known product u * v, and moves the brackets.
fn Knowledge.by_associativity(self, left: Element, right: Element) -> Element? {
  proved require left < @size and right < @size
  claim every world: Group {
    if @is_true_of(world) and result is some(value) { value == world.times(left, right) }
  }

  claim every other: Knowledge {
    if @is_part_of(other) and rules.obeys_associativity(other) and result is some(value) {
      other.times(left, right) == value
    }
  }

  claim if result is none { not @can_move_brackets(left, right) }

  // (u * v) * right = u * (v * right)
  for v in 0..@size {
    w = @times(v, right) else continue
    for u in 0..@size {
      if @times(u, v) == left and @times(u, w) is some(value) { return value }
    }
  }

  prove every u in 0..@size, v in 0..@size {
    if @times(u, v) == left and @times(v, right) is some(w) { @times(u, w) is none }
  }

  // left * (u * v) = (left * u) * v
  for u in 0..@size {
    w = @times(left, u) else continue
    for v in 0..@size {
      if @times(u, v) == right and @times(w, v) is some(value) { return value }
    }
  }

  none
}
