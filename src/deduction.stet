// Works out the products that follow from cited ones, by checking rules 1 to 3. It never sees the
// hidden group, so its claims are about every group that the cited products could have come from.
import ./group { Element, Group, GroupSize, Product, max_size }

// A multiplication table that's partly filled in.
pub type Knowledge {
  pub readonly size: GroupSize,
  pub readonly identity: Element? = none,
  cells: [[Element?; max_size]; max_size] = [[none; max_size]; max_size],
}

pub fn Knowledge.times(self, left: Element, right: Element) -> Element? { @cells[left][right] }

pub spec fn Knowledge.is_true_of(self, world: Group) -> Bool {
  world.size == @size
    and (@identity is none or @identity == world.identity)
    and every x in 0..@size, y in 0..@size {
      @times(x, y) is none or @times(x, y) == world.times(x, y)
    }
}

pub fn deduce(size: GroupSize, cited: [Product]) -> Knowledge {
  claim every world: Group {
    if world.size == size and world.agrees_with(cited) { result.is_true_of(world) }
  }

  var known = Knowledge { size }
  for product in cited { known.learn(product) }

  // Each pass fills an empty cell, so this ends.
  while known.next_product() is some(product) { known.learn(product) }

  known
}

fn Knowledge.learn(edit self, product: Product) {
  claim every world: Group {
    if (old self).is_true_of(world) and world.confirms(product) { @is_true_of(world) }
  }

  @cells[product.left][product.right] = product.value
  if product.value == product.right { @identity = product.left }
  if product.value == product.left { @identity = product.right }
}

// Finds a product that isn't known yet, and follows in one step from those that are.
fn Knowledge.next_product(self) -> Product? {
  claim every world: Group {
    if @is_true_of(world) and result is some(product) { world.confirms(product) }
  }

  for left in 0..@size {
    for right in 0..@size {
      if @times(left, right) is not none { continue }
      deduced =
        @by_identity(left, right) else @by_inverses(left, right) else @by_associativity(left, right)
      if deduced is some(value) { return Product { left, right, value } }
    }
  }

  none
}

fn Knowledge.by_identity(self, left: Element, right: Element) -> Element? {
  if @identity == left { right } else if @identity == right { left } else { none }
}

fn Knowledge.by_inverses(self, left: Element, right: Element) -> Element? {
  proved require left < @size and right < @size
  claim every world: Group {
    if @is_true_of(world) and result is some(value) { value == world.times(left, right) }
  }

  if @times(right, left) == @identity { @identity } else { none }
}

// Writes either factor as a known product u * v, and moves the brackets.
fn Knowledge.by_associativity(self, left: Element, right: Element) -> Element? {
  proved require left < @size and right < @size
  claim every world: Group {
    if @is_true_of(world) and result is some(value) { value == world.times(left, right) }
  }

  for u in 0..@size {
    for v in 0..@size {
      // (u * v) * right = u * (v * right)
      if @times(u, v) == left and @times(v, right) is some(w) and @times(u, w) is some(value) {
        return value
      }

      // left * (u * v) = (left * u) * v
      if @times(u, v) == right and @times(left, u) is some(w) and @times(w, v) is some(value) {
        return value
      }
    }
  }

  none
}
