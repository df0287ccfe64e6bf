// Why `deduce` stops only when rules 1 to 3 have nothing to add.
part of deduction

// True products never overwrite each other, so none of those that were learned has been lost.
spec fn Knowledge.is_on_track(self, cited: [Product], learned: Int) -> Bool {
  every world: Group {
    if world.size == @size and world.agrees_with(cited) {
      @is_true_of(world)
        and @has_spotted_identity()
        and rules.has_products(self, cited.first_items(learned))
    }
  }
}

spec fn Knowledge.has_spotted_identity(self) -> Bool {
  every x in 0..@size, y in 0..@size {
    if @times(x, y) == y or @times(y, x) == y { @identity is not none }
  }
}

spec fn Knowledge.empty_cells(self) -> Int {
  claim result >= 0

  @cells.sum(row => row.count(cell => cell is none))
}

spec fn Knowledge.is_stuck(self) -> Bool {
  every left in 0..@size, right in 0..@size {
    @times(left, right) is not none or not @is_one_step_away(left, right)
  }
}

spec fn Knowledge.is_one_step_away(self, left: Element, right: Element) -> Bool {
  @identity == left
    or @identity == right
    or (@identity is not none and @times(right, left) == @identity)
    or @can_move_brackets(left, right)
}

spec fn Knowledge.can_move_brackets(self, left: Element, right: Element) -> Bool {
  any u in 0..@size, v in 0..@size {
    (@times(u, v) == left and @times(v, right) is some(w) and @times(u, w) is not none)
      or (@times(u, v) == right and @times(left, u) is some(w) and @times(w, v) is not none)
  }
}

// Being stuck shows that each product that a rule gives is known. Its value is then the rule's,
// since both are true.
proof fn stuck_knowledge_obeys_the_rules(known: Knowledge, world: Group) {
  require known.is_true_of(world), known.has_spotted_identity(), known.is_stuck()
  claim rules.obeys_cancellation(known)
  claim rules.obeys_inverses(known)
  claim rules.obeys_associativity(known)

  // Rule 1.
  prove every x in 0..known.size, y in 0..known.size {
    if known.times(x, y) == y or known.times(y, x) == y { known.identity == x }
  } by {
    theorems.cancellation(world, x, y)
  }

  // Rule 3.
  prove every x in 0..known.size, y in 0..known.size, z in 0..known.size {
    if known.times(x, y) is some(xy) and known.times(y, z) is some(yz) {
      known.times(xy, z) == known.times(x, yz)
    }
  } by {
    brackets_move(known, world, x, y, z)
  }
}

proof fn brackets_move(known: Knowledge, world: Group, x: Element, y: Element, z: Element) {
  require known.is_true_of(world), known.is_stuck(), world.has(x), world.has(y), world.has(z)
  claim if known.times(x, y) is some(xy) and known.times(y, z) is some(yz) {
    known.times(xy, z) == known.times(x, yz)
  }

  xy = known.times(x, y) else return
  yz = known.times(y, z) else return

  // The two sides are equal in the group.
  prove xy == world.times(x, y) and yz == world.times(y, z) and world.has(xy) and world.has(yz)
  theorems.associativity(world, x, y, z)

  // If only one of them were known, the other would be one step away.
  prove if known.times(x, yz) is not none { known.can_move_brackets(xy, z) }

  // And the same the other way round.
  prove if known.times(xy, z) is not none { known.can_move_brackets(x, yz) }
}

pub spec fn whole_table(world: Group) -> Knowledge {
  opaque

  claim result.size == world.size and result.identity == world.identity
  claim every x in 0..world.size, y in 0..world.size { result.times(x, y) == world.times(x, y) }

  var cells: [[Element?; max_size]; max_size] = [[none; max_size]; max_size]
  for x in 0..world.size {
    invariant every u in 0..x, v in 0..world.size { cells[u][v] == world.times(u, v) }

    for y in 0..world.size {
      invariant every u in 0..x, v in 0..world.size { cells[u][v] == world.times(u, v) }
      invariant every v in 0..y { cells[x][v] == world.times(x, v) }

      cells[x][y] = world.times(x, y)
    }
  }

  Knowledge { size: world.size, identity: world.identity, cells }
}

pub proof fn whole_table_is_complete(world: Group, cited: [Product]) {
  require world.agrees_with(cited)
  claim whole_table(world).is_true_of(world) and rules.is_complete(whole_table(world), cited)

  stuck_knowledge_obeys_the_rules(whole_table(world), world)
}
