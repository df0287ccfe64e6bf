// Why the products in a counterexample about the whole group are enough.
part of counterexample

spec fn has_both_ways(mixed: [(Product, Product)], world: Group, x: Element, y: Element) -> Bool {
  x >= y or mixed.has((world.product(x, y), world.product(y, x)))
}

proof fn commuting_generators_are_enough(
  world: Group,
  generated: Generation,
  mixed: [(Product, Product)],
) {
  require is_abelian(world), generated.reaches_all(world.size), world.agrees_with(generated.steps)
  require every x in generated.generators { world.has(x) }
  require every pair in mixed { world.confirms(pair.0) and world.confirms(pair.1) }
  require every x in generated.generators, y in generated.generators {
    has_both_ways(mixed, world, x, y)
  }

  claim world.agrees_with(all_products(generated, mixed))
  claim rules.follows(world.size, all_products(generated, mixed), :abelian)

  cited = all_products(generated, mixed)
  prove every i, pair in mixed {
    cited[generated.steps.size + i] == pair.0
      and cited[generated.steps.size + mixed.size + i] == pair.1
  }

  prove every known: Knowledge, shown: Pairs {
    if known.size == world.size
        and rules.has_products(known, cited)
        and rules.obeys_commuting(known, shown) {
      every x in 0..known.size, y in 0..known.size { shown[x][y] }
    }
  } by {
    prove every pair in mixed {
      rules.has_product(known, pair.0) and rules.has_product(known, pair.1)
    }

    prove every x in generated.generators, y in generated.generators {
      if x < y { shown[x][y] }
    }

    commuting_spreads(known, shown, generated)
  }
}

proof fn commuting_spreads(known: Knowledge, shown: Pairs, generated: Generation) {
  require rules.obeys_commuting(known, shown), rules.has_products(known, generated.steps)
  require every step in generated.steps { step.value < known.size }
  require generated.reaches_all(known.size), every x in generated.generators { x < known.size }
  require every x in generated.generators, y in generated.generators { shown[x][y] }
  claim every x in 0..known.size, y in 0..known.size { shown[x][y] }

  // What commutes with a generator includes all the generators, and so all the elements.
  prove every x in generated.generators {
    generation.has_all_generated(shown[x], generated.generators, generated.steps)
  }

  // So the same goes for what commutes with any element.
  prove every x in 0..known.size {
    generation.has_all_generated(shown[x], generated.generators, generated.steps)
  }
}

proof fn cycle_has_steps(powers: Powers, world: Group, order: Int) {
  require is_cycle(powers, world, order)
  claim has_steps(world, powers)
}

// Any group that has the products in the cycles has at least that many elements of their order.
proof fn cycles_are_counted(cycles: [Powers], hidden: Group, world: Group, order: Order) {
  require are_cycles(cycles, hidden, order), world.identity == hidden.identity
  require every powers in cycles { has_steps(world, powers) }
  claim cycles.size <= count_of_order(world, order)

  prove every powers in cycles { world.has(powers[0]) and has_order(world, powers[0], order) } by {
    cycle_gives_the_order(powers, hidden, world, order)
  }

  pigeonhole(cycles, powers => powers[0], theorems.of_order(world, order, world.size))
}

proof fn cycle_gives_the_order(powers: Powers, hidden: Group, world: Group, order: Order) {
  require is_cycle(powers, hidden, order),
    world.identity == hidden.identity,
    has_steps(world, powers)
  claim world.has(powers[0]) and has_order(world, powers[0], order)

  // The products that are shown fix each power, whichever group they're in.
  prove every n in 1..order + 1 { power(world, powers[0], n) == power(hidden, powers[0], n) }
}
