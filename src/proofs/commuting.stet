// Why rule 7 is sound.
part of commuting

spec fn missing_pairs(shown: Pairs) -> Int {
  claim result >= 0

  shown.sum(row => row.count(is_shown => not is_shown))
}

proof fn step_is_sound(known: Knowledge, shown: Pairs, x: Element, u: Element, v: Element) {
  require x < known.size, u < known.size, v < known.size, shown[x][u], shown[x][v]
  claim every world: Group {
    if known.is_true_of(world) and are_true(known, shown) {
      world.times(x, world.times(u, v)) == world.times(world.times(u, v), x)
    }
  } by {
    theorems.commutes_with_product(world, x, u, v)
  }
}

pub proof fn rule_seven_is_sound(known: Knowledge, world: Group) {
  require known.is_true_of(world)
  claim if rules.proves_abelian(known) { is_abelian(world) }

  shown = shown_pairs(known)
  prove if rules.proves_abelian(known) {
    every x in 0..known.size, y in 0..known.size { shown[x][y] }
  }
}
