// Works out which elements are shown to commute, by checking rule 7.
part proofs/commuting

import ./deduction { Knowledge }
import ./group { Element, Group, max_size }
import ./rules
import ./statement { is_abelian }
import ./theorems

// A relation on the elements, which holds x and y if `pairs[x][y]` is true.
pub type Pairs = [[Bool; max_size]; max_size]

// Whether every relation that obeys the rule has these pairs.
pub spec fn are_derived(known: Knowledge, shown: Pairs) -> Bool {
  every other: Pairs {
    every x in 0..known.size, y in 0..known.size {
      if rules.obeys_commuting(known, other) and shown[x][y] { other[x][y] }
    }
  }
}

// Whether these pairs commute in every group that the knowledge could have come from.
pub spec fn are_true(known: Knowledge, shown: Pairs) -> Bool {
  every world: Group {
    every x in 0..known.size, y in 0..known.size {
      if known.is_true_of(world) and shown[x][y] { world.times(x, y) == world.times(y, x) }
    }
  }
}

pub fn shown_pairs(known: Knowledge) -> Pairs {
  claim terminates
  claim never panics

  // It finds all the pairs that the rule leads to, and no others.
  claim rules.obeys_commuting(known, result)
  claim are_derived(known, result)
  claim are_true(known, result)

  // As in `deduce`, each search carries on from the last one's row.
  var shown = direct_pairs(known), row: Element = 0
  while (next_pair(known, shown, row) else next_pair(known, shown, 0)) is some((x, y)) {
    decreases missing_pairs(shown)
    invariant are_derived(known, shown)
    invariant are_true(known, shown)
    invariant every u in 0..known.size, v in 0..known.size {
      if is_direct(known, u, v) or shown[v][u] { shown[u][v] }
    }

    add_pair(edit shown, x, y)
    row = x
  }

  shown
}

// Each element with itself, and those whose products are known to be equal.
fn direct_pairs(known: Knowledge) -> Pairs {
  claim every x in 0..known.size, y in 0..known.size { result[x][y] == is_direct(known, x, y) }

  var shown: Pairs = [[false; max_size]; max_size]
  for x in 0..known.size {
    for y in 0..known.size { shown[x][y] = is_direct(known, x, y) }
  }

  shown
}

fn is_direct(known: Knowledge, x: Element, y: Element) -> Bool {
  x == y or (known.times(x, y) is some(value) and known.times(y, x) == value)
}

// Finds a new pair x and u*v, where x is shown to commute with both u and v. It looks only from the
// given row on.
fn next_pair(known: Knowledge, shown: Pairs, row: Element) -> (Element, Element)? {
  claim if result is some((x, y)) {
    x < known.size and not shown[x][y] and any u in 0..known.size, v in 0..known.size {
      known.times(u, v) == y and shown[x][u] and shown[x][v]
    }
  }

  claim every world: Group {
    if known.is_true_of(world) and are_true(known, shown) and result is some((x, y)) {
      world.times(x, y) == world.times(y, x)
    }
  }

  claim if result is none {
    every x in row..known.size, u in 0..known.size, v in 0..known.size {
      if shown[x][u] and shown[x][v] and known.times(u, v) is some(y) { shown[x][y] }
    }
  }

  for x in row..known.size {
    for u in 0..known.size {
      if not shown[x][u] { continue }
      for v in 0..known.size {
        if shown[x][v] and known.times(u, v) is some(y) and not shown[x][y] {
          proof step_is_sound(known, shown, x, u, v)
          return (x, y)
        }
      }
    }
  }

  none
}

fn add_pair(edit shown: Pairs, x: Element, y: Element) {
  claim if not (old shown)[x][y] { missing_pairs(shown) < missing_pairs(old shown) }

  shown[x][y] = true
  shown[y][x] = true
}
