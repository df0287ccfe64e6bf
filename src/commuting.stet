// Works out which elements are shown to commute, by checking rule 7.
import ./deduction { Knowledge }
import ./group { Element, max_size }

// A relation on the elements, which holds x and y if `pairs[x][y]` is true.
pub type Pairs = [[Bool; max_size]; max_size]

pub fn shown_pairs(known: Knowledge) -> Pairs {
  var shown = direct_pairs(known)
  while add_pairs(known, edit shown) {}

  shown
}

// Each element with itself, and those whose products are known to be equal.
fn direct_pairs(known: Knowledge) -> Pairs {
  var shown: Pairs = [[false; max_size]; max_size]
  for x in 0..known.size {
    for y in 0..known.size {
      shown[x][y] = x == y or (known.times(x, y) is some(value) and known.times(y, x) == value)
    }
  }

  shown
}

// Tries each x with each known product once, and returns whether that added a pair.
fn add_pairs(known: Knowledge, edit shown: Pairs) -> Bool {
  var has_added = false
  for x in 0..known.size {
    for u in 0..known.size {
      if not shown[x][u] { continue }
      for v in 0..known.size {
        if shown[x][v] and known.times(u, v) is some(y) and not shown[x][y] {
          add_pair(edit shown, x, y)
          has_added = true
        }
      }
    }
  }

  has_added
}

fn add_pair(edit shown: Pairs, x: Element, y: Element) {
  shown[x][y] = true
  shown[y][x] = true
}
