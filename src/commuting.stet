// Works out which elements are shown to commute, by checking rule 7.
import ./deduction { Knowledge }
import ./group { Element, max_size }

// A relation on the elements, which holds x and y if `pairs[x][y]` is true.
pub type Pairs = [[Bool; max_size]; max_size]

pub fn shown_pairs(known: Knowledge) -> Pairs {
  var shown: Pairs = [[false; max_size]; max_size]
  while add_pairs(known, edit shown) {}

  shown
}

// Tries each pair once, and returns whether any was added.
fn add_pairs(known: Knowledge, edit shown: Pairs) -> Bool {
  var has_added = false
  for x in 0..known.size {
    for y in 0..known.size {
      if not shown[x][y] and follows_in_one_step(known, shown, x, y) {
        shown[x][y] = true
        has_added = true
      }
    }
  }

  has_added
}

fn follows_in_one_step(known: Knowledge, shown: Pairs, x: Element, y: Element) -> Bool {
  if x == y or shown[y][x] { return true }
  if known.times(x, y) is some(value) and known.times(y, x) == value { return true }
  any u in 0..known.size {
    shown[x][u] and any v in 0..known.size { shown[x][v] and known.times(u, v) == y }
  }
}
