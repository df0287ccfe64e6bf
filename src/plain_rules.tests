// The rules of rules.txt, applied as they're worded. It shares no logic with the checker, and
// other tests compare the two.
import ./group { Product }
import ./known_groups
import ./statement { Statement }

// The products that are known, by their factors.
pub data Facts { size: Int, products: Map<(Int, Int), Int> }

// Applies rules 1 to 3 until nothing more follows.
pub fn Facts.new(size: Int, cited: [Product]) -> Facts {
  var facts = Map<(Int, Int), Int>()
  for product in cited { facts[(product.left, product.right)] = product.value }

  loop {
    before = copy facts
    for e in 0..size {
      if not is_shown_identity(size, before, e) { continue }
      for x in 0..size {
        facts[(e, x)] = x
        facts[(x, e)] = x
      }

      for (x, y), value in before {
        if value == e { facts[(y, x)] = e }
      }
    }

    for (x, y), p in before {
      for z in 0..size {
        q = before.get((y, z)) else continue
        if before.get((p, z)) is some(value) { facts[(x, q)] = value }
        if before.get((x, q)) is some(value) { facts[(p, z)] = value }
      }
    }

    if facts.size == before.size { return Facts { size, products: facts } }
  }
}

fn is_shown_identity(size: Int, products: Map<(Int, Int), Int>, e: Int) -> Bool {
  any y in 0..size { products.get((e, y)) == y or products.get((y, e)) == y }
}

// Rules 4 to 9.
pub fn Facts.proves(self, claimed: Statement) -> Bool {
  match claimed {
    :identity(x) => is_shown_identity(@size, @products, x)
    :order(x, n) => any e in 0..@size {
      is_shown_identity(@size, @products, e) and @proves_order(e, x, n)
    }
    :subgroup(members) => every x in members, y in members {
      any z in members { @products.get((x, y)) == Int(z) }
    }
    :abelian => @first_pair_not_shown() is none
    :nonabelian => @products.any(((x, y), xy) => @products.get((y, x)) is some(yx) and xy != yx)
    :group(named) => @groups_left().all(name => name == named.name())
  }
}

fn Facts.proves_order(self, e: Int, x: Int, n: Int) -> Bool {
  var powers = Map.of_pairs([(1, x)])
  for _ in 0..n {
    before = copy powers
    for i, left in before {
      for j, right in before {
        if i + j <= n and @products.get((left, right)) is some(value) { powers[i + j] = value }
      }
    }
  }

  powers.get(n) == e and every d in 1..n { n % d != 0 or (powers.has(d) and powers.get(d) != e) }
}

// The first pair that rule 7 doesn't show to commute.
pub fn Facts.first_pair_not_shown(self) -> (Int, Int)? {
  var shown = Set.of(List.filled_by(@size, x => (x, x)))
  for (x, y), value in @products {
    if @products.get((y, x)) == value { shown.add((x, y)) }
  }

  loop {
    before = copy shown
    for (u, v), y in @products {
      for x in 0..@size {
        if before.has((x, u)) and before.has((x, v)) { shown.extend([(x, y), (y, x)]) }
      }
    }

    if shown.size == before.size { break }
  }

  pairs = List.filled_by(@size * @size, at => (at / @size, at % @size))
  pairs.first_where(pair => not shown.has(pair))
}

// The names of the listed groups that rule 9 doesn't rule out.
pub fn Facts.groups_left(self) -> List<Text> {
  var proved = Map<Int, Int>()
  for x in 0..@size {
    for n in 1..=@size {
      if @proves(:order(x, n)) { proved.increment(n) }
    }
  }

  var left = List<Text>()
  for listed in known_groups.of_size(@size) {
    if proved.any((n, count) => count > listed.orders.count(order => order == n)) { continue }
    if not @proves(if listed.is_abelian { :nonabelian } else { :abelian }) {
      left.push(listed.name)
    }
  }

  left
}
