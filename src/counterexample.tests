import ./collection
import ./plain_rules { Facts }
import ./samples { sixes, subgroup }

fn equation(left: Element, right: Element, value: Element) -> Product {
  Product { left, right, value }
}

test "a true statement has no counterexample" {
  expect find(sixes(), :identity(0)) is none
  expect find(sixes(), :order(0, 1)) is none
  expect find(sixes(), :order(4, 3)) is none
  expect find(sixes(), subgroup([0])) is none
  expect find(sixes(), subgroup([4, 0, 2])) is none
}

test "a false identity is refuted by its square" {
  expect find(sixes(), :identity(3)) == :not_identity(equation(3, 3, 0))
}

test "an order that's too small is refuted by that power" {
  expect find(sixes(), :order(1, 1)) == :wrong_order([1], equation(1, 1, 2))
  expect find(sixes(), :order(1, 3)) == :wrong_order([1, 2, 3], equation(3, 3, 0))
}

test "an order that's too large is refuted by an earlier return to the identity" {
  order = each(4, 6, Int.max_value())
  expect find(sixes(), :order(2, order)) == :wrong_order([2, 4, 0], equation(0, 0, 0))
  expect find(sixes(), :order(0, order)) == :wrong_order([0], equation(0, 0, 0))
}

test "a set that isn't a subgroup is refuted by a product outside it" {
  expect find(sixes(), subgroup([0, 2, 3, 4])) == :not_closed(equation(2, 3, 5))
  expect find(sixes(), subgroup([2, 4])) == :not_closed(equation(2, 4, 0))
}

test "a false nonabelian is shown few products, which meet rule 7" {
  for seed in 0..500 {
    world = collection.draw(u64(seed)).group
    if find(world, :abelian) is not none { continue }
    some(:all_commuting(generated, mixed)) = find(world, :nonabelian) else panic("not refuted")
    shown = generated.steps + mixed.map(pair => pair.0) + mixed.map(pair => pair.1)
    expect shown.size <= 2 * world.size
    expect Facts(world.size, shown).proves(:abelian)
  }
}
