import random
import ./fixtures { after, best_if_even, kitchen_with, lying, medium, part_cooked }

test "a steak needs the heat of its wish first, and then any that would get it done in time" {
  needed = [
    (medium, 0),
    (medium, 30),
    (medium, 40),
    (medium, 50),
    (Order { ..medium, wish: :seared }, 30),
    (Order { ..medium, wish: :smoked }, 30),
  ].map(((order, now)) => Heat.all.filter(heat => needs_heat(order, lying(:d), now, heat)))
  expect needed == [[], [:hot, :warm], [:hot], [], [:hot], []]
}

test "a steak needs more heat from the first second that it would be late without it" {
  expect not needs_heat(medium, lying(:b), 35, :hot) and needs_heat(medium, lying(:b), 36, :hot)
}

// The most that a steak could earn if it were even, by a move to this heat at once and maybe one
// more.
fn best_if_even_by_way_of(order: Order, steak: Steak, heat: Heat, left: Int) -> Int {
  var best = best_if_even(order, steak, heat, 3, left)
  for stay in 3..=left {
    for next in Heat.all {
      best = max(best, best_if_even(order, steak.cooked(heat, stay), next, 3, left - stay))
    }
  }

  best
}

test "a steak needs a heat only if it gains by it, and always if that would make it perfect" (
  seed: Int,
) {
  var rng = random.new(seed)
  for _ in 0..50 {
    (order, on, now) = part_cooked(edit rng)
    left = order.due - now
    staying = best_if_even(order, on.steak, on.patch.heat, 0, left)
    for heat in Heat.all {
      if needs_heat(order, on, now, heat) {
        expect best_if_even_by_way_of(order, on.steak, heat, left) > staying
      } else {
        expect staying == 16 or best_if_even(order, on.steak, heat, 3, left) < 16
      }
    }
  }
}

test "a cook depends on a patch only when no other of its heat is free" {
  kitchen = after(kitchen_with([Order { ..medium, wish: :smoked }, medium]), [:start(0, :b)])
  expect not Patch.all.any(patch => depends_on(kitchen, :player, patch))

  crowded = after(kitchen, [:start(1, :d)])
  expect Patch.all.filter(patch => depends_on(crowded, :player, patch)) == [:e]
  expect not Patch.all.any(patch => depends_on(crowded, :computer, patch))
}
