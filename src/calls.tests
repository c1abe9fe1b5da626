import random
import ./fixtures { after, best_if_even, kitchen_with, meddle, medium }
import ./orders { deal }

test "a cook isn't called for a patch that's taken" {
  kitchen = after(kitchen_with([Order { ..medium, wish: :seared }, medium]), [:start(0, :b)])
  expect is_called(kitchen, :player) and not is_called(after(kitchen, [:start(1, :a)]), :player)
}

test "a cook isn't called for a steak that's booked, whether it needs a heat or a turn" {
  (order, pause) = each((Order { ..medium, wish: :seared }, 1), (medium, 6))
  kitchen = after(kitchen_with([order, medium]), [:start(0, :b), :wait(99), :wait(pause)])
  expect not is_called(kitchen, :player, [0]) and is_called(kitchen, :player, [1])
}

// The most that a steak could earn if it were even, when it's left for `delay` seconds and then
// stays or moves to a free patch.
fn best_if_even_after(kitchen: Kitchen, id: OrderId, on: Grilling, delay: Size) -> Int {
  order = kitchen.orders[id]
  steak = on.steak.cooked(on.patch.heat, delay)
  left = order.due - kitchen.now() - delay
  var best = best_if_even(order, steak, on.patch.heat, 0, left)
  for patch in Patch.all {
    if kitchen.is_free(patch) {
      best = max(best, best_if_even(order, steak, patch.heat, 3, left))
    }
  }

  best
}

test "a cook who isn't called can wait a second, and no even steak of theirs is worth less" (
  seed: Int,
) {
  var kitchen = Kitchen.new(deal(seed)), rng = random.new(seed)
  while not kitchen.is_over() {
    for cook in Cook.all {
      if is_called(kitchen, cook) { continue }
      for id in order_ids {
        on = kitchen.steak_of(cook, id) else continue
        expect best_if_even_after(kitchen, id, on, 1) >= best_if_even_after(kitchen, id, on, 0)
      }
    }

    // They mostly wait, so that each has few steaks and those run short of time.
    kitchen.act(if rng.below(8) == 0 { meddle(kitchen, edit rng) } else { :wait(1) })
  }
}
