// Kitchens and steaks for the tests to start from, a cook to play, and models of what a steak
// earns.
import random
import ./grill { Heat, Patch, Steak }
import ./kitchen { Action, Grilling, Kitchen }
import ./orders { Grade, Order, OrderId, Wish, order_count }

// A kitchen with these orders first. The rest are due at once, so they're gone from the start.
pub fn kitchen_with(first: [Order]) -> Kitchen {
  var orders = [Order { grade: :rare, due: 0, tip: 8 }; order_count]
  for id, order in first { orders[id] = order }
  Kitchen.new(orders)
}

// The kitchen after these actions, each by the cook whose turn it is.
pub fn after(take kitchen: Kitchen, actions: [Action]) -> Kitchen {
  for action in actions { kitchen.act(action) }
  kitchen
}

pub const medium = Order { grade: :medium, due: 60, tip: 16 }

pub fn lying(patch: Patch, steak: Steak = Steak {}) -> Grilling {
  Grilling { cook: :player, patch, steak }
}

// Any order, and its steak after a few spells on any patches. The order is due in under 50 seconds.
pub fn part_cooked(edit rng: random.Rng) -> (Order, Grilling, Int) {
  var steak = Steak {}, now = 0
  for _ in 0..rng.below(4) {
    seconds = rng.below(14)
    steak = steak.cooked(Heat.all[rng.below(3)], seconds)
    if rng.below(2) == 0 { steak = steak.turned() }
    now += seconds
  }

  wishes: List<Wish?> = [none, :seared, :smoked]
  grade = Grade.all[rng.below(5)]
  order = Order { grade, wish: wishes[rng.below(3)], due: now + rng.below(50), tip: 16 }
  (order, lying(Patch.all[rng.below(5)], steak), now)
}

// A cook who grabs orders and patches at random, and so gets in the rival's way.
pub fn meddle(kitchen: Kitchen, edit rng: random.Rng) -> Action {
  loop {
    id = rng.below(12)
    patch = Patch.all[rng.below(Patch.all.size)]
    action: Action = match rng.below(20) {
      0 => :start(id, patch)
      1 => :wait(1 + rng.below(5))
      2..=4 => :turn(id)
      5..=7 => :rest(id)
      else => :move(id, patch)
    }

    if kitchen.refusal(action) is none { return action }
  }
}

// The most that a steak at this heat could earn in the seconds that are `left`. In each of them it
// tries resting, turning and moving to each of the `free` heats.
pub fn best_by_hand(
  order: Order,
  steak: Steak,
  heat: Heat,
  left: Int,
  turns: Int,
  free: [Heat],
) -> Int {
  var best = -5
  for idle in 0..=left {
    then = steak.cooked(heat, idle)
    if best == order.tip or order.miss(then) > 10 { break }
    best = max(best, order.earnings(then))
    if turns > 0 {
      turned = then.turned().cooked(heat, 2)
      best = max(best, best_by_hand(order, turned, heat, left - idle - 2, turns - 1, free))
    }

    for to in free {
      best = max(best, best_by_hand(order, then.cooked(to, 3), to, left - idle - 3, turns, []))
    }
  }

  best
}

// Whether the player has this steak, and could earn less by it after a second's wait.
pub fn loses_by_waiting(kitchen: Kitchen, id: OrderId) -> Bool {
  on = kitchen.steak_of(:player, id) else return false
  order = kitchen.orders[id]
  heat = on.patch.heat
  left = order.due - kitchen.now()
  var free = Patch.all.filter(patch => kitchen.is_free(patch)).map(patch => patch.heat)
  free.dedup()
  best_by_hand(order, on.steak.cooked(heat, 1), heat, left - 1, 1, free)
    < best_by_hand(order, on.steak, heat, left, 1, free)
}

// The most that the steak could earn of a $16 tip, if it were even, by coming off this heat after
// `least` to `most` seconds.
pub fn best_if_even(order: Order, steak: Steak, heat: Heat, least: Int, most: Int) -> Int {
  var best = -5
  for seconds in least..=most {
    served = steak.cooked(heat, seconds)
    tip = Order { ..order, tip: 16 }.earnings(served)
    best = max(best, if tip > 0 and not served.is_even() { 2 * tip } else { tip })
  }

  best
}
