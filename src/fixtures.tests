// Kitchens for the tests to start from, and a cook to play in them.
import random
import ./grill { Patch }
import ./kitchen { Action, Kitchen }
import ./orders { Order, order_count }

// A kitchen with these orders first. The rest are due at once, so they're gone from the start.
pub fn kitchen_with(first: [Order]) -> Kitchen {
  var orders = [Order { grade: :rare, due: 0, tip: 8 }; order_count]
  for id, order in first { orders[id] = order }
  Kitchen.new(orders)
}

// The kitchen after these actions, each by the cook whose turn it is.
pub fn after(take kitchen: Kitchen, actions: [Action]) -> Kitchen {
  for action in actions { kitchen.act(action) }
  kitchen
}

pub const medium = Order { grade: :medium, due: 60, tip: 16 }

// A cook who grabs orders and patches at random, and so gets in the rival's way.
pub fn meddle(kitchen: Kitchen, edit rng: random.Rng) -> Action {
  loop {
    id = rng.below(12)
    patch = Patch.all[rng.below(Patch.all.size)]
    action: Action = match rng.below(20) {
      0 => :start(id, patch)
      1 => :wait(1 + rng.below(5))
      2..=4 => :turn(id)
      5..=7 => :rest(id)
      else => :move(id, patch)
    }

    if kitchen.refusal(action) is none { return action }
  }
}
