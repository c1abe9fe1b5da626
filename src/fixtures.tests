// Kitchens for the tests to start from.
import ./kitchen { Action, Kitchen }
import ./orders { Order, order_count }

// A kitchen with these orders first. The rest are due at once, so they go when any time passes.
pub fn kitchen_with(first: [Order]) -> Kitchen {
  var orders = [Order { grade: :rare, due: 0, tip: 8 }; order_count]
  for id, order in first { orders[id] = order }
  Kitchen.new(orders)
}

// The kitchen after these actions, each by the cook whose turn it is.
pub fn after(take kitchen: Kitchen, actions: [Action]) -> Kitchen {
  for action in actions { kitchen.act(action) }
  kitchen
}

pub const medium = Order { grade: :medium, due: 60, tip: 16 }
