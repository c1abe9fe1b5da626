// A cook's schedule, and the check that it works. The check plays it out under the kitchen's own
// rules, so it doesn't depend on how the schedule was found.
import ./kitchen { Action, Cook, Kitchen, longest_wait, order_ids }

pub data Step { at: Int, action: Action }

// Steps in the order of their times. The cook waits between them.
pub type Schedule = List<Step>

// Returns the kitchen as it would be after the last step, if the rival only ever waited. Returns
// none if a step would be refused, or the cook would still be busy when it's due.
pub fn rehearse(take kitchen: Kitchen, cook: Cook, steps: [Step]) -> Kitchen? {
  for step in steps {
    if step.at < kitchen.clock(cook) { return none }
    while kitchen.next_cook() != cook or kitchen.now() < step.at {
      pause = if kitchen.next_cook() == cook { step.at - kitchen.now() } else { longest_wait }
      kitchen.act(:wait(min(pause, longest_wait))) catch _ { return none }
    }

    kitchen.act(step.action) catch _ { return none }
  }

  kitchen
}

// Whether the steps earn the full tip on every order that they claim, and on every steak that the
// cook has on the grill.
pub fn finishes(kitchen: Kitchen, cook: Cook, steps: [Step]) -> Bool {
  end = rehearse(kitchen, cook, steps) else return false
  order_ids.all(id => {
    is_in_hand = not kitchen.statuses[id].is_final() and end.statuses[id].cook() == cook
    not is_in_hand or end.earned(cook, id) == kitchen.orders[id].tip
  })
}
