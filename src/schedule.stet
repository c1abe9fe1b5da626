// A cook's schedule, and the check that it works. The check plays it out under the kitchen's own
// rules, so it doesn't depend on how the schedule was found.
import ./kitchen { Action, Cook, Kitchen, longest_wait, order_ids }
import ./outlook { outlook_of, would_finish }

pub data Step { at: Size, action: Action }

// The steps for any number of steaks, in the order of their times. The cook waits between them.
pub type Schedule = List<Step>

pub spec fn has_no_claims(steps: [Step]) -> Bool {
  every step in steps { step.action is not :start(_, _) }
}

// Returns the kitchen as it would be after the last step, if the rival only ever waited. Returns
// none if a step would be refused, or the cook would still be busy when it's due.
pub fn rehearse(take kitchen: Kitchen, cook: Cook, steps: [Step]) -> Kitchen? {
  spec expected = outlook_of(old kitchen, cook).following(steps)

  claim (result is none) == (expected is none)
  claim if result is some(end) {
    expected == outlook_of(end, cook) and end.orders == (old kitchen).orders
  }

  for done, step in steps {
    invariant outlook_of(kitchen, cook).following(steps[done..]) == expected

    if step.at < kitchen.clock(cook) { return none }
    spec then = outlook_of(kitchen, cook).until(step.at)

    while kitchen.next_cook() != cook or kitchen.now() < step.at {
      invariant kitchen.clock(cook) <= step.at
      invariant outlook_of(kitchen, cook).until(step.at) == then
      decreases step.at - kitchen.clock(cook) + max(step.at + 1 - kitchen.clock(cook.rival()), 0)

      pause = if kitchen.next_cook() == cook { step.at - kitchen.now() } else { longest_wait }
      wait = Action.wait(min(pause, longest_wait))
      spec before = kitchen
      proof outlook.nothing_once_over(kitchen, cook, step.at, step.action)
      kitchen.act(wait) catch _ { return none }
      proof outlook.either_waits(before, wait, kitchen, cook, step.at)
    }

    spec before = kitchen
    proof outlook.allows_the_same(kitchen, step.action)
    proof outlook.no_idling(kitchen, cook)
    kitchen.act(step.action) catch _ { return none }
    proof outlook.own_action(before, step.action, kitchen)
  }

  kitchen
}

// Whether the steps earn the full tip on every order that they claim, and on every steak that the
// cook has on the grill.
pub fn finishes(kitchen: Kitchen, cook: Cook, steps: [Step]) -> Bool {
  claim result == would_finish(kitchen, cook, steps)

  end = rehearse(kitchen, cook, steps) else return false
  proof outlook.perfect_is_the_full_tip(end, cook)
  order_ids.all(id => {
    is_in_hand = not kitchen.statuses[id].is_final() and end.statuses[id].cook() == cook
    not is_in_hand or end.earned(cook, id) == kitchen.orders[id].tip
  })
}
