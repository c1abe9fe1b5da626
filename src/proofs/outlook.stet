// Why a cook's outlook keeps in step with the real kitchen.
part of outlook

// The outlook allows what the kitchen does.
pub proof fn allows_the_same(kitchen: Kitchen, action: Action) {
  claim outlook_of(kitchen, kitchen.next_cook()).allows(action) == (kitchen.refusal(action) is none)
}

// An action changes its cook's outlook just as `after` says.
pub proof fn own_action(before: Kitchen, action: Action, after: Kitchen) {
  require is_next(before, action, after)

  claim outlook_of(after, before.next_cook())
    == outlook_of(before, before.next_cook()).after(action)
}

// The rival's wait doesn't change it at all, however long it is.
pub proof fn rivals_wait(before: Kitchen, action: Action, after: Kitchen, cook: Cook) {
  require is_next(before, action, after), action is :wait(_), cook != before.next_cook()

  claim outlook_of(after, cook) == outlook_of(before, cook)
}

proof fn idling_adds_up(outlook: Outlook, first: Int, second: Int) {
  require outlook.now <= first <= second

  claim outlook.until(first).until(second) == outlook.until(second)
}

pub proof fn no_idling(kitchen: Kitchen, cook: Cook) {
  claim outlook_of(kitchen, cook).until(kitchen.clock(cook)) == outlook_of(kitchen, cook)
}

// Whoever waits, the kitchen will be the same at a later second.
pub proof fn either_waits(
  before: Kitchen,
  action: Action,
  after: Kitchen,
  cook: Cook,
  second: Int,
) {
  require is_next(before, action, after), action is :wait(_), after.clock(cook) <= second

  claim outlook_of(after, cook).until(second) == outlook_of(before, cook).until(second)

  if cook == before.next_cook() {
    own_action(before, action, after)
  } else {
    rivals_wait(before, action, after, cook)
  }
}

pub proof fn nothing_once_over(kitchen: Kitchen, cook: Cook, second: Int, action: Action) {
  claim if kitchen.is_over() { not outlook_of(kitchen, cook).until(second).allows(action) }
}

// The outlook's verdicts are those of the diners.
pub proof fn perfect_is_the_full_tip(kitchen: Kitchen, cook: Cook) {
  claim every id in 0..order_count {
    slot = outlook_of(kitchen, cook).slot(id)
    (slot is :perfect) == (kitchen.earned(cook, id) == kitchen.orders[id].tip)
      and (slot is :own(_, _) | :perfect | :spoiled) == (kitchen.statuses[id].cook() == cook)
  }
}

// Waiting a second is no change to a schedule whose first step isn't due yet.
pub proof fn a_spare_second(kitchen: Kitchen, steps: [Step]) {
  require not kitchen.is_over(), steps.size == 0 or steps[0].at != kitchen.now()

  claim if would_finish(kitchen, kitchen.next_cook(), steps) {
    would_finish(
      kitchen,
      kitchen.next_cook(),
      [Step { at: kitchen.now(), action: :wait(1) }] + steps,
    )
  }

  outlook = outlook_of(kitchen, kitchen.next_cook())
  no_idling(kitchen, kitchen.next_cook())
  allows_the_same(kitchen, :wait(1))
  prove outlook.after(:wait(1)) == outlook.until(outlook.now + 1)
  if steps.size > 0 and steps[0].at > outlook.now {
    idling_adds_up(outlook, outlook.now + 1, steps[0].at)
  }
}

proof fn final_slots_stay(outlook: Outlook, steps: [Step], id: OrderId) {
  require outlook.slot(id).is_final()
  decreases steps.size

  claim if outlook.following(steps) is some(end) { end.slot(id) == outlook.slot(id) }

  if steps.first() is some(step) {
    final_slots_stay(outlook.until(step.at).after(step.action), steps[1..], id)
  }
}

// A schedule that would finish still would after its first step, or after the rival has waited.
// Every order that the cook held or claimed is then assured.
pub proof fn stays_on_course(
  before: Kitchen,
  action: Action,
  after: Kitchen,
  cook: Cook,
  steps: [Step],
) {
  spec is_on_course = if cook == before.next_cook() {
    would_finish(before, cook, [Step { at: before.now(), action }] + steps)
  } else {
    action is :wait(_) and would_finish(before, cook, steps)
  }

  require is_next(before, action, after)

  claim if is_on_course {
    every id: OrderId {
      if not before.statuses[id].is_final() and after.statuses[id].cook() == cook {
        is_assured(after, cook, steps, id)
      }
    }
  }

  if is_on_course {
    if cook == before.next_cook() {
      own_action(before, action, after)
      no_idling(before, cook)
    } else {
      rivals_wait(before, action, after, cook)
    }

    prove would_finish(after, cook, steps)
    perfect_is_the_full_tip(after, cook)
    prove every id: OrderId {
      if not before.statuses[id].is_final()
          and after.statuses[id].cook() == cook
          and after.statuses[id].is_final() {
        outlook_of(after, cook).slot(id) is :perfect
      }
    } by {
      final_slots_stay(outlook_of(after, cook), steps, id)
    }
  }
}

proof fn only_a_rest_earns(outlook: Outlook, steps: [Step], id: OrderId) {
  require outlook.slot(id) is :own(_, _) | :spoiled
  require every step in steps { step.action != :rest(id) }
  decreases steps.size

  claim if outlook.following(steps) is some(end) { end.slot(id) is :own(_, _) | :spoiled }

  if steps.first() is some(step) {
    only_a_rest_earns(outlook.until(step.at).after(step.action), steps[1..], id)
  }
}

// A schedule that claims an order and would finish has a step that rests it.
pub proof fn a_claim_is_rested(kitchen: Kitchen, steps: [Step], id: OrderId) {
  require would_finish(kitchen, :computer, steps)
  require steps.size > 0 and steps[0].action is :start(of, _) and of == id

  claim any step in steps { step.action == :rest(id) }

  outlook = outlook_of(kitchen, :computer)
  if every step in steps { step.action != :rest(id) } {
    only_a_rest_earns(outlook.until(steps[0].at).after(steps[0].action), steps[1..], id)
  }
}
