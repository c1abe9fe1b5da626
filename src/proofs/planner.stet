// Why every schedule that the planner finds can be followed.
part of planner

spec fn names(step: Step, id: Int) -> Bool {
  step.action is :turn(of) | :move(of, _) | :rest(of) and of == id
}

spec fn lifts(step: Step, id: Int) -> Bool { step.action is :move(of, _) | :rest(of) and of == id }

spec fn takes(step: Step, patch: Patch) -> Bool { step.action is :move(_, to) and to == patch }

spec fn is_before(a: Step, b: Step) -> Bool { a.at + seconds_for(a.action) <= b.at }

// Whether `b` can come after `a`.
spec fn can_precede(a: Step, b: Step) -> Bool {
  is_before(a, b) and match a.action {
    :move(_, patch) => not takes(b, patch)
    :rest(id) => not names(b, id)
    else => true
  }
}

// Whether the step is for one of the cook's steaks, and neither too soon nor too late.
spec fn is_timely(outlook: Outlook, step: Step) -> Bool {
  step.action is :turn(id) | :move(id, _) | :rest(id)
    and outlook.slot(id) is :own(_, _)
    and outlook.now <= step.at <= outlook.orders[id].due
}

// Whether the steps clear any patch that this one moves to, before it does.
spec fn is_cleared(outlook: Outlook, steps: [Step], step: Step) -> Bool {
  :move(_, patch) = step.action else return true
  every holder in 0..order_count {
    if outlook.slot(holder).is_on(patch) {
      any other in steps { lifts(other, holder) and other.at < step.at }
    }
  }
}

spec fn have_no_clash(steps: [Step]) -> Bool {
  (every step in steps { steps.count_of(step) == 1 }) and every a in steps {
    every b in steps { a == b or can_precede(a, b) or can_precede(b, a) }
  }
}

// What's true of the planned steps, in whatever order they're listed.
spec fn is_sound(outlook: Outlook, steps: [Step]) -> Bool {
  have_no_clash(steps) and every step in steps {
    is_timely(outlook, step) and is_cleared(outlook, steps, step)
  }
}

spec fn is_in_order(steps: [Step]) -> Bool {
  every i in 0..steps.size {
    every j in i..steps.size { steps[i].at <= steps[j].at }
  }
}

proof fn sound_steps_can_be_followed(outlook: Outlook, steps: [Step]) {
  require is_sound(outlook, steps), is_in_order(steps)
  decreases steps.size

  claim outlook.following(steps) is not none

  if steps.first() is some(first) {
    rest = steps[1..]
    next = outlook.until(first.at).after(first.action)
    prove steps.count_of(first) == 1
    prove not rest.has(first)
    prove outlook.until(first.at).allows(first.action)
    prove every step in rest { can_precede(first, step) }
    prove every step in rest { is_cleared(next, rest, step) }
    sound_steps_can_be_followed(next, rest)
  }
}

// Whether this is a step for the search's steak that goes with those that are planned.
spec fn Search.may_plan(self, step: Step) -> Bool {
  names(step, @id)
    and @kitchen.clock(@on.cook) <= step.at <= @kitchen.orders[@id].due
    and if step.action is :move(_, patch) { @is_free_by(patch, step.at) } else { true }
}

spec fn Search.is_free_by(self, patch: Patch, second: Int) -> Bool {
  (every step in @planned { not takes(step, patch) }) and every holder in 0..order_count {
    if @kitchen.statuses[holder].patch() == patch {
      any other in @planned { lifts(other, holder) and other.at <= second }
    }
  }
}

spec fn is_apart(step: Step, others: [Step]) -> Bool {
  every other in others { is_before(step, other) or is_before(other, step) }
}

spec fn Search.is_answer(self, steps: [Step]) -> Bool {
  have_no_clash(steps) and every step in steps { @may_plan(step) and is_apart(step, @planned) }
}

proof fn an_answer_keeps_it_sound(search: Search, steps: [Step]) {
  require search.kitchen.steak_of(search.on.cook, search.id) is not none
  require is_sound(outlook_of(search.kitchen, search.on.cook), search.planned)
  require every step in search.planned { not names(step, search.id) }
  require search.is_answer(steps)

  claim is_sound(outlook_of(search.kitchen, search.on.cook), search.planned + steps)

  outlook = outlook_of(search.kitchen, search.on.cook)
  prove every step in steps { not search.planned.has(step) }

  prove every step in steps { is_cleared(outlook, search.planned, step) }
}
