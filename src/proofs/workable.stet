// Why timings that work can be followed in the real kitchen.
part of workable

// The kitchen allows the step that's due.
pub proof fn a_due_step_is_allowed(kitchen: Kitchen, booked: [Timing], action: Action) {
  require kitchen.is_over() or kitchen.next_cook() == :player
  require works(outlook_of(kitchen, :player), booked)
  require any timing in booked { is_step(timing, kitchen.now(), action) }

  claim kitchen.refusal(action) is none

  prove outlook_of(kitchen, :player).allows(action)

  outlook.allows_the_same(kitchen, action)
}

// Whether the player's steaks and full tips are the same in both outlooks.
pub spec fn has_same_steaks(a: Outlook, b: Outlook) -> Bool {
  a.orders == b.orders and a.now == b.now and every id in 0..order_count {
    if a.slot(id) is :own(_, _) | :perfect or b.slot(id) is :own(_, _) { a.slot(id) == b.slot(id) }
  }
}

pub proof fn remy_leaves_them_alone(before: Kitchen, action: Action, after: Kitchen) {
  require is_next(before, action, after), before.next_cook() == :computer

  claim has_same_steaks(outlook_of(before, :player), outlook_of(after, :player))
}

// The timing without the move or the turn that's taken in this second.
pub spec fn remainder(timing: Timing, second: Int) -> Timing {
  if timing.move_at is some(move) and move == second {
    Timing { ..timing, start: timing.finish, move_at: none }
  } else if timing.turn_at is some(turn) and turn == second {
    Timing { ..timing, turn_at: none }
  } else {
    timing
  }
}

// After an action that keeps to the timings, each steak has been paid in full, or still would be.
proof fn still_pays(before: Outlook, action: Action, booked: [Timing], timing: Timing) {
  require works(before, booked), keeps_to_timings(booked, before.now, action), booked.has(timing)
  require every other in booked { other.id != timing.id or other == timing }

  claim if timing.rest_at == before.now {
    before.after(action).slot(timing.id) is :perfect
  } else {
    pays(before.after(action), remainder(timing, before.now))
  }

  if is_step(timing, before.now, action) {
    own_step_pays(before, action, timing)
  } else {
    idling_pays(before, action, timing)
  }
}

proof fn own_step_pays(before: Outlook, action: Action, timing: Timing) {
  require pays(before, timing), is_step(timing, before.now, action)

  claim if timing.rest_at == before.now {
    before.after(action).slot(timing.id) is :perfect
  } else {
    pays(before.after(action), remainder(timing, before.now))
  }
}

proof fn idling_pays(before: Outlook, action: Action, timing: Timing) {
  require pays(before, timing), is_idle(timing, before.now, seconds_for(action))
  require not (action is :start(id, _) | :turn(id) | :move(id, _) | :rest(id) and id == timing.id)

  claim pays(before.after(action), timing)
}

proof fn still_makes_way(other: Timing, timing: Timing, now: Int) {
  require is_orderly(other, now), is_orderly(timing, now), makes_way(other, timing)

  claim makes_way(remainder(other, now), remainder(timing, now))
}

// Whether `left` is what remains of the timings once the step in this second has been taken.
pub spec fn is_left_of(booked: [Timing], second: Int, left: [Timing]) -> Bool {
  (every rest in left {
    any timing in booked {
      timing.rest_at != second and rest == remainder(timing, second)
    }
  })
    and every timing in booked {
      timing.rest_at == second or left.has(remainder(timing, second))
    }
}

// Whether the two kitchens are a turn apart, as far as the player's steaks go.
pub spec fn is_a_turn_later(before: Kitchen, action: Action, after: Kitchen) -> Bool {
  before.next_cook() == :player
    and has_same_steaks(outlook_of(before, :player).after(action), outlook_of(after, :player))
}

pub spec fn has_one_each(booked: [Timing]) -> Bool {
  every a in booked {
    every b in booked { a.id != b.id or a == b }
  }
}

// A steak that's due to be rested earns its full tip, and the others stay on the grill.
pub proof fn each_is_paid_or_cooking(
  before: Kitchen,
  action: Action,
  after: Kitchen,
  booked: [Timing],
) {
  require works(outlook_of(before, :player), booked), has_one_each(booked)
  require keeps_to_timings(booked, before.now(), action), is_a_turn_later(before, action, after)

  claim every timing in booked {
    if timing.rest_at == before.now() {
      after.earned(:player, timing.id) == after.orders[timing.id].tip
        and after.steak_of(:player, timing.id) is none
    } else {
      pays(outlook_of(after, :player), remainder(timing, before.now()))
        and after.steak_of(:player, timing.id) is not none
    }
  } by {
    still_pays(outlook_of(before, :player), action, booked, timing)
    outlook.perfect_is_the_full_tip(after, :player)
  }
}

pub proof fn the_rest_works(
  before: Kitchen,
  action: Action,
  after: Kitchen,
  booked: [Timing],
  left: [Timing],
) {
  require works(outlook_of(before, :player), booked), has_one_each(booked)
  require keeps_to_timings(booked, before.now(), action), is_a_turn_later(before, action, after)
  require not has_taken_a_patch(before, after, booked), is_left_of(booked, before.now(), left)

  claim works(outlook_of(after, :player), left)

  now = before.now()
  each_is_paid_or_cooking(before, action, after, booked)
  prove every timing in booked {
    every other in booked {
      other.id == timing.id or makes_way(remainder(other, now), remainder(timing, now))
    }
  } by {
    if other.id != timing.id { still_makes_way(other, timing, now) }
  }

  prove every timing in booked {
    if timing.rest_at != now {
      waits_for_holders(outlook_of(after, :player), left, remainder(timing, now))
    }
  } by {
    prove every holder: OrderId {
      if timing.move_at is not none
          and outlook_of(after, :player).slot(holder).is_on(timing.finish) {
        outlook_of(before, :player).slot(holder).is_on(timing.finish)
          or any other in booked { other.id == holder }
      }
    } by {
      if not any other in booked { other.id == holder } {
        a_holder_was_there(before, action, after, holder, timing.finish)
      }
    }
  }
}

proof fn a_holder_was_there(
  before: Kitchen,
  action: Action,
  after: Kitchen,
  holder: OrderId,
  patch: Patch,
) {
  require is_a_turn_later(before, action, after),
    outlook_of(after, :player).slot(holder).is_on(patch)
  require not (action is :start(id, _) | :move(id, _) and id == holder)
  require after.steak_of(:computer, holder)?.patch != patch
    or before.steak_of(:computer, holder)?.patch == patch

  claim outlook_of(before, :player).slot(holder).is_on(patch)
}
