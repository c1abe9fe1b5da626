// Why the search's answers are just the timings that work.
part of bookings

// Whether any steak that's on the patch is booked, or due before this second.
spec fn is_cleared(kitchen: Kitchen, bookings: [Booking], patch: Patch, second: Int) -> Bool {
  every holder in 0..order_count {
    if outlook_of(kitchen, :player).slot(holder).is_on(patch)
        and kitchen.orders[holder].due >= second {
      any booking in bookings { booking.id == holder }
    }
  }
}

spec fn is_choice(kitchen: Kitchen, bookings: [Booking], booking: Booking, timing: Timing) -> Bool {
  timing.id == booking.id
    and timing.finish == booking.finish
    and pays(outlook_of(kitchen, :player), timing)
    and if timing.move_at is some(at) {
      is_cleared(kitchen, bookings, timing.finish, at)
    } else {
      true
    }
}

spec fn are_choices_for(kitchen: Kitchen, bookings: [Booking], choices: [List<Timing>]) -> Bool {
  choices.size == bookings.size and every at in 0..bookings.size {
    every timing: Timing {
      choices[at].has(timing) == is_choice(kitchen, bookings, bookings[at], timing)
    }
  }
}

// Two steaks are on different patches, which is all that the test for a clash takes for granted.
proof fn steaks_clash(kitchen: Kitchen, a: Timing, b: Timing) {
  require pays(outlook_of(kitchen, :player), a), pays(outlook_of(kitchen, :player), b), a.id != b.id

  claim clashes.clash(a, b) == not (makes_way(a, b) and makes_way(b, a))

  clashes.a_clash_is_not_making_way(a, b)
}

proof fn answers_work(
  kitchen: Kitchen,
  bookings: [Booking],
  choices: [List<Timing>],
  booked: BookedTimings,
) {
  require is_in_number_order(bookings), are_choices_for(kitchen, bookings, choices)

  claim if is_answer(booked, choices) { works_for(kitchen, bookings, booked) }

  if is_answer(booked, choices) {
    prove every at in 0..bookings.size { is_choice(kitchen, bookings, bookings[at], booked[at]) }
    prove every timing in booked {
      waits_for_holders(outlook_of(kitchen, :player), booked, timing)
    }

    prove every a in 0..booked.size {
      every b in 0..booked.size { a == b or makes_way(booked[a], booked[b]) }
    } by {
      if a != b { steaks_clash(kitchen, booked[a], booked[b]) }
    }
  }
}

proof fn what_works_is_an_answer(
  kitchen: Kitchen,
  bookings: [Booking],
  choices: [List<Timing>],
  booked: BookedTimings,
) {
  require is_in_number_order(bookings), are_choices_for(kitchen, bookings, choices)

  claim if works_for(kitchen, bookings, booked) { is_answer(booked, choices) }

  if works_for(kitchen, bookings, booked) {
    prove every at in 0..bookings.size { is_choice(kitchen, bookings, bookings[at], booked[at]) }
    prove every a in 0..booked.size {
      every b in 0..booked.size { a == b or not clashes.clash(booked[a], booked[b]) }
    } by {
      if a != b { steaks_clash(kitchen, booked[a], booked[b]) }
    }
  }
}

proof fn either_can_be_filtered(kitchen: Kitchen, booked: BookedTimings) {
  decreases booked.size

  claim bookings_in(booked).filter(booking => kitchen.steak_of(:player, booking.id) is not none)
    == bookings_in(booked.filter(timing => kitchen.steak_of(:player, timing.id) is not none))

  if booked.size > 0 { either_can_be_filtered(kitchen, booked[..booked.size - 1]) }
}

// What's left of the timings works for the bookings that are left.
pub proof fn they_still_work(
  before: Kitchen,
  action: Action,
  after: Kitchen,
  booked: BookedTimings,
  wanted: List<Booking>,
) {
  require works(outlook_of(before, :player), booked), is_in_number_order(bookings_in(booked))
  require keeps_to_timings(booked, before.now(), action), is_a_turn_later(before, action, after)
  require not has_taken_a_patch(before, after, booked)
  require wanted == bookings_after(bookings_in(booked), action, after)

  claim can_work(after, wanted)
  claim every timing in booked {
    after.earned(:player, timing.id) == after.orders[timing.id].tip
      or any booking in wanted { booking.id == timing.id }
  }

  now = before.now()
  workable.each_is_paid_or_cooking(before, action, after, booked)

  cooking = booked.filter(timing => after.steak_of(:player, timing.id) is not none)
  left = cooking.map(timing => remainder(timing, now))
  either_can_be_filtered(after, booked)
  prove every booking in bookings_in(cooking) {
    if action is :move(id, patch) and id == booking.id { patch == booking.finish }
  }

  prove wanted == bookings_in(cooking)
  prove is_for(wanted, left)
  workable.the_rest_works(before, action, after, booked, left)
}
