// The player's bookings, and the schedule that's planned for them.
import ./grill { Patch, is_in_letter_order }
import ./kitchen { Action, Kitchen, order_ids }
import ./clashes
import ./orders { OrderId, order_count }
import ./outlook { outlook_of }
import ./timetable {
  Choices, Timetable, beats_at, differ_only_in_seconds, find, is_answer, soonest,
}
import ./timings { Timing, timings_for }
import ./workable {
  has_step_at, has_taken_a_patch, is_a_turn_later, is_on_schedule, is_step, makes_way, pays,
  remainder, waits_for_holders, works,
}

part proofs/bookings

// A steak whose steps are to be planned, and the patch that it's to finish on. Lists of them are
// kept in number order.
pub data Booking { id: OrderId, finish: Patch }

pub spec fn is_in_number_order(bookings: [Booking]) -> Bool {
  every a in 0..bookings.size {
    every b in a + 1..bookings.size { bookings[a].id < bookings[b].id }
  }
}

// Whether this is a schedule for just these bookings, and it works.
pub spec fn works_for(kitchen: Kitchen, bookings: [Booking], timetable: [Timing]) -> Bool {
  is_for(bookings, timetable) and works(outlook_of(kitchen, :player), timetable)
}

pub spec fn is_for(bookings: [Booking], timetable: [Timing]) -> Bool {
  timetable.size == bookings.size and every at in 0..bookings.size {
    timetable[at].id == bookings[at].id and timetable[at].finish == bookings[at].finish
  }
}

pub spec fn can_work(kitchen: Kitchen, bookings: [Booking]) -> Bool {
  any timetable: Timetable { works_for(kitchen, bookings, timetable) }
}

pub type Objection =
  | no_fit_that_way(OrderId)        // No schedule works with the patches that were named.
  | no_fit_at_all(OrderId)          // None works with any patches.
  | fits_only_with_a_move(OrderId)  // An open order fits, but not on a single patch.
  | not_booked(OrderId)
  | nothing_booked

pub fn bookings_in(timetable: Timetable) -> List<Booking> {
  timetable.map(timing => Booking { id: timing.id, finish: timing.finish })
}

// The booking takes the place of any earlier one for its steak.
pub fn with_booking(bookings: [Booking], booking: Booking) -> List<Booking> {
  claim if is_in_number_order(bookings) { is_in_number_order(result) }
  claim every other: Booking {
    result.has(other) == (other == booking or (other.id != booking.id and bookings.has(other)))
  }

  bookings.filter(other => other.id < booking.id)
    + [booking]
    + bookings.filter(other => other.id > booking.id)
}

// The bookings once the player's action has led to this kitchen. A steak that's been moved is to
// finish there, and one that has left the grill is no longer booked.
pub fn bookings_after(bookings: [Booking], action: Action, kitchen: Kitchen) -> List<Booking> {
  claim if is_in_number_order(bookings) { is_in_number_order(result) }

  bookings.filter(booking => kitchen.steak_of(:player, booking.id) is not none).map(booking => {
    if action is :move(id, finish) and id == booking.id { Booking { id, finish } } else { booking }
  })
}

// The booked step that's to be taken in this second.
pub fn step_at(timetable: Timetable, second: Int) -> Action? {
  claim if result is some(action) {
    any timing in timetable { is_step(timing, second, action) }
  }

  claim if result is none {
    every timing in timetable { not has_step_at(timing, second) }
  }

  timetable.flat_map(timing => timing.steps()).first_where(step => step.at == second)?.action
}

// Whether any schedule works for the bookings.
pub fn are_workable(kitchen: Kitchen, bookings: [Booking]) -> Bool {
  proved require is_in_number_order(bookings)

  claim result == can_work(kitchen, bookings)

  find(choices_for(kitchen, bookings)) is not none
}

// The patches on which the player's steak could be booked to finish.
pub fn finishes_for(kitchen: Kitchen, bookings: [Booking], id: OrderId) -> List<Patch> {
  proved require is_in_number_order(bookings)

  claim is_in_letter_order(result)
  claim every finish: Patch {
    result.has(finish) == can_work(kitchen, with_booking(bookings, Booking { id, finish }))
  }

  Patch.all.filter(finish => are_workable(kitchen, with_booking(bookings, Booking { id, finish })))
}

// Of the schedules that work, the one that's soonest for the lowest-numbered steak, and so on.
pub fn timetable_for(kitchen: Kitchen, bookings: [Booking]) -> Timetable? {
  proved require is_in_number_order(bookings)

  claim if result is some(best) { works_for(kitchen, bookings, best) }
  claim every other: Timetable {
    if works_for(kitchen, bookings, other) {
      result is some(best) and every steak in 0..best.size { not beats_at(other, best, steak) }
    }
  }

  soonest(choices_for(kitchen, bookings))
}

// The schedule for all the bookings, or if none works, for the best-paid set of them that does.
pub fn best_timetable(kitchen: Kitchen, bookings: [Booking]) -> Timetable {
  proved require is_in_number_order(bookings)

  claim works(outlook_of(kitchen, :player), result) and is_in_number_order(bookings_in(result))
  claim every booking in bookings_in(result) { bookings.has(booking) }

  // No booking is lost while a schedule works for them all.
  claim if can_work(kitchen, bookings) { is_for(bookings, result) }

  if timetable_for(kitchen, bookings) is some(timetable) { return timetable }

  // Every set has to be tried, since a steak that's left out then holds its patch. The sort keeps
  // the order of sets with level tips.
  for set in subsets(bookings).sorted_by(set => -tips_for(kitchen, set)) {
    if set.size < bookings.size and timetable_for(kitchen, set) is some(timetable) {
      return timetable
    }
  }

  []
}

fn tips_for(kitchen: Kitchen, bookings: [Booking]) -> Int {
  bookings.sum(booking => Int(kitchen.orders[booking.id].tip))
}

// Of any two sets, the one with the lowest number that the other lacks comes first.
fn subsets(bookings: [Booking]) -> List<List<Booking>> {
  proved require is_in_number_order(bookings)

  claim every set in result {
    is_in_number_order(set) and every booking in set { bookings.has(booking) }
  }

  var sets: List<List<Booking>> = [[]]
  for at, booking in reverse bookings {
    invariant every set in sets {
      is_in_number_order(set) and every other in set { bookings[at..].has(other) }
    }

    sets = sets.map(set => [booking] + set) + sets
  }

  sets
}

fn choices_for(kitchen: Kitchen, bookings: [Booking]) -> Choices {
  proved require is_in_number_order(bookings)

  claim differ_only_in_seconds(result)
  claim every timetable: Timetable {
    is_answer(timetable, result) == works_for(kitchen, bookings, timetable)
  }

  choices = bookings.map(booking => {
    timings_for(kitchen, booking.id, booking.finish, free_from(kitchen, bookings, booking.finish))
  })

  prove every timetable: Timetable {
    is_answer(timetable, choices) == works_for(kitchen, bookings, timetable)
  } by {
    answers_work(kitchen, bookings, choices, timetable)
    what_works_is_an_answer(kitchen, bookings, choices, timetable)
  }

  choices
}

// A steak that isn't booked holds its patch through its due second.
fn free_from(kitchen: Kitchen, bookings: [Booking], patch: Patch) -> Int {
  claim every at in kitchen.clock(:player)..=1000 {
    (at >= result) == is_cleared(kitchen, bookings, patch, at)
  }

  holder = order_ids.first_where(id => kitchen.statuses[id].patch() == patch) else return 0
  if bookings.any(booking => booking.id == holder) { 0 } else { kitchen.orders[holder].due + 1 }
}
