// The player's bookings, and the timings that are chosen for them.
import ./grill { Patch }
import ./kitchen { Action, Kitchen, order_ids }
import ./clashes
import ./orders { OrderId, last_second, order_count }
import ./outlook { outlook_of }
import ./timing_search {
  Choices, BookedTimings, beats_at, differ_only_in_seconds, find, is_answer, soonest,
}
import ./timings { Timing, timings_for }
import ./workable {
  has_step_at, has_taken_a_patch, is_a_turn_later, keeps_to_timings, is_step, makes_way, pays,
  remainder, waits_for_holders, works,
}

part proofs/bookings

// A steak whose steps are to be planned, and the patch that it's to finish on. Lists of them are
// kept in number order.
pub data Booking { id: OrderId, finish: Patch }

pub spec fn is_in_number_order(bookings: [Booking]) -> Bool {
  every a in 0..bookings.size {
    every b in a + 1..bookings.size { bookings[a].id < bookings[b].id }
  }
}

// Whether these timings are for just these bookings, and they work.
pub spec fn works_for(kitchen: Kitchen, bookings: [Booking], booked: [Timing]) -> Bool {
  is_for(bookings, booked) and works(outlook_of(kitchen, :player), booked)
}

pub spec fn is_for(bookings: [Booking], booked: [Timing]) -> Bool {
  booked.size == bookings.size and every at in 0..bookings.size {
    booked[at].id == bookings[at].id and booked[at].finish == bookings[at].finish
  }
}

pub spec fn can_work(kitchen: Kitchen, bookings: [Booking]) -> Bool {
  any booked: BookedTimings { works_for(kitchen, bookings, booked) }
}

pub type Objection =
  | no_fit_that_way(OrderId)        // No timings work with the patches that were named.
  | no_fit_at_all(OrderId)          // None work with any patches.
  | fits_only_with_a_move(OrderId)  // An open order fits, but not on a single patch.
  | not_booked(OrderId)
  | nothing_booked

pub fn bookings_in(booked: BookedTimings) -> List<Booking> {
  booked.map(timing => Booking { id: timing.id, finish: timing.finish })
}

pub fn is_booked(booked: BookedTimings, id: OrderId) -> Bool {
  booked.any(timing => timing.id == id)
}

// The booking takes the place of any earlier one for its steak.
pub fn with_booking(bookings: [Booking], booking: Booking) -> List<Booking> {
  claim if is_in_number_order(bookings) { is_in_number_order(result) }
  claim every other: Booking {
    result.has(other) == (other == booking or (other.id != booking.id and bookings.has(other)))
  }

  bookings.filter(other => other.id < booking.id)
    + [booking]
    + bookings.filter(other => other.id > booking.id)
}

// The bookings once the player's action has led to this kitchen. A steak that's been moved is to
// finish there, and one that has left the grill is no longer booked.
pub fn bookings_after(bookings: [Booking], action: Action, kitchen: Kitchen) -> List<Booking> {
  claim if is_in_number_order(bookings) { is_in_number_order(result) }

  bookings.filter(booking => kitchen.steak_of(:player, booking.id) is not none).map(booking => {
    if action is :move(id, finish) and id == booking.id { Booking { id, finish } } else { booking }
  })
}

// The booked step that's to be taken in this second.
pub fn step_at(booked: BookedTimings, second: Int) -> Action? {
  claim if result is some(action) {
    any timing in booked { is_step(timing, second, action) }
  }

  claim if result is none {
    every timing in booked { not has_step_at(timing, second) }
  }

  booked.flat_map(timing => timing.steps()).first_where(step => step.at == second)?.action
}

// Whether any timings work for the bookings.
pub fn are_workable(kitchen: Kitchen, bookings: [Booking]) -> Bool {
  proved require is_in_number_order(bookings)

  claim result == can_work(kitchen, bookings)

  find(choices_for(kitchen, bookings)) is not none
}

// The patch that a steak starts on, and the one that it's to finish on.
pub data Way { start: Patch, finish: Patch }

pub spec fn are_in_letter_order(ways: [Way]) -> Bool {
  every a in 0..ways.size {
    every b in a + 1..ways.size {
      Int(ways[a].start) < Int(ways[b].start)
        or (ways[a].start == ways[b].start and Int(ways[a].finish) < Int(ways[b].finish))
    }
  }
}

// The ways in which the player's steak, which lies on `start`, could be booked with the others.
pub fn ways_from(kitchen: Kitchen, bookings: [Booking], id: OrderId, start: Patch) -> List<Way> {
  proved require is_in_number_order(bookings)

  claim are_in_letter_order(result)
  claim every way: Way {
    result.has(way)
      == (way.start == start
        and can_work(kitchen, with_booking(bookings, Booking { id, finish: way.finish })))
  }

  finishes = Patch.all.filter(finish => are_workable(kitchen, with_booking(bookings, Booking {
    id,
    finish,
  })))

  finishes.map(finish => Way { start, finish })
}

// Of the timings that work, those that are soonest for the lowest-numbered steak, and so on.
pub fn soonest_timings(kitchen: Kitchen, bookings: [Booking]) -> BookedTimings? {
  proved require is_in_number_order(bookings)

  claim if result is some(best) { works_for(kitchen, bookings, best) }
  claim every other: BookedTimings {
    if works_for(kitchen, bookings, other) {
      result is some(best) and every steak in 0..best.size { not beats_at(other, best, steak) }
    }
  }

  soonest(choices_for(kitchen, bookings))
}

// The timings for all the bookings, or if none work, for the best-paid set that has some.
pub fn best_paid_timings(kitchen: Kitchen, bookings: [Booking]) -> BookedTimings {
  proved require is_in_number_order(bookings)

  claim works(outlook_of(kitchen, :player), result) and is_in_number_order(bookings_in(result))
  claim every booking in bookings_in(result) { bookings.has(booking) }

  // No booking is lost while some timings work for them all.
  claim if can_work(kitchen, bookings) { is_for(bookings, result) }

  if soonest_timings(kitchen, bookings) is some(booked) { return booked }

  // Every set has to be tried, since a steak that's left out then holds its patch. The sort keeps
  // the order of sets with level tips.
  for set in subsets(bookings).sorted_by(set => -tips_for(kitchen, set)) {
    if set.size < bookings.size and soonest_timings(kitchen, set) is some(booked) { return booked }
  }

  []
}

fn tips_for(kitchen: Kitchen, bookings: [Booking]) -> Int {
  bookings.sum(booking => Int(kitchen.orders[booking.id].tip))
}

// Of any two sets, the one with the lowest number that the other lacks comes first.
fn subsets(bookings: [Booking]) -> List<List<Booking>> {
  proved require is_in_number_order(bookings)

  claim every set in result {
    is_in_number_order(set) and every booking in set { bookings.has(booking) }
  }

  var sets: List<List<Booking>> = [[]]
  for at, booking in reverse bookings {
    invariant every set in sets {
      is_in_number_order(set) and every other in set { bookings[at..].has(other) }
    }

    sets = sets.map(set => [booking] + set) + sets
  }

  sets
}

fn choices_for(kitchen: Kitchen, bookings: [Booking]) -> Choices {
  proved require is_in_number_order(bookings)

  claim differ_only_in_seconds(result)
  claim every booked: BookedTimings {
    is_answer(booked, result) == works_for(kitchen, bookings, booked)
  }

  choices = bookings.map(booking => {
    timings_for(kitchen, booking.id, booking.finish, free_from(kitchen, bookings, booking.finish))
  })

  prove every booked: BookedTimings {
    is_answer(booked, choices) == works_for(kitchen, bookings, booked)
  } by {
    answers_work(kitchen, bookings, choices, booked)
    what_works_is_an_answer(kitchen, bookings, choices, booked)
  }

  choices
}

// A steak that isn't booked holds its patch through its due second.
fn free_from(kitchen: Kitchen, bookings: [Booking], patch: Patch) -> Int {
  claim every at in kitchen.clock(:player)..=last_second {
    (at >= result) == is_cleared(kitchen, bookings, patch, at)
  }

  holder = order_ids.first_where(id => kitchen.statuses[id].patch() == patch) else return 0
  if bookings.any(booking => booking.id == holder) { 0 } else { kitchen.orders[holder].due + 1 }
}
