// The player's bookings, and the schedule that's planned for them.
import ./grill { Patch }
import ./kitchen { Action, Kitchen, order_ids }
import ./orders { OrderId }
import ./timetable { Choices, Timetable, find, soonest }
import ./timings { timings_for }

// A steak whose steps are to be planned, and the patch that it's to finish on. Lists of them are
// kept in number order.
pub data Booking { id: OrderId, finish: Patch }

pub type Objection = no_fit(OrderId) | not_booked(OrderId) | nothing_booked

pub fn bookings_in(timetable: Timetable) -> List<Booking> {
  timetable.map(timing => Booking { id: timing.id, finish: timing.finish })
}

// The booking takes the place of any earlier one for its steak.
pub fn with_booking(bookings: [Booking], booking: Booking) -> List<Booking> {
  bookings.filter(other => other.id < booking.id)
    + [booking]
    + bookings.filter(other => other.id > booking.id)
}

// The bookings once the player's action has led to this kitchen. A steak that's been moved is to
// finish there, and one that has left the grill is no longer booked.
pub fn bookings_after(bookings: [Booking], action: Action, kitchen: Kitchen) -> List<Booking> {
  bookings.filter(booking => kitchen.steak_of(:player, booking.id) is not none).map(booking => {
    if action is :move(id, finish) and id == booking.id { Booking { id, finish } } else { booking }
  })
}

// The booked step that's to be taken in this second.
pub fn step_at(timetable: Timetable, second: Int) -> Action? {
  timetable.flat_map(timing => timing.steps()).first_where(step => step.at == second)?.action
}

// Whether any schedule works for the bookings.
pub fn fit(kitchen: Kitchen, bookings: [Booking]) -> Bool {
  find(choices_for(kitchen, bookings)) is not none
}

// The patches on which the player's steak could be booked to finish.
pub fn finishes_for(kitchen: Kitchen, bookings: [Booking], id: OrderId) -> List<Patch> {
  Patch.all.filter(finish => fit(kitchen, with_booking(bookings, Booking { id, finish })))
}

// Of the schedules that work, the one that's soonest for the lowest-numbered steak, and so on.
pub fn timetable_for(kitchen: Kitchen, bookings: [Booking]) -> Timetable? {
  soonest(choices_for(kitchen, bookings))
}

// The schedule for all the bookings, or if none works, for the best-paid set of them that does.
pub fn best_timetable(kitchen: Kitchen, bookings: [Booking]) -> Timetable {
  // A set comes before any that lacks its lowest number, and the sort keeps that order for ties.
  var sets: List<List<Booking>> = [[]]
  for booking in bookings.reversed() { sets = sets.map(set => [booking] + set) + sets }
  sets.sort_by(set => -set.sum(booking => Int(kitchen.orders[booking.id].tip)))

  // Every set has to be tried, since a steak that's left out then holds its patch.
  for set in sets {
    if timetable_for(kitchen, set) is some(timetable) { return timetable }
  }

  []
}

fn choices_for(kitchen: Kitchen, bookings: [Booking]) -> Choices {
  bookings.map(booking => {
    timings_for(kitchen, booking.id, booking.finish, free_from(kitchen, bookings, booking.finish))
  })
}

// A steak that isn't booked holds its patch through its due second.
fn free_from(kitchen: Kitchen, bookings: [Booking], patch: Patch) -> Int {
  holder = order_ids.first_where(id => kitchen.statuses[id].patch() == patch) else return 0
  if bookings.any(booking => booking.id == holder) { 0 } else { kitchen.orders[holder].due + 1 }
}
