// One evening against the computer, seen from the player's turns. It plays the computer's replies,
// and keeps the booked timings working.
import ./board
import ./bookings {
  Booking, bookings_after, bookings_in, can_work, is_booked, is_for, is_in_number_order,
  with_booking,
}
import ./computer { Computer }
import ./kitchen { Action, Kitchen, is_next, seconds_for }
import ./orders { OrderId }
import ./outlook { outlook_of }
import ./story
import ./timing_search { BookedTimings }
import ./workable { has_taken_a_patch, is_a_turn_later, keeps_to_timings, works }

pub type Game {
  pub readonly kitchen: Kitchen,
  pub readonly computer: Computer,
  pub readonly booked: BookedTimings = [],
}
  // The player is only ever asked on their own turn.
  claim @kitchen.is_over() or @kitchen.next_cook() == :player
  // The booked timings always work.
  claim works(outlook_of(@kitchen, :player), @booked)
  claim is_in_number_order(bookings_in(@booked))

pub fn Game.new(take kitchen: Kitchen) -> Game {
  require kitchen.next_cook() == :player

  Game { kitchen, computer: Computer.new() }
}

// Whether the computer has earned the order's full tip, or its schedule would.
pub spec fn Game.is_assured(self, id: OrderId) -> Bool {
  outlook.is_assured(@kitchen, :computer, @computer.schedule, id)
}

pub spec fn is_newly_claimed(before: Kitchen, after: Kitchen, id: OrderId) -> Bool {
  before.statuses[id] == :open and after.statuses[id].cook() == :computer
}

// An order that wasn't open still isn't, and has the same cook.
spec fn keeps_owners(before: Kitchen, after: Kitchen) -> Bool {
  every id: OrderId {
    before.statuses[id] == :open
      or (after.statuses[id] != :open and after.statuses[id].cook() == before.statuses[id].cook())
  }
}

// So an assured order has paid in full by the end.
pub proof fn assured_orders_pay(game: Game, id: OrderId) {
  require game.kitchen.is_over(), game.is_assured(id)

  claim game.kitchen.earned(:computer, id) == game.kitchen.orders[id].tip
}

// Takes the player's action and then all of the computer's, and returns what happened. A claim
// may come with a booking for its steak.
pub fn Game.play(edit self, action: Action, booking: Booking? = none) -> List<Text> {
  claim fails == ((old @kitchen).refusal(action) is not none)
  claim if fails { self == old self }

  // The computer's turns come to an end, and the player's next is later in the evening.
  claim never panics
  claim terminates
  claim if succeeds { @kitchen.is_over() or @kitchen.now() > (old @kitchen).now() }
  claim if succeeds {
    @kitchen.clock(:player) == (old @kitchen).clock(:player) + seconds_for(action)
  }

  claim keeps_owners(old @kitchen, @kitchen)

  // Whatever the computer claims is assured, and stays so for as long as the player only waits.
  claim every id: OrderId {
    if is_newly_claimed(old @kitchen, @kitchen, id)
        or (action is :wait(_) and (old self).is_assured(id)) {
      @is_assured(id)
    }
  }

  // While the player keeps to the timings and the computer takes no patch that they move to, each
  // booked steak stays booked until it has earned its full tip.
  spec is_going_to_plan =
    booking is none and keeps_to_timings(old @booked, (old @kitchen).now(), action)
  claim if succeeds
      and is_going_to_plan
      and not has_taken_a_patch(old @kitchen, @kitchen, old @booked) {
    every timing in old @booked {
      is_booked(@booked, timing.id)
        or @kitchen.earned(:player, timing.id) == @kitchen.orders[timing.id].tip
    }
  }

  var events = act_and_tell(edit @kitchen, action)
  proof outlook.own_action(old @kitchen, action, @kitchen)
  proof outlook.stays_on_course(old @kitchen, action, @kitchen, :computer, @computer.schedule)
  while not @kitchen.is_over() and @kitchen.next_cook() == :computer {
    invariant keeps_owners(old @kitchen, @kitchen)
    invariant is_a_turn_later(old @kitchen, action, @kitchen)
    invariant every id: OrderId {
      if is_newly_claimed(old @kitchen, @kitchen, id)
          or (action is :wait(_) and (old self).is_assured(id)) {
        outlook.is_assured(@kitchen, :computer, @computer.schedule, id)
      }
    }

    decreases @kitchen.clock(:player) - @kitchen.clock(:computer)

    spec before = @kitchen
    reply = @computer.choose(@kitchen)
    told = act_and_tell(edit @kitchen, reply) catch _ { panic("the computer keeps to the rules") }
    proof outlook.stays_on_course(before, reply, @kitchen, :computer, @computer.schedule)
    proof workable.remy_leaves_them_alone(before, reply, @kitchen)
    events.append(told)
  }

  var wanted = bookings_in(@booked)
  if booking is some(added) { wanted = with_booking(wanted, added) }
  wanted = bookings_after(wanted, action, @kitchen)
  proof if is_going_to_plan and not has_taken_a_patch(old @kitchen, @kitchen, @booked) {
    bookings.they_still_work(old @kitchen, action, @kitchen, @booked, wanted)
  }

  events + replan(edit @booked, @kitchen, wanted)
}

// Books just these steaks. Returns false, and changes nothing, unless some timings work for them
// all.
pub fn Game.book_all(edit self, wanted: [Booking]) -> Bool {
  proved require is_in_number_order(wanted)

  claim result == can_work(old @kitchen, wanted)
  claim @kitchen == old @kitchen and @computer == old @computer
  claim result or self == old self

  @booked = bookings.soonest_timings(@kitchen, wanted) else return false
  true
}

// Books the best-paid set of these steaks that works, and tells of each of the others.
pub fn Game.book_best_paid(edit self, wanted: [Booking]) -> List<Text> {
  proved require is_in_number_order(wanted)

  claim @kitchen == old @kitchen and @computer == old @computer

  replan(edit @booked, @kitchen, wanted)
}

// Works out the timings afresh, and tells of each booking that no longer fits.
fn replan(edit booked: BookedTimings, kitchen: Kitchen, wanted: [Booking]) -> List<Text> {
  proved require is_in_number_order(wanted)

  claim works(outlook_of(kitchen, :player), booked) and is_in_number_order(bookings_in(booked))

  // No booking is lost, or said to be, while some timings work for them all.
  claim if can_work(kitchen, wanted) { is_for(wanted, booked) and result.is_empty() }

  booked = bookings.best_paid_timings(kitchen, wanted)
  lost = wanted.filter(booking => not is_booked(booked, booking.id))
  lost.map(booking => story.lost_booking(booking.id, kitchen.now()))
}

// The booked step that's to be taken in this second.
pub fn Game.due_step(self) -> Action? {
  claim if result is some(step) { @kitchen.refusal(step) is none }

  step = try bookings.step_at(@booked, @kitchen.now())
  proof workable.a_due_step_is_allowed(@kitchen, @booked, step)
  step
}

fn act_and_tell(edit kitchen: Kitchen, action: Action) -> List<Text> {
  claim fails == ((old kitchen).refusal(action) is not none)
  claim if fails { kitchen == old kitchen } else { is_next(old kitchen, action, kitchen) }

  before = copy kitchen
  kitchen.act(action)
  story.tell(before, action, kitchen)
}

// The board and the prompt, or the result if the game is over.
pub fn Game.view(self) -> List<Text> {
  claim never panics
  claim terminates

  if @kitchen.is_over() { return story.ending(@kitchen) }
  var lines = board.draw(@kitchen, @computer.schedule, @booked)
  lines.push(board.prompt)
  lines
}
