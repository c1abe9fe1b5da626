// One evening against the computer, seen from the player's turns.
import ./board
import ./bookings {
  Booking, Objection, bookings_after, bookings_in, can_work, is_booked, is_for, is_in_number_order,
  with_booking,
}
import ./computer { Computer }
import ./grill { Patch, is_in_letter_order }
import ./kitchen { Action, Kitchen, Refusal, is_next, seconds_for }
import ./orders { OrderId }
import ./outlook { outlook_of }
import ./story
import ./timing_search { BookedTimings }
import ./workable { has_taken_a_patch, is_a_turn_later, keeps_to_timings, works }

part proofs/game

pub type Game {
  pub readonly kitchen: Kitchen,
  pub readonly computer: Computer,
  pub readonly booked: BookedTimings = [],
}
  // The player is only ever asked on their own turn.
  claim @kitchen.is_over() or @kitchen.next_cook() == :player
  // The booked timings always work.
  claim works(outlook_of(@kitchen, :player), @booked)
  claim is_in_number_order(bookings_in(@booked))

pub fn Game.new(take kitchen: Kitchen) -> Game {
  require kitchen.next_cook() == :player

  Game { kitchen, computer: Computer.new() }
}

// Whether the computer has earned the order's full tip, or its schedule would.
pub spec fn Game.is_assured(self, id: OrderId) -> Bool {
  outlook.is_assured(@kitchen, :computer, @computer.schedule, id)
}

pub spec fn is_newly_claimed(before: Kitchen, after: Kitchen, id: OrderId) -> Bool {
  before.statuses[id] == :open and after.statuses[id].cook() == :computer
}

// An order that wasn't open still isn't, and has the same cook.
spec fn keeps_owners(before: Kitchen, after: Kitchen) -> Bool {
  every id: OrderId {
    before.statuses[id] == :open
      or (after.statuses[id] != :open and after.statuses[id].cook() == before.statuses[id].cook())
  }
}

// So an assured order has paid in full by the end.
pub proof fn assured_orders_pay(game: Game, id: OrderId) {
  require game.kitchen.is_over(), game.is_assured(id)

  claim game.kitchen.earned(:computer, id) == game.kitchen.orders[id].tip
}

// Takes the player's action and then all of the computer's, and returns what happened. A claim
// may come with a booking for its steak.
pub fn Game.play(edit self, action: Action, booking: Booking? = none) -> List<Text> {
  claim fails == ((old @kitchen).refusal(action) is not none)
  claim if fails { self == old self }

  // The computer's turns come to an end, and the player's next is later in the evening.
  claim never panics
  claim terminates
  claim if succeeds { @kitchen.is_over() or @kitchen.now() > (old @kitchen).now() }
  claim if succeeds {
    @kitchen.clock(:player) == (old @kitchen).clock(:player) + seconds_for(action)
  }

  claim keeps_owners(old @kitchen, @kitchen)

  // Whatever the computer claims is assured, and stays so for as long as the player only waits.
  claim every id: OrderId {
    if is_newly_claimed(old @kitchen, @kitchen, id)
        or (action is :wait(_) and (old self).is_assured(id)) {
      @is_assured(id)
    }
  }

  // While the player keeps to the timings and the computer takes no patch that they move to, each
  // booked steak stays booked until it has earned its full tip.
  spec is_going_to_plan =
    booking is none and keeps_to_timings(old @booked, (old @kitchen).now(), action)
  claim if succeeds
      and is_going_to_plan
      and not has_taken_a_patch(old @kitchen, @kitchen, old @booked) {
    every timing in old @booked {
      is_booked(@booked, timing.id)
        or @kitchen.earned(:player, timing.id) == @kitchen.orders[timing.id].tip
    }
  }

  var events = act_and_tell(edit @kitchen, action)
  proof outlook.own_action(old @kitchen, action, @kitchen)
  proof outlook.stays_on_course(old @kitchen, action, @kitchen, :computer, @computer.schedule)
  while not @kitchen.is_over() and @kitchen.next_cook() == :computer {
    invariant keeps_owners(old @kitchen, @kitchen)
    invariant is_a_turn_later(old @kitchen, action, @kitchen)
    invariant every id: OrderId {
      if is_newly_claimed(old @kitchen, @kitchen, id)
          or (action is :wait(_) and (old self).is_assured(id)) {
        outlook.is_assured(@kitchen, :computer, @computer.schedule, id)
      }
    }

    decreases @kitchen.clock(:player) - @kitchen.clock(:computer)

    spec before = @kitchen
    reply = @computer.choose(@kitchen)
    told = act_and_tell(edit @kitchen, reply) catch _ { panic("the computer keeps to the rules") }
    proof outlook.stays_on_course(before, reply, @kitchen, :computer, @computer.schedule)
    proof workable.remy_leaves_them_alone(before, reply, @kitchen)
    events.append(told)
  }

  var wanted = bookings_in(@booked)
  if booking is some(added) { wanted = with_booking(wanted, added) }
  wanted = bookings_after(wanted, action, @kitchen)
  proof if is_going_to_plan and not has_taken_a_patch(old @kitchen, @kitchen, @booked) {
    bookings.they_still_work(old @kitchen, action, @kitchen, @booked, wanted)
  }

  events + replan(edit @booked, @kitchen, wanted)
}

// Works out the timings afresh, and tells of each booking that no longer fits.
fn replan(edit booked: BookedTimings, kitchen: Kitchen, wanted: [Booking]) -> List<Text> {
  proved require is_in_number_order(wanted)

  claim works(outlook_of(kitchen, :player), booked) and is_in_number_order(bookings_in(booked))

  // No booking is lost, or said to be, while some timings work for them all.
  claim if can_work(kitchen, wanted) { is_for(wanted, booked) and result.is_empty() }

  booked = bookings.best_paid_timings(kitchen, wanted)
  lost = wanted.filter(booking => not is_booked(booked, booking.id))
  lost.map(booking => story.lost_booking(booking.id, kitchen.now()))
}

// Claims an order for the patch and books it. With no `finish`, it's to finish on that patch. It
// may be a steak that the player already has, if there's no `finish` or it lies on the patch.
pub fn Game.book(edit self, id: OrderId, patch: Patch, finish: Patch?) -> List<Text> {
  spec before = old @kitchen
  spec is_mine = before.steak_of(:player, id) is some(on) and (finish is none or on.patch == patch)
  spec asked = with_booking(bookings_in(old @booked), Booking { id, finish: finish else patch })

  // It's refused just when a claim would be, or when no timings work, and that costs nothing.
  claim if is_mine {
    succeeds == can_work(before, asked)
  } else if after_claim(before, id, patch) returns claimed {
    succeeds == can_work(claimed, asked)
  } else {
    fails Refusal
  }

  // The pairs of patches that it accepts are just those that `fit` lists.
  claim if finish is some(named) { succeeds == (old self).has_way(id, patch, named) }

  claim if fails { self == old self }
  claim if is_mine { @kitchen == before and @computer == old @computer }

  booking = Booking { id, finish: finish else patch }
  wanted = with_booking(bookings_in(@booked), booking)
  if @kitchen.steak_of(:player, id) is some(on) and (finish is none or on.patch == patch) {
    @booked = bookings.soonest_timings(@kitchen, wanted) else fail Objection.no_fit_that_way(id)
    return []
  }

  if not bookings.are_workable(after_claim(@kitchen, id, patch), wanted) {
    fail Objection.no_fit_that_way(id)
  }

  @play(:start(id, patch), booking)
}

// Books an open order or one of the player's steaks, on a patch that's chosen for it.
pub fn Game.book_anywhere(edit self, id: OrderId) -> List<Text> {
  spec before = old self

  // It's accepted just when some patch would be, and then does just what naming that patch does.
  claim succeeds == any patch: Patch { before.would_book(id, patch) }
  claim if succeeds {
    any patch: Patch {
      before.is_first_choice(id, patch)
        and after_book(before, id, patch) returns named
        and named == (self, result)
    }
  }

  claim if fails { self == before }
  claim (fails Refusal(_))
    == (before.kitchen.statuses[id] != :open and before.kitchen.steak_of(:player, id) is none)

  // The player is told that it doesn't fit only when no timings work, with any patches at all.
  claim if fails Objection(_) {
    if before.has_any_way(id) {
      fails Objection.fits_only_with_a_move(_)
    } else {
      fails Objection.no_fit_at_all(_)
    }
  }

  @book(id, @patch_for(id), none)
}

// The first patch that `book` would accept by itself. A steak stays where it starts if it can.
fn Game.patch_for(self, id: OrderId) -> Patch {
  claim succeeds == any patch: Patch { @would_book(id, patch) }
  claim if succeeds { @is_first_choice(id, result) }
  claim (fails Refusal(_))
    == (@kitchen.statuses[id] != :open and @kitchen.steak_of(:player, id) is none)
  claim if fails Objection(_) {
    if @has_any_way(id) {
      fails Objection.fits_only_with_a_move(_)
    } else {
      fails Objection.no_fit_at_all(_)
    }
  }

  ways = @ways_to_book(id)
  if ways.first_where(((start, finishes)) => finishes.has(start)) is some(way) { return way.0 }

  // Any way that's left has a move, and an open order would need two patches named for that.
  moving = ways.first_where(way => not way.1.is_empty()) else fail Objection.no_fit_at_all(id)
  prove @has_way(id, moving.0, moving.1[0])
  if @kitchen.statuses[id] == :open { fail Objection.fits_only_with_a_move(id) }
  moving.1[0]
}

// Lists the ways in which `book` would accept the order.
pub fn Game.fit(self, id: OrderId) -> List<Text> { story.ways_to_book(id, @ways_to_book(id)) }

// Each patch that the order could start on, from A to E, with those that it could then finish on.
fn Game.ways_to_book(self, id: OrderId) -> List<(Patch, List<Patch>)> {
  claim fails == (@kitchen.statuses[id] != :open and @kitchen.steak_of(:player, id) is none)
  claim if succeeds {
    every start: Patch {
      every finish: Patch {
        @has_way(id, start, finish) == any way in result { way.0 == start and way.1.has(finish) }
      }
    }
  }

  claim if succeeds {
    is_in_letter_order(result.map(way => way.0))
      and every way in result { is_in_letter_order(way.1) }
  }

  claim if @kitchen.steak_of(:player, id) is some(on) {
    succeeds and result.size == 1 and result[0].0 == on.patch
  }

  others = bookings_in(@booked)
  if @kitchen.steak_of(:player, id) is some(on) {
    return [(on.patch, bookings.finishes_for(@kitchen, others, id))]
  }

  if @kitchen.statuses[id] != :open { fail Refusal.not_open(id) }
  var ways = List<(Patch, List<Patch>)>()
  for start in Patch.all {
    if not @kitchen.is_free(start) { continue }
    ways.push((start, bookings.finishes_for(after_claim(@kitchen, id, start), others, id)))
  }

  ways
}

// The kitchen just after the player's claim, before the computer has replied.
fn after_claim(take kitchen: Kitchen, id: OrderId, patch: Patch) -> Kitchen {
  kitchen.act(:start(id, patch))
  kitchen
}

// Ends a booking. Its steak then holds its patch, which other bookings may have counted on.
pub fn Game.drop(edit self, id: OrderId) -> List<Text> {
  claim @kitchen == old @kitchen and @computer == old @computer
  claim if fails { self == old self }

  if not is_booked(@booked, id) { fail Objection.not_booked(id) }
  wanted = bookings_in(@booked).filter(booking => booking.id != id)
  replan(edit @booked, @kitchen, wanted)
}

// The booked step that's to be taken in this second.
pub fn Game.due_step(self) -> Action? {
  claim if result is some(step) { @kitchen.refusal(step) is none }

  step = try bookings.step_at(@booked, @kitchen.now())
  proof workable.a_due_step_is_allowed(@kitchen, @booked, step)
  step
}

fn act_and_tell(edit kitchen: Kitchen, action: Action) -> List<Text> {
  claim fails == ((old kitchen).refusal(action) is not none)
  claim if fails { kitchen == old kitchen } else { is_next(old kitchen, action, kitchen) }

  before = copy kitchen
  kitchen.act(action)
  story.tell(before, action, kitchen)
}

// The board and the prompt, or the result if the game is over.
pub fn Game.view(self) -> List<Text> {
  claim never panics
  claim terminates

  if @kitchen.is_over() { return story.ending(@kitchen) }
  var lines = board.draw(@kitchen, @computer.schedule, @booked)
  lines.push(board.prompt)
  lines
}
