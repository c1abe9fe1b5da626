// Answers `book`, `fit` and `drop`.
import ./bookings {
  Booking, Objection, Way, are_in_letter_order, bookings_in, can_work, is_booked, ways_from,
  with_booking,
}
import ./game { Game }
import ./grill { Patch }
import ./kitchen { Kitchen, Refusal }
import ./orders { OrderId }
import ./story

part proofs/booking_commands

// Books the order to finish on a patch. If the player's steak lies on `start`, or no start is
// named, that's all. Any other order is claimed for `start`, or if that isn't named, for `finish`.
pub fn book(edit game: Game, id: OrderId, start: Patch?, finish: Patch) -> List<Text> {
  spec before = old game.kitchen
  spec is_mine = before.steak_of(:player, id) is some(on) and (start is none or start == on.patch)
  spec asked = with_booking(bookings_in(old game.booked), Booking { id, finish })

  // It's refused just when a claim would be, or when no timings work, and that costs nothing.
  claim if is_mine {
    succeeds == can_work(before, asked)
  } else if after_claim(before, id, start else finish) returns claimed {
    succeeds == can_work(claimed, asked)
  } else {
    fails Refusal
  }

  // The pairs of patches that it accepts are just those that `fit` lists.
  claim if start is some(named) { succeeds == has_way(old game, id, named, finish) }

  claim if fails { game == old game }
  claim if is_mine {
    game.kitchen == before and game.computer == old game.computer
  }

  booking = Booking { id, finish }
  wanted = with_booking(bookings_in(game.booked), booking)
  if game.kitchen.steak_of(:player, id) is some(on) and (start is none or start == on.patch) {
    if not game.book_all(wanted) { fail Objection.no_fit_that_way(id) }
    return []
  }

  claimed_for = start else finish
  if not bookings.are_workable(after_claim(game.kitchen, id, claimed_for), wanted) {
    fail Objection.no_fit_that_way(id)
  }

  game.play(:start(id, claimed_for), booking)
}

// Books an open order or one of the player's steaks, on a patch that's chosen for it.
pub fn book_anywhere(edit game: Game, id: OrderId) -> List<Text> {
  spec before = old game

  // It's accepted just when some patch would be, and then does just what naming that patch does.
  claim succeeds == any patch: Patch { would_book(before, id, patch) }
  claim if succeeds {
    any patch: Patch {
      is_first_choice(before, id, patch)
        and after_book(before, id, patch) returns named
        and named == (game, result)
    }
  }

  claim if fails { game == before }
  claim (fails Refusal(_))
    == (before.kitchen.statuses[id] != :open and before.kitchen.steak_of(:player, id) is none)

  // The player is told that it doesn't fit only when no timings work, with any patches at all.
  claim if fails Objection(_) {
    if has_any_way(before, id) {
      fails Objection.fits_only_with_a_move(_)
    } else {
      fails Objection.no_fit_at_all(_)
    }
  }

  book(edit game, id, none, first_finish(game, id))
}

// The first finish that `book` would accept with no start. A steak stays where it starts if it can.
fn first_finish(game: Game, id: OrderId) -> Patch {
  claim succeeds == any patch: Patch { would_book(game, id, patch) }
  claim if succeeds { is_first_choice(game, id, result) }
  claim (fails Refusal(_))
    == (game.kitchen.statuses[id] != :open and game.kitchen.steak_of(:player, id) is none)
  claim if fails Objection(_) {
    if has_any_way(game, id) {
      fails Objection.fits_only_with_a_move(_)
    } else {
      fails Objection.no_fit_at_all(_)
    }
  }

  ways = ways_to_book(game, id)
  if ways.first_where(way => way.start == way.finish) is some(staying) { return staying.finish }

  // Any way that's left has a move, and an open order would need two patches named for that.
  moving = ways.first() else fail Objection.no_fit_at_all(id)
  prove has_way(game, id, moving.start, moving.finish)
  if game.kitchen.statuses[id] == :open { fail Objection.fits_only_with_a_move(id) }
  moving.finish
}

// Lists the ways in which `book` would accept the order.
pub fn fit(game: Game, id: OrderId) -> List<Text> { story.list_ways(id, ways_to_book(game, id)) }

// Every way to book the order, by its start from A to E, and then likewise by its finish.
fn ways_to_book(game: Game, id: OrderId) -> List<Way> {
  claim fails == (game.kitchen.statuses[id] != :open and game.kitchen.steak_of(:player, id) is none)
  claim if succeeds {
    every start: Patch {
      every finish: Patch {
        has_way(game, id, start, finish) == result.has(Way { start, finish })
      }
    }
  }

  claim if succeeds { are_in_letter_order(result) }
  claim if game.kitchen.steak_of(:player, id) is some(on) {
    succeeds and every way in result { way.start == on.patch }
  }

  others = bookings_in(game.booked)
  if game.kitchen.steak_of(:player, id) is some(on) {
    return ways_from(game.kitchen, others, id, on.patch)
  }

  if game.kitchen.statuses[id] != :open { fail Refusal.not_open(id) }
  var ways = List<Way>()
  for done, start in Patch.all {
    invariant are_in_letter_order(ways)
    invariant every way: Way {
      ways.has(way) == (Int(way.start) < done and has_way(game, id, way.start, way.finish))
    }

    if not game.kitchen.is_free(start) { continue }
    ways.append(ways_from(after_claim(game.kitchen, id, start), others, id, start))
  }

  ways
}

// The kitchen just after the player's claim, before the computer has replied.
fn after_claim(take kitchen: Kitchen, id: OrderId, patch: Patch) -> Kitchen {
  kitchen.act(:start(id, patch))
  kitchen
}

// Ends a booking. Its steak then holds its patch, which other bookings may have counted on.
pub fn drop(edit game: Game, id: OrderId) -> List<Text> {
  claim game.kitchen == old game.kitchen and game.computer == old game.computer
  claim if fails { game == old game }

  if not is_booked(game.booked, id) { fail Objection.not_booked(id) }
  wanted = bookings_in(game.booked).filter(booking => booking.id != id)
  game.book_best_paid(wanted)
}
