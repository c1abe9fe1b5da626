// The terms for the claims about `book` and `fit`.
part of booking_commands

// The game and the events once the player has named the patch.
fn after_book(take game: Game, id: OrderId, patch: Patch) -> (Game, List<Text>) {
  events = book(edit game, id, none, patch)
  (game, events)
}

// Whether any timings work for the order and the other bookings, with these two patches. The
// player's own steak starts where it lies.
spec fn has_way(game: Game, id: OrderId, start: Patch, finish: Patch) -> Bool {
  asked = with_booking(bookings_in(game.booked), Booking { id, finish })
  if game.kitchen.steak_of(:player, id) is some(on) {
    start == on.patch and can_work(game.kitchen, asked)
  } else {
    after_claim(game.kitchen, id, start) returns claimed and can_work(claimed, asked)
  }
}

spec fn has_any_way(game: Game, id: OrderId) -> Bool {
  any start: Patch {
    any finish: Patch { has_way(game, id, start, finish) }
  }
}

// Whether `book` would accept the order with this one patch.
spec fn would_book(game: Game, id: OrderId, patch: Patch) -> Bool {
  has_way(game, id, game.kitchen.steak_of(:player, id)?.patch else patch, patch)
}

// Where the player's steak lies comes first, and then the patches from A to E.
spec fn is_first_choice(game: Game, id: OrderId, patch: Patch) -> Bool {
  lies = game.kitchen.steak_of(:player, id)?.patch
  would_book(game, id, patch) and every other: Patch {
    if patch != lies and (other == lies or Int(other) < Int(patch)) {
      not would_book(game, id, other)
    }
  }
}
