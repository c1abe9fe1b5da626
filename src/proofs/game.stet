// The terms for the claims about `book` and `fit`.
part of game

// The game and the events once the player has named the patch.
fn after_book(take game: Game, id: OrderId, patch: Patch) -> (Game, List<Text>) {
  events = game.book(id, patch, none)
  (game, events)
}

// Whether any timings work for the order and the other bookings, with these two patches. The
// player's own steak starts where it lies.
spec fn Game.has_way(self, id: OrderId, start: Patch, finish: Patch) -> Bool {
  asked = with_booking(bookings_in(@booked), Booking { id, finish })
  if @kitchen.steak_of(:player, id) is some(on) {
    start == on.patch and can_work(@kitchen, asked)
  } else {
    after_claim(@kitchen, id, start) returns claimed and can_work(claimed, asked)
  }
}

spec fn Game.has_any_way(self, id: OrderId) -> Bool {
  any start: Patch {
    any finish: Patch { @has_way(id, start, finish) }
  }
}

// Whether `book` would accept the order with this one patch.
spec fn Game.would_book(self, id: OrderId, patch: Patch) -> Bool {
  @has_way(id, @kitchen.steak_of(:player, id)?.patch else patch, patch)
}

// Where the player's steak lies comes first, and then the patches from A to E.
spec fn Game.is_first_choice(self, id: OrderId, patch: Patch) -> Bool {
  lies = @kitchen.steak_of(:player, id)?.patch
  @would_book(id, patch) and every other: Patch {
    if patch != lies and (other == lies or Int(other) < Int(patch)) { not @would_book(id, other) }
  }
}
