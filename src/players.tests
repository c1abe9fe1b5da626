// Players who act at random, for the tests that need a game in full swing.
import random
import ./booking_commands { book, book_anywhere, drop }
import ./bookings { is_booked }
import ./fixtures { meddle }
import ./game { Game }
import ./grill { Patch }
import ./kitchen { order_ids }
import ./orders { OrderId }

// The player's steaks that aren't booked.
pub fn unbooked(game: Game) -> List<OrderId> {
  order_ids.filter(id => {
    game.kitchen.steak_of(:player, id) is not none and not is_booked(game.booked, id)
  })
}

// A player who keeps one unbooked steak on the grill, and often misses its cues.
pub fn neglect(edit game: Game, edit rng: random.Rng) {
  id = rng.below(12)
  patch = Patch.all[rng.below(5)]
  _ = match (unbooked(game).first(), rng.below(8)) {
    (none, 1..=7) => game.play(:start(id, patch))
    (some(mine), 1) => game.play(:turn(mine))
    (_, 2) => book_anywhere(edit game, id)
    else => game.play(:wait(1 + rng.below(8)))
  } catch _ {
    return
  }
}

// A player who books orders at random, and now and then drops one or acts by hand.
pub fn dabble(edit game: Game, edit rng: random.Rng) {
  id = rng.below(12)
  patch = Patch.all[rng.below(5)]
  finish = Patch.all[rng.below(5)]
  match rng.below(30) {
    0 => _ = game.play(meddle(game.kitchen, edit rng))
    1 | 2 => _ = game.play(:wait(1))
    3 => _ = drop(edit game, id) catch _ { return }
    4..=14 => _ = book(edit game, id, none, patch) catch _ { return }
    else => _ = book(edit game, id, patch, finish) catch _ { return }
  }
}
