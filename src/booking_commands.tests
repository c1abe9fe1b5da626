import random
import ./deeds { deed_in }
import ./fixtures { after, kitchen_with, medium }
import ./kitchen { Action, order_ids }
import ./orders { Order, deal }
import ./players { dabble }
import ./waiting { go, plain_wait }

fn accepts(take game: Game, id: OrderId, start: Patch?, finish: Patch) -> Bool {
  _ = book(edit game, id, start, finish) catch _ { return false }
  true
}

test "fit lists just what book would accept" (seed: Int) {
  var game = Game.new(Kitchen.new(deal(seed))), rng = random.new(seed)
  while game.kitchen.now() < (seed & 31) { dabble(edit game, edit rng) }
  id = rng.below(12)
  mine = game.kitchen.steak_of(:player, id)
  if mine is none and game.kitchen.statuses[id] != :open {
    expect fit(game, id) fails :not_open(_)
    return
  }

  pairs = Patch.all.flat_map(start => Patch.all.map(finish => Way { start, finish }))
  ways = pairs.filter(way => accepts(game, id, way.start, way.finish))
  expect fit(game, id) == story.list_ways(id, ways)

  // The player's own steak needs no start to be named.
  if mine is not none {
    expect Patch.all.filter(finish => accepts(game, id, none, finish))
      == ways.map(way => way.finish)
  }
}

// The patches that a `book` with none is to try, in turn.
fn patches_to_try(kitchen: Kitchen, id: OrderId) -> List<Patch> {
  on = kitchen.steak_of(:player, id) else return Patch.all.filter(patch => kitchen.is_free(patch))
  [on.patch] + Patch.all.filter(patch => patch != on.patch)
}

// Compares `book` with no patch against naming each patch in turn.
fn check_book_anywhere(game: Game, id: OrderId) {
  var chosen = copy game, named = copy game
  for patch in patches_to_try(game.kitchen, id) {
    events = book(edit named, id, none, patch) catch _ { continue }
    expect book_anywhere(edit chosen, id) == events
    expect chosen == named
    return
  }

  if game.kitchen.statuses[id] != :open and game.kitchen.steak_of(:player, id) is none {
    expect book_anywhere(edit chosen, id) fails Refusal.not_open(_)
  } else if Patch.all.any(start => Patch.all.any(finish => accepts(game, id, start, finish))) {
    expect book_anywhere(edit chosen, id) fails Objection.fits_only_with_a_move(_)
  } else {
    expect book_anywhere(edit chosen, id) fails Objection.no_fit_at_all(_)
  }

  expect chosen == game
}

test "book with no patch does just what naming the first that's accepted does" (seed: Int) {
  var game = Game.new(Kitchen.new(deal(seed))), rng = random.new(seed)
  while game.kitchen.now() < (seed & 63) and not game.kitchen.is_over() {
    dabble(edit game, edit rng)
  }

  for id in order_ids { check_book_anywhere(game, id) }
}

test "book with no patch does what naming one does for a steak that was claimed by hand" (
  seed: Int,
  patch: Patch,
) {
  for id in order_ids {
    var game = Game.new(Kitchen.new(deal(seed)))
    _ = game.play(:start(id, patch))
    check_book_anywhere(game, id)
  }
}

test "an open order doesn't fit when no patch is free" {
  late = Order { ..medium, due: 100 }
  claims: List<Action> = Patch.all.map(patch => :start(Int(patch), patch))
  var game = Game.new(after(kitchen_with([late; 6]), claims + [:wait(6)]))
  expect book_anywhere(edit game, 5) fails Objection.no_fit_at_all(5)
}

test "an evening of bookings goes just as it does when the same things are typed by hand" (
  seed: Int,
) {
  var game = Game.new(Kitchen.new(deal(seed))), rng = random.new(seed)
  var by_hand = copy game, told = List<Text>(), told_by_hand = List<Text>()
  while not game.kitchen.is_over() {
    id = rng.below(12)
    patch = Patch.all[rng.below(5)]
    events = match rng.below(14) {
      0 => plain_wait(edit game)
      1 => drop(edit game, id)
      2 | 3 => go(edit game)
      4..=7 => book(edit game, id, none, patch)
      12 | 13 => book_anywhere(edit game, id)
      else => book(edit game, id, patch, Patch.all[rng.below(5)])
    } catch _ {
      []
    }

    told.append(events.filter(line => not line.ends_with("no longer fits.")))
    deeds = events.filter_map(event => deed_in(event, "You"))
    while by_hand.kitchen.clock(:player) < game.kitchen.clock(:player) {
      deed = deeds.first_where(step => step.at == by_hand.kitchen.now())
      told_by_hand.append(by_hand.play(deed?.action else :wait(1)))
    }

    expect told == told_by_hand
    expect game.kitchen == by_hand.kitchen and game.computer == by_hand.computer
  }
}
