import random
import ./board
import ./booking_commands { book, book_anywhere }
import ./fixtures { after, kitchen_with, loses_by_waiting, meddle, medium }
import ./kitchen { Kitchen, order_ids }
import ./orders { Grade, Order, deal }
import ./players { dabble, neglect, unbooked }
import ./timing_search { BookedTimings }

fn says_now(game: Game, deed: Str = "") -> Bool {
  game.view().any(line => line.contains("{deed} NOW"))
}

// The second at which a plain wait ends, after the player has claimed the first order.
fn wakes_at(orders: [Order], patch: Patch) -> Int {
  var game = Game.new(kitchen_with(orders))
  _ = game.play(:start(0, patch))
  _ = plain_wait(edit game)
  game.kitchen.now()
}

test "a plain wait ends when a steak needs turning" { expect wakes_at([medium], :b) == 12 }

test "a plain wait ends when a patch comes free" {
  // The computer rests its rare steak in second 10.
  expect wakes_at([medium, Order { ..medium, grade: :rare }], :d) == 11
}

test "a plain wait ends for each of the five patches, with nothing else to end it" {
  // The computer rests a rare steak, before the player's on a cool patch needs anything.
  (patch, mine, rested_at) =
    each((Patch.a, Patch.d, 10), (:b, :d, 15), (:c, :d, 15), (:d, :e, 30), (:e, :d, 30))
  orders = [Order { grade: :well_done, due: 100, tip: 16 }, Order { ..medium, grade: :rare }]
  var game = Game.new(after(kitchen_with(orders), [:start(0, mine), :start(1, patch)]))
  _ = plain_wait(edit game)
  expect game.kitchen.now() == rested_at + 1
  expect game.kitchen.is_free(patch) and not calls.is_called(game.kitchen, :player)
}

test "a plain wait ends when a steak is smoked, and has to move to be in time" {
  expect wakes_at([Order { ..medium, wish: :smoked, due: 40 }], :d) == 15
}

test "a plain wait ends in the last second that a move could save a steak from the fine" {
  // Eight seconds on cool and eleven on hot make 41, which is underdone but isn't sent back.
  expect wakes_at([Order { ..medium, due: 19 }], :d) == 8
}

test "a plain wait ends in the last second to save half a tip, while the computer hogs a patch" {
  // Ten seconds on cool and twenty on warm make 50.
  expect wakes_at([Order { ..medium, wish: :seared, due: 30 }, medium], :d) == 10
}

test "a plain wait ends when a steak that was never turned reaches its grade" {
  var game = Game.new(kitchen_with([medium]))
  _ = game.play(:start(0, :b))
  _ = game.play(:wait(14))
  _ = plain_wait(edit game)
  expect game.kitchen.now() == 25
}

test "a plain wait ends for a booked steak's step, and not for its cue" {
  // Left to its cues, this steak would be turned at 12.
  var game = Game.new(kitchen_with([medium]))
  _ = book(edit game, 0, none, :b)
  _ = plain_wait(edit game)
  expect game.kitchen.now() == 10 and says_now(game, "turn")
}

test "a plain wait tells of all that happened meanwhile" {
  var game = Game.new(kitchen_with([medium, medium]))
  _ = game.play(:start(0, :d))
  var waited = copy game
  events = plain_wait(edit game)
  expect events.size >= 2
  expect events == waited.play(:wait(game.kitchen.now() - waited.kitchen.now()))
}

test "waiting, turning, waiting and resting earns the full tip on any grade and patch" {
  var game = Game.new(kitchen_with([Order { grade: each(Grade.all), due: 100, tip: 10 }]))
  _ = game.play(:start(0, each(Patch.all)))
  for action in [Action.turn(0), :rest(0)] {
    if not calls.is_called(game.kitchen, :player) { _ = plain_wait(edit game) }
    _ = game.play(action)
  }

  expect game.kitchen.tips(:player) == 10
}

test "a plain wait doesn't call for a rest just before the steak has its wish" {
  // The steak is in its grade from second 26, and smoked at 29.
  var game = Game.new(kitchen_with([Order { ..medium, grade: :medium_rare, wish: :smoked }]))
  for action in [Action.start(0, :b), :wait(6), :turn(0), :move(0, :d)] { _ = game.play(action) }
  _ = plain_wait(edit game)
  _ = game.play(:rest(0))
  expect game.kitchen.tips(:player) == 16
}

// The seconds that an order allows beyond what the hot patch needs.
type Slack = Int where 0 <= it <= 50

test "a player who acts only on NOW, between plain waits, gets all that the patch can earn" (
  grade: Grade,
  patch: Patch,
  slack: Slack,
) {
  due = grade.low.ceil_div(3) + slack
  var game = Game.new(kitchen_with([Order { grade, due, tip: 16 }]))
  _ = game.play(:start(0, patch))
  while not game.kitchen.is_over() {
    if says_now(game, "turn") {
      _ = game.play(:turn(0))
    } else if says_now(game, "rest") {
      _ = game.play(:rest(0))
    } else {
      _ = plain_wait(edit game)
    }
  }

  short = grade.low - patch.heat.rate * due
  expect game.kitchen.tips(:player) == if short <= 0 { 16 } else if short <= 10 { 8 } else { -5 }
}

test "plain waits never sleep through a steak's due second" (seed: Int, id: OrderId, patch: Patch) {
  var game = Game.new(Kitchen.new(deal(seed))), last_seen_at = 0
  _ = game.play(:start(id, patch))
  while not game.kitchen.is_over() {
    if game.kitchen.steak_of(:player, id) is not none { last_seen_at = game.kitchen.now() }
    _ = plain_wait(edit game)
  }

  expect last_seen_at == game.kitchen.orders[id].due
}

test "a plain wait passes no second in which a line would say NOW" (seed: Int) {
  var game = Game.new(Kitchen.new(deal(seed))), rng = random.new(seed)
  while not game.kitchen.is_over() {
    if rng.below(3) == 0 {
      _ = game.play(meddle(game.kitchen, edit rng))
      continue
    }

    var watched = copy game
    _ = plain_wait(edit game)
    for _ in 1..game.kitchen.now() - watched.kitchen.now() {
      _ = watched.play(:wait(1))
      expect not says_now(watched)
    }
  }
}

// An evening of three orders, which are often due too soon for a cool patch.
fn short_evening(edit rng: random.Rng) -> Game {
  orders = deal(rng.below(1000))[..3].map(order => Order { ..order, due: 27 + rng.below(50) })
  Game.new(kitchen_with(orders))
}

test "a plain wait passes no second after which an unbooked steak could earn less" (seed: Int) {
  var rng = random.new(seed)
  for _ in 0..5 {
    var game = short_evening(edit rng)
    while not game.kitchen.is_over() {
      if rng.below(2) == 0 or unbooked(game).is_empty() {
        neglect(edit game, edit rng)
        continue
      }

      var watched = copy game
      _ = plain_wait(edit game)
      for _ in 1..game.kitchen.now() - watched.kitchen.now() {
        _ = watched.play(:wait(1))
        expect not unbooked(watched).any(id => loses_by_waiting(watched.kitchen, id))
      }
    }
  }
}

// Why a plain wait that was at `before` a second ago should end now, going by the board.
fn should_wake(before: Game, events: [Text], game: Game) -> Bool {
  has_freed =
    Patch.all.any(patch => game.kitchen.is_free(patch) and not before.kitchen.is_free(patch))
  has_freed or says_now(game) or events.any(line => line.ends_with("no longer fits."))
}

test "with every steak booked, a plain wait ends just for NOW, a lost booking or a free patch" (
  seed: Int,
) {
  var game = Game.new(Kitchen.new(deal(seed))), rng = random.new(seed)
  while game.kitchen.now() < 60 and not game.kitchen.is_over() {
    dabble(edit game, edit rng)
    mine = order_ids.count(id => game.kitchen.steak_of(:player, id) is not none)
    if mine == 0 or mine > game.booked.size or rng.below(8) > 0 { continue }

    var watched = copy game
    _ = plain_wait(edit game)
    while watched.kitchen.now() < game.kitchen.now() {
      before = copy watched
      events = watched.play(:wait(1))
      expect should_wake(before, events, watched) == (watched.kitchen.now() == game.kitchen.now())
    }
  }
}

// Whether Remy has laid or moved a steak on a patch that a booked one was to move to.
fn has_taken(events: [Text], booked: BookedTimings) -> Bool {
  booked.filter(timing => timing.move_at is not none).any(timing => {
    events.any(line => line.contains("] Remy ") and line.ends_with(" {timing.finish.letter}."))
  })
}

test "typing only go earns every booked tip, unless Remy takes a patch that's to be moved to" (
  seed: Int,
) {
  var game = Game.new(Kitchen.new(deal(seed))), rng = random.new(seed)
  while game.kitchen.now() < 12 + (seed & 31) { dabble(edit game, edit rng) }
  ids = game.booked.map(timing => timing.id)
  while not game.booked.is_empty() {
    planned = copy game.booked
    events = go(edit game)
    expect game.view().all(line => line.size <= 80)
    if game.booked.size < planned.size and has_taken(events, planned) { return }
  }

  for id in ids {
    expect game.kitchen.earned(:player, id) == game.kitchen.orders[id].tip
  }
}

// Whether an unbooked steak is due, or its line says NOW, in any of the next seconds if both cooks
// only wait.
fn would_call(game: Game, seconds: Int) -> Bool {
  var kitchen = copy game.kitchen
  while kitchen.now() < game.kitchen.now() + seconds and not kitchen.is_over() {
    lines = board.draw(kitchen, [], game.booked)
    if lines.any(line => line.contains("NOW") and not line.contains("booked:")) { return true }
    if unbooked(game).any(id => kitchen.orders[id].due == kitchen.now()) { return true }
    kitchen.act(:wait(1))
  }

  false
}

// Compares `go` with a plain wait and a step by hand.
fn check_go(edit game: Game) {
  var by_hand = copy game, events = List<Text>(), step = game.due_step()
  if step is none {
    events = plain_wait(edit by_hand)
    step = by_hand.due_step()
    booked_ids = by_hand.booked.map(timing => timing.id)
    if calls.is_called(by_hand.kitchen, :player, booked_ids) { step = none }
    if step is some(due) and would_call(by_hand, seconds_for(due)) { step = none }
  }

  if step is some(due) { events.append(by_hand.play(due)) }
  expect go(edit game) == events
  expect game == by_hand
}

test "a go that has waited takes its step just when no unbooked steak would call during it" (
  seed: Int,
) {
  var game = Game.new(Kitchen.new(deal(seed))), rng = random.new(seed)
  while not game.kitchen.is_over() {
    if game.booked.is_empty() or rng.below(5) == 0 {
      neglect(edit game, edit rng)
      _ = book_anywhere(edit game, rng.below(12)) catch _ { continue }
    } else {
      check_go(edit game)
    }
  }
}
