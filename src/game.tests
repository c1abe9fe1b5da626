import random
import ./command
import ./fixtures { after, kitchen_with, loses_by_waiting, meddle, medium }
import ./kitchen { order_ids }
import ./orders { Order, OrderId, deal }
import ./players { dabble }
import ./waiting { go, plain_wait }

test "against a random player, the game reaches its end and every board fits the screen" (
  seed: Int,
) {
  var game = Game.new(Kitchen.new(deal(seed))), rng = random.new(seed)
  while not game.kitchen.is_over() {
    expect game.view().all(line => line.size <= 80)
    events = game.play(meddle(game.kitchen, edit rng))
    expect events.all(line => line.size <= 80)
  }

  expect game.view().has("== The kitchen is closed ==")
}

// Something that Remy does or will do, such as (10, "turn", "#2", "") or (15, "move", "#2", "B").
type Deed = (Int, Text, Text, Text)

// Reads Remy's plans off the board, in the order of time.
fn plans_on(lines: [Text]) -> List<Deed> {
  var deeds = List<Deed>()
  for row, line in lines {
    plans = line.trim().strip_prefix("Remy will ") else continue
    ticket = lines[row - 1].words().first_where(word => word.starts_with("#")) else panic("a steak")
    for plan in plans.split_text(", ") {
      words = plan.words().list()
      at = words.last()?.to_int() else panic("a plan ends with its second")
      deeds.push((at, words[0], ticket, if words[0] == "move" { words[2] } else { "" }))
    }
  }

  deeds.sorted()
}

// Reads a line such as "[ 15] Remy moves #2 to B."
fn deed_in(event: Str) -> Deed? {
  ["Remy", verb, ticket, ..] = event[6..].trim_suffix(".").words().list() else return none
  patch = if verb == "moves" { event[event.size - 2..event.size - 1] } else { "" }
  (try event[1..4].trim().to_int(), verb.trim_suffix("s"), ticket, patch)
}

test "from one claim to the next, Remy does just what the board said that it would" {
  var game = Game.new(Kitchen.new(deal(each(0..12)))), shown = List<Deed>()
  while not game.kitchen.is_over() {
    for deed in game.play(:wait(1)).filter_map(event => deed_in(event)) {
      if deed.1 == "claim" {
        expect shown.all(plan => plan.0 >= deed.0)
        shown = plans_on(game.view())
      } else {
        expect shown.first() == deed
        shown.remove(0)
      }
    }

    expect plans_on(game.view()) == shown
  }

  expect shown.is_empty()
}

test "the board shows Remy's new schedule once the player has taken a patch that it counted on" {
  // A cool patch alone would be too slow for this steak, so Remy starts it on hot and plans a move.
  smoked = Order { ..medium, wish: :smoked, due: 35, tip: 30 }
  var game = Game.new(kitchen_with([smoked, medium]))
  _ = game.play(:wait(1))
  expect plans_on(game.view()).has((12, "move", "#1", "D"))

  _ = game.play(:start(1, :d))
  shown = plans_on(game.view())
  expect shown.has((12, "move", "#1", "E"))
  expect game.play(:wait(999)).filter_map(event => deed_in(event)) == shown
  expect game.kitchen.tips(:computer) == 30
}

// Whether one of the player's steaks would be on the patch in that second, if nobody did anything.
fn would_hold(take kitchen: Kitchen, patch: Patch, second: Int) -> Bool {
  while not kitchen.is_over() and kitchen.now() < second { kitchen.act(:wait(1)) }
  order_ids.any(id => kitchen.steak_of(:player, id)?.patch == patch)
}

// A player who keeps one steak on the grill, and moves it to a patch that Remy means to move to.
// It waits until Remy is too busy to replan before the next board.
fn get_in_the_way(game: Game, edit rng: random.Rng) -> Action {
  kitchen = game.kitchen
  mine = order_ids.first_where(id => kitchen.steak_of(:player, id) is not none)
    else return meddle(kitchen, edit rng)
  for step in game.computer.schedule {
    :move(_, patch) = step.action else continue
    move = Action.move(mine, patch)
    is_busy = kitchen.clock(:computer) >= kitchen.now() + seconds_for(move)
    if is_busy and kitchen.is_free(patch) { return move }
  }

  :wait(1)
}

test "the board shows Remy's move unless the player's steak would still be there" (seed: Int) {
  var game = Game.new(Kitchen.new(deal(seed))), rng = random.new(seed)
  while not game.kitchen.is_over() {
    lines = game.view()
    var warnings = List<Text>()
    for step in game.computer.schedule {
      :move(id, patch) = step.action else continue
      is_blocked = would_hold(game.kitchen, patch, step.at)
      expect plans_on(lines).has((step.at, "move", board.ticket(id), patch.letter)) != is_blocked
      if is_blocked {
        warnings.push("You're blocking Remy's move to {patch.letter} at {step.at}")
      }
    }

    expect lines.filter(line => line.contains("blocking")).map(line => "{line.trim()}").sorted()
      == warnings.sorted()
    _ = game.play(get_in_the_way(game, edit rng))
  }
}

fn accepts(take game: Game, id: OrderId, patch: Patch, finish: Patch?) -> Bool {
  _ = game.book(id, patch, finish) catch _ { return false }
  true
}

test "fit lists just what book would accept" (seed: Int) {
  var game = Game.new(Kitchen.new(deal(seed))), rng = random.new(seed)
  while game.kitchen.now() < (seed & 31) { dabble(edit game, edit rng) }
  id = rng.below(12)
  mine = game.kitchen.steak_of(:player, id)
  if mine is none and game.kitchen.statuses[id] != :open {
    expect game.fit(id) fails :not_open(_)
    return
  }

  ways = Patch.all.map(start => {
    (
      start,
      Patch.all.filter(finish => {
        if mine?.patch == start {
          accepts(game, id, finish, none)
        } else {
          accepts(game, id, start, finish)
        }
      }),
    )
  })

  expect game.fit(id) == story.ways_to_book(id, ways)
}

// The patches that a `book` with none is to try, in turn.
fn patches_to_try(kitchen: Kitchen, id: OrderId) -> List<Patch> {
  on = kitchen.steak_of(:player, id) else return Patch.all.filter(patch => kitchen.is_free(patch))
  [on.patch] + Patch.all.filter(patch => patch != on.patch)
}

// Compares `book` with no patch against naming each patch in turn.
fn check_book_anywhere(game: Game, id: OrderId) {
  var chosen = copy game, named = copy game
  for patch in patches_to_try(game.kitchen, id) {
    events = named.book(id, patch, none) catch _ { continue }
    expect chosen.book_anywhere(id) == events
    expect chosen == named
    return
  }

  if game.kitchen.statuses[id] != :open and game.kitchen.steak_of(:player, id) is none {
    expect chosen.book_anywhere(id) fails Refusal.not_open(_)
  } else if Patch.all.any(start => Patch.all.any(finish => accepts(game, id, start, finish))) {
    expect chosen.book_anywhere(id) fails Objection.fits_only_with_a_move(_)
  } else {
    expect chosen.book_anywhere(id) fails Objection.no_fit_at_all(_)
  }

  expect chosen == game
}

test "book with no patch does just what naming the first that's accepted does" (seed: Int) {
  var game = Game.new(Kitchen.new(deal(seed))), rng = random.new(seed)
  while game.kitchen.now() < (seed & 63) and not game.kitchen.is_over() {
    dabble(edit game, edit rng)
  }

  for id in order_ids { check_book_anywhere(game, id) }
}

test "and so it does for a steak that was claimed by hand, which often has to move" (
  seed: Int,
  patch: Patch,
) {
  for id in order_ids {
    var game = Game.new(Kitchen.new(deal(seed)))
    _ = game.play(:start(id, patch))
    check_book_anywhere(game, id)
  }
}

test "an open order doesn't fit when no patch is free" {
  late = Order { ..medium, due: 100 }
  claims: List<Action> = Patch.all.map(patch => :start(Int(patch), patch))
  var game = Game.new(after(kitchen_with([late; 6]), claims + [:wait(6)]))
  expect game.book_anywhere(5) fails Objection.no_fit_at_all(5)
}

// Reads the player's action off a line such as "[ 15] You move #2 to B.", with its second.
fn own_deed_in(event: Str) -> (Int, Action)? {
  words = event[6..].trim_suffix(".").words().list()
  ["You", verb, ticket, ..] = words else return none
  patch = if verb is "claim" | "move" { words[words.size - 1] } else { "" }
  :act(action) = (command.parse("{verb} {ticket} {patch}") catch _ { return none }) else return none
  (try event[1..4].trim().to_int(), action)
}

test "an evening of bookings goes just as it does when the same things are typed by hand" (
  seed: Int,
) {
  var game = Game.new(Kitchen.new(deal(seed))), rng = random.new(seed)
  var by_hand = copy game, told = List<Text>(), told_by_hand = List<Text>()
  while not game.kitchen.is_over() {
    id = rng.below(12)
    patch = Patch.all[rng.below(5)]
    events = match rng.below(14) {
      0 => plain_wait(edit game)
      1 => game.drop(id)
      2 | 3 => go(edit game)
      4..=7 => game.book(id, patch, none)
      12 | 13 => game.book_anywhere(id)
      else => game.book(id, patch, Patch.all[rng.below(5)])
    } catch _ {
      []
    }

    told.append(events.filter(line => not line.ends_with("no longer fits.")))
    deeds = events.filter_map(event => own_deed_in(event))
    while by_hand.kitchen.clock(:player) < game.kitchen.clock(:player) {
      deed = deeds.first_where(((at, _)) => at == by_hand.kitchen.now())
      told_by_hand.append(by_hand.play(deed?.1 else :wait(1)))
    }

    expect told == told_by_hand
    expect game.kitchen == by_hand.kitchen and game.computer == by_hand.computer
  }
}
