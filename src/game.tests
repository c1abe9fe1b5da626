import random
import ./fixtures { kitchen_with, meddle, medium }
import ./grill { Patch }
import ./kitchen { order_ids }
import ./orders { Order, deal }

test "against a random player, the game reaches its end and every board fits the screen" (
  seed: Int,
) {
  var game = Game.new(Kitchen.new(deal(seed))), rng = random.new(seed)
  while not game.kitchen.is_over() {
    expect game.view().all(line => line.size <= 80)
    events = game.play(meddle(game.kitchen, edit rng))
    expect events.all(line => line.size <= 80)
  }

  expect game.view().has("== The kitchen is closed ==")
}

// Something that Remy does or will do, such as (10, "turn", "#2", "") or (15, "move", "#2", "B").
type Deed = (Int, Text, Text, Text)

// Reads Remy's plans off the board, in the order of time.
fn plans_on(lines: [Text]) -> List<Deed> {
  var deeds = List<Deed>()
  for row, line in lines {
    plans = line.trim().strip_prefix("Remy will ") else continue
    ticket = lines[row - 1].words().first_where(word => word.starts_with("#")) else panic("a steak")
    for plan in plans.split_text(", ") {
      words = plan.words().list()
      at = words.last()?.to_int() else panic("a plan ends with its second")
      deeds.push((at, words[0], ticket, if words[0] == "move" { words[2] } else { "" }))
    }
  }

  deeds.sorted()
}

// Reads a line such as "[ 15] Remy moves #2 to B."
fn deed_in(event: Str) -> Deed? {
  ["Remy", verb, ticket, ..] = event[6..].trim_suffix(".").words().list() else return none
  patch = if verb == "moves" { event[event.size - 2..event.size - 1] } else { "" }
  (try event[1..4].trim().to_int(), verb.trim_suffix("s"), ticket, patch)
}

test "from one claim to the next, Remy does just what the board said that it would" {
  var game = Game.new(Kitchen.new(deal(each(0..12)))), shown = List<Deed>()
  while not game.kitchen.is_over() {
    for deed in game.play(:wait(1)).filter_map(event => deed_in(event)) {
      if deed.1 == "claim" {
        expect shown.all(plan => plan.0 >= deed.0)
        shown = plans_on(game.view())
      } else {
        expect shown.first() == deed
        shown.remove(0)
      }
    }

    expect plans_on(game.view()) == shown
  }

  expect shown.is_empty()
}

test "the board shows Remy's new schedule once the player has taken a patch that it counted on" {
  // A cool patch alone would be too slow for this steak, so Remy starts it on hot and plans a move.
  smoked = Order { ..medium, wish: :smoked, due: 35, tip: 30 }
  var game = Game.new(kitchen_with([smoked, medium]))
  _ = game.play(:wait(1))
  expect plans_on(game.view()).has((12, "move", "#1", "D"))

  _ = game.play(:start(1, :d))
  shown = plans_on(game.view())
  expect shown.has((12, "move", "#1", "E"))
  expect game.play(:wait(999)).filter_map(event => deed_in(event)) == shown
  expect game.kitchen.tips(:computer) == 30
}

// Whether one of the player's steaks would be on the patch in that second, if nobody did anything.
fn would_hold(take kitchen: Kitchen, patch: Patch, second: Int) -> Bool {
  while not kitchen.is_over() and kitchen.now() < second { kitchen.act(:wait(1)) }
  order_ids.any(id => kitchen.steak_of(:player, id)?.patch == patch)
}

// A player who keeps one steak on the grill, and moves it to a patch that Remy means to move to.
// It waits until Remy is too busy to replan before the next board.
fn get_in_the_way(game: Game, edit rng: random.Rng) -> Action {
  kitchen = game.kitchen
  mine = order_ids.first_where(id => kitchen.steak_of(:player, id) is not none)
    else return meddle(kitchen, edit rng)
  for step in game.computer.schedule {
    :move(_, patch) = step.action else continue
    move = Action.move(mine, patch)
    is_busy = kitchen.clock(:computer) >= kitchen.now() + seconds_for(move)
    if is_busy and kitchen.is_free(patch) { return move }
  }

  :wait(1)
}

test "the board shows Remy's move unless the player's steak would still be there" (seed: Int) {
  var game = Game.new(Kitchen.new(deal(seed))), rng = random.new(seed)
  while not game.kitchen.is_over() {
    lines = game.view()
    var warnings = List<Text>()
    for step in game.computer.schedule {
      :move(id, patch) = step.action else continue
      is_blocked = would_hold(game.kitchen, patch, step.at)
      expect plans_on(lines).has((step.at, "move", board.ticket(id), patch.letter)) != is_blocked
      if is_blocked {
        warnings.push("You're blocking Remy's move to {patch.letter} at {step.at}")
      }
    }

    expect lines.filter(line => line.contains("blocking")).map(line => "{line.trim()}").sorted()
      == warnings.sorted()
    _ = game.play(get_in_the_way(game, edit rng))
  }
}
