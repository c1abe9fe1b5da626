// Whole games, and what the board shows of Remy in them.
import random
import ./deeds { deed_in, plans_on }
import ./fixtures { kitchen_with, meddle, medium }
import ./grill { Patch }
import ./kitchen { order_ids }
import ./orders { Order, deal }
import ./schedule { Step }

test "against a random player, the game reaches its end and every board fits the screen" (
  seed: Int,
) {
  var game = Game.new(Kitchen.new(deal(seed))), rng = random.new(seed)
  while not game.kitchen.is_over() {
    expect game.view().all(line => line.size <= 80)
    events = game.play(meddle(game.kitchen, edit rng))
    expect events.all(line => line.size <= 80)
  }

  expect game.view().has("== The kitchen is closed ==")
}

test "from one claim to the next, Remy does just what the board said that it would" {
  var game = Game.new(Kitchen.new(deal(each(0..12)))), shown = List<Step>()
  while not game.kitchen.is_over() {
    for deed in game.play(:wait(1)).filter_map(event => deed_in(event, "Remy")) {
      if deed.action is :start(_, _) {
        expect shown.all(plan => plan.at >= deed.at)
        shown = plans_on(game.view())
      } else {
        expect shown.first() == deed
        shown.remove(0)
      }
    }

    expect plans_on(game.view()) == shown
  }

  expect shown.is_empty()
}

test "the board shows Remy's new schedule once the player has taken a patch that it counted on" {
  // A cool patch alone would be too slow for this steak, so Remy starts it on hot and plans a move.
  smoked = Order { ..medium, wish: :smoked, due: 35, tip: 30 }
  var game = Game.new(kitchen_with([smoked, medium]))
  _ = game.play(:wait(1))
  expect plans_on(game.view()).has(Step { at: 12, action: :move(0, :d) })

  _ = game.play(:start(1, :d))
  shown = plans_on(game.view())
  expect shown.has(Step { at: 12, action: :move(0, :e) })
  expect game.play(:wait(999)).filter_map(event => deed_in(event, "Remy")) == shown
  expect game.kitchen.tips(:computer) == 30
}

// Whether one of the player's steaks would be on the patch in that second, if nobody did anything.
fn would_hold(take kitchen: Kitchen, patch: Patch, second: Int) -> Bool {
  while not kitchen.is_over() and kitchen.now() < second { kitchen.act(:wait(1)) }
  order_ids.any(id => kitchen.steak_of(:player, id)?.patch == patch)
}

// A player who keeps one steak on the grill, and moves it to a patch that Remy means to move to.
// It waits until Remy is too busy to replan before the next board.
fn get_in_the_way(game: Game, edit rng: random.Rng) -> Action {
  kitchen = game.kitchen
  mine = order_ids.first_where(id => kitchen.steak_of(:player, id) is not none)
    else return meddle(kitchen, edit rng)
  for step in game.computer.schedule {
    :move(_, patch) = step.action else continue
    move = Action.move(mine, patch)
    is_busy = kitchen.clock(:computer) >= kitchen.now() + seconds_for(move)
    if is_busy and kitchen.is_free(patch) { return move }
  }

  :wait(1)
}

test "the board shows Remy's move unless the player's steak would still be there" (seed: Int) {
  var game = Game.new(Kitchen.new(deal(seed))), rng = random.new(seed)
  while not game.kitchen.is_over() {
    lines = game.view()
    var warnings = List<Text>()
    for step in game.computer.schedule {
      :move(_, patch) = step.action else continue
      is_blocked = would_hold(game.kitchen, patch, step.at)
      expect plans_on(lines).has(step) != is_blocked
      if is_blocked {
        warnings.push("You're blocking Remy's move to {patch.letter} at {step.at}")
      }
    }

    expect lines.filter(line => line.contains("blocking")).map(line => "{line.trim()}").sorted()
      == warnings.sorted()
    _ = game.play(get_in_the_way(game, edit rng))
  }
}
