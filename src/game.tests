import random
import ./fixtures { kitchen_with, meddle, medium }
import ./orders { Order, OrderId, deal }

// The second at which a plain wait ends, after the player has claimed the first order.
fn wakes_at(orders: [Order], patch: Patch) -> Int {
  var game = Game.new(kitchen_with(orders))
  _ = game.play(:start(0, patch))
  _ = game.stand_by()
  game.kitchen.now()
}

test "a plain wait ends when a steak needs turning" { expect wakes_at([medium], :b) == 12 }

test "it ends when a patch comes free" {
  // The computer rests its rare steak in second 10.
  expect wakes_at([medium, Order { ..medium, grade: :rare }], :d) == 11
}

test "it ends when a steak is smoked, and has to move to be in time" {
  expect wakes_at([Order { ..medium, wish: :smoked, due: 40 }], :d) == 15
}

test "plain waits never sleep through a steak's last second" (
  seed: Int,
  id: OrderId,
  patch: Patch,
) {
  var game = Game.new(Kitchen.new(deal(seed))), last_chance = 0
  _ = game.play(:start(id, patch))
  while not game.kitchen.is_over() {
    if game.kitchen.steak_of(:player, id) is not none { last_chance = game.kitchen.now() }
    _ = game.stand_by()
  }

  expect last_chance == game.kitchen.orders[id].due
}

test "against a random player, the game reaches its end and every board fits the screen" (
  seed: Int,
) {
  var game = Game.new(Kitchen.new(deal(seed))), rng = random.new(seed)
  while not game.kitchen.is_over() {
    expect game.view().all(line => line.size <= 80)
    events = game.play(meddle(game.kitchen, edit rng))
    expect events.all(line => line.size <= 80)
  }

  expect game.view().has("== The kitchen is closed ==")
}
