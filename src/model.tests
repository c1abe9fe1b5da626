// A plain model of the whole duel, written from the help text and NOTES.md. It runs a second at a
// time, and calls none of the kitchen's code.
import random
import ./grill { Patch }
import ./kitchen { Action, Cook, Kitchen, Status }
import ./orders { Order, deal }

type Stage = open | on_grill | served | binned | gone

type Ticket {
  order: Order,
  stage: Stage = :open,
  cook: Cook = :player,
  patch: Patch = :a,
  down: Int = 0,
  up: Int = 0,
  hot_seconds: Int = 0,
  cool_seconds: Int = 0,
}

fn Ticket.low(self) -> Int { [30, 40, 50, 60, 70][Int(@order.grade)] }

fn Ticket.tip(self) -> Int {
  off = max(@low() - (@down + @up), @down + @up - (@low() + 9))
  if off > 10 { return -5 }
  flaws = [
    off > 0,
    @down > @up + 10 or @up > @down + 10,
    @order.wish == :seared and @hot_seconds < 6,
    @order.wish == :smoked and @cool_seconds < 15,
  ]
  @order.tip / [1, 2, 4, 8][flaws.count(is_flaw => is_flaw)]
}

// The clocks and the tips are the player's and then the computer's.
type Model { tickets: List<Ticket>, second: Int = 0, clocks: [Int; 2], tips: [Int; 2] }

fn Model.next_cook(self) -> Cook {
  if @clocks[1] < @clocks[0] { :computer } else { :player }
}

fn Model.is_over(self) -> Bool {
  not @tickets.any(ticket => ticket.stage is :open | :on_grill)
}

fn Model.is_free(self, patch: Patch) -> Bool {
  not @tickets.any(ticket => ticket.stage == :on_grill and ticket.patch == patch)
}

fn Model.is_own(self, id: Int) -> Bool {
  @tickets[id].stage == :on_grill and @tickets[id].cook == @next_cook()
}

fn Model.allows(self, action: Action) -> Bool {
  match action {
    :start(id, patch) => @tickets[id].stage == :open and @is_free(patch)
    :move(id, patch) => @is_own(id) and @is_free(patch)
    :turn(id) | :rest(id) => @is_own(id)
    :wait(_) => not @is_over()
  }
}

fn Model.act(edit self, action: Action) {
  cook = @next_cook()
  match action {
    :start(id, patch) => {
      @tickets[id] = Ticket { order: @tickets[id].order, stage: :on_grill, cook, patch }
      @clocks[Int(cook)] += 6
    }
    :turn(id) => {
      @tickets[id] = Ticket { ..@tickets[id], down: @tickets[id].up, up: @tickets[id].down }
      @clocks[Int(cook)] += 2
    }
    :move(id, patch) => {
      @tickets[id].patch = patch
      @clocks[Int(cook)] += 3
    }
    :rest(id) => {
      @tickets[id].stage = :served
      @tips[Int(cook)] += @tickets[id].tip()
      @clocks[Int(cook)] += 4
    }
    :wait(seconds) => @clocks[Int(cook)] += seconds
  }

  while @second < @clocks[0] and @second < @clocks[1] { @tick() }
}

fn Model.tick(edit self) {
  @second += 1
  for edit ticket in @tickets {
    left = ticket.order.due - @second
    if ticket.stage == :open and 3 * left < ticket.low() { ticket.stage = :gone }
    if ticket.stage != :on_grill { continue }
    ticket.down += [3, 2, 2, 1, 1][Int(ticket.patch)]
    if ticket.patch == :a { ticket.hot_seconds += 1 }
    if ticket.patch is :d | :e { ticket.cool_seconds += 1 }
    if left < 0 {
      ticket.stage = :binned
      @tips[Int(ticket.cook)] -= 5
    }
  }
}

fn Model.leader(self) -> Cook? {
  if @tips[0] > @tips[1] { :player } else if @tips[1] > @tips[0] { :computer } else { none }
}

fn agrees(status: Status, ticket: Ticket) -> Bool {
  match status {
    :open => ticket.stage == :open
    :unclaimed => ticket.stage == :gone
    :late(cook) => ticket.stage == :binned and ticket.cook == cook
    :grilling(on) => {
      (ticket.stage, ticket.cook, ticket.patch) == (:on_grill, on.cook, on.patch)
        and (ticket.down, ticket.up) == (on.steak.down.doneness(), on.steak.up.doneness())
    }
    :served(cook, steak) => {
      (ticket.stage, ticket.cook) == (:served, cook)
        and (ticket.down, ticket.up) == (steak.down.doneness(), steak.up.doneness())
    }
  }
}

// Any action at all, even one that's refused. It seldom rests a steak that's still raw, or nearly
// every steak would be sent back.
fn any_action(model: Model, edit rng: random.Rng) -> Action {
  id = rng.below(12)
  patch = Patch.all[rng.below(5)]
  ticket = model.tickets[id]
  match rng.below(40) {
    0 => :start(id, patch)
    1 => :wait(1 + rng.below(4))
    2..=5 => :turn(id)
    6..=8 => :move(id, patch)
    9 => :rest(id)
    else => if ticket.down + ticket.up >= ticket.low() { :rest(id) } else { :start(0, patch) }
  }
}

// Has two random cooks play both the kitchen and the model, and compares them after each action.
fn play_both(seed: Int) -> Model {
  var kitchen = Kitchen.new(deal(seed)), rng = random.new(seed)
  tickets = kitchen.orders.map(order => Ticket { order })
  var model = Model { tickets, clocks: [0, 0], tips: [0, 0] }
  while not model.is_over() {
    action = any_action(model, edit rng)
    if not model.allows(action) {
      expect kitchen.refusal(action) is not none
      continue
    }

    kitchen.act(action)
    model.act(action)
    expect [kitchen.clock(:player), kitchen.clock(:computer)] == model.clocks
    expect (kitchen.now(), kitchen.next_cook()) == (model.second, model.next_cook())
    for id, ticket in model.tickets { expect agrees(kitchen.statuses[id], ticket) }
    expect [kitchen.tips(:player), kitchen.tips(:computer)] == model.tips
    expect (kitchen.leader(), kitchen.is_over()) == (model.leader(), model.is_over())
  }

  model
}

test "two random cooks get the steaks, tips, fines and winner that the model does" (seed: Int) {
  _ = play_both(seed)
}

test "the model's random games reach every kind of tip, fine and ending" {
  games = List.filled_by(60, seed => play_both(seed))
  tickets = games.flat_map(game => copy game.tickets)
  served = tickets.filter(ticket => ticket.stage == :served)
  for share in [1, 2, 4, 8] { expect served.any(it => it.tip() == it.order.tip / share) }
  expect served.any(ticket => ticket.tip() == -5)
  for stage in [Stage.binned, :gone] { expect tickets.any(ticket => ticket.stage == stage) }
  for cook in Cook.all { expect games.any(game => game.leader() == cook) }
  expect games.any(game => game.leader() is none)
}
