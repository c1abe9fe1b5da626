import random
import ./fixtures { after, kitchen_with, meddle, medium }
import ./orders { deal }

fn fresh() -> Kitchen { kitchen_with([medium, medium, medium]) }

test "a slow action hands the rival three moves in a row" {
  var kitchen = after(fresh(), [:wait(6), :start(0, :a), :start(1, :b)])
  for _ in 0..3 {
    expect kitchen.next_cook() == :computer
    kitchen.act(:turn(0))
  }

  // The clocks are level, and the player wins the tie.
  expect (kitchen.clock(:player), kitchen.clock(:computer)) == (12, 12)
  expect kitchen.next_cook() == :player
}

test "a steak cooks through every action, and is judged as it comes off" {
  var kitchen = after(fresh(), [:start(0, :d), :wait(99), :move(0, :a), :wait(4), :turn(0)])
  expect kitchen.steak_of(:player, 0)?.steak.doneness() == 6 + 9 * 3
  kitchen = after(kitchen, [:wait(7), :rest(0)])
  expect kitchen.statuses[0] is :served(:player, steak) and steak.doneness() == 54
  expect (kitchen.tips(:player), kitchen.tips(:computer), kitchen.leader()) == (16, 0, :player)
  expect kitchen.is_free(:a)
}

test "a steak may come off in the second that it's due, and no later" {
  waiting = after(fresh(), [:start(0, :d), :wait(99)])
  expect after(waiting, [:wait(54), :rest(0)]).tips(:player) == 4
  late = after(waiting, [:wait(55)])
  expect (late.statuses[0], late.tips(:player), late.leader()) == (:late(:player), -5, :computer)
  expect late.is_over() and late.refusal(:wait(1)) == :game_over
}

test "an order is gone once even the hot patch is too slow for it" {
  expect after(fresh(), [:wait(43), :wait(99)]).statuses[0] == :open
  gone = after(fresh(), [:wait(44), :wait(99)])
  expect gone.statuses[0] == :unclaimed and gone.is_over() and gone.leader() is none
}

test "an order that could never be cooked in time is never open" {
  kitchen = kitchen_with([Order { ..medium, due: 16 }, Order { ..medium, due: 17 }])
  expect kitchen.statuses[..2] == [:unclaimed, :open]
}

test "the kitchen refuses a taken order, a taken patch and a steak that isn't the cook's" {
  kitchen = after(fresh(), [:start(0, :a), :start(1, :b)])
  expect kitchen.refusal(:start(1, :c)) == :not_open(1)
  expect kitchen.refusal(:start(2, :b)) == :patch_taken(:b)
  expect kitchen.refusal(:move(0, :b)) == :patch_taken(:b)
  expect kitchen.refusal(:move(0, :a)) == :patch_taken(:a)
  expect kitchen.refusal(each(Action.turn(1), Action.move(1, :c), Action.rest(1))) == :not_yours(1)
  expect kitchen.refusal(:rest(2)) == :not_yours(2)
}

// A plain model of one order, which replays a game's actions a second at a time. Returns the
// doneness of the side that was down and of the other as it was served, or none if it never was.
fn model_plate(log: [(Int, Action)], id: OrderId, due: Int) -> (Int, Int)? {
  rates = [3, 2, 2, 1, 1]
  var down = 0, up = 0, rate = 0
  for second in 0..=due {
    for (at, action) in log {
      if at != second { continue }
      match action {
        :start(of, patch) | :move(of, patch) if of == id => rate = rates[Int(patch)]
        :turn(of) if of == id => (down, up) = (up, down)
        :rest(of) if of == id => return (down, up)
        else => {}
      }
    }

    down += rate
  }

  none
}

test "two random cooks take the turns and serve the steaks that a plain model does" (seed: Int) {
  var kitchen = Kitchen.new(deal(seed)), rng = random.new(seed)
  var log = List<(Int, Action)>(), clocks = [0, 0]
  while not kitchen.is_over() {
    turn = if clocks[1] < clocks[0] { 1 } else { 0 }
    expect kitchen.next_cook() == [Cook.player, Cook.computer][turn]
    action = meddle(kitchen, edit rng)
    log.push((clocks[turn], action))
    clocks[turn] += match action {
      :start(_, _) => 6
      :turn(_) => 2
      :move(_, _) => 3
      :rest(_) => 4
      :wait(seconds) => seconds
    }

    kitchen.act(action)
  }

  for id in order_ids {
    plate: (Int, Int)? = match kitchen.statuses[id] {
      :served(_, steak) => (steak.down.doneness(), steak.up.doneness())
      else => none
    }

    expect plate == model_plate(log, id, kitchen.orders[id].due)
  }
}
