import random
import ./fixtures { after, kitchen_with, meddle, medium }
import ./orders { Order, deal }

// Lets the computer act until it's the player's turn, and returns what it did.
fn computer_moves(edit kitchen: Kitchen, edit computer: Computer) -> List<Action> {
  var actions = List<Action>()
  while not kitchen.is_over() and kitchen.next_cook() == :computer {
    action = computer.choose(kitchen)
    kitchen.act(action)
    actions.push(action)
  }

  actions
}

// Plays out the game with a player who does nothing more.
fn left_alone(take kitchen: Kitchen, take computer: Computer) -> Kitchen {
  while not kitchen.is_over() {
    kitchen.act(if kitchen.next_cook() == :player { :wait(999) } else { computer.choose(kitchen) })
  }

  kitchen
}

test "the computer takes the richer of two like orders" {
  kitchen = after(kitchen_with([medium, Order { ..medium, tip: 20 }]), [:wait(1)])
  var computer = Computer.new()
  expect computer.choose(kitchen) == :start(1, :a)
}

test "the computer takes a slightly poorer order over one that counts on a move" {
  smoked = Order { ..medium, wish: :smoked, due: 35, tip: 18 }
  kitchen = after(kitchen_with([smoked, medium]), [:wait(1)])
  var computer = Computer.new()
  expect computer.choose(kitchen) == :start(1, :a)
}

test "the computer passes over a rich order that it can't finish on the patches that are left" {
  rich = each(Order { ..medium, wish: :seared, tip: 99 }, Order { ..medium, due: 24, tip: 99 })
  kitchen = after(kitchen_with([rich, medium, medium]), [:start(2, :a)])
  var computer = Computer.new()
  expect computer.choose(kitchen) == :start(1, :b)
}

test "the computer leaves an order that would spoil the steak that it has" {
  // A rare steak on the hot patch has to be turned at once, and rested four seconds later.
  rare = Order { grade: :rare, due: 10, tip: 30 }
  var kitchen = after(kitchen_with([rare, medium]), [:wait(999)]), computer = Computer.new()
  actions = computer_moves(edit kitchen, edit computer).filter(action => action is not :wait(_))
  expect actions[..4] == [:start(0, :a), :turn(0), :rest(0), :start(1, :a)]
}

const seared = Order { ..medium, wish: :seared }

test "the computer lays a new steak on the patch that the player needs" {
  // The hot patch is the best one anyway, so this is about the last cool one.
  smoked = Order { ..medium, wish: :smoked }
  rare = Order { ..medium, grade: :rare }
  opening = [Action.start(2, :d), :wait(6), :start(0, :b)]
  var computer = Computer.new()
  expect computer.choose(after(kitchen_with([smoked, rare, medium]), opening)) == :start(1, :e)
  expect computer.choose(after(kitchen_with([medium, rare, medium]), opening)) == :start(1, :a)
}

test "the computer moves a steak onto the patch that the player needs, and still earns its tip" {
  opening = [Action.start(0, :b), :start(1, :c), :wait(1)]
  var computer = Computer.new()
  expect computer.choose(after(kitchen_with([medium, medium]), opening)) == :wait(1)

  var kitchen = after(kitchen_with([seared, medium]), opening)
  expect computer_moves(edit kitchen, edit computer) == [:move(1, :a)]
  expect left_alone(kitchen, computer).tips(:computer) == 16
}

test "the computer doesn't hog a patch while another of the same heat is free" {
  smoked = Order { ..medium, wish: :smoked }
  opening = [Action.start(0, :b), :start(1, :c), :wait(1)]
  var computer = Computer.new()
  expect computer.choose(after(kitchen_with([smoked, medium]), opening)) == :wait(1)
}

test "the computer doesn't hog a patch by leaving another of the same heat" {
  smoked = Order { ..medium, wish: :smoked }
  opening = [Action.start(0, :b), :start(1, :d), :wait(1)]
  var computer = Computer.new()
  expect computer.choose(after(kitchen_with([smoked, medium]), opening)) == :wait(1)
}

test "the computer doesn't hog a patch for a wish that can no longer be met" {
  // The player's steak is due in five seconds, and searing takes six.
  doomed = Order { ..seared, grade: :rare, due: 11 }
  opening = [Action.start(0, :b), :start(1, :c), :wait(1)]
  var computer = Computer.new()
  expect computer.choose(after(kitchen_with([doomed, medium]), opening)) == :wait(1)
}

test "the computer doesn't leave one patch that the player needs to hog another" {
  // The player needs the hot patch, which is free, and the cool one that the computer is on.
  smoked = Order { ..medium, wish: :smoked }
  opening = [Action.start(0, :d), :start(2, :e), :start(1, :b), :wait(1), :wait(1)]
  var computer = Computer.new()
  expect computer.choose(after(kitchen_with([seared, smoked, medium]), opening)) == :wait(1)
  expect computer.choose(after(kitchen_with([seared, medium, medium]), opening)) == :move(2, :a)
}

test "the computer stays on a patch that the player needs for as long as its steak can stand" {
  (order, doneness) = each((medium, 51), (seared, 57))
  end = left_alone(after(kitchen_with([order, medium]), [:start(0, :b)]), Computer.new())
  expect end.statuses[1] is :served(:computer, steak) and steak.doneness() == doneness
  expect end.tips(:computer) == 16
}

test "the computer saves what it can when the player takes a patch that it counted on" {
  var kitchen = after(kitchen_with([medium, seared]), [:wait(1), :start(1, :b), :start(0, :a)])
  expect left_alone(kitchen, Computer.new()).earned(:computer, 1) == 8
}

test "the computer serves a steak with up to three flaws, and gives up on one that would be fined" {
  // The player keeps the hot patch, and the computer's steak cooks unturned until it's next free.
  (busy_until, earned) = each((15, 8), (25, 4), (30, 2), (35, -5))
  opening = [Action.start(0, :a), :start(1, :b), :wait(999), :wait(busy_until - 6)]
  kitchen = after(kitchen_with([medium, seared]), opening)
  expect left_alone(kitchen, Computer.new()).earned(:computer, 1) == earned
}

test "whatever came before, an order that the computer claims earns its full tip if left alone" (
  seed: Int,
  claims_before: u8,
) {
  var kitchen = Kitchen.new(deal(seed)), computer = Computer.new(), rng = random.new(seed)
  var claims = 0
  while not kitchen.is_over() {
    if kitchen.next_cook() == :player {
      kitchen.act(meddle(kitchen, edit rng))
      continue
    }

    action = computer.choose(kitchen)
    kitchen.act(action)
    :start(_, _) = action else continue
    if claims == claims_before % 5 {
      end = left_alone(kitchen, computer)
      for id in order_ids {
        if kitchen.steak_of(:computer, id) is not none {
          expect end.earned(:computer, id) == end.orders[id].tip
        }
      }
    }

    claims += 1
  }
}

test "the player can only spoil the computer's schedule by taking a patch that it counts on" (
  seed: Int,
) {
  var kitchen = Kitchen.new(deal(seed)), computer = Computer.new(), rng = random.new(seed)
  while not kitchen.is_over() {
    action = meddle(kitchen, edit rng)
    is_blocking = action is :start(_, taken) | :move(_, taken)
      and computer.schedule.any(step => step.action is :move(_, to) and to == taken)
    was_on_course = finishes(kitchen, :computer, computer.schedule)
    kitchen.act(action)
    _ = computer_moves(edit kitchen, edit computer)
    if was_on_course and not is_blocking { expect finishes(kitchen, :computer, computer.schedule) }
  }
}

test "with the grill to itself, the computer serves at least five orders and spoils none" (
  seed: Int,
) {
  end = left_alone(Kitchen.new(deal(seed)), Computer.new())
  own = order_ids.filter(id => end.statuses[id].cook() == :computer)
  expect own.size >= 5 and own.all(id => end.earned(:computer, id) == end.orders[id].tip)
}
