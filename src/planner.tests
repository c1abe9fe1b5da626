import ./fixtures { after, kitchen_with, medium }
import ./orders { Grade, Order, deal }
import ./schedule { finishes }

test "a plain steak is turned and rested where it lies" {
  kitchen = after(kitchen_with([medium]), [:start(0, :a)])
  expect plan(kitchen, :player, 0)
    == [Step { at: 7, action: :turn(0) }, Step { at: 17, action: :rest(0) }]
}

test "a steak is moved for a wish, or to be in time" {
  order = each(Order { ..medium, wish: :seared }, Order { ..medium, due: 30 })
  kitchen = after(kitchen_with([order]), [:start(0, :d)])
  steps = plan(kitchen, :player, 0)
  expect steps.any(step => step.action == :move(0, :a)) and finishes(kitchen, :player, steps)
}

test "a steak that's moved may come off in the very second that it's due" {
  // Six seconds on cool and fifteen on hot make 51.
  kitchen = after(kitchen_with([Order { ..medium, due: 21 }]), [:start(0, :d)])
  expect plan(kitchen, :player, 0).last() == Step { at: 21, action: :rest(0) }
}

test "one steak follows another onto the hot patch" {
  seared = Order { ..medium, wish: :seared }

  // The steak on the hot patch has to be able to stand 12 seconds before it's turned.
  thick = Order { ..seared, grade: :well_done }
  kitchen = after(kitchen_with([seared, thick]), [:start(1, :a), :wait(6), :start(0, :d)])
  steps = plan(kitchen, :player, 0)
  expect steps.any(step => step.action == :move(0, :a)) and finishes(kitchen, :player, steps)
}

test "when the rival has the patch, the planner settles for half the tip if it may" {
  seared = Order { ..medium, wish: :seared }
  kitchen = after(kitchen_with([seared, medium]), [:start(0, :b), :start(1, :a)])
  expect plan(kitchen, :player, 0).is_empty()
  expect tips_after(kitchen, :player, plan(kitchen, :player, any_flaws)) == 8
}

test "every order that's dealt can earn its full tip" (seed: Int, id: OrderId) {
  kitchen = after(Kitchen.new(deal(seed)), [:start(id, :d)])
  expect finishes(kitchen, :player, plan(kitchen, :player, 0))
}

test "any order that's due as soon as a deal allows can earn its full tip, from the right patch" {
  order = Order { grade: each(Grade.all), wish: each(none, :seared, :smoked), due: 42, tip: 8 }
  kitchens = Patch.all.map(patch => after(kitchen_with([order]), [:start(0, patch)]))
  expect kitchens.any(kitchen => finishes(kitchen, :player, plan(kitchen, :player, 0)))
}
