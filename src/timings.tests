import ./fixtures { after, kitchen_with, medium }
import ./orders { Grade, Order, Wish }
import ./schedule { finishes }

// It's second 6, and the player has had the order's steak on this patch from the start.
fn claimed(order: Order, patch: Patch) -> Kitchen {
  after(kitchen_with([order]), [:start(0, patch), :wait(999)])
}

test "a steak that stays put is turned and rested" {
  timings = timings_for(claimed(medium, :a), 0, :a, 0)
  expect timings.all(timing => timing.move_at is none)
  expect timings.map(timing => (timing.rest_at, timing.turn_at else 0)) == [
    (17, 7),
    (17, 8),
    (17, 9),
    (17, 10),
    (18, 8),
    (18, 9),
    (18, 10),
    (19, 8),
    (19, 9),
    (19, 10),
    (19, 11),
  ]
}

test "a move waits for its patch, and the steps come in order" {
  expect timings_for(claimed(medium, :d), 0, :a, 40)[0].steps() == [
    Step { at: 21, action: :turn(0) },
    Step { at: 40, action: :move(0, :a) },
    Step { at: 44, action: :rest(0) },
  ]
}

test "a steak that's already been turned needs no other turn" {
  kitchen = after(claimed(medium, :b), [:wait(6), :turn(0)])
  expect timings_for(kitchen, 0, :b, 0)[0].steps() == [Step { at: 25, action: :rest(0) }]
}

test "there are no timings for a steak that isn't the player's, or can't have its wish" {
  expect timings_for(kitchen_with([medium]), 0, :a, 0).is_empty()
  expect timings_for(after(kitchen_with([medium]), [:wait(1), :start(0, :a)]), 0, :a, 0).is_empty()
  expect timings_for(claimed(Order { ..medium, wish: :seared }, :b), 0, :d, 0).is_empty()
}

type Due = Int where 10 <= it <= 26

test "the timings are just those that earn the full tip when they're played out" (
  wish: Wish?,
  due: Due,
  start: Patch,
  finish: Patch,
) {
  kitchen = claimed(Order { grade: Grade.rare, wish, due, tip: 16 }, start)
  var seconds: List<Second?> = [none], expected = List<Timing>()
  for at in 5..=due + 1 { seconds.push(at) }
  for move_at in seconds.filter(at => (at is none) == (start == finish)) {
    for rest_at in 5..=due + 1 {
      for turn_at in seconds.filter(at => (at else 0) < rest_at) {
        timing = Timing { id: 0, start, finish, move_at, turn_at, rest_at }
        if finishes(kitchen, :player, timing.steps()) { expected.push(timing) }
      }
    }
  }

  expect timings_for(kitchen, 0, finish, 0) == expected
}
