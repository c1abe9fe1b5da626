import ./fixtures { after, kitchen_with, medium }

// It's second 0, the player is waiting, and the computer is next.
fn fresh() -> Kitchen { after(kitchen_with([medium, medium]), [:wait(1)]) }

fn on_hot(turn_at: Int, rest_at: Int) -> Schedule {
  [
    Step { at: 0, action: :start(0, :a) },
    Step { at: turn_at, action: :turn(0) },
    Step { at: rest_at, action: :rest(0) },
  ]
}

test "a schedule that earns the full tip finishes" {
  expect finishes(fresh(), :computer, on_hot(9, each(17..=19)))
}

test "a schedule doesn't finish if its steak is underdone, overdone, lopsided or late" {
  expect not finishes(fresh(), :computer, on_hot(9, each(16, 20, 61, 5000)))
  expect not finishes(fresh(), :computer, on_hot(6, 18))
}

test "a schedule doesn't finish if it leaves a steak on the grill" {
  expect not finishes(fresh(), :computer, on_hot(9, 18)[..each(1, 2)])

  var two = on_hot(9, 18)
  two.push(Step { at: 22, action: :start(1, :a) })
  expect rehearse(fresh(), :computer, two) is not none and not finishes(fresh(), :computer, two)
}

test "a cook can't do two things at once" {
  expect rehearse(fresh(), :computer, on_hot(5, 18)) is none
  expect rehearse(fresh(), :computer, on_hot(6, 7)) is none
  expect rehearse(fresh(), :computer, on_hot(6, 8)) is not none
}

test "a schedule can't use the rival's patch" {
  expect not finishes(
    after(kitchen_with([medium, medium]), [:start(1, :a)]),
    :computer,
    on_hot(9, 18),
  )
}
