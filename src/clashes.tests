// It holds A until 20 and B from 20 to 40, and the hands in 10-11, 20-22 and 40-43.
const mover = Timing { id: 0, start: :a, finish: :b, move_at: 20, turn_at: 10, rest_at: 40 }

const stayer = Timing { id: 1, start: :d, finish: :d, move_at: none, turn_at: none, rest_at: 60 }

test "two steps clash if they'd keep the cook busy in the same second" {
  at = each(0..50)
  expect clash(mover, Timing { ..stayer, turn_at: at }) == (at is 9..=11 | 19..=22 | 39..=43)
  expect clash(Timing { ..stayer, rest_at: at }, mover) == (at is 7..=11 | 17..=22 | 37..=43)
}

test "a move has to wait for the steak that's on its patch to be moved or rested" {
  at = each(0, 15, 23, 30, 44)
  expect clash(mover, Timing { ..stayer, finish: :a, move_at: at }) == (at < 20)
  expect clash(mover, Timing { ..stayer, finish: :b, move_at: at }) == (at < 40)
}

test "a steak can use a patch before another gets there" {
  expect not clash(mover, Timing { ..stayer, finish: :b, move_at: 0, rest_at: 16 })
}

test "two timings share a footprint across the gap between them" {
  early = Timing { ..mover, move_at: 14, rest_at: 24 }
  late = Timing { ..mover, move_at: 34, rest_at: 44 }
  both = footprint_of(early).shared(footprint_of(late))
  expect both.overlaps(footprint_of(Timing { ..stayer, finish: :b, move_at: 20, rest_at: 38 }))
  expect not both.overlaps(footprint_of(Timing { ..stayer, finish: :b, move_at: 28, rest_at: 38 }))
}
