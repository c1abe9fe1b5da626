import ./grill { Side }

// A steak that has only been on a cool patch, so that its seconds are its doneness.
fn steak_of(down: Size, up: Size) -> Steak {
  Steak { down: Side { cool: down }, up: Side { cool: up } }
}

const medium = Order { grade: :medium, due: 60, tip: 17 }

test "the tip at each edge of a grade" {
  for (doneness, earned) in [
    (0, -5),
    (39, -5),
    (40, 8),
    (49, 8),
    (50, 17),
    (59, 17),
    (60, 8),
    (69, 8),
    (70, -5),
  ] {
    expect medium.earnings(steak_of(doneness / 2, doneness - doneness / 2)) == earned
  }
}

test "each flaw halves the tip" {
  seared = Order { ..medium, wish: :seared }
  expect medium.earnings(steak_of(50, 0)) == 8
  expect medium.earnings(steak_of(45, 0)) == 4
  expect seared.earnings(steak_of(45, 0)) == 2
}

test "a wish counts the seconds on both sides" {
  seared = Order { ..medium, wish: :seared }
  expect seared.earnings(steak_of(17, 17).cooked(:hot, 3).turned().cooked(:hot, 3)) == 17
  expect seared.earnings(steak_of(18, 18).cooked(:hot, 3).turned().cooked(:hot, 2)) == 8
}

test "a deal has the usual mix, in order of when it's due" (seed: Int) {
  orders = deal(seed)
  expect orders == deal(seed)
  expect orders.map(order => order.due).is_sorted()
  expect orders.count(order => order.wish == :seared) == 4
  expect orders.count(order => order.wish == :smoked) == 3
  expect Grade.all.all(grade => orders.count(order => order.grade == grade) >= 2)
}

expect deal(1) != deal(2)
