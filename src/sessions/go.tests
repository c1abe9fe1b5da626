// Which steps `go` takes, and when it stops short.
import server/scenarios
import ../main { told, with_tool }

test "go takes each booked step, and stops short when a patch comes free" with scenarios {
  with_tool(() => {
    expect told("book 12 a b, go, go, go, go, go", seed: 6) == [
      "[  0] You claim #12 and lay it on A.",
      "6 > booked: move to B NOW, turn at 12, rest at 32",
      "[  6] You move #12 to B.",
      "9 > booked: turn at 12, rest at 32",
      "[ 12] You turn #12.",
      "14 > booked: rest at 32",
      "24 > booked: rest at 32",
      "[ 32] You rest #12 at 70: perfect! Tip: $21.",
      "Nothing is booked.",
    ]
  })
}

test "go stops short of a step when an unbooked steak says NOW in the same second" with scenarios {
  commands = "claim 1 e, wait 6, book 7, {"go, ".repeat(15)}rest 1, go"
  with_tool(() => {
    expect told(commands, seed: 822).last_items(8) == [
      "39 > booked: rest at 42",
      "39 > too slow on this patch",
      "42 > booked: rest NOW",
      "42 > underdone: rest NOW",
      "[ 42] You rest #1 at 42: underdone, lopsided. Tip: $5 of $20.",
      "46 > booked: turn NOW, rest at 50",
      "[ 46] You turn #7.",
      "48 > booked: rest at 50",
    ]
  })
}

test "go stops short of a step during which a steak would say NOW, and the next takes it"
    with scenarios {
  with_tool(() => {
    expect told("claim 9 b, book 11, go, go, turn 9, go", seed: 52)[5..] == [
      "16 > turn at 17-20",
      "16 > booked: turn NOW, rest at 36",
      "[ 16] You turn #11.",
      "18 > turn NOW, or by 20",
      "18 > booked: rest at 36",
      "[ 18] You turn #9.",
      "20 > rest at 35-39",
      "20 > booked: rest at 36",
      "35 > rest NOW, or by 39",
      "35 > booked: rest at 36",
    ]
  })
}

test "go stops short of a step while a patch that an unbooked steak needs is free" with scenarios {
  with_tool(() => {
    // Remy rests its steak on the hot patch in second 13.
    expect told("claim 4 d, book 10, go, go, go, go", seed: 3)[4..] == [
      "12 > booked: turn at 16, rest at 31",
      "12 > turn at 20-25; needs 6s more on hot",
      "14 > booked: turn at 16, rest at 31",
      "14 > turn at 20-25; needs 6s more on hot",
      "15 > booked: turn at 16, rest at 31",
      "15 > turn at 20-25; needs 6s more on hot",
      "16 > booked: turn NOW, rest at 31",
      "16 > turn at 20-25; needs 6s more on hot",
      "[ 16] You turn #10.",
      "[ 17] You needed that patch for #4, and Remy knows it.",
      "18 > booked: rest at 31",
      "18 > turn at 20-25; needs 6s more on hot",
    ]
  })
}

test "go takes a step in the very second that another booking is lost" with scenarios {
  with_tool(() => {
    expect told("book 5 d a, book 6, go", seed: 1151)[3..] == [
      "12 > booked: turn at 18, rest at 26",
      "12 > booked: move to A at 15, turn at 20, rest at 30",
      "[ 15] Your booking for #5 no longer fits.",
      "[ 15] You turn #6.",
      "17 > booked: rest at 26",
      "17 > turn at 28-35",
    ]
  })
}
