// What `fit` lists, and what `book` accepts when it names its patches.
import server/scenarios
import ../main { farewell, played, told, with_tool }

test "fit lists the starts and finishes for an order, and prints no board" with scenarios {
  with_tool(() => {
    expect played("fit 12", seed: 6) == played("", seed: 6).trim_suffix(farewell) + """
      #12: start on A, finish on A/B/C/D/E
      #12: start on B, finish on A
      #12: start on C, finish on A
      #12: start on D, finish on A
      #12: start on E, finish on A
      {farewell}
      """
  })
}

test "book takes two patches for the player's steak, if it lies on the first" with scenarios {
  commands = "claim 12 a, fit 12, book 12 b c, book 12 a d, book 12 a c, book 12 a a"
  with_tool(() => {
    expect told(commands, seed: 6)[2..] == [
      "#12: start on A, finish on A/B/C/E",
      "#12 isn't an open order.",
      "#12 doesn't fit that way.",
      "6 > booked: move to C NOW, turn at 12, rest at 32",
      "6 > booked: turn at 11, rest at 24",
    ]
    for patch in ["a", "b", "c", "d", "e"] {
      expect played("c 12 a, book 12 a {patch}, go", seed: 6)
        == played("c 12 a, book 12 {patch}, go", seed: 6)
    }
  })
}

test "a second booking has to fit around the first, and may delay its steps" with scenarios {
  with_tool(() => {
    expect told("book 12 a, fit 6, book 6 b, book 9 b, go, wait, go, go, go", seed: 6) == [
      "[  0] You claim #12 and lay it on A.",
      "6 > booked: turn at 11, rest at 24",
      "#6: start on E, finish on A",
      "#6 doesn't fit that way.",
      "[  6] You claim #9 and lay it on B.",
      "12 > booked: turn NOW, rest at 24",
      "12 > booked: turn at 15, rest at 28",
      "[ 12] You turn #12.",
      "14 > booked: rest at 24",
      "14 > booked: turn at 15, rest at 28",
      "15 > booked: rest at 24",
      "15 > booked: turn NOW, rest at 28",
      "[ 15] You turn #9.",
      "17 > booked: rest at 24",
      "17 > booked: rest at 28",
      "[ 24] You rest #12 at 72: perfect! Tip: $21.",
      "28 > booked: rest NOW",
      "[ 28] You rest #9 at 44: perfect! Tip: $13.",
    ]
  })
}

test "four bookings on a full grill, of which three move to another's patch" with scenarios {
  commands = "claim 12 e, claim 11 d, claim 5 c, claim 7 b, turn 5, wait, claim 8 a, "
    + "book 5 c, book 7 c, book 11 b, book 12 d, wait"
  with_tool(() => {
    expect told(commands, seed: 80458).last_items(10) == [
      "35 > turn at 37-39",
      "35 > booked: turn NOW, move to C at 47, rest at 53",
      "35 > booked: turn at 37, rest at 43",
      "35 > booked: turn at 39, move to B at 50, rest at 58",
      "35 > booked: turn at 41, move to D at 62, rest at 72",
      "36 > turn at 37-39",
      "36 > booked: turn NOW, move to C at 48, rest at 53",
      "36 > booked: turn at 38, rest at 44",
      "36 > booked: turn at 40, move to B at 57, rest at 62",
      "36 > booked: turn at 42, move to D at 66, rest at 74",
    ]
  })
}

test "book, fit, drop and go say why they're refused, and take first letters" with scenarios {
  commands = "book 2 a, fit 3, book 3 c, book 4 b, fit 4, book 5 a, book 2 b c, book 3, "
    + "book 3 b c d, book 13 a, book 3 b f, fit, drop 2 3, go 2, B #2 A, f 2, g, d 2, g"
  with_tool(() => {
    expect told(commands, seed: 4) == [
      "[  0] You claim #2 and lay it on A.",
      "6 > booked: turn NOW, rest at 14",
      "#3 doesn't fit.",
      "#3 doesn't fit that way.",
      "#4 isn't an open order.",
      "#4 isn't an open order.",
      "There's already a steak on A.",
      "#2 isn't an open order.",
      "#3 doesn't fit.",
      "Name an order and up to two patches, as in: book 3 a d",
      "The orders are numbered 1 to 12.",
      "The patches are A, B, C, D and E.",
      "Name one order, as in: fit 3",
      "Name one order, as in: drop 3",
      "I don't know that command. Type help for the list.",
      "6 > booked: turn NOW, rest at 14",
      "#2: start on A, finish on A/B/C/E",
      "[  6] You turn #2.",
      "8 > booked: rest at 14",
      "8 > rest at 14-15",
      "Nothing is booked.",
    ]
  })
}

test "an order that fits only with a move is booked with two patches, and served" with scenarios {
  commands = "book 12, book 6, fit 6, book 6 e a, go, go, go, go, go"
  with_tool(() => {
    expect told(commands, seed: 6)[2..] == [
      "#6 fits only with a move. Type fit 6 for the ways.",
      "#6: start on E, finish on A",
      "[  6] You claim #6 and lay it on E.",
      "12 > booked: turn NOW, rest at 24",
      "12 > booked: turn at 21, move to A at 28, rest at 34",
      "[ 12] You turn #12.",
      "14 > booked: rest at 24",
      "14 > booked: turn at 21, move to A at 28, rest at 34",
      "[ 21] You turn #6.",
      "23 > booked: rest at 24",
      "23 > booked: move to A at 28, rest at 34",
      "[ 24] You rest #12 at 72: perfect! Tip: $21.",
      "[ 24] You needed that patch for #6, and Remy knows it.",
      "28 > booked: move to A NOW, rest at 34",
      "[ 28] You move #6 to A.",
      "31 > booked: rest at 34",
      "[ 34] You rest #6 at 40: perfect! Tip: $13.",
    ]
  })
}
