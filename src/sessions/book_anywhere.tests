// The patch that `book` chooses when it names none.
import server/scenarios
import ../main { played, told, with_tool }

test "book with no patch claims the first free one that's accepted" with scenarios {
  with_tool(() => {
    expect played("book 12, book 9, go, go, go, go", seed: 6)
      == played("book 12 a, book 9 b, go, go, go, go", seed: 6)
    expect told("book 7, book 11", seed: 6) == [
      "[  0] You claim #7 and lay it on D.",
      "6 > booked: turn at 10, rest at 30",
      "[  6] You claim #11 and lay it on B.",
      "12 > booked: turn at 14, rest at 21",
      "12 > booked: turn NOW, rest at 30",
    ]
  })
}

test "book with no patch passes over one that the steak could only start on" with scenarios {
  with_tool(() => {
    expect told("book 12, book 9, fit 3, book 3", seed: 68)[5..] == [
      "#3: start on A, finish on C/E",
      "#3: start on C, finish on A/B/C/E",
      "#3: start on E, finish on A/B/C/E",
      "[ 12] You claim #3 and lay it on C.",
      "18 > booked: turn NOW, rest at 25",
      "18 > booked: turn at 20, rest at 32",
      "18 > booked: turn at 29, rest at 60",
    ]
  })
}

test "book with no patch books a steak where it lies, in place of an earlier booking"
    with scenarios {
  with_tool(() => {
    expect told("claim 9 c, book 9 b, book 9, go, go", seed: 6) == [
      "[  0] You claim #9 and lay it on C.",
      "6 > turn at 10-12",
      "6 > booked: move to B NOW, turn at 9, rest at 20",
      "6 > booked: turn at 8, rest at 20",
      "[  8] You turn #9.",
      "10 > booked: rest at 20",
      "[ 20] You rest #9 at 40: perfect! Tip: $13.",
    ]
  })
}

test "book with no patch moves a steak that can't stay to the first patch that works"
    with scenarios {
  with_tool(() => {
    expect told("claim 1 e, fit 1, book 1, go", seed: 6)[3..] == [
      "#1: start on E, finish on B/C",
      "6 > booked: move to B NOW, turn at 13, rest at 28",
      "[  6] You move #1 to B.",
      "9 > booked: turn at 13, rest at 28",
    ]
  })
}

test "book with no patch books a steak again after its booking is lost" with scenarios {
  with_tool(() => {
    expect told("book 12 a d, book 12, go", seed: 6) == [
      "[  0] You claim #12 and lay it on A.",
      "[  6] Your booking for #12 no longer fits.",
      "6 > turn at 12-13",
      "6 > booked: turn at 11, rest at 24",
      "[ 11] You turn #12.",
      "13 > booked: rest at 24",
    ]
  })
}

test "book with no patch says when the player's steak doesn't fit, and changes nothing"
    with scenarios {
  with_tool(() => {
    expect told("claim 1 e, wait 30, book 1, look", seed: 6).last_items(3)
      == ["36 > too slow on this patch", "#1 doesn't fit.", "36 > too slow on this patch"]
  })
}

test "book with no patch says when an order fits only with a move" with scenarios {
  with_tool(() => {
    expect told("book 12, book 6, fit 6, book 6 e a", seed: 6)[2..] == [
      "#6 fits only with a move. Type fit 6 for the ways.",
      "#6: start on E, finish on A",
      "[  6] You claim #6 and lay it on E.",
      "12 > booked: turn NOW, rest at 24",
      "12 > booked: turn at 21, move to A at 28, rest at 34",
    ]
  })
}

test "book with no patch refuses mistakes, Remy's order and one that doesn't fit" with scenarios {
  with_tool(() => {
    expect told("book, book 13, book a, B #12, b 2, b 9, fit 5, b 5, look", seed: 6) == [
      "Name an order and up to two patches, as in: book 3 a d",
      "The orders are numbered 1 to 12.",
      "The orders are numbered 1 to 12.",
      "[  0] You claim #12 and lay it on A.",
      "6 > booked: turn at 11, rest at 24",
      "#2 isn't an open order.",
      "[  6] You claim #9 and lay it on B.",
      "12 > booked: turn NOW, rest at 24",
      "12 > booked: turn at 15, rest at 28",
      "#5 doesn't fit.",
      "#5 doesn't fit.",
      "12 > booked: turn NOW, rest at 24",
      "12 > booked: turn at 15, rest at 28",
    ]
  })
}
