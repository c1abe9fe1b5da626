// What becomes of bookings when the player or Remy departs from their steps.
import server/scenarios
import ../main { played, told, with_tool }

test "a booking follows what's done by hand, and a plain wait ends at its step" with scenarios {
  commands = "claim 12 a, book 12 c, book 12 d, move 12 b, turn 12, wait, rest 12, drop 12"
  with_tool(() => {
    expect told(commands, seed: 6) == [
      "[  0] You claim #12 and lay it on A.",
      "6 > turn at 12-13",
      "6 > booked: move to C NOW, turn at 12, rest at 32",
      "#12 doesn't fit that way.",
      "[  6] You move #12 to B.",
      "9 > booked: turn at 12, rest at 32",
      "[  9] You turn #12.",
      "11 > booked: turn at 24, rest at 32",
      "24 > booked: turn NOW, rest at 32",
      "[ 24] You rest #12 at 54: so underdone that it's sent back. Fine: $5.",
      "#12 isn't booked.",
    ]
  })
}

test "a booking is lost when Remy takes its patch, and can be made again" with scenarios {
  with_tool(() => {
    expect told("book 5 d a, go, go, fit 5, book 5 a, book 5 b, go", seed: 11) == [
      "[  0] You claim #5 and lay it on D.",
      "6 > booked: turn at 31, move to A at 50, rest at 57",
      "11 > booked: move to A at 15, turn at 21, rest at 34",
      "[ 15] Your booking for #5 no longer fits.",
      "15 > turn at 30-40",
      "#5: start on D, finish on B/C/D/E",
      "#5 doesn't fit that way.",
      "15 > booked: move to B NOW, turn at 23, rest at 43",
      "[ 15] You move #5 to B.",
      "18 > booked: turn at 23, rest at 43",
    ]
  })
}

test "dropping a booking loses another that counted on its patch" with scenarios {
  with_tool(() => {
    expect told("book 3 a, book 12 e a, drop 3, drop 12", seed: 0) == [
      "[  0] You claim #3 and lay it on A.",
      "6 > booked: turn at 11, rest at 24",
      "[  6] You claim #12 and lay it on E.",
      "12 > booked: turn NOW, rest at 24",
      "12 > booked: move to A at 28, turn at 31, rest at 38",
      "[ 12] Your booking for #12 no longer fits.",
      "12 > turn NOW, or by 13",
      "12 > turn at 31-36; needs 6s more on hot",
      "#12 isn't booked.",
    ]
  })
}

test "after missed steps, the booking with the larger tip is kept" with scenarios {
  with_tool(() => {
    expect told("book 12 b, book 7 c, wait 4", seed: 17) == [
      "[  0] You claim #12 and lay it on B.",
      "6 > booked: turn at 10, rest at 25",
      "[  6] You claim #7 and lay it on C.",
      "12 > booked: turn NOW, rest at 25",
      "12 > booked: turn at 15, rest at 29",
      "[ 16] Your booking for #7 no longer fits.",
      "16 > booked: turn NOW, rest at 27",
      "16 > turn NOW, or by 18",
    ]
  })
}

test "of bookings with level tips, the higher number is lost, after the other events"
    with scenarios {
  with_tool(() => {
    expect told("book 1 b, book 7 c, wait 6", seed: 73) == [
      "[  0] You claim #1 and lay it on B.",
      "6 > booked: turn at 13, rest at 30",
      "[  6] You claim #7 and lay it on C.",
      "12 > booked: turn at 13, rest at 30",
      "12 > booked: turn at 15, rest at 21",
      "[ 18] Your booking for #7 no longer fits.",
      "18 > booked: turn NOW, rest at 31",
      "18 > turn NOW",
    ]
    expect played("book 1 b, book 7 c, wait 6", seed: 73).contains("$19.\n[ 18] Your booking")
  })
}

test "bookings that are lost together are told of in number order" with scenarios {
  with_tool(() => {
    expect told("book 12 b, book 7 c, wait 20", seed: 17)[5..7]
      == ["[ 32] Your booking for #7 no longer fits.", "[ 32] Your booking for #12 no longer fits."]
  })
}

test "a booked steak that's binned just stops being booked" with scenarios {
  with_tool(() => {
    expect told("book 1 b, wait 39, drop 1", seed: 73)[2..] == ["#1 isn't booked."]
  })
}
