// Where a plain `wait` ends.
import server/scenarios
import ../main { last_board, told, with_tool }

test "a plain wait ends for a slow steak's turn, which saves half its tip" with scenarios {
  commands = "wait 15, claim 1 b, wait, turn 1, wait, rest 1"
  with_tool(() => {
    expect told(commands, seed: 96) == [
      "[ 15] You claim #1 and lay it on B.",
      "21 > too slow here: turn at 28-30",
      "[ 21] You needed that patch for #1, and Remy knows it.",
      "28 > too slow here: turn NOW, or by 30",
      "[ 28] You turn #1.",
      "30 > too slow on this patch",
      "42 > underdone: rest NOW",
      "[ 42] You rest #1 at 54: underdone. Tip: $7 of $15.",
    ]
  })
}

test "a plain wait ends after Remy moves off a patch" with scenarios {
  with_tool(() => {
    // Remy moves from E to A in second 32.
    shown = last_board("wait, wait", seed: 1)
    expect shown[0].starts_with("== Second 33 ==") and shown.has("E cool +1  free")
  })
}

test "a plain wait ends in the last second that a turn and a move earn the full tip"
    with scenarios {
  with_tool(() => {
    expect told("claim 5 d, wait 35, wait, fit 5, book 5 b, go, go, go, go", seed: 6)[2..] == [
      "41 > lopsided: rest at 70-71",
      "44 > lopsided: rest at 70-71",
      "#5: start on D, finish on A/B/C",
      "44 > booked: turn NOW, move to B at 46, rest at 62",
      "[ 44] You turn #5.",
      "46 > booked: move to B NOW, rest at 62",
      "[ 46] You move #5 to B.",
      "49 > booked: rest at 62",
      "59 > booked: rest at 62",
      "[ 62] You rest #5 at 78: perfect! Tip: $12.",
    ]
  })
}

test "a plain wait ends in the last second that a move and a turn earn half the tip"
    with scenarios {
  commands = "wait, claim 2 d, wait, wait, wait, move 2 a, turn 2, wait, rest 2"
  with_tool(() => {
    expect told(commands, seed: 82743)[4..] == [
      "35 > too slow here: turn at 41-45",
      "37 > too slow here: turn at 41-45",
      "[ 37] You move #2 to A.",
      "40 > too slow here: turn NOW",
      "[ 40] You turn #2.",
      "42 > too slow on this patch",
      "48 > underdone: rest NOW",
      "[ 48] You rest #2 at 55: underdone. Tip: $7 of $15.",
    ]
  })
}

test "a plain wait ends when an overdone steak's line says turn NOW" with scenarios {
  commands = "claim 11 b, wait 3, turn 11, wait 13, wait, turn 11, rest 11"
  with_tool(() => {
    expect told(commands, seed: 1035)[5..] == [
      "24 > lopsided: rest NOW",
      "25 > overdone: turn NOW",
      "[ 25] You turn #11.",
      "27 > overdone: rest NOW",
      "[ 27] You rest #11 at 54: overdone. Tip: $6 of $12.",
    ]
  })
}
