// What the board says of the player's unbooked steaks, and of Remy's moves.
import server/scenarios
import ../main { last_board, told, with_tool }

test "a slow steak's cue lasts until its down side is 9 past half" with scenarios {
  with_tool(() => {
    shown = told("claim 3 e, wait 20, wait 13, wait 1", seed: 22)
    expect shown.filter(line => line.contains(" > ")) == [
      "6 > too slow here: turn at 26-30",
      "26 > too slow here: turn NOW, or by 30",
      "39 > too slow here: turn NOW",
      "40 > too slow on this patch",
    ]
  })
}

test "a slow steak gets no cue for a turn that's too late, or a rest that's fined" with scenarios {
  with_tool(() => {
    expect told("wait 18, claim 1 e, wait 16, wait 1, wait 1", seed: 6) == [
      "[ 18] You claim #1 and lay it on E.",
      "24 > too slow here: turn at 39-40",
      "40 > too slow here: turn NOW",
      "41 > too slow on this patch",
      "42 > too slow on this patch",
    ]
    expect told("wait 25, claim 1 e", seed: 402) == [
      "[ 25] You claim #1 and lay it on E.",
      "31 > too slow on this patch; needs 6s more on hot",
    ]
  })
}

test "a slow steak's cue is followed by its wish, and a wait still ends for a move" with scenarios {
  with_tool(() => {
    expect told("claim 2 e, wait", seed: 1164) == [
      "[  0] You claim #2 and lay it on E.",
      "6 > too slow here: turn at 31-35; needs 9s more on cool",
      "15 > too slow here: turn at 31-35",
    ]
  })
}

test "an overdone steak is turned first, if that earns more" with scenarios {
  with_tool(() => {
    expect told("claim 11 b, wait, turn 11, wait, wait 5, turn 11, rest 11", seed: 3011)[6..] == [
      "30 > overdone: turn NOW",
      "[ 30] You turn #11.",
      "32 > overdone: rest NOW",
      "[ 32] You rest #11 at 64: overdone. Tip: $5 of $10.",
    ]
  })
}

test "an overdone steak is left until it's even, if that earns more" with scenarios {
  with_tool(() => {
    expect told("wait 18, claim 1 b, wait 7, turn 1, wait 5, wait, rest 1", seed: 362)[6..] == [
      "38 > overdone: rest at 39; needs 6s more on hot",
      "39 > overdone: rest NOW; needs 6s more on hot",
      "[ 39] You rest #1 at 42: overdone, not seared. Tip: $4 of $17.",
    ]
  })
}

test "the board says when the player is blocking Remy's move" with scenarios {
  with_tool(() => {
    expect last_board("claim 8 b, wait 9, move 8 a", seed: 70)[5..7] == [
      "C warm +2  Remy #10 medium-rare 40-49, seared 0/6   101  $18  20 + 0 = 20",
      "You're blocking Remy's move to A at 20",
    ]
  })
}

test "a steak that's due before Remy's move doesn't block it" with scenarios {
  with_tool(() => {
    // The player's steak is on E, and due at 42.
    expect last_board("wait 25, claim 1 e", seed: 402)
      .has("Remy will turn at 35, move to E at 43, rest at 59")
  })
}
