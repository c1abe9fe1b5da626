// Whole evenings, through to the result.
import server/scenarios
import ../main { played, with_tool }

test "a player who only waits loses, and nothing is read after the end" with scenarios {
  with_tool(() => {
    expect played("wait 999, help").ends_with("Remy wins. You do the dishes.\n")
  })
}

test "a whole game that the player wins" with scenarios {
  moves =
    "c 12 a, c 9 c, t 12, w, t 9, w, r 12, r 9, c 11 c, w, t 11, c 8 e, r 11, m 8 a, w, t 8, w, r 8"
  with_tool(() => {
    expect played(moves, seed: 6).lines().last_items(3) == [
      "You   $60  (#8 $16, #9 $13, #11 $10, #12 $21)",
      "Remy  $57  (#2 $18, #5 $12, #7 $14, #10 $13)",
      "You win! Remy does the dishes.",
    ]
  })
}

test "level tips are a draw" with scenarios {
  commands = "book 4, book 11, go, go, go, book 7, go, go, go, book 10, go, go, go, wait"
  with_tool(() => {
    expect played(commands, seed: 72).lines().last_items(4) == [
      "== The kitchen is closed ==",
      "You   $71  (#4 $20, #7 $19, #10 $16, #11 $16)",
      "Remy  $71  (#3 $12, #6 $12, #8 $14, #9 $17, #12 $16)",
      "It's a draw. You wash, and Remy dries.",
    ]
  })
}

test "both cooks are fined for a steak that's binned, and the player loses" with scenarios {
  with_tool(() => {
    lines = played("wait 18, claim 9 a, wait 8, wait 8, wait 999, help", seed: 710).lines()
    expect lines.filter(line => line.contains("overdue")) + lines.last_items(3) == [
      "[ 43] #1 is overdue, and the diner walks out. Remy loses $5.",
      "[ 91] #9 is overdue, and the diner walks out. You lose $5.",
      "You   -$5  (#9 -$5)",
      "Remy  $66  (#1 -$5, #4 $19, #10 $16, #11 $17, #12 $19)",
      "Remy wins. You do the dishes.",
    ]
  })
}
