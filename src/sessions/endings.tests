// Whole evenings, through to the result.
import server/scenarios
import ../main { played, with_tool }

test "a player who only waits loses, and nothing is read after the end" with scenarios {
  with_tool(() => {
    expect played("wait 999, help").ends_with("Remy wins. You do the dishes.\n")
  })
}

test "a whole game that the player wins" with scenarios {
  moves =
    "c 12 a, c 9 c, t 12, w, t 9, w, r 12, r 9, c 11 c, w, t 11, c 8 e, r 11, m 8 a, w, t 8, w, r 8"
  with_tool(() => {
    expect played(moves, seed: 6).lines().last_items(3) == [
      "You   $60  (#8 $16, #9 $13, #11 $10, #12 $21)",
      "Remy  $57  (#2 $18, #5 $12, #7 $14, #10 $13)",
      "You win! Remy does the dishes.",
    ]
  })
}
