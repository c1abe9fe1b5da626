// The examples in README.md.
import server/scenarios
import ../main { told, with_tool }

test "README.md's first steak is served by following its line" with scenarios {
  with_tool(() => {
    expect told("claim 12 a, wait, turn 12, wait, rest 12", seed: 6) == [
      "[  0] You claim #12 and lay it on A.",
      "6 > turn at 12-13",
      "12 > turn NOW, or by 13",
      "[ 12] You turn #12.",
      "14 > rest at 24-26",
      "24 > rest NOW, or by 26",
      "[ 24] You rest #12 at 72: perfect! Tip: $21.",
    ]
  })
}

test "README.md's booked steak is served by two gos" with scenarios {
  with_tool(() => {
    expect told("book 12, go, go", seed: 6).last() == "[ 24] You rest #12 at 72: perfect! Tip: $21."
  })
}
