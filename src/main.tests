// These tests run the real main on a simulated machine.
import server/scenarios { becomes_true, run_command, start_command }

fn with_tool(scene: fn()) { scenarios.run(main, autostart: false, scene) }

// What the game prints for these commands, which have a comma between each and the next.
fn played(commands: Str, seed: Int = 1) -> Text {
  ran = run_command("--seed {seed}", input: commands.replace(", ", "\n"))
  expect (ran.exit_code, ran.stderr) == (0, "")
  ran.stdout
}

const farewell = "You hang up your apron, and leave the grill to Remy.\n"

// What the game says of the player's part, after the help: each > line after its second, the
// player's own events, and the replies that aren't boards.
fn told(commands: Str, seed: Int) -> List<Text> {
  var shown = List<Text>(), second = ""
  replies = played(commands, seed).cut_text("--seed").1 else panic("it's there")
  for line in replies.trim_suffix(farewell).lines()[1..] {
    match line.words().list() {
      ["==", "Second", at, ..] => second = at
      [">", ..] => shown.push("{second} {line.trim()}")
      [] | ["GRILL" | "OPEN" | "A" | "B" | "C" | "D" | "E" | "Your", ..] => {}
      _ if line.starts_with(" ") or (line.starts_with("[") and not line.contains("] You")) => {}
      else => shown.push(line)
    }
  }

  shown
}

// The last board that the game prints, without the lines' indents.
fn last_board(commands: Str, seed: Int) -> List<Text> {
  lines = played(commands, seed).lines()
  heading = lines.find_last_where(line => line.starts_with("== Second")) else panic("it's drawn")
  lines[heading..].map(line => "{line.trim()}")
}

test "a player who only waits loses, and nothing is read after the end" with scenarios {
  with_tool(() => {
    expect played("wait 999, help").ends_with("Remy wins. You do the dishes.\n")
  })
}

test "a whole game that the player wins" with scenarios {
  moves =
    "c 12 a, c 9 c, t 12, w, t 9, w, r 12, r 9, c 11 c, w, t 11, c 8 e, r 11, m 8 a, w, t 8, w, r 8"
  with_tool(() => {
    expect played(moves, seed: 6).lines().last_items(3) == [
      "You   $60  (#8 $16, #9 $13, #11 $10, #12 $21)",
      "Remy  $57  (#2 $18, #5 $12, #7 $14, #10 $13)",
      "You win! Remy does the dishes.",
    ]
  })
}

test "quitting and the end of the input both leave the game" with scenarios {
  with_tool(() => {
    expect played("").ends_with(farewell)
    expect played("quit, wait 999") == played("")
  })
}

test "the last command is obeyed once, with or without a newline" with scenarios {
  with_tool(() => {
    expect run_command("--seed 1", input: "wait 3\n").stdout == played("wait 3")
  })
}

test "a line that's refused prints why, and changes nothing else" with scenarios {
  with_tool(() => {
    clean = played("claim 12 a, wait 3")
    for (line, reason) in [
      ("flip 12", "I don't know that command. Type help for the list."),
      ("turn 13", "The orders are numbered 1 to 12."),
      ("claim 12 b", "#12 isn't an open order."),
      ("move 12 a", "There's already a steak on A."),
      ("rest 1", "You don't have #1 on the grill."),
    ] {
      output = played("claim 12 a, {line}, wait 3")
      expect output != clean and output.replace("{reason}\n", "") == clean
    }
  })
}

test "a look shows the board again, help shows the rules, and both are free" with scenarios {
  with_tool(() => {
    start = played("claim 12 a").trim_suffix(farewell)
    board = start[start.find_bytes("\n== Second 6 ") else panic("the board is drawn")..]
    rest = played("claim 12 a, wait 3")[start.size..]
    expect played("claim 12 a, {each("look", "")}, wait 3") == "{start}{board}{rest}"
    expect played("claim 12 a, help, wait 3") == "{start}{help}\n{rest}"
  })
}

test "what each cook did is printed, after an action and after a plain wait" with scenarios {
  with_tool(() => {
    expect played("claim 12 a, wait", seed: 6).lines().filter(line => line.starts_with("[")) == [
      "[  0] You claim #12 and lay it on A.",
      "[  0] Remy claims #2 and lays it on D.",
      "[  6] Remy claims #7 and lays it on E.",
    ]
  })
}

test "a plain wait ends for a slow steak's turn, which saves half its tip" with scenarios {
  commands = "wait 15, claim 1 b, wait, turn 1, wait, rest 1"
  with_tool(() => {
    expect told(commands, seed: 96) == [
      "[ 15] You claim #1 and lay it on B.",
      "21 > too slow here: turn at 28-30",
      "[ 21] You needed that patch for #1, and Remy knows it.",
      "28 > too slow here: turn NOW, or by 30",
      "[ 28] You turn #1.",
      "30 > too slow on this patch",
      "42 > underdone: rest NOW",
      "[ 42] You rest #1 at 54: underdone. Tip: $7 of $15.",
    ]
  })
}

test "a slow steak's cue lasts until its down side is 9 past half" with scenarios {
  with_tool(() => {
    shown = told("claim 3 e, wait 20, wait 13, wait 1", seed: 22)
    expect shown.filter(line => line.contains(" > ")) == [
      "6 > too slow here: turn at 26-30",
      "26 > too slow here: turn NOW, or by 30",
      "39 > too slow here: turn NOW",
      "40 > too slow on this patch",
    ]
  })
}

test "a slow steak gets no cue for a turn that's too late, or a rest that's fined" with scenarios {
  with_tool(() => {
    expect told("wait 18, claim 1 e, wait 16, wait 1, wait 1", seed: 6) == [
      "[ 18] You claim #1 and lay it on E.",
      "24 > too slow here: turn at 39-40",
      "40 > too slow here: turn NOW",
      "41 > too slow on this patch",
      "42 > too slow on this patch",
    ]
    expect told("wait 25, claim 1 e", seed: 402) == [
      "[ 25] You claim #1 and lay it on E.",
      "31 > too slow on this patch; needs 6s more on hot",
    ]
  })
}

test "a slow steak's cue is followed by its wish, and a wait still ends for a move" with scenarios {
  with_tool(() => {
    expect told("claim 2 e, wait", seed: 1164) == [
      "[  0] You claim #2 and lay it on E.",
      "6 > too slow here: turn at 31-35; needs 9s more on cool",
      "15 > too slow here: turn at 31-35",
    ]
  })
}

test "the board says when the player is blocking Remy's move" with scenarios {
  with_tool(() => {
    expect last_board("claim 8 b, wait 9, move 8 a", seed: 70)[5..7] == [
      "C warm +2  Remy #10 medium-rare 40-49, seared 0/6   101  $18  20 + 0 = 20",
      "You're blocking Remy's move to A at 20",
    ]
  })
}

test "a steak that's due before Remy's move doesn't block it" with scenarios {
  with_tool(() => {
    // The player's steak is on E, and due at 42.
    expect last_board("wait 25, claim 1 e", seed: 402)
      .has("Remy will turn at 35, move to E at 43, rest at 59")
  })
}

test "a plain wait ends after Remy moves off a patch" with scenarios {
  with_tool(() => {
    // Remy moves from E to A in second 32.
    shown = last_board("wait, wait", seed: 1)
    expect shown[0].starts_with("== Second 33 ==") and shown.has("E cool +1  free")
  })
}

test "a plain wait ends in the last second that a turn and a move earn the full tip"
    with scenarios {
  with_tool(() => {
    expect told("claim 5 d, wait 35, wait, fit 5, book 5 b, go, go, go, go", seed: 6)[2..] == [
      "41 > lopsided: rest at 70-71",
      "44 > lopsided: rest at 70-71",
      "#5: start on D, finish on A/B/C",
      "44 > booked: turn NOW, move to B at 46, rest at 62",
      "[ 44] You turn #5.",
      "46 > booked: move to B NOW, rest at 62",
      "[ 46] You move #5 to B.",
      "49 > booked: rest at 62",
      "59 > booked: rest at 62",
      "[ 62] You rest #5 at 78: perfect! Tip: $12.",
    ]
  })
}

test "and in the last that they earn half of it" with scenarios {
  commands = "wait, claim 2 d, wait, wait, wait, move 2 a, turn 2, wait, rest 2"
  with_tool(() => {
    expect told(commands, seed: 82743)[4..] == [
      "35 > too slow here: turn at 41-45",
      "37 > too slow here: turn at 41-45",
      "[ 37] You move #2 to A.",
      "40 > too slow here: turn NOW",
      "[ 40] You turn #2.",
      "42 > too slow on this patch",
      "48 > underdone: rest NOW",
      "[ 48] You rest #2 at 55: underdone. Tip: $7 of $15.",
    ]
  })
}

test "an overdone steak is turned first, if that earns more" with scenarios {
  with_tool(() => {
    expect told("claim 11 b, wait, turn 11, wait, wait 5, turn 11, rest 11", seed: 3011)[6..] == [
      "30 > overdone: turn NOW",
      "[ 30] You turn #11.",
      "32 > overdone: rest NOW",
      "[ 32] You rest #11 at 64: overdone. Tip: $5 of $10.",
    ]
  })
}

test "or left until it's even" with scenarios {
  with_tool(() => {
    expect told("wait 18, claim 1 b, wait 7, turn 1, wait 5, wait, rest 1", seed: 362)[6..] == [
      "38 > overdone: rest at 39; needs 6s more on hot",
      "39 > overdone: rest NOW; needs 6s more on hot",
      "[ 39] You rest #1 at 42: overdone, not seared. Tip: $4 of $17.",
    ]
  })
}

test "dropping a booking loses another that counted on its patch" with scenarios {
  with_tool(() => {
    expect told("book 3 a, book 12 e a, drop 3, drop 12", seed: 0) == [
      "[  0] You claim #3 and lay it on A.",
      "6 > booked: turn at 11, rest at 24",
      "[  6] You claim #12 and lay it on E.",
      "12 > booked: turn NOW, rest at 24",
      "12 > booked: move to A at 28, turn at 31, rest at 38",
      "[ 12] Your booking for #12 no longer fits.",
      "12 > turn NOW, or by 13",
      "12 > turn at 31-36; needs 6s more on hot",
      "#12 isn't booked.",
    ]
  })
}

test "after missed steps, the booking with the larger tip is kept" with scenarios {
  with_tool(() => {
    expect told("book 12 b, book 7 c, wait 4", seed: 17) == [
      "[  0] You claim #12 and lay it on B.",
      "6 > booked: turn at 10, rest at 25",
      "[  6] You claim #7 and lay it on C.",
      "12 > booked: turn NOW, rest at 25",
      "12 > booked: turn at 15, rest at 29",
      "[ 16] Your booking for #7 no longer fits.",
      "16 > booked: turn NOW, rest at 27",
      "16 > turn NOW, or by 18",
    ]
  })
}

test "or with level tips, the lower number, which is told after the other events" with scenarios {
  with_tool(() => {
    expect told("book 1 b, book 7 c, wait 6", seed: 73) == [
      "[  0] You claim #1 and lay it on B.",
      "6 > booked: turn at 13, rest at 30",
      "[  6] You claim #7 and lay it on C.",
      "12 > booked: turn at 13, rest at 30",
      "12 > booked: turn at 15, rest at 21",
      "[ 18] Your booking for #7 no longer fits.",
      "18 > booked: turn NOW, rest at 31",
      "18 > turn NOW",
    ]
    expect played("book 1 b, book 7 c, wait 6", seed: 73).contains("$19.\n[ 18] Your booking")
  })
}

test "bookings that are lost together are told of in number order" with scenarios {
  with_tool(() => {
    expect told("book 12 b, book 7 c, wait 20", seed: 17)[5..7]
      == ["[ 32] Your booking for #7 no longer fits.", "[ 32] Your booking for #12 no longer fits."]
  })
}

test "a booked steak that's binned just stops being booked" with scenarios {
  with_tool(() => {
    expect told("book 1 b, wait 39, drop 1", seed: 73)[2..] == ["#1 isn't booked."]
  })
}

test "fit lists the starts and finishes for an order, and prints no board" with scenarios {
  with_tool(() => {
    expect played("fit 12", seed: 6) == played("", seed: 6).trim_suffix(farewell) + """
      #12: start on A, finish on A/B/C/D/E
      #12: start on B, finish on A
      #12: start on C, finish on A
      #12: start on D, finish on A
      #12: start on E, finish on A
      {farewell}
      """
  })
}

test "a booking follows what's done by hand, and a plain wait ends at its step" with scenarios {
  commands = "claim 12 a, book 12 c, book 12 d, move 12 b, turn 12, wait, rest 12, drop 12"
  with_tool(() => {
    expect told(commands, seed: 6) == [
      "[  0] You claim #12 and lay it on A.",
      "6 > turn at 12-13",
      "6 > booked: move to C NOW, turn at 12, rest at 32",
      "#12 doesn't fit that way.",
      "[  6] You move #12 to B.",
      "9 > booked: turn at 12, rest at 32",
      "[  9] You turn #12.",
      "11 > booked: turn at 24, rest at 32",
      "24 > booked: turn NOW, rest at 32",
      "[ 24] You rest #12 at 54: so underdone that it's sent back. Fine: $5.",
      "#12 isn't booked.",
    ]
  })
}

test "go takes each booked step, and stops short when a patch comes free" with scenarios {
  with_tool(() => {
    expect told("book 12 a b, go, go, go, go, go", seed: 6) == [
      "[  0] You claim #12 and lay it on A.",
      "6 > booked: move to B NOW, turn at 12, rest at 32",
      "[  6] You move #12 to B.",
      "9 > booked: turn at 12, rest at 32",
      "[ 12] You turn #12.",
      "14 > booked: rest at 32",
      "24 > booked: rest at 32",
      "[ 32] You rest #12 at 70: perfect! Tip: $21.",
      "Nothing is booked.",
    ]
  })
}

test "go stops short of a step when an unbooked steak says NOW in the same second" with scenarios {
  commands = "claim 1 e, wait 6, book 7, {"go, ".repeat(15)}rest 1, go"
  with_tool(() => {
    expect told(commands, seed: 822).last_items(8) == [
      "39 > booked: rest at 42",
      "39 > too slow on this patch",
      "42 > booked: rest NOW",
      "42 > underdone: rest NOW",
      "[ 42] You rest #1 at 42: underdone, lopsided. Tip: $5 of $20.",
      "46 > booked: turn NOW, rest at 50",
      "[ 46] You turn #7.",
      "48 > booked: rest at 50",
    ]
  })
}

test "or would say it during the step, which the next go then takes" with scenarios {
  with_tool(() => {
    expect told("claim 9 b, book 11, go, go, turn 9, go", seed: 52)[5..] == [
      "16 > turn at 17-20",
      "16 > booked: turn NOW, rest at 36",
      "[ 16] You turn #11.",
      "18 > turn NOW, or by 20",
      "18 > booked: rest at 36",
      "[ 18] You turn #9.",
      "20 > rest at 35-39",
      "20 > booked: rest at 36",
      "35 > rest NOW, or by 39",
      "35 > booked: rest at 36",
    ]
  })
}

test "a second booking has to fit around the first, and may delay its steps" with scenarios {
  with_tool(() => {
    expect told("book 12 a, fit 6, book 6 b, book 9 b, go, wait, go, go, go", seed: 6) == [
      "[  0] You claim #12 and lay it on A.",
      "6 > booked: turn at 11, rest at 24",
      "#6: start on E, finish on A",
      "#6 doesn't fit that way.",
      "[  6] You claim #9 and lay it on B.",
      "12 > booked: turn NOW, rest at 24",
      "12 > booked: turn at 15, rest at 28",
      "[ 12] You turn #12.",
      "14 > booked: rest at 24",
      "14 > booked: turn at 15, rest at 28",
      "15 > booked: rest at 24",
      "15 > booked: turn NOW, rest at 28",
      "[ 15] You turn #9.",
      "17 > booked: rest at 24",
      "17 > booked: rest at 28",
      "[ 24] You rest #12 at 72: perfect! Tip: $21.",
      "28 > booked: rest NOW",
      "[ 28] You rest #9 at 44: perfect! Tip: $13.",
    ]
  })
}

test "four bookings on a full grill, of which three move to another's patch" with scenarios {
  commands = "claim 12 e, claim 11 d, claim 5 c, claim 7 b, turn 5, wait, claim 8 a, "
    + "book 5 c, book 7 c, book 11 b, book 12 d, wait"
  with_tool(() => {
    expect told(commands, seed: 80458).last_items(10) == [
      "35 > turn at 37-39",
      "35 > booked: turn NOW, move to C at 47, rest at 53",
      "35 > booked: turn at 37, rest at 43",
      "35 > booked: turn at 39, move to B at 50, rest at 58",
      "35 > booked: turn at 41, move to D at 62, rest at 72",
      "36 > turn at 37-39",
      "36 > booked: turn NOW, move to C at 48, rest at 53",
      "36 > booked: turn at 38, rest at 44",
      "36 > booked: turn at 40, move to B at 57, rest at 62",
      "36 > booked: turn at 42, move to D at 66, rest at 74",
    ]
  })
}

test "a booking is lost when Remy takes its patch, and can be made again" with scenarios {
  with_tool(() => {
    expect told("book 5 d a, go, go, fit 5, book 5 a, book 5 b, go", seed: 11) == [
      "[  0] You claim #5 and lay it on D.",
      "6 > booked: turn at 31, move to A at 50, rest at 57",
      "11 > booked: move to A at 15, turn at 21, rest at 34",
      "[ 15] Your booking for #5 no longer fits.",
      "15 > turn at 30-40",
      "#5: start on D, finish on B/C/D/E",
      "#5 doesn't fit that way.",
      "15 > booked: move to B NOW, turn at 23, rest at 43",
      "[ 15] You move #5 to B.",
      "18 > booked: turn at 23, rest at 43",
    ]
  })
}

test "the replies to bookings that are refused, and to first letters" with scenarios {
  commands = "book 2 a, fit 3, book 3 c, book 4 b, fit 4, book 5 a, book 2 b c, book 3, "
    + "book 3 b c d, book 13 a, book 3 b f, fit, drop 2 3, go 2, B #2 A, f 2, g, d 2, g"
  with_tool(() => {
    expect told(commands, seed: 4) == [
      "[  0] You claim #2 and lay it on A.",
      "6 > booked: turn NOW, rest at 14",
      "#3 doesn't fit.",
      "#3 doesn't fit that way.",
      "#4 isn't an open order.",
      "#4 isn't an open order.",
      "There's already a steak on A.",
      "#2 isn't an open order.",
      "#3 doesn't fit.",
      "Name an order and up to two patches, as in: book 3 a d",
      "The orders are numbered 1 to 12.",
      "The patches are A, B, C, D and E.",
      "Name one order, as in: fit 3",
      "Name one order, as in: drop 3",
      "I don't know that command. Type help for the list.",
      "6 > booked: turn NOW, rest at 14",
      "#2: start on A, finish on A/B/C/E",
      "[  6] You turn #2.",
      "8 > booked: rest at 14",
      "8 > rest at 14-15",
      "Nothing is booked.",
    ]
  })
}

test "book takes two patches for the player's steak, if it lies on the first" with scenarios {
  commands = "claim 12 a, fit 12, book 12 b c, book 12 a d, book 12 a c, book 12 a a"
  with_tool(() => {
    expect told(commands, seed: 6)[2..] == [
      "#12: start on A, finish on A/B/C/E",
      "#12 isn't an open order.",
      "#12 doesn't fit that way.",
      "6 > booked: move to C NOW, turn at 12, rest at 32",
      "6 > booked: turn at 11, rest at 24",
    ]
    for patch in ["a", "b", "c", "d", "e"] {
      expect played("c 12 a, book 12 a {patch}, go", seed: 6)
        == played("c 12 a, book 12 {patch}, go", seed: 6)
    }
  })
}

test "book with no patch claims the first free one that's accepted" with scenarios {
  with_tool(() => {
    expect played("book 12, book 9, go, go, go, go", seed: 6)
      == played("book 12 a, book 9 b, go, go, go, go", seed: 6)
    expect told("book 7, book 11", seed: 6) == [
      "[  0] You claim #7 and lay it on D.",
      "6 > booked: turn at 10, rest at 30",
      "[  6] You claim #11 and lay it on B.",
      "12 > booked: turn at 14, rest at 21",
      "12 > booked: turn NOW, rest at 30",
    ]
  })
}

test "it passes over a patch that the steak could only start on" with scenarios {
  with_tool(() => {
    expect told("book 12, book 9, fit 3, book 3", seed: 68)[5..] == [
      "#3: start on A, finish on C/E",
      "#3: start on C, finish on A/B/C/E",
      "#3: start on E, finish on A/B/C/E",
      "[ 12] You claim #3 and lay it on C.",
      "18 > booked: turn NOW, rest at 25",
      "18 > booked: turn at 20, rest at 32",
      "18 > booked: turn at 29, rest at 60",
    ]
  })
}

test "it books the player's steak where it lies, in place of an earlier booking" with scenarios {
  with_tool(() => {
    expect told("claim 9 c, book 9 b, book 9, go, go", seed: 6) == [
      "[  0] You claim #9 and lay it on C.",
      "6 > turn at 10-12",
      "6 > booked: move to B NOW, turn at 9, rest at 20",
      "6 > booked: turn at 8, rest at 20",
      "[  8] You turn #9.",
      "10 > booked: rest at 20",
      "[ 20] You rest #9 at 40: perfect! Tip: $13.",
    ]
  })
}

test "or on the first other patch that works, if it can't stay" with scenarios {
  with_tool(() => {
    expect told("claim 1 e, fit 1, book 1, go", seed: 6)[3..] == [
      "#1: start on E, finish on B/C",
      "6 > booked: move to B NOW, turn at 13, rest at 28",
      "[  6] You move #1 to B.",
      "9 > booked: turn at 13, rest at 28",
    ]
  })
}

test "it books a steak again after its booking is lost" with scenarios {
  with_tool(() => {
    expect told("book 12 a d, book 12, go", seed: 6) == [
      "[  0] You claim #12 and lay it on A.",
      "[  6] Your booking for #12 no longer fits.",
      "6 > turn at 12-13",
      "6 > booked: turn at 11, rest at 24",
      "[ 11] You turn #12.",
      "13 > booked: rest at 24",
    ]
  })
}

test "it says so when the player's steak doesn't fit, and changes nothing" with scenarios {
  with_tool(() => {
    expect told("claim 1 e, wait 30, book 1, look", seed: 6).last_items(3)
      == ["36 > too slow on this patch", "#1 doesn't fit.", "36 > too slow on this patch"]
  })
}

test "its replies to mistakes, to Remy's order and to one that doesn't fit" with scenarios {
  with_tool(() => {
    expect told("book, book 13, book a, B #12, b 2, b 9, fit 5, b 5, look", seed: 6) == [
      "Name an order and up to two patches, as in: book 3 a d",
      "The orders are numbered 1 to 12.",
      "The orders are numbered 1 to 12.",
      "[  0] You claim #12 and lay it on A.",
      "6 > booked: turn at 11, rest at 24",
      "#2 isn't an open order.",
      "[  6] You claim #9 and lay it on B.",
      "12 > booked: turn NOW, rest at 24",
      "12 > booked: turn at 15, rest at 28",
      "#5 doesn't fit.",
      "#5 doesn't fit.",
      "12 > booked: turn NOW, rest at 24",
      "12 > booked: turn at 15, rest at 28",
    ]
  })
}

test "it doesn't say that an order doesn't fit, when it would with a move" with scenarios {
  with_tool(() => {
    expect told("book 12, book 6, fit 6, book 6 e a", seed: 6)[2..] == [
      "#6 fits only with a move. Type fit 6 for the ways.",
      "#6: start on E, finish on A",
      "[  6] You claim #6 and lay it on E.",
      "12 > booked: turn NOW, rest at 24",
      "12 > booked: turn at 21, move to A at 28, rest at 34",
    ]
  })
}

test "the help has the commands for bookings" {
  expect help.lines()[11..16] == [
    "  book 3 a d 6s  claim order 3 for A, and have its steps planned to finish on D",
    "  book 3 d       have steps planned for your steak 3, and drop 3 to cancel them",
    "  book 3         book order 3 or your steak 3, and have its patch chosen",
    "  fit 3          list the patches on which order 3 can be booked",
    "  go             wait for your next booked step, and do it",
  ]
}

test "it answers each line before the next is typed" with scenarios {
  with_tool(() => {
    process = start_command("--seed 1")
    expect becomes_true(1s, () => process.stdout().contains("Your move"))
    process.type_text("claim 1 a\n")
    expect becomes_true(1s, () => process.stdout().contains("== Second 6 =="))
    process.close_input()
    expect process.wait_for_exit(1s) == 0
  })
}

test "an evening without a seed says how to play it again" with scenarios {
  with_tool(() => {
    first = run_command("", input: "wait 20").stdout
    seed = first.cut_text("--seed ").1?.cut('\n').0 else panic("the seed is printed")
    expect run_command("--seed {seed}", input: "wait 20").stdout == first
  })
}

test "options" with scenarios {
  with_tool(() => {
    expect run_command("--help").stdout.contains("--seed")
    expect run_command("--seed steak").exit_code == 2
  })
}
