// These tests run the real main on a simulated machine.
import server/scenarios { becomes_true, run_command, start_command }

fn with_tool(scene: fn()) { scenarios.run(main, autostart: false, scene) }

// What the game prints for this input.
fn played(input: Str, seed: Int = 1) -> Text {
  ran = run_command("--seed {seed}", input: input)
  expect (ran.exit_code, ran.stderr) == (0, "")
  ran.stdout
}

const farewell = "You hang up your apron, and leave the grill to Remy.\n"

test "a player who only waits loses, and nothing is read after the end" with scenarios {
  with_tool(() => {
    expect played("wait 999\nhelp\n").ends_with("Remy wins. You do the dishes.\n")
  })
}

test "a whole game that the player wins" with scenarios {
  moves =
    "c 12 a, c 9 c, t 12, w, t 9, w, r 12, r 9, c 11 c, w, t 11, c 8 e, r 11, m 8 a, w, t 8, w, r 8"
  with_tool(() => {
    expect played(moves.replace(", ", "\n"), seed: 6).lines().last_items(3) == [
      "You   $60  (#8 $16, #9 $13, #11 $10, #12 $21)",
      "Remy  $57  (#2 $18, #5 $12, #7 $14, #10 $13)",
      "You win! Remy does the dishes.",
    ]
  })
}

test "quitting and the end of the input both leave the game" with scenarios {
  with_tool(() => {
    expect played("").ends_with(farewell)
    expect played("quit\nwait 999\n") == played("")
  })
}

test "a line that's refused prints why, and changes nothing else" with scenarios {
  with_tool(() => {
    clean = played("claim 12 a\nwait 3\n")
    for (line, reason) in [
      ("flip 12", "I don't know that command. Type help for the list."),
      ("turn 13", "The orders are numbered 1 to 12."),
      ("claim 12 b", "#12 isn't an open order."),
      ("move 12 a", "There's already a steak on A."),
      ("rest 1", "You don't have #1 on the grill."),
    ] {
      output = played("claim 12 a\n{line}\nwait 3\n")
      expect output != clean and output.replace("{reason}\n", "") == clean
    }
  })
}

test "a look shows the board again, help shows the rules, and both are free" with scenarios {
  with_tool(() => {
    start = played("claim 12 a\n").trim_suffix(farewell)
    board = start[start.find_bytes("\n== Second 6 ") else panic("the board is drawn")..]
    rest = played("claim 12 a\nwait 3\n")[start.size..]
    expect played("claim 12 a\n{each("look", "")}\nwait 3\n") == "{start}{board}{rest}"
    expect played("claim 12 a\nhelp\nwait 3\n") == "{start}{help}\n{rest}"
  })
}

test "what each cook did is printed, after an action and after a plain wait" with scenarios {
  with_tool(() => {
    expect played("claim 12 a\nwait\n", seed: 6).lines().filter(line => line.starts_with("[")) == [
      "[  0] You claim #12 and lay it on A.",
      "[  0] Remy claims #2 and lays it on D.",
      "[  6] Remy claims #7 and lays it on E.",
    ]
  })
}

test "it answers each line before the next is typed" with scenarios {
  with_tool(() => {
    process = start_command("--seed 1")
    expect becomes_true(1s, () => process.stdout().contains("Your move"))
    process.type_text("claim 1 a\n")
    expect becomes_true(1s, () => process.stdout().contains("== Second 6 =="))
    process.close_input()
    expect process.wait_for_exit(1s) == 0
  })
}

test "an evening without a seed says how to play it again" with scenarios {
  with_tool(() => {
    first = run_command("", input: "wait 20\n").stdout
    seed = first.cut_text("--seed ").1?.cut('\n').0 else panic("the seed is printed")
    expect run_command("--seed {seed}", input: "wait 20\n").stdout == first
  })
}

test "options" with scenarios {
  with_tool(() => {
    expect run_command("--help").stdout.contains("--seed")
    expect run_command("--seed steak").exit_code == 2
  })
}
