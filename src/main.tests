// These tests run the real main on a simulated machine. They cover how it reads and prints lines,
// and the files in sessions/ use the same helpers to try each part of the game.
import server/scenarios { becomes_true, run_command, start_command }

pub fn with_tool(scene: fn()) { scenarios.run(main, autostart: false, scene) }

// What the game prints for these commands, which have a comma between each and the next.
pub fn played(commands: Str, seed: Int = 1) -> Text {
  ran = run_command("--seed {seed}", input: commands.replace(", ", "\n"))
  expect (ran.exit_code, ran.stderr) == (0, "")
  ran.stdout
}

pub const farewell = "You hang up your apron, and leave the grill to Remy.\n"

// What the game says of the player's part, after the help: each > line after its second, the
// player's own events, and the replies that aren't boards.
pub fn told(commands: Str, seed: Int) -> List<Text> {
  var shown = List<Text>(), second = ""
  replies = played(commands, seed).cut_text("--seed").1 else panic("it's there")
  for line in replies.trim_suffix(farewell).lines()[1..] {
    match line.words().list() {
      ["==", "Second", at, ..] => second = at
      [">", ..] => shown.push("{second} {line.trim()}")
      [] | ["GRILL" | "OPEN" | "A" | "B" | "C" | "D" | "E" | "Your", ..] => {}
      _ if line.starts_with(" ") or (line.starts_with("[") and not line.contains("] You")) => {}
      else => shown.push(line)
    }
  }

  shown
}

// The last board that the game prints, without the lines' indents.
pub fn last_board(commands: Str, seed: Int) -> List<Text> {
  lines = played(commands, seed).lines()
  heading = lines.find_last_where(line => line.starts_with("== Second")) else panic("it's drawn")
  lines[heading..].map(line => "{line.trim()}")
}

test "quitting and the end of the input both leave the game" with scenarios {
  with_tool(() => {
    expect played("").ends_with(farewell)
    expect played("quit, wait 999") == played("")
  })
}

test "the last command is obeyed once, with or without a newline" with scenarios {
  with_tool(() => {
    expect run_command("--seed 1", input: "wait 3\n").stdout == played("wait 3")
  })
}

test "a line that's refused prints why, and changes nothing else" with scenarios {
  with_tool(() => {
    clean = played("claim 12 a, wait 3")
    for (line, reason) in [
      ("flip 12", "I don't know that command. Type help for the list."),
      ("turn 13", "The orders are numbered 1 to 12."),
      ("claim 12 b", "#12 isn't an open order."),
      ("move 12 a", "There's already a steak on A."),
      ("rest 1", "You don't have #1 on the grill."),
    ] {
      output = played("claim 12 a, {line}, wait 3")
      expect output != clean and output.replace("{reason}\n", "") == clean
    }
  })
}

test "a look shows the board again, help shows the rules, and both are free" with scenarios {
  with_tool(() => {
    start = played("claim 12 a").trim_suffix(farewell)
    board = start[start.find_bytes("\n== Second 6 ") else panic("the board is drawn")..]
    rest = played("claim 12 a, wait 3")[start.size..]
    expect played("claim 12 a, {each("look", "")}, wait 3") == "{start}{board}{rest}"
    expect played("claim 12 a, help, wait 3") == "{start}{help}\n{rest}"
  })
}

test "mistakes, help and an empty line are each answered, and quit ends the game" with scenarios {
  commands = "claim 12 a, claim 3, move 12, turn, rest 12 a, wait 0, wait 1000, turn 2, move 12 d, "
    + "claim 2 b, help, , quit, turn 12"
  with_tool(() => {
    start = played("claim 12 a", seed: 6).trim_suffix(farewell)
    board_and_farewell = played("claim 12 a, look", seed: 6)[start.size..]
    expect played(commands, seed: 6) == start + """
      Name an order and a patch, as in: claim 3 b
      Name an order and a patch, as in: move 3 a
      Name one order, as in: turn 3
      Name one order, as in: rest 3
      Wait from 1 to 999 seconds, as in: wait 5
      Wait from 1 to 999 seconds, as in: wait 5
      You don't have #2 on the grill.
      There's already a steak on D.
      #2 isn't an open order.
      {help}
      {board_and_farewell}
      """
  })
}

test "what each cook did is printed, after an action and after a plain wait" with scenarios {
  with_tool(() => {
    expect played("claim 12 a, wait", seed: 6).lines().filter(line => line.starts_with("[")) == [
      "[  0] You claim #12 and lay it on A.",
      "[  0] Remy claims #2 and lays it on D.",
      "[  6] Remy claims #7 and lays it on E.",
    ]
  })
}

test "the help has the commands for bookings" {
  expect help.lines()[11..16] == [
    "  book 3 a d 6s  claim order 3 for A, and have its steps planned to finish on D",
    "  book 3 d       have steps planned for your steak 3, and drop 3 to cancel them",
    "  book 3         book order 3 or your steak 3, and have its patch chosen",
    "  fit 3          list the patches on which order 3 can be booked",
    "  go             wait for your next booked step, and do it",
  ]
}

test "the game answers each line before the next is typed" with scenarios {
  with_tool(() => {
    process = start_command("--seed 1")
    expect becomes_true(1s, () => process.stdout().contains("Your move"))
    process.type_text("claim 1 a\n")
    expect becomes_true(1s, () => process.stdout().contains("== Second 6 =="))
    process.close_input()
    expect process.wait_for_exit(1s) == 0
  })
}

test "an evening without a seed says how to play it again" with scenarios {
  with_tool(() => {
    first = run_command("", input: "wait 20").stdout
    seed = first.cut_text("--seed ").1?.cut('\n').0 else panic("the seed is printed")
    expect run_command("--seed {seed}", input: "wait 20").stdout == first
  })
}

test "--help names the seed, and a seed that isn't a number is refused" with scenarios {
  with_tool(() => {
    expect run_command("--help").stdout.contains("--seed")
    expect run_command("--seed steak").exit_code == 2
  })
}
