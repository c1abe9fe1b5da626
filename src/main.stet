// Two Cooks and One Grill: reads the player's commands, a line at a time, and prints the game.
import cli
import io
import ./booking_commands { book, book_anywhere, drop, fit }
import ./bookings { Objection }
import ./command { Command }
import ./game { Game }
import ./kitchen { Kitchen, Refusal }
import ./orders
import ./story
import ./waiting { go, plain_wait }

// A scheduling duel over twelve steaks. Type help in the game for the rules.
data Options {
  seed: Int?,  // deal the orders for this number, to play an evening again
}

Options is cli.Cli { seed as "--seed N" }

const help: Str = embed "help.txt"

fn print_lines(lines: [Text]) {
  for line in lines { Console.print(line) }
}

fn obey(edit game: Game, typed: Command) {
  match typed {
    :act(action) => print_lines(game.play(action))
    :plain_wait => print_lines(plain_wait(edit game))
    :book(id, start, finish) => print_lines(book(edit game, id, start, finish))
    :book_anywhere(id) => print_lines(book_anywhere(edit game, id))
    :fit(id) => return print_lines(fit(game, id))
    :drop(id) => print_lines(drop(edit game, id))
    :go => print_lines(go(edit game))
    :look => {}
    :help => return Console.print(help)
    :quit => return
  }

  print_lines(game.view())
}

// Plays until the game is over, the player quits or the input ends.
fn run(seed: Int) {
  claim never panics

  var game = Game.new(Kitchen.new(orders.deal(seed))), input = io.stdin()
  Console.print(help)
  Console.print("To play these orders again, use --seed {seed}")
  print_lines(game.view())

  while not game.kitchen.is_over() {
    line = input.read_line() else break
    typed = command.parse(line.utf8_lossy()) catch mistake {
      Console.print(mistake.message)
      continue
    }

    if typed == :quit { break }
    obey(edit game, typed) catch refused {
      Console.print(match refused {
        Refusal(refusal) => story.explain(refusal)
        Objection(objection) => story.explain_objection(objection)
      })
    }
  }

  if not game.kitchen.is_over() {
    Console.print("You hang up your apron, and leave the grill to Remy.")
  }
}

fn main() -> u8 {
  options = cli.read<Options>("two-cooks") catch e { return cli.report(e) }
  run(options.seed else Random.below(100_000)) catch e { return io.report(2, "two-cooks: {e}") }
  0
}
