// Reads what the player types.
import ./grill { Patch }
import ./kitchen { Action, Pause, longest_wait }
import ./orders { OrderId, order_count }

pub type Command =
  | act(Action)
  | plain_wait
  | book(OrderId, start: Patch?, finish: Patch)
  | book_anywhere(OrderId)
  | fit(OrderId)
  | drop(OrderId)
  | go
  | look
  | help
  | quit

pub table Mistake | message: Text {
  unknown         | "I don't know that command. Type help for the list."
  claim_usage     | "Name an order and a patch, as in: claim 3 b"
  move_usage      | "Name an order and a patch, as in: move 3 a"
  turn_usage      | "Name one order, as in: turn 3"
  rest_usage      | "Name one order, as in: rest 3"
  book_usage      | "Name an order and up to two patches, as in: book 3 a d"
  fit_usage       | "Name one order, as in: fit 3"
  drop_usage      | "Name one order, as in: drop 3"
  bad_order       | "The orders are numbered 1 to {order_count}."
  bad_patch       | "The patches are A, B, C, D and E."
  bad_pause       | "Wait from 1 to {longest_wait} seconds, as in: wait 5"
}

// A command may be cut to its first letter, and written in either case.
pub fn parse(line: Str) -> Command {
  lowered = line.lower_ascii()
  words = lowered.words().list()
  verb = words.first() else return :look
  match (verb, words[1..]) {
    ("claim" | "c", [id, patch]) => :act(:start(parse_order(id), parse_patch(patch)))
    ("claim" | "c", _) => fail Mistake.claim_usage
    ("move" | "m", [id, patch]) => :act(:move(parse_order(id), parse_patch(patch)))
    ("move" | "m", _) => fail Mistake.move_usage
    ("turn" | "t", [id]) => :act(:turn(parse_order(id)))
    ("turn" | "t", _) => fail Mistake.turn_usage
    ("rest" | "r", [id]) => :act(:rest(parse_order(id)))
    ("rest" | "r", _) => fail Mistake.rest_usage
    ("wait" | "w", []) => :plain_wait
    ("wait" | "w", [seconds]) => :act(:wait(parse_pause(seconds)))
    ("wait" | "w", _) => fail Mistake.bad_pause
    ("book" | "b", [id]) => :book_anywhere(parse_order(id))
    ("book" | "b", [id, finish]) => :book(parse_order(id), none, parse_patch(finish))
    ("book" | "b", [id, start, finish]) =>
      :book(parse_order(id), parse_patch(start), parse_patch(finish))
    ("book" | "b", _) => fail Mistake.book_usage
    ("fit" | "f", [id]) => :fit(parse_order(id))
    ("fit" | "f", _) => fail Mistake.fit_usage
    ("drop" | "d", [id]) => :drop(parse_order(id))
    ("drop" | "d", _) => fail Mistake.drop_usage
    ("go" | "g", []) => :go
    ("look" | "l", []) => :look
    ("help" | "h" | "?", _) => :help
    ("quit" | "q", []) => :quit
    else => fail Mistake.unknown
  }
}

fn parse_order(word: Str) -> OrderId {
  number = word.trim_prefix("#").to_int() else fail Mistake.bad_order
  if number < 1 or number > order_count { fail Mistake.bad_order }
  number - 1
}

fn parse_patch(word: Str) -> Patch { Patch.from_name(word) else fail Mistake.bad_patch }

fn parse_pause(word: Str) -> Pause {
  seconds = word.to_int() else fail Mistake.bad_pause
  Pause.of(seconds) else fail Mistake.bad_pause
}
