// Reads what a cook does, or will do, back from the game's lines.
import ./command
import ./schedule { Step }

// Reads a line such as "[ 15] Remy moves #2 to B.", if it tells of an action by the cook with this
// name.
pub fn deed_in(event: Str, name: Str) -> Step? {
  words = event[6..].trim_suffix(".").words().list()
  [who, verb, ticket, ..] = words else return none
  if who != name or not ticket.starts_with("#") { return none }
  step_of(event[1..4].trim(), verb.trim_suffix("s"), ticket, words[words.size - 1])
}

// Reads Remy's plans off the board, in the order of time.
pub fn plans_on(lines: [Text]) -> List<Step> {
  var steps = List<Step>()
  for row, line in lines {
    plans = line.trim().strip_prefix("Remy will ") else continue
    ticket = lines[row - 1].words().first_where(word => word.starts_with("#")) else panic("a steak")
    for plan in plans.split_text(", ") {
      words = plan.words().list()
      steps.push(step_of(words[words.size - 1], words[0], ticket, words[words.size - 3]))
    }
  }

  steps.sorted_by(step => step.at)
}

// Only a claim or a move uses the `patch`.
fn step_of(second: Str, verb: Str, ticket: Str, patch: Str) -> Step {
  typed = if verb is "claim" | "move" { "{verb} {ticket} {patch}" } else { "{verb} {ticket}" }
  :act(action) = command.parse(typed) else panic("it's an action")
  Step { at: second.to_int() else panic("it's a second"), action }
}
