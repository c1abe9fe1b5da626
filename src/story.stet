// Says in words what has happened in the kitchen.
import ./board { dollars, name_of, ticket }
import ./bookings { Objection, Way }
import ./grill { Patch, Steak }
import ./heat_needs
import ./kitchen { Action, Cook, Kitchen, Refusal, order_ids }
import ./orders { Order, OrderId, fine }

// Tells of an action, and of the diners who left before the next one. A wait isn't worth a line.
pub fn tell(before: Kitchen, action: Action, after: Kitchen) -> List<Text> {
  proved require before.refusal(action) is none

  var events = List<(Int, Text)>()
  if deed(before, action) is some(text) { events.push((before.now(), text)) }
  if hogged(before, action) is some(text) { events.push((before.now(), text)) }
  for id in order_ids {
    if before.statuses[id].is_final() { continue }
    order = after.orders[id]
    if after.statuses[id] is :late(cook) {
      loss = "{name_of(cook)} {verb(cook, "lose")} {dollars(fine)}"
      events.push((order.due + 1, "{ticket(id)} is overdue, and the diner walks out. {loss}."))
    } else if after.statuses[id] == :unclaimed {
      text = "There's no time left to cook {ticket(id)}, and the diner leaves."
      events.push((order.last_call() + 1, text))
    }
  }

  events.sorted_by(event => event.0).map(((at, text)) => stamped(at, text))
}

pub fn lost_booking(id: OrderId, now: Int) -> Text {
  stamped(now, "Your booking for {ticket(id)} no longer fits.")
}

fn stamped(at: Int, text: Str) -> Text { "[{"{at}".pad_start(3)}] {text}" }

fn verb(cook: Cook, stem: Str) -> Text {
  if cook == :player { "{stem}" } else { "{stem}s" }
}

fn deed(kitchen: Kitchen, action: Action) -> Text? {
  proved require kitchen.refusal(action) is none

  cook = kitchen.next_cook()
  (stem, rest) = match action {
    :start(id, patch) => ("claim", "{ticket(id)} and {verb(cook, "lay")} it on {patch.letter}.")
    :turn(id) => ("turn", "{ticket(id)}.")
    :move(id, patch) => ("move", "{ticket(id)} to {patch.letter}.")
    :rest(id) => {
      on = kitchen.steak_of(cook, id) else panic("the action was allowed")
      ("rest", "{ticket(id)} at {on.steak.doneness()}: {review(kitchen.orders[id], on.steak)}")
    }
    :wait(_) => return none
  }

  "{name_of(cook)} {verb(cook, stem)} {rest}"
}

// Points it out when the computer takes a patch that one of the player's steaks needs.
fn hogged(kitchen: Kitchen, action: Action) -> Text? {
  :start(taker, patch) | :move(taker, patch) = action else return none
  if kitchen.statuses[taker].patch()?.heat == patch.heat { return none }  // It frees one as good.
  if kitchen.next_cook() != :computer or not heat_needs.depends_on(kitchen, :player, patch) {
    return none
  }

  needing = heat_needs.steaks_needing(kitchen, :player, patch).map(id => ticket(id))
  "You needed that patch for {needing.join(" and ")}, and Remy knows it."
}

fn review(order: Order, steak: Steak) -> Text {
  miss = order.miss(steak)
  doneness = if miss < 0 { "underdone" } else { "overdone" }
  if order.sends_back(steak) {
    return "so {doneness} that it's sent back. Fine: {dollars(fine)}."
  }

  var flaws = List<Text>()
  if miss != 0 { flaws.push(doneness) }
  if not steak.is_even() { flaws.push("lopsided") }
  if order.unmet_wish(steak) is some(wish) { flaws.push("not {wish.name}") }
  tip = dollars(order.earnings(steak))
  if flaws.is_empty() { return "perfect! Tip: {tip}." }
  "{flaws.join(", ")}. Tip: {tip} of {dollars(order.tip)}."
}

// Gives a line for each patch that one of the ways starts on.
pub fn list_ways(id: OrderId, ways: [Way]) -> List<Text> {
  if ways.is_empty() { return [explain_objection(:no_fit_at_all(id))] }
  Patch.all.filter(start => ways.any(way => way.start == start)).map(start => {
    finishes = ways.filter(way => way.start == start).map(way => way.finish.letter)
    "{ticket(id)}: start on {start.letter}, finish on {finishes.join("/")}"
  })
}

pub fn explain(refusal: Refusal) -> Text {
  match refusal {
    :game_over => "The kitchen is closed."
    :not_open(id) => "{ticket(id)} isn't an open order."
    :not_yours(id) => "You don't have {ticket(id)} on the grill."
    :patch_taken(patch) => "There's already a steak on {patch.letter}."
  }
}

pub fn explain_objection(objection: Objection) -> Text {
  match objection {
    :no_fit_that_way(id) => "{ticket(id)} doesn't fit that way."
    :no_fit_at_all(id) => "{ticket(id)} doesn't fit."
    :fits_only_with_a_move(id) =>
      "{ticket(id)} fits only with a move. Type fit {id + 1} for the ways."
    :not_booked(id) => "{ticket(id)} isn't booked."
    :nothing_booked => "Nothing is booked."
  }
}

// The tips from each order, and who won.
pub fn ending(kitchen: Kitchen) -> List<Text> {
  verdict = match kitchen.leader() {
    some(:player) => "You win! Remy does the dishes."
    some(:computer) => "Remy wins. You do the dishes."
    none => "It's a draw. You wash, and Remy dries."
  }

  [
    "",
    "== The kitchen is closed ==",
    takings(kitchen, :player),
    takings(kitchen, :computer),
    verdict,
  ]
}

fn takings(kitchen: Kitchen, cook: Cook) -> Text {
  ids: List<OrderId> = order_ids.filter(id => kitchen.statuses[id].cook() == cook)
  parts = ids.map(id => "{ticket(id)} {dollars(kitchen.earned(cook, id))}")
  total = "{name_of(cook).pad_end(4)} {dollars(kitchen.tips(cook)).pad_start(4)}"
  if parts.is_empty() { total } else { "{total}  ({parts.join(", ")})" }
}
