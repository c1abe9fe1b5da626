// Draws the kitchen as lines of text, at most 80 columns wide.
import ./cues { Advice, Window }
import ./grill { Heat, Patch, Steak }
import ./kitchen {
  Action, Cook, Grilling, Kitchen, move_seconds, order_ids, rest_seconds, start_seconds,
  turn_seconds,
}
import ./orders { Order, OrderId }
import ./schedule { Step }
import ./timings { Timing }

pub fn name_of(cook: Cook) -> Str {
  if cook == :player { "You" } else { "Remy" }
}

pub fn ticket(id: OrderId) -> Text { "#{id + 1}" }

pub fn dollars(amount: Int) -> Text {
  if amount < 0 { "-${amount.abs()}" } else { "${amount}" }
}

// Draws the player's turn. The computer's schedule is no secret, so the player can get in its way.
pub fn draw(kitchen: Kitchen, computer_steps: [Step], booked: [Timing] = []) -> List<Text> {
  var lines: List<Text> = ["", heading(kitchen), row("GRILL", "", "DUE", "TIP", "DOWN + UP")]
  for patch in Patch.all {
    label = "{patch.letter} {patch.heat.name.pad_end(4)} +{patch.heat.rate}"
    if order_ids.first_where(id => kitchen.statuses[id].patch() == patch) is some(id)
        and kitchen.statuses[id] is :grilling(on) {
      lines.push(steak_row(label, id, kitchen.orders[id], on))
      lines.push(note(match on.cook {
        :player => booked_steps(id, booked, kitchen.now())
          else cue_line(kitchen.orders[id], on, kitchen.now())
        :computer => blocked_move(kitchen, id, computer_steps) else plans_for(id, computer_steps)
      }))
    } else {
      lines.push("{label}  free")
    }
  }

  open = order_ids.filter(id => kitchen.statuses[id] == :open)
  if not open.is_empty() {
    lines.push(row("OPEN ORDERS", "", "DUE", "TIP", "HOT WARM COOL"))
  }

  lines + open.map(id => open_row(id, kitchen.orders[id], kitchen.now()))
}

pub const prompt: Text = "Your move: claim N PATCH {start_seconds}s, turn N {turn_seconds}s, "
  + "move N PATCH {move_seconds}s, rest N {rest_seconds}s, wait, help"

fn heading(kitchen: Kitchen) -> Text {
  score = "You {dollars(kitchen.tips(:player))}, Remy {dollars(kitchen.tips(:computer))}"
  "== Second {kitchen.now()} == {score} == Remy acts next at {kitchen.clock(:computer)} =="
}

fn row(label: Str, order: Str, due: Str, tip: Str, rest: Str) -> Text {
  "{label.pad_end(15)} {order.pad_end(35)} {due.pad_start(3)} {tip.pad_start(4)}  {rest}"
}

fn note(text: Str) -> Text { "{" ".repeat(20)}{text}" }

fn steak_row(label: Str, id: OrderId, order: Order, on: Grilling) -> Text {
  sides = "{on.steak.down.doneness()} + {on.steak.up.doneness()} = {on.steak.doneness()}"
  cook = name_of(on.cook)
  row("{label}  {cook}", describe(id, order, on.steak), "{order.due}", dollars(order.tip), sides)
}

// Ends with the seconds that the steak would take at each heat, or a dash if that's too late.
fn open_row(id: OrderId, order: Order, now: Size) -> Text {
  times = Heat.all.map(heat => {
    seconds = order.seconds_needed(heat)
    (if now + seconds <= order.due { "{seconds}s" } else { "-" }).pad_start(3)
  })

  row("", describe(id, order, Steak {}), "{order.due}", dollars(order.tip), times.join("  "))
}

fn describe(id: OrderId, order: Order, steak: Steak) -> Text {
  var text = "{ticket(id).pad_start(3)} {order.grade.title} {order.grade.low}-{order.grade.high()}"
  if order.wish is some(wish) {
    text += ", {wish.name} {min(steak.seconds_at(wish.heat), wish.seconds)}/{wish.seconds}"
  }

  text
}

fn cue_line(order: Order, on: Grilling, now: Int) -> Text {
  require 0 <= now <= order.due

  next = match cues.cue(order, on, now) {
    some(cue) => "{words_for(cue.advice)} {when(cue.window, now)}"
    none => "too slow on this patch"
  }

  wish = order.unmet_wish(on.steak) else return "> {next}"
  "> {next}; needs {wish.seconds - on.steak.seconds_at(wish.heat)}s more on {wish.heat.name}"
}

table words_for(advice: Advice) -> Str {
  :turn           => "turn"
  :rest           => "rest"
  :rest_lopsided  => "lopsided: rest"
  :turn_overdone  => "overdone: turn"
  :rest_overdone  => "overdone: rest"
  :turn_slow      => "too slow here: turn"
  :rest_underdone => "underdone: rest"
}

fn booked_steps(id: OrderId, booked: [Timing], now: Int) -> Text? {
  timing = try booked.first_where(each => each.id == id)
  steps = timing.steps().filter_map(step => {
    "{try planned(step.action, id)} {when(Window.only(step.at), now)}"
  })

  "> booked: {steps.join(", ")}"
}

fn when(window: Window, now: Int) -> Text {
  if window.is_now(now) {
    return if window.to == now { "NOW" } else { "NOW, or by {window.to}" }
  }

  if window.from == window.to { "at {window.from}" } else { "at {window.from}-{window.to}" }
}

// Until its next turn, Remy's schedule may count on a patch that the player has taken.
fn blocked_move(kitchen: Kitchen, id: OrderId, steps: [Step]) -> Text? {
  for step in steps {
    if step.action is :move(of, patch) and of == id and is_held(kitchen, patch, step.at) {
      return "You're blocking Remy's move to {patch.letter} at {step.at}"
    }
  }

  none
}

// Whether one of the player's steaks, if it's left alone, is still on the patch in that second.
fn is_held(kitchen: Kitchen, patch: Patch, second: Int) -> Bool {
  order_ids.any(id => {
    kitchen.steak_of(:player, id)?.patch == patch and kitchen.orders[id].due >= second
  })
}

fn plans_for(id: OrderId, steps: [Step]) -> Text {
  plans = steps.filter_map(step => "{try planned(step.action, id)} at {step.at}")
  if plans.is_empty() { "Remy has given up on it" } else { "Remy will {plans.join(", ")}" }
}

fn planned(action: Action, id: OrderId) -> Text? {
  match action {
    :turn(of) if of == id => "turn"
    :move(of, patch) if of == id => "move to {patch.letter}"
    :rest(of) if of == id => "rest"
    else => none
  }
}
