import random
import ./command
import ./fixtures { after, kitchen_with, loses_by_waiting, meddle, medium }
import ./kitchen { order_ids }
import ./orders { Grade, Order, OrderId, deal }

// The second at which a plain wait ends, after the player has claimed the first order.
fn wakes_at(orders: [Order], patch: Patch) -> Int {
  var game = Game.new(kitchen_with(orders))
  _ = game.play(:start(0, patch))
  _ = game.stand_by()
  game.kitchen.now()
}

test "a plain wait ends when a steak needs turning" { expect wakes_at([medium], :b) == 12 }

test "it ends when a patch comes free" {
  // The computer rests its rare steak in second 10.
  expect wakes_at([medium, Order { ..medium, grade: :rare }], :d) == 11
}

test "it ends for each of the five patches, with nothing else to end it" {
  // The computer rests a rare steak, before the player's on a cool patch needs anything.
  (patch, mine, rested_at) =
    each((Patch.a, Patch.d, 10), (:b, :d, 15), (:c, :d, 15), (:d, :e, 30), (:e, :d, 30))
  orders = [Order { grade: :well_done, due: 100, tip: 16 }, Order { ..medium, grade: :rare }]
  var game = Game.new(after(kitchen_with(orders), [:start(0, mine), :start(1, patch)]))
  _ = game.stand_by()
  expect game.kitchen.now() == rested_at + 1
  expect game.kitchen.is_free(patch) and not calls.is_called(game.kitchen, :player)
}

test "it ends when a steak is smoked, and has to move to be in time" {
  expect wakes_at([Order { ..medium, wish: :smoked, due: 40 }], :d) == 15
}

test "it ends in the last second that a move could save a steak from the fine" {
  // Eight seconds on cool and eleven on hot make 41, which is underdone but isn't sent back.
  expect wakes_at([Order { ..medium, due: 19 }], :d) == 8
}

test "or could save half its tip, while the computer hogs the patch that it's waiting for" {
  // Ten seconds on cool and twenty on warm make 50.
  expect wakes_at([Order { ..medium, wish: :seared, due: 30 }, medium], :d) == 10
}

test "it ends when a steak that was never turned reaches its grade" {
  var game = Game.new(kitchen_with([medium]))
  _ = game.play(:start(0, :b))
  _ = game.play(:wait(14))
  _ = game.stand_by()
  expect game.kitchen.now() == 25
}

test "it ends for a booked steak's step, and not for its cue" {
  // Left to its cues, this steak would be turned at 12.
  var game = Game.new(kitchen_with([medium]))
  _ = game.book(0, :b, none)
  _ = game.stand_by()
  expect game.kitchen.now() == 10 and says_now(game, "turn")
}

test "it tells of all that happened meanwhile" {
  var game = Game.new(kitchen_with([medium, medium]))
  _ = game.play(:start(0, :d))
  var waited = copy game
  events = game.stand_by()
  expect events.size >= 2
  expect events == waited.play(:wait(game.kitchen.now() - waited.kitchen.now()))
}

test "waiting, turning, waiting and resting earns the full tip on any grade and patch" {
  var game = Game.new(kitchen_with([Order { grade: each(Grade.all), due: 100, tip: 10 }]))
  _ = game.play(:start(0, each(Patch.all)))
  for action in [Action.turn(0), :rest(0)] {
    if not calls.is_called(game.kitchen, :player) { _ = game.stand_by() }
    _ = game.play(action)
  }

  expect game.kitchen.tips(:player) == 10
}

test "a plain wait doesn't call for a rest just before the steak has its wish" {
  // The steak is in its grade from second 26, and smoked at 29.
  var game = Game.new(kitchen_with([Order { ..medium, grade: :medium_rare, wish: :smoked }]))
  for action in [Action.start(0, :b), :wait(6), :turn(0), :move(0, :d)] { _ = game.play(action) }
  _ = game.stand_by()
  _ = game.play(:rest(0))
  expect game.kitchen.tips(:player) == 16
}

fn says_now(game: Game, deed: Str = "") -> Bool {
  game.view().any(line => line.contains("{deed} NOW"))
}

// The seconds that an order allows beyond what the hot patch needs.
type Slack = Int where 0 <= it <= 50

test "a player who acts only on NOW, between plain waits, gets all that the patch can earn" (
  grade: Grade,
  patch: Patch,
  slack: Slack,
) {
  due = grade.low.ceil_div(3) + slack
  var game = Game.new(kitchen_with([Order { grade, due, tip: 16 }]))
  _ = game.play(:start(0, patch))
  while not game.kitchen.is_over() {
    if says_now(game, "turn") {
      _ = game.play(:turn(0))
    } else if says_now(game, "rest") {
      _ = game.play(:rest(0))
    } else {
      _ = game.stand_by()
    }
  }

  short = grade.low - patch.heat.rate * due
  expect game.kitchen.tips(:player) == if short <= 0 { 16 } else if short <= 10 { 8 } else { -5 }
}

test "a plain wait passes no second in which a line would say NOW" (seed: Int) {
  var game = Game.new(Kitchen.new(deal(seed))), rng = random.new(seed)
  while not game.kitchen.is_over() {
    if rng.below(3) == 0 {
      _ = game.play(meddle(game.kitchen, edit rng))
      continue
    }

    var watched = copy game
    _ = game.stand_by()
    for _ in 1..game.kitchen.now() - watched.kitchen.now() {
      _ = watched.play(:wait(1))
      expect not says_now(watched)
    }
  }
}

// The player's steaks that aren't booked.
fn unbooked(game: Game) -> List<OrderId> {
  order_ids.filter(id => {
    game.kitchen.steak_of(:player, id) is not none and not is_booked(game.booked, id)
  })
}

// A player who keeps one unbooked steak on the grill, and often misses its cues.
fn neglect(edit game: Game, edit rng: random.Rng) {
  id = rng.below(12)
  patch = Patch.all[rng.below(5)]
  _ = match (unbooked(game).first(), rng.below(8)) {
    (none, 1..=7) => game.play(:start(id, patch))
    (some(mine), 1) => game.play(:turn(mine))
    (_, 2) => game.book_anywhere(id)
    else => game.play(:wait(1 + rng.below(8)))
  } catch _ {
    return
  }
}

// An evening of three orders, which are often due too soon for a cool patch.
fn short_evening(edit rng: random.Rng) -> Game {
  orders = deal(rng.below(1000))[..3].map(order => Order { ..order, due: 27 + rng.below(50) })
  Game.new(kitchen_with(orders))
}

test "nor one after which an unbooked steak could earn less" (seed: Int) {
  var rng = random.new(seed)
  for _ in 0..5 {
    var game = short_evening(edit rng)
    while not game.kitchen.is_over() {
      if rng.below(2) == 0 or unbooked(game).is_empty() {
        neglect(edit game, edit rng)
        continue
      }

      var watched = copy game
      _ = game.stand_by()
      for _ in 1..game.kitchen.now() - watched.kitchen.now() {
        _ = watched.play(:wait(1))
        expect not unbooked(watched).any(id => loses_by_waiting(watched.kitchen, id))
      }
    }
  }
}

test "plain waits never sleep through a steak's last second" (
  seed: Int,
  id: OrderId,
  patch: Patch,
) {
  var game = Game.new(Kitchen.new(deal(seed))), last_chance = 0
  _ = game.play(:start(id, patch))
  while not game.kitchen.is_over() {
    if game.kitchen.steak_of(:player, id) is not none { last_chance = game.kitchen.now() }
    _ = game.stand_by()
  }

  expect last_chance == game.kitchen.orders[id].due
}

test "against a random player, the game reaches its end and every board fits the screen" (
  seed: Int,
) {
  var game = Game.new(Kitchen.new(deal(seed))), rng = random.new(seed)
  while not game.kitchen.is_over() {
    expect game.view().all(line => line.size <= 80)
    events = game.play(meddle(game.kitchen, edit rng))
    expect events.all(line => line.size <= 80)
  }

  expect game.view().has("== The kitchen is closed ==")
}

// Something that Remy does or will do, such as (10, "turn", "#2", "") or (15, "move", "#2", "B").
type Deed = (Int, Text, Text, Text)

// Reads Remy's plans off the board, in the order of time.
fn plans_on(lines: [Text]) -> List<Deed> {
  var deeds = List<Deed>()
  for row, line in lines {
    plans = line.trim().strip_prefix("Remy will ") else continue
    ticket = lines[row - 1].words().first_where(word => word.starts_with("#")) else panic("a steak")
    for plan in plans.split_text(", ") {
      words = plan.words().list()
      at = words.last()?.to_int() else panic("a plan ends with its second")
      deeds.push((at, words[0], ticket, if words[0] == "move" { words[2] } else { "" }))
    }
  }

  deeds.sorted()
}

// Reads a line such as "[ 15] Remy moves #2 to B."
fn deed_in(event: Str) -> Deed? {
  ["Remy", verb, ticket, ..] = event[6..].trim_suffix(".").words().list() else return none
  patch = if verb == "moves" { event[event.size - 2..event.size - 1] } else { "" }
  (try event[1..4].trim().to_int(), verb.trim_suffix("s"), ticket, patch)
}

test "from one claim to the next, Remy does just what the board said that it would" {
  var game = Game.new(Kitchen.new(deal(each(0..12)))), shown = List<Deed>()
  while not game.kitchen.is_over() {
    for deed in game.play(:wait(1)).filter_map(event => deed_in(event)) {
      if deed.1 == "claim" {
        expect shown.all(plan => plan.0 >= deed.0)
        shown = plans_on(game.view())
      } else {
        expect shown.first() == deed
        shown.remove(0)
      }
    }

    expect plans_on(game.view()) == shown
  }

  expect shown.is_empty()
}

test "the board shows Remy's new schedule once the player has taken a patch that it counted on" {
  // A cool patch alone would be too slow for this steak, so Remy starts it on hot and plans a move.
  smoked = Order { ..medium, wish: :smoked, due: 35, tip: 30 }
  var game = Game.new(kitchen_with([smoked, medium]))
  _ = game.play(:wait(1))
  expect plans_on(game.view()).has((12, "move", "#1", "D"))

  _ = game.play(:start(1, :d))
  shown = plans_on(game.view())
  expect shown.has((12, "move", "#1", "E"))
  expect game.play(:wait(999)).filter_map(event => deed_in(event)) == shown
  expect game.kitchen.tips(:computer) == 30
}

// Whether one of the player's steaks would be on the patch in that second, if nobody did anything.
fn would_hold(take kitchen: Kitchen, patch: Patch, second: Int) -> Bool {
  while not kitchen.is_over() and kitchen.now() < second { kitchen.act(:wait(1)) }
  order_ids.any(id => kitchen.steak_of(:player, id)?.patch == patch)
}

// A player who keeps one steak on the grill, and moves it to a patch that Remy means to move to.
// It waits until Remy is too busy to replan before the next board.
fn get_in_the_way(game: Game, edit rng: random.Rng) -> Action {
  kitchen = game.kitchen
  mine = order_ids.first_where(id => kitchen.steak_of(:player, id) is not none)
    else return meddle(kitchen, edit rng)
  for step in game.computer.schedule {
    :move(_, patch) = step.action else continue
    move = Action.move(mine, patch)
    is_busy = kitchen.clock(:computer) >= kitchen.now() + seconds_for(move)
    if is_busy and kitchen.is_free(patch) { return move }
  }

  :wait(1)
}

test "the board shows Remy's move unless the player's steak would still be there" (seed: Int) {
  var game = Game.new(Kitchen.new(deal(seed))), rng = random.new(seed)
  while not game.kitchen.is_over() {
    lines = game.view()
    var warnings = List<Text>()
    for step in game.computer.schedule {
      :move(id, patch) = step.action else continue
      is_blocked = would_hold(game.kitchen, patch, step.at)
      expect plans_on(lines).has((step.at, "move", board.ticket(id), patch.letter)) != is_blocked
      if is_blocked {
        warnings.push("You're blocking Remy's move to {patch.letter} at {step.at}")
      }
    }

    expect lines.filter(line => line.contains("blocking")).map(line => "{line.trim()}").sorted()
      == warnings.sorted()
    _ = game.play(get_in_the_way(game, edit rng))
  }
}

// A player who books orders at random, and now and then drops one or acts by hand.
fn dabble(edit game: Game, edit rng: random.Rng) {
  id = rng.below(12)
  patch = Patch.all[rng.below(5)]
  finish = Patch.all[rng.below(5)]
  match rng.below(30) {
    0 => _ = game.play(meddle(game.kitchen, edit rng))
    1 | 2 => _ = game.play(:wait(1))
    3 => _ = game.drop(id) catch _ { return }
    4..=14 => _ = game.book(id, patch, none) catch _ { return }
    else => _ = game.book(id, patch, finish) catch _ { return }
  }
}

fn accepts(take game: Game, id: OrderId, patch: Patch, finish: Patch?) -> Bool {
  _ = game.book(id, patch, finish) catch _ { return false }
  true
}

test "fit lists just what book would accept" (seed: Int) {
  var game = Game.new(Kitchen.new(deal(seed))), rng = random.new(seed)
  while game.kitchen.now() < (seed & 31) { dabble(edit game, edit rng) }
  id = rng.below(12)
  mine = game.kitchen.steak_of(:player, id)
  if mine is none and game.kitchen.statuses[id] != :open {
    expect game.fit(id) fails :not_open(_)
    return
  }

  ways = Patch.all.map(start => {
    (
      start,
      Patch.all.filter(finish => {
        if mine?.patch == start {
          accepts(game, id, finish, none)
        } else {
          accepts(game, id, start, finish)
        }
      }),
    )
  })

  expect game.fit(id) == story.ways_to_book(id, ways)
}

// The patches that a `book` with none is to try, in turn.
fn patches_to_try(kitchen: Kitchen, id: OrderId) -> List<Patch> {
  on = kitchen.steak_of(:player, id) else return Patch.all.filter(patch => kitchen.is_free(patch))
  [on.patch] + Patch.all.filter(patch => patch != on.patch)
}

// Compares `book` with no patch against naming each patch in turn.
fn check_book_anywhere(game: Game, id: OrderId) {
  var chosen = copy game, named = copy game
  for patch in patches_to_try(game.kitchen, id) {
    events = named.book(id, patch, none) catch _ { continue }
    expect chosen.book_anywhere(id) == events
    expect chosen == named
    return
  }

  if game.kitchen.statuses[id] != :open and game.kitchen.steak_of(:player, id) is none {
    expect chosen.book_anywhere(id) fails Refusal.not_open(_)
  } else if Patch.all.any(start => Patch.all.any(finish => accepts(game, id, start, finish))) {
    expect chosen.book_anywhere(id) fails Objection.fits_only_with_a_move(_)
  } else {
    expect chosen.book_anywhere(id) fails Objection.no_fit_at_all(_)
  }

  expect chosen == game
}

test "book with no patch does just what naming the first that's accepted does" (seed: Int) {
  var game = Game.new(Kitchen.new(deal(seed))), rng = random.new(seed)
  while game.kitchen.now() < (seed & 63) and not game.kitchen.is_over() {
    dabble(edit game, edit rng)
  }

  for id in order_ids { check_book_anywhere(game, id) }
}

test "and so it does for a steak that was claimed by hand, which often has to move" (
  seed: Int,
  patch: Patch,
) {
  for id in order_ids {
    var game = Game.new(Kitchen.new(deal(seed)))
    _ = game.play(:start(id, patch))
    check_book_anywhere(game, id)
  }
}

test "an open order doesn't fit when no patch is free" {
  late = Order { ..medium, due: 100 }
  claims: List<Action> = Patch.all.map(patch => :start(Int(patch), patch))
  var game = Game.new(after(kitchen_with([late; 6]), claims + [:wait(6)]))
  expect game.book_anywhere(5) fails Objection.no_fit_at_all(5)
}

// Why a plain wait that was at `before` a second ago should end now, going by the board.
fn should_wake(before: Game, events: [Text], game: Game) -> Bool {
  has_freed =
    Patch.all.any(patch => game.kitchen.is_free(patch) and not before.kitchen.is_free(patch))
  has_freed or says_now(game) or events.any(line => line.ends_with("no longer fits."))
}

test "with every steak booked, a plain wait ends just for NOW, a lost booking or a free patch" (
  seed: Int,
) {
  var game = Game.new(Kitchen.new(deal(seed))), rng = random.new(seed)
  while game.kitchen.now() < 60 and not game.kitchen.is_over() {
    dabble(edit game, edit rng)
    mine = order_ids.count(id => game.kitchen.steak_of(:player, id) is not none)
    if mine == 0 or mine > game.booked.size or rng.below(8) > 0 { continue }

    var watched = copy game
    _ = game.stand_by()
    while watched.kitchen.now() < game.kitchen.now() {
      before = copy watched
      events = watched.play(:wait(1))
      expect should_wake(before, events, watched) == (watched.kitchen.now() == game.kitchen.now())
    }
  }
}

// Whether Remy has laid or moved a steak on a patch that a booked one was to move to.
fn has_taken(events: [Text], booked: BookedTimings) -> Bool {
  booked.filter(timing => timing.move_at is not none).any(timing => {
    events.any(line => line.contains("] Remy ") and line.ends_with(" {timing.finish.letter}."))
  })
}

test "typing only go earns every booked tip, unless Remy takes a patch that's to be moved to" (
  seed: Int,
) {
  var game = Game.new(Kitchen.new(deal(seed))), rng = random.new(seed)
  while game.kitchen.now() < 12 + (seed & 31) { dabble(edit game, edit rng) }
  ids = game.booked.map(timing => timing.id)
  while not game.booked.is_empty() {
    planned = copy game.booked
    events = game.go()
    expect game.view().all(line => line.size <= 80)
    if game.booked.size < planned.size and has_taken(events, planned) { return }
  }

  for id in ids {
    expect game.kitchen.earned(:player, id) == game.kitchen.orders[id].tip
  }
}

// Whether an unbooked steak is due, or its line says NOW, in any of the next seconds if both cooks
// only wait.
fn would_call(game: Game, seconds: Int) -> Bool {
  var kitchen = copy game.kitchen
  while kitchen.now() < game.kitchen.now() + seconds and not kitchen.is_over() {
    lines = board.draw(kitchen, [], game.booked)
    if lines.any(line => line.contains("NOW") and not line.contains("booked:")) { return true }
    if unbooked(game).any(id => kitchen.orders[id].due == kitchen.now()) { return true }
    kitchen.act(:wait(1))
  }

  false
}

// Compares `go` with a plain wait and a step by hand.
fn check_go(edit game: Game) {
  var by_hand = copy game, events = List<Text>(), step = game.due_step()
  if step is none {
    events = by_hand.stand_by()
    step = by_hand.due_step()
    booked_ids = by_hand.booked.map(timing => timing.id)
    if calls.is_called(by_hand.kitchen, :player, booked_ids) { step = none }
    if step is some(due) and would_call(by_hand, seconds_for(due)) { step = none }
  }

  if step is some(due) { events.append(by_hand.play(due)) }
  expect game.go() == events
  expect game == by_hand
}

test "a go that has waited takes its step just when no unbooked steak would call during it" (
  seed: Int,
) {
  var game = Game.new(Kitchen.new(deal(seed))), rng = random.new(seed)
  while not game.kitchen.is_over() {
    if game.booked.is_empty() or rng.below(5) == 0 {
      neglect(edit game, edit rng)
      _ = game.book_anywhere(rng.below(12)) catch _ { continue }
    } else {
      check_go(edit game)
    }
  }
}

// Reads the player's action off a line such as "[ 15] You move #2 to B.", with its second.
fn own_deed_in(event: Str) -> (Int, Action)? {
  words = event[6..].trim_suffix(".").words().list()
  ["You", verb, ticket, ..] = words else return none
  patch = if verb is "claim" | "move" { words[words.size - 1] } else { "" }
  :act(action) = (command.parse("{verb} {ticket} {patch}") catch _ { return none }) else return none
  (try event[1..4].trim().to_int(), action)
}

test "an evening of bookings goes just as it does when the same things are typed by hand" (
  seed: Int,
) {
  var game = Game.new(Kitchen.new(deal(seed))), rng = random.new(seed)
  var by_hand = copy game, told = List<Text>(), told_by_hand = List<Text>()
  while not game.kitchen.is_over() {
    id = rng.below(12)
    patch = Patch.all[rng.below(5)]
    events = match rng.below(14) {
      0 => game.stand_by()
      1 => game.drop(id)
      2 | 3 => game.go()
      4..=7 => game.book(id, patch, none)
      12 | 13 => game.book_anywhere(id)
      else => game.book(id, patch, Patch.all[rng.below(5)])
    } catch _ {
      []
    }

    told.append(events.filter(line => not line.ends_with("no longer fits.")))
    deeds = events.filter_map(event => own_deed_in(event))
    while by_hand.kitchen.clock(:player) < game.kitchen.clock(:player) {
      deed = deeds.first_where(((at, _)) => at == by_hand.kitchen.now())
      told_by_hand.append(by_hand.play(deed?.1 else :wait(1)))
    }

    expect told == told_by_hand
    expect game.kitchen == by_hand.kitchen and game.computer == by_hand.computer
  }
}
