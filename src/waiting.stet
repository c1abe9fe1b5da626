// When a plain `wait` ends, and when `go` takes a booked step. Both change the game only by playing
// actions that the player could have typed.
import ./bookings { Objection, is_booked }
import ./calls
import ./chances
import ./game { Game, is_newly_claimed }
import ./grill { Patch }
import ./kitchen { Action, seconds_for }
import ./orders { OrderId, last_second }

// Waits a second at a time, until one of the player's steaks calls for them, a booking is lost or a
// patch comes free.
pub fn plain_wait(edit game: Game) -> List<Text> {
  claim fails == (old game.kitchen).is_over()
  claim never panics
  claim terminates
  claim if succeeds {
    game.kitchen.is_over() or game.kitchen.now() > (old game.kitchen).now()
  }

  claim every id: OrderId {
    if is_newly_claimed(old game.kitchen, game.kitchen, id) or (old game).is_assured(id) {
      game.is_assured(id)
    }
  }

  // It only waits, and after its first second, never through an unbooked steak's last chance.
  claim before Game.play(_, action, _) { action == :wait(1) }
  claim before Game.play(then, _, _) {
    then.kitchen.now() == (old game.kitchen).now() or not has_last_chance(then)
  }

  var events = List<Text>()
  loop {
    invariant every id: OrderId {
      if is_newly_claimed(old game.kitchen, game.kitchen, id) or (old game).is_assured(id) {
        game.is_assured(id)
      }
    }

    invariant game.kitchen.is_over() == (old game.kitchen).is_over()
      and game.kitchen.now() >= (old game.kitchen).now()

    // Each wait takes a second, and no game goes on past the last.
    decreases max(last_second + 1 - game.kitchen.now(), 0)

    taken = Patch.all.filter(patch => not game.kitchen.is_free(patch))
    had_booked = game.booked.size
    events.append(game.play(:wait(1)))
    has_freed = taken.any(patch => game.kitchen.is_free(patch))
    has_lost = game.booked.size < had_booked
    if has_freed or has_lost or game.kitchen.is_over() or is_player_called(game) { return events }
  }
}

fn is_player_called(game: Game) -> Bool {
  claim result or not has_last_chance(game)

  game.due_step() is not none or calls.is_called(game.kitchen, :player, booked_ids(game))
}

// Takes the booked step that's due, after a plain wait if none is yet. The wait may end sooner, and
// an unbooked steak may keep it from going on to the step.
pub fn go(edit game: Game) -> List<Text> {
  // No booked step is ever refused.
  claim fails == (old game.booked).is_empty()
  claim if fails { game == old game }

  // Once it has waited, it takes no step during which an unbooked steak is due or says NOW.
  claim before Game.play(then, action, _) {
    action is :wait(_) or then == old game or is_quiet_during(then, action)
  }

  if game.booked.is_empty() { fail Objection.nothing_booked }
  if game.due_step() is some(step) { return game.play(step) }
  var events = plain_wait(edit game)
  if game.due_step() is some(step) and not would_neglect(game, step) {
    events.append(game.play(step))
  }

  events
}

// Whether an unbooked steak calls for the player now, or would be due or say NOW during the step.
fn would_neglect(game: Game, step: Action) -> Bool {
  claim result or is_quiet_during(game, step)

  calls.is_called(game.kitchen, :player, booked_ids(game), seconds_for(step))
}

fn booked_ids(game: Game) -> List<OrderId> { game.booked.map(timing => timing.id) }

spec fn has_last_chance(game: Game) -> Bool {
  any id: OrderId {
    not is_booked(game.booked, id)
      and game.kitchen.steak_of(:player, id) is some(on)
      and chances.is_last_chance(game.kitchen, id, on)
  }
}

// Whether no unbooked steak, left alone, is due or says NOW in any second that the action takes.
spec fn is_quiet_during(game: Game, action: Action) -> Bool {
  every id: OrderId {
    if not is_booked(game.booked, id) and game.kitchen.steak_of(:player, id) is some(on) {
      not calls.calls_within(game.kitchen.orders[id], on, game.kitchen.now(), seconds_for(action))
    }
  }
}
