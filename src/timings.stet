// The ways to time one booked steak's steps so that it earns its full tip.
import ./grill { Patch, Steak }
import ./kitchen { Action, Kitchen, seconds_for }
import ./orders { OrderId, Second }
import ./schedule { Schedule, Step }

// When a steak is moved from `start` to `finish`, turned and rested.
pub data Timing {
  id: OrderId,
  start: Patch,
  finish: Patch,
  move_at: Second?,
  turn_at: Second?,
  rest_at: Second,
}

pub fn Timing.steps(self) -> Schedule {
  var steps = Schedule()
  if @move_at is some(at) { steps.push(Step { at, action: :move(@id, @finish) }) }
  if @turn_at is some(at) { steps.push(Step { at, action: :turn(@id) }) }
  steps.push(Step { at: @rest_at, action: :rest(@id) })
  steps.sorted_by(step => step.at)
}

// The earlier move is preferred, then the earlier rest, and then no turn or else the earlier one.
pub fn Timing.is_sooner(self, other: Timing) -> Bool { @rank() < other.rank() }

fn Timing.rank(self) -> (Int, Int, Int) { (@move_at else -1, @rest_at, @turn_at else -1) }

const move_seconds = seconds_for(:move(0, :a))
const turn_seconds = seconds_for(:turn(0))

// Every timing that earns the full tip on the player's steak, if it may be moved to `finish` from
// the second `free_from` on. The soonest is listed first.
pub fn timings_for(kitchen: Kitchen, id: OrderId, finish: Patch, free_from: Int) -> List<Timing> {
  on = kitchen.steak_of(:player, id) else return []
  order = kitchen.orders[id]
  ready = kitchen.clock(:player)
  var moves = List<Second?>()
  if finish == on.patch {
    moves.push(none)
  } else {
    for at in max(ready, free_from)..order.due { moves.push(at) }
  }

  var timings = List<Timing>()
  for move_at in moves {
    moved = if move_at is some(at) { at + move_seconds } else { ready }
    for rest_at in moved..order.due + 1 {
      unturned = Timing { id, start: on.patch, finish, move_at, turn_at: none, rest_at }
      steak = unturned.served(on.steak, kitchen.now())
      if order.heat_flaws(steak) > 0 { continue }
      if steak.is_even() { timings.push(unturned) }
      for turn_at in ready..rest_at - turn_seconds + 1 {
        if move_at is some(at) and at - turn_seconds < turn_at < moved { continue }
        timing = Timing { ..unturned, turn_at }
        if timing.served(on.steak, kitchen.now()).is_even() { timings.push(timing) }
      }
    }
  }

  timings
}

// The steak, which is like this at `now`, as it will be when it's rested.
fn Timing.served(self, steak: Steak, now: Int) -> Steak {
  turn_at = @turn_at else return @cooked(steak, now, @rest_at)
  @cooked(@cooked(steak, now, turn_at).turned(), turn_at, @rest_at)
}

// The steak after its down side has cooked from one second to another, on either patch.
fn Timing.cooked(self, steak: Steak, from: Int, to: Int) -> Steak {
  moved = (@move_at else to).clamp(from, to)
  steak.cooked(@start.heat, moved - from).cooked(@finish.heat, to - moved)
}
