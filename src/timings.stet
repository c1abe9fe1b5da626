// The ways to time one booked steak's steps so that it earns its full tip.
import ./grill { Heat, Patch, Steak }
import ./kitchen { Action, Kitchen, move_seconds, turn_seconds }
import ./orders { OrderId, Second }
import ./outlook { outlook_of }
import ./schedule { Schedule, Step }
import ./workable { doneness_gained, is_orderly, is_step, pays, seconds_on }

// When a steak is moved from `start` to `finish`, turned and rested.
pub data Timing {
  id: OrderId,
  start: Patch,
  finish: Patch,
  move_at: Second?,
  turn_at: Second?,
  rest_at: Second,
}

pub type StepKind = move | turn | rest

pub fn Timing.second_of(self, step: StepKind) -> Second? {
  match step {
    :move => @move_at
    :turn => @turn_at
    :rest => @rest_at
  }
}

// When timings are put in order or split, a step that's left out comes before second 0.
pub const left_out = -1

pub fn Timing.sort_key(self, step: StepKind) -> Int { @second_of(step) else left_out }

pub fn Timing.steps(self) -> Schedule {
  claim every step: Step { result.has(step) == is_step(self, step.at, step.action) }

  var steps = Schedule()
  if @move_at is some(at) { steps.push(Step { at, action: :move(@id, @finish) }) }
  if @turn_at is some(at) { steps.push(Step { at, action: :turn(@id) }) }
  steps.push(Step { at: @rest_at, action: :rest(@id) })
  steps.sorted_by(step => step.at)
}

// The earlier move is preferred, then the earlier rest, and then no turn or else the earlier one.
pub fn Timing.is_sooner(self, other: Timing) -> Bool { @rank() < other.rank() }

fn Timing.rank(self) -> (Int, Int, Int) { (@sort_key(:move), @sort_key(:rest), @sort_key(:turn)) }

// Whether a turn in this second would overlap the move.
pub fn Timing.is_moving_during_turn(self, turn_at: Int) -> Bool {
  @move_at is some(at) and at - turn_seconds < turn_at < at + move_seconds
}

// Every timing that earns the full tip on the player's steak, if it may be moved to `finish` from
// the second `free_from` on. The soonest is listed first.
pub fn timings_for(kitchen: Kitchen, id: OrderId, finish: Patch, free_from: Int) -> List<Timing> {
  claim every timing: Timing {
    result.has(timing)
      == (timing.id == id
        and timing.finish == finish
        and (timing.move_at else free_from) >= free_from
        and pays(outlook_of(kitchen, :player), timing))
  }

  on = kitchen.steak_of(:player, id) else return []
  order = kitchen.orders[id]
  ready = kitchen.clock(:player)
  var moves = List<Second?>()
  if finish == on.patch {
    moves.push(none)
  } else {
    for at in max(ready, free_from)..order.due {
      invariant every move: Second? {
        moves.has(move) == (move is some(second) and max(ready, free_from) <= second < at)
      }

      moves.push(at)
    }
  }

  spec outlook = outlook_of(kitchen, :player)
  var timings = List<Timing>()
  for done, move_at in moves {
    invariant every timing: Timing {
      timings.has(timing)
        == (timing.id == id
          and timing.finish == finish
          and pays(outlook, timing)
          and moves[..done].has(timing.move_at))
    }

    spec earlier = timings
    moved = if move_at is some(at) { at + move_seconds } else { ready }
    for rest_at in moved..order.due + 1 {
      invariant every timing: Timing {
        timings.has(timing)
          == (earlier.has(timing)
            or (timing.id == id
              and timing.finish == finish
              and pays(outlook, timing)
              and timing.move_at == move_at
              and timing.rest_at < rest_at))
      }

      unturned = Timing { id, start: on.patch, finish, move_at, turn_at: none, rest_at }
      timings.append(with_each_turn(kitchen, unturned, on.steak))
    }
  }

  timings
}

// Each timing with this move and this rest that earns the full tip.
fn with_each_turn(kitchen: Kitchen, unturned: Timing, steak: Steak) -> List<Timing> {
  proved require kitchen.steak_of(:player, unturned.id) is some(on)
    and on.patch == unturned.start
    and on.steak == steak
  proved require unturned.turn_at is none and is_orderly(unturned, kitchen.clock(:player))
  proved require unturned.rest_at <= kitchen.orders[unturned.id].due

  claim every timing: Timing {
    result.has(timing)
      == (Timing { ..timing, turn_at: none } == unturned
        and pays(outlook_of(kitchen, :player), timing))
  }

  served = unturned.served(steak, kitchen.now())
  if kitchen.orders[unturned.id].heat_flaws(served) > 0 { return [] }

  var timings = List<Timing>()
  if served.is_even() { timings.push(unturned) }
  for turn_at in kitchen.clock(:player)..unturned.rest_at - turn_seconds + 1 {
    invariant every timing: Timing {
      timings.has(timing)
        == (Timing { ..timing, turn_at: none } == unturned
          and (timing.turn_at is none or (timing.turn_at else 0) < turn_at)
          and pays(outlook_of(kitchen, :player), timing))
    }

    if unturned.is_moving_during_turn(turn_at) { continue }
    timing = Timing { ..unturned, turn_at }
    if timing.served(steak, kitchen.now()).is_even() { timings.push(timing) }
  }

  timings
}

// The steak, which is like this at `now`, as it will be when it's rested.
pub fn Timing.served(self, steak: Steak, now: Int) -> Steak {
  proved require steak.age() <= now <= (@turn_at else now) <= @rest_at

  claim every heat: Heat {
    result.seconds_at(heat) == steak.seconds_at(heat) + seconds_on(self, heat, now, @rest_at)
  }

  turn_at = @turn_at else return @cooked(steak, now, @rest_at)
  @cooked(@cooked(steak, now, turn_at).turned(), turn_at, @rest_at)
}

// The steak after its down side has cooked from one second to another, on either patch.
fn Timing.cooked(self, steak: Steak, from: Int, to: Int) -> Steak {
  proved require steak.age() <= from <= to <= 1000

  claim result.up == steak.up
  claim result.down.doneness() == steak.down.doneness() + doneness_gained(self, from, to)
  claim every heat: Heat {
    result.seconds_at(heat) == steak.seconds_at(heat) + seconds_on(self, heat, from, to)
  }

  claim result.age() == steak.age() + to - from

  moved = (@move_at else to).clamp(from, to)
  steak.cooked(@start.heat, moved - from).cooked(@finish.heat, to - moved)
}
