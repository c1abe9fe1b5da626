// When one steak is moved, turned and rested, and how it then comes out. A booking picks from the
// timings that earn the full tip, and an unbooked steak's best tip is the most that any earns.
import ./grill { Heat, Patch, Steak }
import ./kitchen { Action, Grilling, Kitchen }
import ./leeway { Leeway }
import ./orders { OrderId, Second, last_second }
import ./outlook { outlook_of }
import ./schedule { Schedule, Step }
import ./workable { doneness_gained, is_orderly, is_step, pays, seconds_on }

// When a steak is moved from `start` to `finish`, turned and rested.
pub data Timing {
  id: OrderId,
  start: Patch,
  finish: Patch,
  move_at: Second?,
  turn_at: Second?,
  rest_at: Second,
}

pub type StepKind = move | turn | rest

pub fn Timing.second_of(self, step: StepKind) -> Second? {
  match step {
    :move => @move_at
    :turn => @turn_at
    :rest => @rest_at
  }
}

// When timings are put in order or split, a step that's left out comes before second 0.
pub const left_out = -1

pub fn Timing.sort_key(self, step: StepKind) -> Int { @second_of(step) else left_out }

pub spec fn Timing.unturned(self) -> Timing { Timing { ..self, turn_at: none } }

pub fn Timing.steps(self) -> Schedule {
  claim every step: Step { result.has(step) == is_step(self, step.at, step.action) }

  var steps = Schedule()
  if @move_at is some(at) { steps.push(Step { at, action: :move(@id, @finish) }) }
  if @turn_at is some(at) { steps.push(Step { at, action: :turn(@id) }) }
  steps.push(Step { at: @rest_at, action: :rest(@id) })
  steps.sorted_by(step => step.at)
}

// The earlier move is preferred, then the earlier rest, and then no turn or else the earlier one.
pub fn Timing.is_sooner(self, other: Timing) -> Bool { @rank() < other.rank() }

fn Timing.rank(self) -> (Int, Int, Int) { (@sort_key(:move), @sort_key(:rest), @sort_key(:turn)) }

// Every timing that earns the full tip on the player's steak, if it may be moved to `finish` from
// the second `free_from` on. The soonest is listed first.
pub fn timings_for(kitchen: Kitchen, id: OrderId, finish: Patch, free_from: Int) -> List<Timing> {
  claim every timing: Timing {
    result.has(timing)
      == (timing.id == id
        and timing.finish == finish
        and (timing.move_at else free_from) >= free_from
        and pays(outlook_of(kitchen, :player), timing))
  }

  on = kitchen.steak_of(:player, id) else return []
  order = kitchen.orders[id]
  leeway = Leeway { id, start: on.patch, ready: kitchen.clock(:player), due: order.due }
  now = kitchen.now()
  candidates = leeway.unturned_timings(finish, free_from)
  spec outlook = outlook_of(kitchen, :player)
  var paying = List<Timing>()
  for unturned in candidates {
    invariant every timing: Timing {
      if _rest.will_give(timing) { candidates.will_give(timing) }
    }

    invariant every timing: Timing {
      paying.has(timing)
        == (candidates.will_give(timing.unturned())
          and not _rest.will_give(timing.unturned())
          and pays(outlook, timing))
    }

    decreases _rest.most_left()

    prove every timing: Timing {
      if timing.unturned() == unturned and pays(outlook, timing) {
        order.heat_flaws(unturned.served(on.steak, now)) == 0
      }
    } by {
      a_flawless_steak_pays(kitchen, on, timing)
    }

    if order.heat_flaws(unturned.served(on.steak, now)) > 0 { continue }
    spec earlier = paying
    turns = leeway.with_each_turn(unturned)
    for done, timing in turns {
      invariant every other: Timing {
        paying.has(other)
          == (earlier.has(other) or (turns[..done].has(other) and pays(outlook, other)))
      }

      proof a_flawless_steak_pays(kitchen, on, timing)
      if timing.served(on.steak, now).is_even() { paying.push(timing) }
    }
  }

  paying
}

// A turn only decides whether the steak is even, so its other flaws can be judged without it.
proof fn a_flawless_steak_pays(kitchen: Kitchen, on: Grilling, timing: Timing) {
  spec order = kitchen.orders[timing.id]

  require kitchen.steak_of(:player, timing.id) == on, timing.start == on.patch
  require is_orderly(timing, kitchen.clock(:player)), timing.rest_at <= order.due

  claim pays(outlook_of(kitchen, :player), timing)
    == (order.heat_flaws(timing.unturned().served(on.steak, kitchen.now())) == 0
      and timing.served(on.steak, kitchen.now()).is_even())
}

// The steak, which is like this at `now`, as it will be when it's rested. The searches spend most
// of their time here, so it's inline.
pub inline fn Timing.served(self, steak: Steak, now: Int) -> Steak {
  proved require steak.age() <= now <= (@turn_at else now) <= @rest_at

  claim every heat: Heat {
    result.seconds_at(heat) == steak.seconds_at(heat) + seconds_on(self, heat, now, @rest_at)
  }

  turn_at = @turn_at else return @cooked(steak, now, @rest_at)
  @cooked(@cooked(steak, now, turn_at).turned(), turn_at, @rest_at)
}

// The steak after its down side has cooked from one second to another, on either patch.
fn Timing.cooked(self, steak: Steak, from: Int, to: Int) -> Steak {
  proved require steak.age() <= from <= to <= last_second

  claim result.up == steak.up
  claim result.down.doneness() == steak.down.doneness() + doneness_gained(self, from, to)
  claim every heat: Heat {
    result.seconds_at(heat) == steak.seconds_at(heat) + seconds_on(self, heat, from, to)
  }

  claim result.age() == steak.age() + to - from

  moved = (@move_at else to).clamp(from, to)
  steak.cooked(@start.heat, moved - from).cooked(@finish.heat, to - moved)
}
