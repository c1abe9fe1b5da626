// What it means for the player's booked timings to work, for the claims to use. None of this is
// built into the program.
import ./grill { Heat, Patch }
import ./kitchen { Action, Kitchen, is_next, seconds_for }
import ./orders { OrderId, order_count }
import ./outlook { Meat, Outlook, outlook_of, verdict }
import ./timings { Timing }

part proofs/workable

// With Remy doing nothing more, the player could take each step in its second, and every booked
// steak would earn its full tip.
pub spec fn works(outlook: Outlook, booked: [Timing]) -> Bool {
  every timing in booked {
    pays(outlook, timing)
      and waits_for_holders(outlook, booked, timing)
      and every other in booked { other.id == timing.id or makes_way(other, timing) }
  }
}

// Whether the timing would earn the full tip, if its steak had the grill to itself.
pub spec fn pays(outlook: Outlook, timing: Timing) -> Bool {
  order = outlook.orders[timing.id]
  outlook.slot(timing.id) is :own(patch, meat)
    and patch == timing.start
    and is_orderly(timing, outlook.now)
    and timing.rest_at <= order.due
    and verdict(order, served_meat(timing, meat, outlook.now)) is :perfect
}

// There's a move just if the steak has to change patches. No step is before `now`, each is over
// before the next, and the rest is the last.
pub spec fn is_orderly(timing: Timing, now: Int) -> Bool {
  (timing.move_at is none) == (timing.start == timing.finish)
    and now <= timing.rest_at
    and (if timing.move_at is some(at) { now <= at <= timing.rest_at - 3 } else { true })
    and (if timing.turn_at is some(at) { now <= at <= timing.rest_at - 2 } else { true })
    and not (timing.move_at is some(move)
      and timing.turn_at is some(turn)
      and move - 2 < turn < move + 3)
}

// A diner doesn't mind which side is down, so the sides keep their names after the turn.
pub spec fn served_meat(timing: Timing, meat: Meat, now: Int) -> Meat {
  turned = timing.turn_at else timing.rest_at
  Meat {
    down: meat.down + doneness_gained(timing, now, turned),
    up: meat.up + doneness_gained(timing, turned, timing.rest_at),
    hot: meat.hot + seconds_on(timing, :hot, now, timing.rest_at),
    cool: meat.cool + seconds_on(timing, :cool, now, timing.rest_at),
  }
}

pub spec fn doneness_gained(timing: Timing, from: Int, to: Int) -> Int {
  3 * seconds_on(timing, :hot, from, to)
    + 2 * seconds_on(timing, :warm, from, to)
    + seconds_on(timing, :cool, from, to)
}

pub spec fn seconds_on(timing: Timing, heat: Heat, from: Int, to: Int) -> Int {
  moved = max(from, min(timing.move_at else to, to))
  (if timing.start.heat == heat { moved - from } else { 0 })
    + if timing.finish.heat == heat { to - moved } else { 0 }
}

// A steak that isn't booked holds its patch through its due second.
pub spec fn waits_for_holders(outlook: Outlook, booked: [Timing], timing: Timing) -> Bool {
  at = timing.move_at else return true
  every holder in 0..order_count {
    if outlook.slot(holder).is_on(timing.finish) and outlook.orders[holder].due >= at {
      any other in booked { other.id == holder }
    }
  }
}

// Whether `other` leaves the cook's hands free for each of the timing's steps, and isn't on the
// patch when it moves.
pub spec fn makes_way(other: Timing, timing: Timing) -> Bool {
  is_idle(other, timing.rest_at, 4)
    and (if timing.turn_at is some(at) { is_idle(other, at, 2) } else { true })
    and if timing.move_at is some(at) {
      is_idle(other, at, 3) and not lies_on(other, timing.finish, at)
    } else {
      true
    }
}

// Whether none of the timing's steps keeps the cook busy in these seconds.
spec fn is_idle(timing: Timing, from: Int, seconds: Int) -> Bool {
  not (from - 4 < timing.rest_at < from + seconds)
    and not (timing.turn_at is some(turn) and from - 2 < turn < from + seconds)
    and not (timing.move_at is some(move) and from - 3 < move < from + seconds)
}

spec fn lies_on(timing: Timing, patch: Patch, second: Int) -> Bool {
  has_moved = timing.move_at is some(at) and at < second
  second <= timing.rest_at and patch == if has_moved { timing.finish } else { timing.start }
}

pub spec fn is_step(timing: Timing, second: Int, action: Action) -> Bool {
  match action {
    :move(id, patch) =>
      id == timing.id and patch == timing.finish and timing.move_at is some(at) and at == second
    :turn(id) => id == timing.id and timing.turn_at is some(at) and at == second
    :rest(id) => id == timing.id and timing.rest_at == second
    :start(_, _) | :wait(_) => false
  }
}

pub spec fn has_step_at(timing: Timing, second: Int) -> Bool {
  (timing.move_at is some(move) and move == second)
    or (timing.turn_at is some(turn) and turn == second)
    or timing.rest_at == second
}

// Whether this is the step that's due, or if none is, a second's wait. That's all that `go` does.
pub spec fn keeps_to_timings(booked: [Timing], second: Int, action: Action) -> Bool {
  (any timing in booked { is_step(timing, second, action) })
    or (action == :wait(1) and every timing in booked { not has_step_at(timing, second) })
}

// Whether Remy has put a steak on a patch that a booked one is to move to.
pub spec fn has_taken_a_patch(before: Kitchen, after: Kitchen, booked: [Timing]) -> Bool {
  any timing in booked {
    timing.move_at is not none and any id: OrderId {
      after.steak_of(:computer, id)?.patch == timing.finish
        and before.steak_of(:computer, id)?.patch != timing.finish
    }
  }
}
