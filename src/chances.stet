// The most that a steak could still earn if its cook's hands were free, and when that falls.
import ./grill { Patch }
import ./kitchen { Grilling, Kitchen, move_seconds, turn_seconds }
import ./orders { Order, OrderId, Second, fine }
import ./timings { Timing }
import ./workable { is_orderly }

// Whether the steak's best tip is less after a second's wait, with the same patches free.
pub fn is_last_chance(kitchen: Kitchen, id: OrderId, on: Grilling) -> Bool {
  proved require kitchen.statuses[id] == :grilling(on)

  now = kitchen.now()
  free = Patch.all.filter(patch => kitchen.is_free(patch))
  at_once = Prospect { id, order: kitchen.orders[id], on, free, now, ready: now }
  Prospect { ..at_once, ready: now + 1 }.best_tip() < at_once.best_tip()
}

// A steak as it is `now`. From the second `ready` on, it may be turned once, and moved once to one
// of the `free` patches.
type Prospect { id: OrderId, order: Order, on: Grilling, free: List<Patch>, now: Int, ready: Int }
  claim @on.steak.age() <= @now <= @ready and not @free.has(@on.patch)

spec fn Prospect.allows(self, timing: Timing) -> Bool {
  timing.id == @id
    and timing.start == @on.patch
    and (timing.finish == @on.patch or @free.has(timing.finish))
    and is_orderly(timing, @ready)
    and timing.rest_at <= @order.due
}

spec fn Prospect.can_earn(self, tip: Int) -> Bool {
  tip == -fine or any timing: Timing { @allows(timing) and @tip_for(timing) == tip }
}

fn Prospect.best_tip(self) -> Int {
  claim @can_earn(result)
  claim every timing: Timing {
    if @allows(timing) { @tip_for(timing) <= result }
  }

  var best = @improve(-fine, @on.patch, none)
  for done, finish in @free {
    invariant every timing: Timing {
      if @allows(timing) and not @free[done..].has(timing.finish) { @tip_for(timing) <= best }
    }

    spec earlier = best
    for move_at in @ready..@order.due {
      invariant best >= earlier and @can_earn(best)
      invariant every timing: Timing {
        if @allows(timing) and timing.finish == finish and (timing.move_at else 0) < move_at {
          @tip_for(timing) <= best
        }
      }

      best = @improve(best, finish, move_at)
    }
  }

  best
}

// The most that the steak could earn with this move, or the `known` tip if that's more.
fn Prospect.improve(self, known: Int, finish: Patch, move_at: Second?) -> Int {
  proved require @can_earn(known)
  proved require if move_at is some(at) {
    @free.has(finish) and at >= @ready
  } else {
    finish == @on.patch
  }

  claim result >= known and @can_earn(result)
  claim every timing: Timing {
    if @allows(timing) and timing.finish == finish and timing.move_at == move_at {
      @tip_for(timing) <= result
    }
  }

  if known == @order.tip { return known }
  var best = known
  moved = if move_at is some(at) { at + move_seconds } else { @ready }
  for rest_at in moved..@order.due + 1 {
    unturned = Timing { id: @id, start: @on.patch, finish, move_at, turn_at: none, rest_at }
    if @tip_if_even(unturned) > best { best = max(best, @with_best_turn(unturned)) }
  }

  best
}

// A quick limit on `with_best_turn`.
fn Prospect.tip_if_even(self, unturned: Timing) -> Int {
  proved require unturned.turn_at is none and @allows(unturned)

  claim every timing: Timing {
    if @allows(timing) and Timing { ..timing, turn_at: none } == unturned {
      @tip_for(timing) <= result
    }
  }

  @order.earnings_if_even(unturned.served(@on.steak, @now))
}

// The most that the steak could earn with this move and this rest.
fn Prospect.with_best_turn(self, unturned: Timing) -> Int {
  proved require unturned.turn_at is none and @allows(unturned)

  claim @can_earn(result)
  claim every timing: Timing {
    if @allows(timing) and Timing { ..timing, turn_at: none } == unturned {
      @tip_for(timing) <= result
    }
  }

  var best = @tip_for(unturned)
  for turn_at in @ready..unturned.rest_at - turn_seconds + 1 {
    invariant @can_earn(best)
    invariant every timing: Timing {
      if @allows(timing)
          and Timing { ..timing, turn_at: none } == unturned
          and timing.sort_key(:turn) < turn_at {
        @tip_for(timing) <= best
      }
    }

    if unturned.is_moving_during_turn(turn_at) { continue }
    best = max(best, @tip_for(Timing { ..unturned, turn_at }))
  }

  best
}

fn Prospect.tip_for(self, timing: Timing) -> Int {
  proved require @allows(timing)

  @order.earnings(timing.served(@on.steak, @now))
}
