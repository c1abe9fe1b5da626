// The most that a steak could still earn if its cook's hands were free, and when that falls.
import ./grill { Patch, Steak }
import ./kitchen { Grilling, Kitchen }
import ./leeway { Leeway }
import ./orders { Order, OrderId, fine }
import ./timings { Timing }

// Whether the steak's best tip is less after a second's wait, with the same patches free.
pub fn is_last_chance(kitchen: Kitchen, id: OrderId, on: Grilling) -> Bool {
  proved require kitchen.statuses[id] == :grilling(on)

  prospect(kitchen, id, on, 1).best_tip() < prospect(kitchen, id, on, 0).best_tip()
}

// The steak's prospect if its cook first leaves it alone for `delay` seconds.
fn prospect(kitchen: Kitchen, id: OrderId, on: Grilling, delay: u8) -> Prospect {
  proved require kitchen.statuses[id] == :grilling(on)

  now = kitchen.now()
  order = kitchen.orders[id]
  leeway = Leeway { id, start: on.patch, ready: now + delay, due: order.due }
  free = Patch.all.filter(patch => kitchen.is_free(patch))
  Prospect { order, steak: on.steak, now, leeway, free }
}

// A steak as it is `now`. Within its leeway, it may be turned once, and moved once to one of the
// `free` patches.
type Prospect { order: Order, steak: Steak, now: Int, leeway: Leeway, free: List<Patch> }
  claim @steak.age() <= @now <= @leeway.ready and @leeway.due == @order.due
  claim not @free.has(@leeway.start)

spec fn Prospect.allows(self, timing: Timing) -> Bool {
  @leeway.allows(timing) and (timing.finish == timing.start or @free.has(timing.finish))
}

spec fn Prospect.can_earn(self, tip: Int) -> Bool {
  tip == -fine or any timing: Timing { @allows(timing) and @tip_for(timing) == tip }
}

fn Prospect.best_tip(self) -> Int {
  claim @can_earn(result)
  claim every timing: Timing {
    if @allows(timing) { @tip_for(timing) <= result }
  }

  finishes = [@leeway.start] + @free
  var best = -fine
  for finish in finishes { best = @improve(best, finish) }

  best
}

// The most that the steak could earn by finishing on this patch, or the `known` tip if that's more.
fn Prospect.improve(self, known: Int, finish: Patch) -> Int {
  proved require @can_earn(known) and (finish == @leeway.start or @free.has(finish))

  claim result >= known and @can_earn(result)
  claim every timing: Timing {
    if @allows(timing) and timing.finish == finish { @tip_for(timing) <= result }
  }

  candidates = @leeway.unturned_timings(finish)
  var best = known
  for unturned in candidates {
    invariant every timing: Timing {
      if _rest.will_give(timing) { candidates.will_give(timing) }
    }

    invariant every timing: Timing {
      if @allows(timing) and timing.finish == finish and not _rest.will_give(timing.unturned()) {
        @tip_for(timing) <= best
      }
    }

    decreases _rest.most_left()

    if best == @order.tip { break }
    if @tip_if_even(unturned) > best { best = max(best, @with_best_turn(unturned)) }
  }

  best
}

// A quick limit on `with_best_turn`.
fn Prospect.tip_if_even(self, unturned: Timing) -> Int {
  proved require unturned.turn_at is none and @allows(unturned)

  claim every timing: Timing {
    if @allows(timing) and timing.unturned() == unturned { @tip_for(timing) <= result }
  }

  @order.earnings_if_even(unturned.served(@steak, @now))
}

// The most that the steak could earn with this move and this rest.
fn Prospect.with_best_turn(self, unturned: Timing) -> Int {
  proved require unturned.turn_at is none and @allows(unturned)

  claim @can_earn(result)
  claim every timing: Timing {
    if @allows(timing) and timing.unturned() == unturned { @tip_for(timing) <= result }
  }

  var best = -fine
  for timing in @leeway.with_each_turn(unturned) { best = max(best, @tip_for(timing)) }
  best
}

fn Prospect.tip_for(self, timing: Timing) -> Int {
  proved require @allows(timing)

  @order.earnings(timing.served(@steak, @now))
}
