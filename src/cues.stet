// What a steak needs from its cook, so that the player can think about the schedule and not the
// sums.
import ./chances { is_last_chance }
import ./grill { Heat, Patch, Steak }
import ./kitchen { Cook, Grilling, Kitchen, Pause, order_ids, seconds_for }
import ./orders { Order, OrderId, Wish }

// A run of seconds, including both ends.
pub data Window { from: Int, to: Int }

pub fn Window.only(second: Int) -> Window { Window { from: second, to: second } }

// The board says NOW for such a window, and a plain wait ends for it.
pub fn Window.is_now(self, now: Int) -> Bool { @from == now }

pub type Advice =
  | turn
  | rest
  | rest_lopsided  // It's too late to even it out.
  | turn_overdone  // A turn now earns more than leaving it would.
  | rest_overdone
  // These two are for a slow steak, one that won't reach its grade here before it's due.
  | turn_slow
  | rest_underdone  // It's due now, and would still earn something.

// The next thing to do for a steak that stays on its patch, and when.
pub data Cue { advice: Advice, window: Window }

// Returns none for a slow steak that calls for no turn or rest.
pub fn cue(order: Order, on: Grilling, now: Int) -> Cue? {
  require 0 <= now <= order.due

  // A slow steak that's turned as cued, before its down side passes half, is safe from then on.
  claim if result is some(Cue { advice: :turn_slow, window })
      and 2 * on.steak.down.doneness() <= order.grade.low {
    every at in window.from..=window.to {
      comes_out_even(order, on.steak.down.doneness() + on.patch.heat.rate * (at - now))
    }
  }

  heat = on.patch.heat
  if order.miss(on.steak) > 0 { return overdone_cue(order, on, now) }
  ripe = ripe_window(order, on.steak, heat, now) else return slow_cue(order, on, now)
  if rest_window(ripe, on.steak, heat, now, now) is some(window) {
    return Cue { advice: :rest, window }
  }

  // The best times to turn are those that leave the most room for the rest.
  rooms = List.filled_by(ripe.to - now + 1, delay => {
    turned = on.steak.cooked(heat, delay).turned()
    window = rest_window(ripe, turned, heat, now + delay, now + delay + seconds_for(:turn(0)))
    if window is some(found) { found.to - found.from + 1 } else { 0 }
  })

  best = rooms.max()
  window = window_where(now, ripe.to, at => rooms[at - now] > 0 and rooms[at - now] == best)
    else return Cue { advice: :rest_lopsided, window: ripe }
  Cue { advice: :turn, window }
}

// Whether a steak that keeps this doneness on its upper side is even whenever it's underdone but
// earns a tip, and in its first second in its grade. How the other side gets there doesn't matter.
spec fn comes_out_even(order: Order, up: Int) -> Bool {
  every steak: Steak {
    if steak.up.doneness() == up and order.miss(steak) < 0 {
      (order.earnings(steak) < 0 or steak.is_even()) and every heat: Heat {
        order.miss(steak.cooked(heat, 1)) < 0 or steak.cooked(heat, 1).is_even()
      }
    }
  }
}

// Leads to the most that the steak can earn here. It has too little cooking left for a turn to
// overshoot, so none does better than one that's made at once.
fn overdone_cue(order: Order, on: Grilling, now: Int) -> Cue {
  proved require 0 <= now <= order.due

  var best = order.earnings(on.steak), rest_at = now
  for at in now + 1..=order.due {
    tip = order.earnings(on.steak.cooked(on.patch.heat, at - now))
    if tip > best {
      best = tip
      rest_at = at
    }
  }

  for at in now + seconds_for(:turn(0))..=order.due {
    tip = order.earnings(on.steak.turned().cooked(on.patch.heat, at - now))
    if tip > best {
      return Cue { advice: :turn_overdone, window: Window.only(now) }
    }
  }

  Cue { advice: :rest_overdone, window: Window.only(rest_at) }
}

// A slow steak is best turned when its down side is at most this far short of half its grade.
const early_margin = 4

// A turn is still called for until the down side is this far past half.
const late_margin = 9

// A rule of thumb, since the cook may yet move the steak: turn it once, about halfway to its grade.
fn slow_cue(order: Order, on: Grilling, now: Int) -> Cue? {
  proved require 0 <= now <= order.due

  if now == order.due and not order.sends_back(on.steak) {
    return Cue { advice: :rest_underdone, window: Window.only(now) }
  }

  half = order.grade.low / 2
  last = order.due - seconds_for(:turn(0))
  if now > last or on.steak.up.doneness() >= half - early_margin { return none }
  if half < on.steak.down.doneness() <= half + late_margin {
    return Cue { advice: :turn_slow, window: Window.only(now) }
  }

  window = try window_where(now, last, at => {
    half - early_margin <= on.steak.cooked(on.patch.heat, at - now).down.doneness() <= half
  })

  Cue { advice: :turn_slow, window }
}

// When the steak will be in its grade and have its wish, or if never, when it'll be in its grade.
fn ripe_window(order: Order, steak: Steak, heat: Heat, now: Int) -> Window? {
  in_grade = try window_where(now, order.due, at => order.miss(steak.cooked(heat, at - now)) == 0)
  window_where(
    in_grade.from,
    in_grade.to,
    at => order.unmet_wish(steak.cooked(heat, at - now)) is none,
  ) else in_grade
}

// When the steak, which is like this at `now`, will be both ripe and even.
fn rest_window(ripe: Window, steak: Steak, heat: Heat, now: Int, earliest: Int) -> Window? {
  proved require 0 <= now <= earliest

  window_where(max(earliest, ripe.from), ripe.to, at => steak.cooked(heat, at - now).is_even())
}

// The first run of seconds from `first` to `last` that pass the test.
fn window_where(first: Int, last: Int, passes: fn(Int) -> Bool) -> Window? {
  claim if result is some(window) {
    first <= window.from <= window.to <= last and every at in window.from..=window.to { passes(at) }
  }

  for from in first..=last {
    if not passes(from) { continue }
    var to = from
    while to < last and passes(to + 1) { to += 1 }
    return Window { from, to }
  }

  none
}

// A fine is worse than any number of flaws.
const fined = 3

// The fewest flaws that a steak can be served with in the seconds that are `left`, if it's turned
// well. It lies at the heat `from`, and either stays or moves at once, to finish at the heat `to`.
fn fewest_flaws(order: Order, steak: Steak, from: Heat, to: Heat, left: Int) -> Int {
  var fewest = fined
  for seconds in least_stay(from, to)..=left {
    served = steak.cooked(to, seconds)
    if not order.sends_back(served) { fewest = min(fewest, order.heat_flaws(served)) }
  }

  fewest
}

// A steak can't come off while its cook is still busy moving it.
fn least_stay(from: Heat, to: Heat) -> Size {
  if from == to { 0 } else { seconds_for(:move(0, :a)) }
}

// Whether the steak should move to this heat: for its diner's wish, or once that's met or out of
// reach, to get to its grade in time.
pub fn needs_heat(order: Order, on: Grilling, now: Int, heat: Heat) -> Bool {
  require now <= order.due
  proved require on.steak.age() <= now

  from = on.patch.heat
  if heat == from { return false }
  left = order.due - now
  if order.unmet_wish(on.steak) is some(wish) and is_in_reach(order, on, wish, left) {
    return heat == wish.heat
  }

  staying = fewest_flaws(order, on.steak, from, from, left)
  order.miss(on.steak.cooked(heat, left)) >= 0
    and fewest_flaws(order, on.steak, from, heat, left) < staying
}

// Whether the steak could get the rest of its wish now, and still be served in its grade.
fn is_in_reach(order: Order, on: Grilling, wish: Wish, left: Int) -> Bool {
  stay = max(wish.seconds - on.steak.seconds_at(wish.heat), least_stay(on.patch.heat, wish.heat))
  wished = on.steak.cooked(wish.heat, stay)
  Heat.all.any(next => fewest_flaws(order, wished, wish.heat, next, left - stay) == 0)
}

// The cook's steaks that need this patch's heat.
pub fn steaks_needing(kitchen: Kitchen, cook: Cook, patch: Patch) -> List<OrderId> {
  order_ids.filter(id => {
    kitchen.steak_of(cook, id) is some(on)
      and needs_heat(kitchen.orders[id], on, kitchen.now(), patch.heat)
  })
}

// Whether one of the cook's steaks needs this patch, and no other free patch has the same heat.
pub fn depends_on(kitchen: Kitchen, cook: Cook, patch: Patch) -> Bool {
  claim if result {
    (any id: OrderId {
      kitchen.steak_of(cook, id) is some(on) and on.patch.heat != patch.heat
    })
      and every other: Patch {
        other == patch or other.heat != patch.heat or not kitchen.is_free(other)
      }
  }

  has_spare =
    Patch.all.any(other => other != patch and other.heat == patch.heat and kitchen.is_free(other))
  not has_spare and not steaks_needing(kitchen, cook, patch).is_empty()
}

// Whether the cook should be turning, moving or resting one of their steaks in this second. Those
// that are `booked` go by their schedule, and not by cues.
pub fn is_needed(kitchen: Kitchen, cook: Cook, booked: [OrderId] = []) -> Bool {
  claim every id: OrderId {
    if not booked.has(id) and kitchen.steak_of(cook, id) is some(on) {
      result or not is_last_chance(kitchen, id, on)
    }
  }

  Patch.all.any(patch => {
    kitchen.is_free(patch) and steaks_needing(kitchen, cook, patch).any(id => not booked.has(id))
  })
    or order_ids.any(id => {
      not booked.has(id)
        and kitchen.steak_of(cook, id) is some(on)
        and (calls_within(kitchen.orders[id], on, kitchen.now(), 1)
          or is_last_chance(kitchen, id, on))
    })
}

// Whether the steak, left alone, is due or says NOW in any of the `seconds` from `now` on.
pub fn calls_within(order: Order, on: Grilling, now: Int, seconds: Pause) -> Bool {
  proved require on.steak.age() <= now <= order.due

  claim result
    or (now + seconds <= order.due
      and every delay in 0..seconds { not says_now(order, left_alone(on, delay), now + delay) })

  if order.due < now + seconds { return true }
  for delay in 0..seconds {
    if says_now(order, left_alone(on, delay), now + delay) { return true }
  }

  false
}

fn left_alone(on: Grilling, seconds: Size) -> Grilling {
  proved require on.steak.age() + seconds <= 1000

  Grilling { ..on, steak: on.steak.cooked(on.patch.heat, seconds) }
}

fn says_now(order: Order, on: Grilling, now: Int) -> Bool {
  proved require 0 <= now <= order.due

  cue(order, on, now) is some(next) and next.window.is_now(now)
}
