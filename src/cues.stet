// The cue on a steak's > line: when to turn it or rest it, if it stays on its patch.
import ./grill { Heat, Steak }
import ./kitchen { Grilling, turn_seconds }
import ./orders { Order }

// A run of seconds, including both ends.
pub data Window { from: Int, to: Int }

pub fn Window.only(second: Int) -> Window { Window { from: second, to: second } }

// The board says NOW for such a window, and a plain wait ends for it.
pub fn Window.is_now(self, now: Int) -> Bool { @from == now }

pub type Advice =
  | turn
  | rest
  | rest_lopsided  // It's too late to even it out.
  | turn_overdone  // A turn now earns more than leaving it would.
  | rest_overdone
  // These two are for a slow steak, one that won't reach its grade here before it's due.
  | turn_slow
  | rest_underdone  // It's due now, and would still earn something.

// The next thing to do for a steak that stays on its patch, and when.
pub data Cue { advice: Advice, window: Window }

// Returns none for a slow steak that calls for no turn or rest.
pub fn cue(order: Order, on: Grilling, now: Int) -> Cue? {
  require 0 <= now <= order.due

  // A slow steak that's turned as cued, before its down side passes half, is safe from then on.
  claim if result is some(Cue { advice: :turn_slow, window })
      and 2 * on.steak.down.doneness() <= order.grade.low {
    every at in window.from..=window.to {
      comes_out_even(order, on.steak.down.doneness() + on.patch.heat.rate * (at - now))
    }
  }

  heat = on.patch.heat
  if order.miss(on.steak) > 0 { return overdone_cue(order, on, now) }
  ripe = ripe_window(order, on.steak, heat, now) else return slow_cue(order, on, now)
  if rest_window(ripe, on.steak, heat, now, now) is some(window) {
    return Cue { advice: :rest, window }
  }

  // The best times to turn are those that leave the most room for the rest.
  rooms = List.filled_by(ripe.to - now + 1, delay => {
    turned = on.steak.cooked(heat, delay).turned()
    window = rest_window(ripe, turned, heat, now + delay, now + delay + turn_seconds)
    if window is some(found) { found.to - found.from + 1 } else { 0 }
  })

  best = rooms.max()
  window = window_where(now, ripe.to, at => rooms[at - now] > 0 and rooms[at - now] == best)
    else return Cue { advice: :rest_lopsided, window: ripe }
  Cue { advice: :turn, window }
}

// Whether a steak that keeps this doneness on its upper side is even whenever it's underdone but
// earns a tip, and in its first second in its grade. How the other side gets there doesn't matter.
spec fn comes_out_even(order: Order, up: Int) -> Bool {
  every steak: Steak {
    if steak.up.doneness() == up and order.miss(steak) < 0 {
      (order.earnings(steak) < 0 or steak.is_even()) and every heat: Heat {
        order.miss(steak.cooked(heat, 1)) < 0 or steak.cooked(heat, 1).is_even()
      }
    }
  }
}

// Leads to the most that the steak can earn here. It has too little cooking left for a turn to
// overshoot, so none does better than one that's made at once.
fn overdone_cue(order: Order, on: Grilling, now: Int) -> Cue {
  proved require 0 <= now <= order.due

  var best = order.earnings(on.steak), rest_at = now
  for at in now + 1..=order.due {
    tip = order.earnings(on.steak.cooked(on.patch.heat, at - now))
    if tip > best {
      best = tip
      rest_at = at
    }
  }

  for at in now + turn_seconds..=order.due {
    tip = order.earnings(on.steak.turned().cooked(on.patch.heat, at - now))
    if tip > best {
      return Cue { advice: :turn_overdone, window: Window.only(now) }
    }
  }

  Cue { advice: :rest_overdone, window: Window.only(rest_at) }
}

// A slow steak is best turned when its down side is at most this far short of half its grade.
const early_margin = 4

// A turn is still called for until the down side is this far past half.
const late_margin = 9

// A rule of thumb, since the cook may yet move the steak: turn it once, about halfway to its grade.
fn slow_cue(order: Order, on: Grilling, now: Int) -> Cue? {
  proved require 0 <= now <= order.due

  if now == order.due and not order.sends_back(on.steak) {
    return Cue { advice: :rest_underdone, window: Window.only(now) }
  }

  half = order.grade.low / 2
  last = order.due - turn_seconds
  if now > last or on.steak.up.doneness() >= half - early_margin { return none }
  if half < on.steak.down.doneness() <= half + late_margin {
    return Cue { advice: :turn_slow, window: Window.only(now) }
  }

  window = try window_where(now, last, at => {
    half - early_margin <= on.steak.cooked(on.patch.heat, at - now).down.doneness() <= half
  })

  Cue { advice: :turn_slow, window }
}

// When the steak will be in its grade and have its wish, or if never, when it'll be in its grade.
fn ripe_window(order: Order, steak: Steak, heat: Heat, now: Int) -> Window? {
  in_grade = try window_where(now, order.due, at => order.miss(steak.cooked(heat, at - now)) == 0)
  window_where(
    in_grade.from,
    in_grade.to,
    at => order.unmet_wish(steak.cooked(heat, at - now)) is none,
  ) else in_grade
}

// When the steak, which is like this at `now`, will be both ripe and even.
fn rest_window(ripe: Window, steak: Steak, heat: Heat, now: Int, earliest: Int) -> Window? {
  proved require 0 <= now <= earliest

  window_where(max(earliest, ripe.from), ripe.to, at => steak.cooked(heat, at - now).is_even())
}

// The first run of seconds from `first` to `last` that pass the test.
fn window_where(first: Int, last: Int, passes: fn(Int) -> Bool) -> Window? {
  claim if result is some(window) {
    first <= window.from <= window.to <= last and every at in window.from..=window.to { passes(at) }
  }

  for from in first..=last {
    if not passes(from) { continue }
    var to = from
    while to < last and passes(to + 1) { to += 1 }
    return Window { from, to }
  }

  none
}
