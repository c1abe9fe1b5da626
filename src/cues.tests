import random
import ./fixtures { lying, medium, part_cooked }
import ./grill { Patch }
import ./orders { Grade }

fn cued(advice: Advice, from: Int, to: Int) -> Cue { Cue { advice, window: Window { from, to } } }

test "the cues for a medium steak on a warm patch" {
  expect cue(medium, lying(:b), 0) == cued(:turn, 12, 15)
  half = Steak {}.cooked(:warm, 13).turned()
  expect cue(medium, lying(:b, half), 13) == cued(:rest, 25, 29)
  forgotten = Steak {}.cooked(:warm, 20)
  expect cue(medium, lying(:b, forgotten), 20) == cued(:rest_lopsided, 25, 29)
  expect cue(medium, lying(:b, Steak {}.cooked(:warm, 30)), 30) == cued(:rest_overdone, 30, 30)
  expect cue(medium, lying(:b), 36) == cued(:turn_slow, 47, 48)
  expect cue(medium, lying(:b), 48) is none
}

test "a cue counts the second that the order is due, and none after it" {
  half = lying(:b, Steak {}.cooked(:warm, 13).turned())
  expect cue(Order { ..medium, due: 27 }, half, 13) == cued(:rest, 25, 27)
  expect cue(Order { ..medium, due: 25 }, half, 13) == cued(:rest, 25, 25)
  expect cue(Order { ..medium, due: 24 }, half, 13) is none
}

test "following the cues, at either end of each window, earns the full tip" {
  order = Order { grade: each(Grade.all), due: 100, tip: 10 }
  patch = each(Patch.all)
  some(Cue { advice: :turn, window: turn }) =
    cue(order, lying(patch), 0) else panic("a fresh steak has to be turned")
  turned_at = each(turn.from, turn.to)
  steak = Steak {}.cooked(patch.heat, turned_at).turned()
  some(Cue { advice: :rest, window: rest }) =
    cue(order, lying(patch, steak), turned_at) else panic("one turn is enough")
  expect order.earnings(steak.cooked(patch.heat, each(rest.from, rest.to) - turned_at)) == 10
}

// Whether any time to turn and to rest would earn the full tip on this patch.
fn could_be_perfect(order: Order, on: Grilling, now: Int) -> Bool {
  heat = on.patch.heat
  for rest_at in now..=order.due {
    steak = on.steak.cooked(heat, rest_at - now)
    if order.earnings(steak) == order.tip { return true }
    if order.miss(steak) != 0 { continue }
    for turn_at in now..=rest_at - 2 {
      turned = on.steak.cooked(heat, turn_at - now).turned().cooked(heat, rest_at - turn_at)
      if order.earnings(turned) == order.tip { return true }
    }
  }

  false
}

// Whether the cues lead to the full tip, whichever second of each window the cook picks.
fn cues_pay_in_full(order: Order, on: Grilling, now: Int, may_turn: Bool = true) -> Bool {
  heat = on.patch.heat
  Cue { advice, window } = cue(order, on, now) else return false
  match advice {
    :rest => for at in window.from..=window.to {
      if order.earnings(on.steak.cooked(heat, at - now)) != order.tip { return false }
    }
    :turn if may_turn => for at in window.from..=window.to {
      steak = on.steak.cooked(heat, at - now).turned().cooked(heat, 2)
      if not cues_pay_in_full(order, Grilling { ..on, steak }, at + 2, false) { return false }
    }
    else => return false
  }

  true
}

test "the cues earn the full tip whenever a steak could earn it where it lies" (seed: Int) {
  var rng = random.new(seed)
  for _ in 0..50 {
    (order, on, now) = part_cooked(edit rng)
    expect cues_pay_in_full(order, on, now) == could_be_perfect(order, on, now)
  }
}
