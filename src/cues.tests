import random
import ./fixtures { after, kitchen_with, loses_by_waiting, meddle, medium }
import ./grill { Patch }
import ./orders { Grade, Wish, deal }

fn lying(patch: Patch, steak: Steak = Steak {}) -> Grilling {
  Grilling { cook: :player, patch, steak }
}

fn cued(advice: Advice, from: Int, to: Int) -> Cue { Cue { advice, window: Window { from, to } } }

test "the cues for a medium steak on a warm patch" {
  expect cue(medium, lying(:b), 0) == cued(:turn, 12, 15)
  half = Steak {}.cooked(:warm, 13).turned()
  expect cue(medium, lying(:b, half), 13) == cued(:rest, 25, 29)
  forgotten = Steak {}.cooked(:warm, 20)
  expect cue(medium, lying(:b, forgotten), 20) == cued(:rest_lopsided, 25, 29)
  expect cue(medium, lying(:b, Steak {}.cooked(:warm, 30)), 30) == cued(:rest_overdone, 30, 30)
  expect cue(medium, lying(:b), 36) == cued(:turn_slow, 47, 48)
  expect cue(medium, lying(:b), 48) is none
}

test "a cue counts the second that the order is due, and none after it" {
  half = lying(:b, Steak {}.cooked(:warm, 13).turned())
  expect cue(Order { ..medium, due: 27 }, half, 13) == cued(:rest, 25, 27)
  expect cue(Order { ..medium, due: 25 }, half, 13) == cued(:rest, 25, 25)
  expect cue(Order { ..medium, due: 24 }, half, 13) is none
  expect not needs_heat(medium, lying(:b), 35, :hot) and needs_heat(medium, lying(:b), 36, :hot)
}

test "a cook isn't called for a patch that's taken" {
  kitchen = after(kitchen_with([Order { ..medium, wish: :seared }, medium]), [:start(0, :b)])
  expect is_needed(kitchen, :player) and not is_needed(after(kitchen, [:start(1, :a)]), :player)
}

test "nor for a steak that's booked, whether it needs a heat or a turn" {
  (order, pause) = each((Order { ..medium, wish: :seared }, 1), (medium, 6))
  kitchen = after(kitchen_with([order, medium]), [:start(0, :b), :wait(99), :wait(pause)])
  expect not is_needed(kitchen, :player, [0]) and is_needed(kitchen, :player, [1])
}

test "following the cues, at either end of each window, earns the full tip" {
  order = Order { grade: each(Grade.all), due: 100, tip: 10 }
  patch = each(Patch.all)
  some(Cue { advice: :turn, window: turn }) =
    cue(order, lying(patch), 0) else panic("a fresh steak has to be turned")
  turned_at = each(turn.from, turn.to)
  steak = Steak {}.cooked(patch.heat, turned_at).turned()
  some(Cue { advice: :rest, window: rest }) =
    cue(order, lying(patch, steak), turned_at) else panic("one turn is enough")
  expect order.earnings(steak.cooked(patch.heat, each(rest.from, rest.to) - turned_at)) == 10
}

// Any order, and its steak after a few spells on any patches. The order is due in under 50 seconds.
fn part_cooked(edit rng: random.Rng) -> (Order, Grilling, Int) {
  var steak = Steak {}, now = 0
  for _ in 0..rng.below(4) {
    seconds = rng.below(14)
    steak = steak.cooked(Heat.all[rng.below(3)], seconds)
    if rng.below(2) == 0 { steak = steak.turned() }
    now += seconds
  }

  wishes: List<Wish?> = [none, :seared, :smoked]
  grade = Grade.all[rng.below(5)]
  order = Order { grade, wish: wishes[rng.below(3)], due: now + rng.below(50), tip: 16 }
  (order, lying(Patch.all[rng.below(5)], steak), now)
}

// Whether any time to turn and to rest would earn the full tip on this patch.
fn could_be_perfect(order: Order, on: Grilling, now: Int) -> Bool {
  heat = on.patch.heat
  for rest_at in now..=order.due {
    steak = on.steak.cooked(heat, rest_at - now)
    if order.earnings(steak) == order.tip { return true }
    if order.miss(steak) != 0 { continue }
    for turn_at in now..=rest_at - 2 {
      turned = on.steak.cooked(heat, turn_at - now).turned().cooked(heat, rest_at - turn_at)
      if order.earnings(turned) == order.tip { return true }
    }
  }

  false
}

// Whether the cues lead to the full tip, whichever second of each window the cook picks.
fn cues_pay_in_full(order: Order, on: Grilling, now: Int, may_turn: Bool = true) -> Bool {
  heat = on.patch.heat
  Cue { advice, window } = cue(order, on, now) else return false
  match advice {
    :rest => for at in window.from..=window.to {
      if order.earnings(on.steak.cooked(heat, at - now)) != order.tip { return false }
    }
    :turn if may_turn => for at in window.from..=window.to {
      steak = on.steak.cooked(heat, at - now).turned().cooked(heat, 2)
      if not cues_pay_in_full(order, Grilling { ..on, steak }, at + 2, false) { return false }
    }
    else => return false
  }

  true
}

test "the cues earn the full tip whenever a steak could earn it where it lies" (seed: Int) {
  var rng = random.new(seed)
  for _ in 0..50 {
    (order, on, now) = part_cooked(edit rng)
    expect cues_pay_in_full(order, on, now) == could_be_perfect(order, on, now)
  }
}

test "a steak needs the heat of its wish first, and then any that would get it done in time" {
  needed = [
    (medium, 0),
    (medium, 30),
    (medium, 40),
    (medium, 50),
    (Order { ..medium, wish: :seared }, 30),
    (Order { ..medium, wish: :smoked }, 30),
  ].map(((order, now)) => Heat.all.filter(heat => needs_heat(order, lying(:d), now, heat)))
  expect needed == [[], [:hot, :warm], [:hot], [], [:hot], []]
}

// The most that the steak could earn of a $16 tip, if it were even, by coming off this heat after
// `least` to `most` seconds.
fn best_tip(order: Order, steak: Steak, heat: Heat, least: Int, most: Int) -> Int {
  var best = -5
  for seconds in least..=most {
    served = steak.cooked(heat, seconds)
    tip = Order { ..order, tip: 16 }.earnings(served)
    best = max(best, if tip > 0 and not served.is_even() { 2 * tip } else { tip })
  }

  best
}

// The same for a steak that's left for `delay` seconds, and then stays or moves to a free patch.
fn best_tip_after(kitchen: Kitchen, id: OrderId, on: Grilling, delay: Size) -> Int {
  order = kitchen.orders[id]
  steak = on.steak.cooked(on.patch.heat, delay)
  left = order.due - kitchen.now() - delay
  var best = best_tip(order, steak, on.patch.heat, 0, left)
  for patch in Patch.all {
    if kitchen.is_free(patch) {
      best = max(best, best_tip(order, steak, patch.heat, 3, left))
    }
  }

  best
}

test "a cook who isn't called can wait a second, and no steak of theirs is worth less" (seed: Int) {
  var kitchen = Kitchen.new(deal(seed)), rng = random.new(seed)
  while not kitchen.is_over() {
    for cook in Cook.all {
      if is_needed(kitchen, cook) { continue }
      for id in order_ids {
        on = kitchen.steak_of(cook, id) else continue
        expect best_tip_after(kitchen, id, on, 1) >= best_tip_after(kitchen, id, on, 0)
      }
    }

    // They mostly wait, so that each has few steaks and those run short of time.
    kitchen.act(if rng.below(8) == 0 { meddle(kitchen, edit rng) } else { :wait(1) })
  }
}

// The same for a steak that moves to this heat at once, and may move once more.
fn best_tip_by_way_of(order: Order, steak: Steak, heat: Heat, left: Int) -> Int {
  var best = best_tip(order, steak, heat, 3, left)
  for stay in 3..=left {
    for next in Heat.all {
      best = max(best, best_tip(order, steak.cooked(heat, stay), next, 3, left - stay))
    }
  }

  best
}

test "a steak needs a heat only if it gains by it, and always if that would make it perfect" (
  seed: Int,
) {
  var rng = random.new(seed)
  for _ in 0..50 {
    (order, on, now) = part_cooked(edit rng)
    left = order.due - now
    staying = best_tip(order, on.steak, on.patch.heat, 0, left)
    for heat in Heat.all {
      if needs_heat(order, on, now, heat) {
        expect best_tip_by_way_of(order, on.steak, heat, left) > staying
      } else {
        expect staying == 16 or best_tip(order, on.steak, heat, 3, left) < 16
      }
    }
  }
}

test "a cook depends on a patch only when no other of its heat is free" {
  kitchen = after(kitchen_with([Order { ..medium, wish: :smoked }, medium]), [:start(0, :b)])
  expect not Patch.all.any(patch => depends_on(kitchen, :player, patch))

  crowded = after(kitchen, [:start(1, :d)])
  expect Patch.all.filter(patch => depends_on(crowded, :player, patch)) == [:e]
  expect not Patch.all.any(patch => depends_on(crowded, :computer, patch))
}
