import random
import ./calls { calls_within }
import ./fixtures { after, best_by_hand, kitchen_with, medium, part_cooked }
import ./grill { Side }
import ./orders { Grade, deal }

test "the board shows both cooks' steaks, the computer's plans and the open orders" {
  orders = [
    Order { ..medium, wish: :seared },
    Order { grade: :medium_well, wish: :smoked, due: 104, tip: 20 },
    Order { ..medium, due: 40 },
  ]
  kitchen = after(kitchen_with(orders), [:start(0, :a), :start(1, :d), :turn(0), :wait(5)])
  steps = [Step { at: 15, action: :move(1, :b) }, Step { at: 40, action: :rest(1) }]
  expect draw(kitchen, steps).join("\n") == """

    == Second 8 == You $0, Remy $0 == Remy acts next at 11 ==
    GRILL                                               DUE  TIP  DOWN + UP
    A hot  +3  You   #1 medium 50-59, seared 6/6         60  $16  6 + 18 = 24
                        > turn at 14-15
    B warm +2  free
    C warm +2  free
    D cool +1  Remy  #2 medium-well 60-69, smoked 8/15  104  $20  8 + 0 = 8
                        Remy will move to B at 15, rest at 40
    E cool +1  free
    OPEN ORDERS                                         DUE  TIP  HOT WARM COOL
                     #3 medium 50-59                     40  $16  17s  25s    -
    """
}

test "a steak blocks Remy's move up to its due second, and only that steak's line says so" {
  (due, line) = each(
    (29, "Remy will turn at 20, move to A at 30, rest at 40"),
    (30, "You're blocking Remy's move to A at 30"),
    (31, "You're blocking Remy's move to A at 30"),
  )
  orders = [Order { ..medium, due }, medium, medium]
  kitchen = after(kitchen_with(orders), [:start(0, :a), :start(1, :b), :wait(6), :start(2, :d)])
  steps = [
    Step { at: 20, action: :turn(1) },
    Step { at: 30, action: :move(1, :a) },
    Step { at: 33, action: :move(2, :b) },
    Step { at: 40, action: :rest(1) },
  ]
  expect draw(kitchen, steps).filter(shown => shown.starts_with(note("")))[1..]
    == [note(line), note("Remy will move to B at 33")]
}

test "the > line names each thing that a steak can need" {
  half = Steak {}.cooked(:warm, 13).turned()
  (steak, now, text) = each(
    (half, 13, "> rest at 25-29"),
    (half.cooked(:warm, 15), 28, "> rest NOW, or by 29"),
    (half.cooked(:warm, 16), 29, "> rest NOW"),
    (half.cooked(:warm, 17), 30, "> overdone: rest NOW"),
    (Steak {}.cooked(:warm, 20), 20, "> lopsided: rest at 25-29"),
  )
  expect cue_line(medium, Grilling { cook: :player, patch: :b, steak }, now) == text
}

test "the heading gives each cook their own tips" {
  actions = [Action.start(0, :a), :start(1, :b), :wait(99), :wait(19), :rest(1), :wait(99)]
  expect heading(after(kitchen_with([medium, medium]), actions))
    == "== Second 105 == You -$5, Remy $8 == Remy acts next at 128 =="
}

test "an open order shows a time for as long as it could be done by its due second" {
  (now, times) = each((35, "17s  25s    -"), (36, "17s    -    -"), (43, "17s    -    -"))
  expect open_row(0, medium, now).ends_with(times)
}

expect plans_for(0, [Step { at: 9, action: :rest(1) }]) == "Remy has given up on it"

expect prompt == "Your move: claim N PATCH 6s, turn N 2s, move N PATCH 3s, rest N 4s, wait, help"

expect (dollars(-5), dollars(0), dollars(12)) == ("-$5", "$0", "$12")

test "the > line says when to act, and what's left of the wish" {
  on = Grilling { cook: :player, patch: :b, steak: Steak {}.cooked(:hot, 2).cooked(:warm, 9) }
  expect cue_line(Order { ..medium, wish: :seared }, on, 11)
    == "> turn NOW, or by 14; needs 4s more on hot"
  expect cue_line(medium, on, 55) == "> too slow here: turn NOW"
  expect cue_line(medium, on, 59) == "> too slow on this patch"
}

test "a steak calls for its cook just when it's due or its line says NOW" (seed: Int) {
  var rng = random.new(seed)
  for _ in 0..200 {
    (order, on, now) = part_cooked(edit rng)
    expect calls_within(order, on, now, 1)
      == (now == order.due or cue_line(order, on, now).contains("NOW"))
  }
}

// A plain model of the line for a slow steak, in second 100 and with `left` seconds to go.
fn slow_line(low: Int, rate: Int, down: Int, up: Int, left: Int) -> Text {
  half = low / 2
  var seconds = List<Int>()
  for wait in 0..=left - 2 {
    side = down + rate * wait
    is_time = half - 4 <= side <= half or (wait == 0 and half < side <= half + 9)
    if is_time and up < half - 4 { seconds.push(100 + wait) }
  }

  match seconds {
    [] if left == 0 and down + up >= low - 10 => "> underdone: rest NOW"
    [] => "> too slow on this patch"
    [100] => "> too slow here: turn NOW"
    [100, ..] => "> too slow here: turn NOW, or by {seconds[seconds.size - 1]}"
    [at] => "> too slow here: turn at {at}"
    [at, ..] => "> too slow here: turn at {at}-{seconds[seconds.size - 1]}"
  }
}

test "a slow steak's line is the model's, for any down side and any time left" {
  grade = each(Grade.all)
  patch = each(Patch.a, :b, :d)
  rate = patch.heat.rate
  for up in [0, grade.low / 2 - 5, grade.low / 2 - 4] {
    for down in 0..grade.low - up {
      on = Grilling {
        cook: :player,
        patch,
        steak: Steak { down: Side { cool: down }, up: Side { cool: up } },
      }

      for left in 0..(grade.low - up - down).ceil_div(rate) {
        order = Order { grade, due: 100 + left, tip: 16 }
        expect cue_line(order, on, 100) == slow_line(grade.low, rate, down, up, left)
      }
    }
  }
}

// What an overdone steak earns if the player acts on each NOW, and otherwise waits.
fn earned_as_advised(order: Order, on: Grilling, now: Int) -> Int {
  if now > order.due { return -5 }
  line = cue_line(order, on, now)
  if line.contains("rest NOW") { return order.earnings(on.steak) }
  (steak, seconds) = if line.contains("turn NOW") { (on.steak.turned(), 2) } else { (on.steak, 1) }
  later = Grilling { ..on, steak: steak.cooked(on.patch.heat, seconds) }
  earned_as_advised(order, later, now + seconds)
}

// A plain model of the line for an overdone steak in second 100, without its wish.
fn overdone_line(order: Order, on: Grilling, best: Int) -> Text {
  for at in 100..=order.due {
    if order.earnings(on.steak.cooked(on.patch.heat, at - 100)) == best {
      return if at == 100 { "> overdone: rest NOW" } else { "> overdone: rest at {at}" }
    }
  }

  "> overdone: turn NOW"
}

test "an overdone steak's line earns all that any number of turns could where it lies" (seed: Int) {
  var rng = random.new(seed)
  for dealt in deal(seed) {
    for _ in 0..200 {
      // It's often a few seconds from being even, having its wish, being sent back or being due.
      order = Order { ..dealt, due: 100 + rng.below(12) }
      down = Side { hot: rng.below(7), warm: rng.below(20) }
      up = Side { cool: rng.below(16), warm: rng.below(20) }
      on = Grilling { cook: :player, patch: Patch.all[rng.below(5)], steak: Steak { down, up } }
      if order.miss(on.steak) <= 0 { continue }

      best = best_by_hand(order, on.steak, on.patch.heat, order.due - 100, 5, [])
      expect earned_as_advised(order, on, 100) == best
      expect cue_line(order, on, 100).cut(';').0 == overdone_line(order, on, best)
    }
  }
}
