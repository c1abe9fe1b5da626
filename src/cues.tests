import ./fixtures { after, kitchen_with, medium }
import ./grill { Patch }
import ./orders { Grade }

fn lying(patch: Patch, steak: Steak = Steak {}) -> Grilling {
  Grilling { cook: :player, patch, steak }
}

test "the cues for a medium steak on a warm patch" {
  expect cue(medium, lying(:b), 0) == :turn(Window { from: 12, to: 15 })
  half = Steak {}.cooked(:warm, 13).turned()
  expect cue(medium, lying(:b, half), 13) == :rest(Window { from: 25, to: 29 })
  forgotten = Steak {}.cooked(:warm, 20)
  expect cue(medium, lying(:b, forgotten), 20) == :rest_lopsided(Window { from: 25, to: 29 })
  expect cue(medium, lying(:b, Steak {}.cooked(:warm, 30)), 30) == :overdone
  expect cue(medium, lying(:b), 36) == :too_slow
}

test "a cue counts the second that the order is due, and none after it" {
  half = lying(:b, Steak {}.cooked(:warm, 13).turned())
  expect cue(Order { ..medium, due: 27 }, half, 13) == :rest(Window { from: 25, to: 27 })
  expect cue(Order { ..medium, due: 25 }, half, 13) == :rest(Window { from: 25, to: 25 })
  expect cue(Order { ..medium, due: 24 }, half, 13) == :too_slow
  expect not needs_heat(medium, lying(:b), 35, :hot) and needs_heat(medium, lying(:b), 36, :hot)
}

test "a cook isn't called for a patch that's taken" {
  kitchen = after(kitchen_with([Order { ..medium, wish: :seared }, medium]), [:start(0, :b)])
  expect is_needed(kitchen, :player) and not is_needed(after(kitchen, [:start(1, :a)]), :player)
}

test "following the cues, at either end of each window, earns the full tip" {
  order = Order { grade: each(Grade.all), due: 100, tip: 10 }
  patch = each(Patch.all)
  :turn(turn) = cue(order, lying(patch), 0) else panic("a fresh steak has to be turned")
  turned_at = each(turn.from, turn.to)
  steak = Steak {}.cooked(patch.heat, turned_at).turned()
  :rest(rest) = cue(order, lying(patch, steak), turned_at) else panic("one turn is enough")
  expect order.earnings(steak.cooked(patch.heat, each(rest.from, rest.to) - turned_at)) == 10
}

test "a steak needs the heat of its wish first, and then any that would get it done in time" {
  needed = [
    (medium, 0),
    (medium, 30),
    (medium, 40),
    (medium, 50),
    (Order { ..medium, wish: :seared }, 30),
    (Order { ..medium, wish: :smoked }, 30),
  ].map(((order, now)) => Heat.all.filter(heat => needs_heat(order, lying(:d), now, heat)))
  expect needed == [[], [:hot, :warm], [:hot], [], [:hot], []]
}

test "a cook depends on a patch only when no other of its heat is free" {
  kitchen = after(kitchen_with([Order { ..medium, wish: :smoked }, medium]), [:start(0, :b)])
  expect not Patch.all.any(patch => depends_on(kitchen, :player, patch))

  crowded = after(kitchen, [:start(1, :d)])
  expect Patch.all.filter(patch => depends_on(crowded, :player, patch)) == [:e]
  expect not Patch.all.any(patch => depends_on(crowded, :computer, patch))
}
