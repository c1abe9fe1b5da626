import random
import ./fixtures { after, kitchen_with, loses_by_waiting, meddle, medium }
import ./kitchen { Action }
import ./orders { Order, deal }

test "a steak's last chances are just the seconds after which it could earn less" (seed: Int) {
  var rng = random.new(seed), patches = copy Patch.all[..]
  rng.shuffle(edit patches)
  order = Order { ..deal(seed)[0], due: 27 + rng.below(60) }
  rivals = Order { ..medium, due: 20 + rng.below(80) }
  opening: List<Action> = [:start(0, patches[0]), :start(1, patches[1]), :wait(1), :wait(999)]
  var kitchen = after(kitchen_with([order, rivals]), opening)
  while kitchen.steak_of(:player, 0) is some(on) {
    expect is_last_chance(kitchen, 0, on) == loses_by_waiting(kitchen, 0)
    kitchen.act(if rng.below(30) == 0 { meddle(kitchen, edit rng) } else { :wait(1) })
  }
}
