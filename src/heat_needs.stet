// Which heat a steak needs to move to, and so which patches its cook depends on.
import ./grill { Heat, Patch, Steak }
import ./kitchen { Cook, Grilling, Kitchen, move_seconds, order_ids }
import ./orders { Order, OrderId, Wish }

// Whether the steak should move to this heat: for its diner's wish, or once that's met or out of
// reach, to get to its grade in time.
pub fn needs_heat(order: Order, on: Grilling, now: Int, heat: Heat) -> Bool {
  require now <= order.due
  proved require on.steak.age() <= now

  from = on.patch.heat
  if heat == from { return false }
  left = order.due - now
  if order.unmet_wish(on.steak) is some(wish) and is_in_reach(order, on, wish, left) {
    return heat == wish.heat
  }

  staying = fewest_flaws(order, on.steak, from, from, left)
  order.miss(on.steak.cooked(heat, left)) >= 0
    and fewest_flaws(order, on.steak, from, heat, left) < staying
}

// Whether the steak could get the rest of its wish now, and still be served in its grade.
fn is_in_reach(order: Order, on: Grilling, wish: Wish, left: Int) -> Bool {
  stay = max(wish.seconds - on.steak.seconds_at(wish.heat), least_stay(on.patch.heat, wish.heat))
  wished = on.steak.cooked(wish.heat, stay)
  Heat.all.any(next => fewest_flaws(order, wished, wish.heat, next, left - stay) == 0)
}

// A fine is worse than any number of flaws.
const fined = 3

// The fewest flaws that a steak can be served with in the seconds that are `left`, if it's turned
// well. It lies at the heat `from`, and either stays or moves at once, to finish at the heat `to`.
fn fewest_flaws(order: Order, steak: Steak, from: Heat, to: Heat, left: Int) -> Int {
  var fewest = fined
  for seconds in least_stay(from, to)..=left {
    served = steak.cooked(to, seconds)
    if not order.sends_back(served) { fewest = min(fewest, order.heat_flaws(served)) }
  }

  fewest
}

// A steak can't come off while its cook is still busy moving it.
fn least_stay(from: Heat, to: Heat) -> Size {
  if from == to { 0 } else { move_seconds }
}

// The cook's steaks that need this patch's heat.
pub fn steaks_needing(kitchen: Kitchen, cook: Cook, patch: Patch) -> List<OrderId> {
  order_ids.filter(id => {
    kitchen.steak_of(cook, id) is some(on)
      and needs_heat(kitchen.orders[id], on, kitchen.now(), patch.heat)
  })
}

// Whether one of the cook's steaks needs this patch, and no other free patch has the same heat.
pub fn depends_on(kitchen: Kitchen, cook: Cook, patch: Patch) -> Bool {
  claim if result {
    (any id: OrderId {
      kitchen.steak_of(cook, id) is some(on) and on.patch.heat != patch.heat
    })
      and every other: Patch {
        other == patch or other.heat != patch.heat or not kitchen.is_free(other)
      }
  }

  has_spare =
    Patch.all.any(other => other != patch and other.heat == patch.heat and kitchen.is_free(other))
  not has_spare and not steaks_needing(kitchen, cook, patch).is_empty()
}
