// Whether a cook's steaks call for them, so that they mustn't go on waiting.
import ./chances { is_last_chance }
import ./cues { cue }
import ./grill { Patch }
import ./heat_needs { steaks_needing }
import ./kitchen { Cook, Grilling, Kitchen, Pause, order_ids }
import ./orders { Order, OrderId, last_second }

// Whether the cook should be turning, moving or resting one of their steaks in this second, or
// one would be due or say NOW in the `seconds` from now on. Those that are booked go by their
// timings, and not by cues.
pub fn is_called(
  kitchen: Kitchen,
  cook: Cook,
  booked_ids: [OrderId] = [],
  seconds: Pause = 1,
) -> Bool {
  claim every id: OrderId {
    if not booked_ids.has(id) and kitchen.steak_of(cook, id) is some(on) {
      result
        or not (is_last_chance(kitchen, id, on)
          or calls_within(kitchen.orders[id], on, kitchen.now(), seconds))
    }
  }

  Patch.all.any(patch => {
    kitchen.is_free(patch)
      and steaks_needing(kitchen, cook, patch).any(id => not booked_ids.has(id))
  })
    or order_ids.any(id => {
      not booked_ids.has(id)
        and kitchen.steak_of(cook, id) is some(on)
        and (calls_within(kitchen.orders[id], on, kitchen.now(), seconds)
          or is_last_chance(kitchen, id, on))
    })
}

// Whether the steak, left alone, is due or says NOW in any of the `seconds` from `now` on.
pub fn calls_within(order: Order, on: Grilling, now: Int, seconds: Pause) -> Bool {
  proved require on.steak.age() <= now <= order.due

  claim result
    or (now + seconds <= order.due
      and every delay in 0..seconds { not says_now(order, left_alone(on, delay), now + delay) })

  if order.due < now + seconds { return true }
  for delay in 0..seconds {
    if says_now(order, left_alone(on, delay), now + delay) { return true }
  }

  false
}

fn left_alone(on: Grilling, seconds: Size) -> Grilling {
  proved require on.steak.age() + seconds <= last_second

  Grilling { ..on, steak: on.steak.cooked(on.patch.heat, seconds) }
}

fn says_now(order: Order, on: Grilling, now: Int) -> Bool {
  proved require 0 <= now <= order.due

  cue(order, on, now) is some(next) and next.window.is_now(now)
}
