// What a schedule means, for the claims to use. None of this is built into the program.
import ./grill { Patch, Steak }
import ./kitchen { Action, Cook, Kitchen, Status, is_next, seconds_for }
import ./orders { Order, OrderId, order_count }
import ./schedule { Step }

part proofs/outlook

// All that a diner judges: the doneness of each side, and the seconds on hot and on cool.
pub spec data Meat { down: Int, up: Int, hot: Int, cool: Int }

// An order, as one cook sees it. The last three are final.
pub spec type Slot =
  | open
  | own(Patch, Meat)
  | rivals(Patch)
  | perfect  // The cook earned its full tip.
  | spoiled  // The cook earned less, or was fined.
  | gone     // It left unclaimed, or the rival is done with it.

// The kitchen as a cook will find it when they're next free, if the rival only waits.
pub spec data Outlook { orders: [Order; order_count], slots: List<Slot>, now: Int }

pub spec fn outlook_of(kitchen: Kitchen, cook: Cook) -> Outlook {
  slots = range_list(0, order_count).map(id => {
    slot = slot_of(kitchen.orders[id], kitchen.statuses[id], cook)
    slot.later(kitchen.orders[id], kitchen.now(), kitchen.clock(cook))
  })

  Outlook { orders: kitchen.orders, slots, now: kitchen.clock(cook) }
}

spec fn slot_of(order: Order, status: Status, cook: Cook) -> Slot {
  match status {
    :open => :open
    :grilling(on) => if on.cook == cook {
      :own(on.patch, meat_of(on.steak))
    } else {
      :rivals(on.patch)
    }
    :served(by, steak) if by == cook => verdict(order, meat_of(steak))
    :late(by) if by == cook => :spoiled
    else => :gone
  }
}

spec fn meat_of(steak: Steak) -> Meat {
  Meat {
    down: 3 * steak.down.hot + 2 * steak.down.warm + steak.down.cool,
    up: 3 * steak.up.hot + 2 * steak.up.warm + steak.up.cool,
    hot: steak.down.hot + steak.up.hot,
    cool: steak.down.cool + steak.up.cool,
  }
}

pub spec fn verdict(order: Order, meat: Meat) -> Slot {
  is_as_ordered = order.grade.low <= meat.down + meat.up < order.grade.low + 10
    and -10 <= meat.down - meat.up <= 10
    and (order.wish != :seared or meat.hot >= 6)
    and (order.wish != :smoked or meat.cool >= 15)
  if is_as_ordered { :perfect } else { :spoiled }
}

pub spec fn Slot.is_final(self) -> Bool { self is :perfect | :spoiled | :gone }

pub spec fn Slot.is_on(self, patch: Patch) -> Bool {
  self is :own(on, _) | :rivals(on) and on == patch
}

spec fn Slot.later(self, order: Order, from: Int, to: Int) -> Slot {
  match self {
    :open if 3 * (order.due - to) < order.grade.low => :gone
    :rivals(_) if to > order.due => :gone
    :own(_, _) if to > order.due => :spoiled
    :own(patch, meat) => :own(patch, match patch.heat {
      :hot => Meat { ..meat, down: meat.down + 3 * (to - from), hot: meat.hot + to - from }
      :warm => Meat { ..meat, down: meat.down + 2 * (to - from) }
      :cool => Meat { ..meat, down: meat.down + to - from, cool: meat.cool + to - from }
    })
    else => self
  }
}

spec fn Slot.handled(self, order: Order, id: Int, action: Action) -> Slot {
  match (action, self) {
    (:start(of, patch), :open) if of == id => :own(patch, Meat { down: 0, up: 0, hot: 0, cool: 0 })
    (:turn(of), :own(patch, meat)) if of == id =>
      :own(patch, Meat { ..meat, down: meat.up, up: meat.down })
    (:move(of, patch), :own(_, meat)) if of == id => :own(patch, meat)
    (:rest(of), :own(_, meat)) if of == id => verdict(order, meat)
    else => self
  }
}

pub spec fn Outlook.slot(self, id: Int) -> Slot { @slots.get(id) else :gone }

// The outlook after the cook has stood idle until this second.
pub spec fn Outlook.until(self, second: Int) -> Outlook {
  slots = range_list(0, order_count).map(id => @slot(id).later(@orders[id], @now, second))
  Outlook { orders: @orders, slots, now: second }
}

// The outlook after the cook has done this at once.
pub spec fn Outlook.after(self, action: Action) -> Outlook {
  now = @now + seconds_for(action)
  slots = range_list(0, order_count)
    .map(id => @slot(id).handled(@orders[id], id, action).later(@orders[id], @now, now))
  Outlook { orders: @orders, slots, now }
}

pub spec fn Outlook.is_free(self, patch: Patch) -> Bool {
  every id in 0..order_count { not @slot(id).is_on(patch) }
}

pub spec fn Outlook.allows(self, action: Action) -> Bool {
  match action {
    :start(id, patch) => @slot(id) is :open and @is_free(patch)
    :move(id, patch) => @slot(id) is :own(_, _) and @is_free(patch)
    :turn(id) | :rest(id) => @slot(id) is :own(_, _)
    :wait(_) => any id in 0..order_count { not @slot(id).is_final() }
  }
}

// The outlook after all the steps, or none if one of them isn't allowed or comes too soon.
pub spec fn Outlook.following(self, steps: [Step]) -> Outlook? {
  step = steps.first() else return self
  if step.at < @now or not @until(step.at).allows(step.action) { return none }
  @until(step.at).after(step.action).following(steps[1..])
}

pub spec fn can_follow(kitchen: Kitchen, cook: Cook, steps: [Step]) -> Bool {
  outlook_of(kitchen, cook).following(steps) is not none
}

// Whether the steps can be followed, and leave the cook no steak on the grill and none spoiled, of
// all the orders that are still to be settled.
pub spec fn would_finish(kitchen: Kitchen, cook: Cook, steps: [Step]) -> Bool {
  outlook_of(kitchen, cook).following(steps) is some(end) and every id in 0..order_count {
    kitchen.statuses[id].is_final() or end.slot(id) is not :own(_, _) | :spoiled
  }
}

// Whether the cook has earned the order's full tip, or will by following these steps.
pub spec fn is_assured(kitchen: Kitchen, cook: Cook, steps: [Step], id: OrderId) -> Bool {
  kitchen.earned(cook, id) == kitchen.orders[id].tip
    or (kitchen.steak_of(cook, id) is not none and would_finish(kitchen, cook, steps))
}
