// What a schedule means, for the claims to use. None of this is built into the program.
import ./grill { Patch, Steak }
import ./kitchen { Action, Cook, Kitchen, Status, is_next, seconds_for }
import ./orders { Order, OrderId, order_count }
import ./schedule { Step }

// All that a diner judges: the doneness of each side, and the seconds on hot and on cool.
pub spec data Meat { down: Int, up: Int, hot: Int, cool: Int }

// An order, as one cook sees it. The last three are final.
pub spec type Slot =
  | open
  | own(Patch, Meat)
  | rivals(Patch)
  | perfect  // The cook earned its full tip.
  | spoiled  // The cook earned less, or was fined.
  | gone     // It left unclaimed, or the rival is done with it.

// The kitchen as a cook will find it when they're next free, if the rival only waits.
pub spec data Outlook { orders: [Order; order_count], slots: List<Slot>, now: Int }

pub spec fn outlook_of(kitchen: Kitchen, cook: Cook) -> Outlook {
  slots = range_list(0, order_count).map(id => {
    slot = slot_of(kitchen.orders[id], kitchen.statuses[id], cook)
    slot.later(kitchen.orders[id], kitchen.now(), kitchen.clock(cook))
  })

  Outlook { orders: kitchen.orders, slots, now: kitchen.clock(cook) }
}

spec fn slot_of(order: Order, status: Status, cook: Cook) -> Slot {
  match status {
    :open => :open
    :grilling(on) => if on.cook == cook {
      :own(on.patch, meat_of(on.steak))
    } else {
      :rivals(on.patch)
    }
    :served(by, steak) if by == cook => verdict(order, meat_of(steak))
    :late(by) if by == cook => :spoiled
    else => :gone
  }
}

spec fn meat_of(steak: Steak) -> Meat {
  Meat {
    down: 3 * steak.down.hot + 2 * steak.down.warm + steak.down.cool,
    up: 3 * steak.up.hot + 2 * steak.up.warm + steak.up.cool,
    hot: steak.down.hot + steak.up.hot,
    cool: steak.down.cool + steak.up.cool,
  }
}

spec fn verdict(order: Order, meat: Meat) -> Slot {
  is_as_ordered = order.grade.low <= meat.down + meat.up < order.grade.low + 10
    and -10 <= meat.down - meat.up <= 10
    and (order.wish != :seared or meat.hot >= 6)
    and (order.wish != :smoked or meat.cool >= 15)
  if is_as_ordered { :perfect } else { :spoiled }
}

pub spec fn Slot.is_final(self) -> Bool { self is :perfect | :spoiled | :gone }

pub spec fn Slot.is_on(self, patch: Patch) -> Bool {
  self is :own(on, _) | :rivals(on) and on == patch
}

spec fn Slot.later(self, order: Order, from: Int, to: Int) -> Slot {
  match self {
    :open if 3 * (order.due - to) < order.grade.low => :gone
    :rivals(_) if to > order.due => :gone
    :own(_, _) if to > order.due => :spoiled
    :own(patch, meat) => :own(patch, match patch.heat {
      :hot => Meat { ..meat, down: meat.down + 3 * (to - from), hot: meat.hot + to - from }
      :warm => Meat { ..meat, down: meat.down + 2 * (to - from) }
      :cool => Meat { ..meat, down: meat.down + to - from, cool: meat.cool + to - from }
    })
    else => self
  }
}

spec fn Slot.handled(self, order: Order, id: Int, action: Action) -> Slot {
  match (action, self) {
    (:start(of, patch), :open) if of == id => :own(patch, Meat { down: 0, up: 0, hot: 0, cool: 0 })
    (:turn(of), :own(patch, meat)) if of == id =>
      :own(patch, Meat { ..meat, down: meat.up, up: meat.down })
    (:move(of, patch), :own(_, meat)) if of == id => :own(patch, meat)
    (:rest(of), :own(_, meat)) if of == id => verdict(order, meat)
    else => self
  }
}

pub spec fn Outlook.slot(self, id: Int) -> Slot { @slots.get(id) else :gone }

// The outlook after the cook has stood idle until this second.
pub spec fn Outlook.until(self, second: Int) -> Outlook {
  slots = range_list(0, order_count).map(id => @slot(id).later(@orders[id], @now, second))
  Outlook { orders: @orders, slots, now: second }
}

// The outlook after the cook has done this at once.
pub spec fn Outlook.after(self, action: Action) -> Outlook {
  now = @now + seconds_for(action)
  slots = range_list(0, order_count)
    .map(id => @slot(id).handled(@orders[id], id, action).later(@orders[id], @now, now))
  Outlook { orders: @orders, slots, now }
}

pub spec fn Outlook.is_free(self, patch: Patch) -> Bool {
  every id in 0..order_count { not @slot(id).is_on(patch) }
}

pub spec fn Outlook.allows(self, action: Action) -> Bool {
  match action {
    :start(id, patch) => @slot(id) is :open and @is_free(patch)
    :move(id, patch) => @slot(id) is :own(_, _) and @is_free(patch)
    :turn(id) | :rest(id) => @slot(id) is :own(_, _)
    :wait(_) => any id in 0..order_count { not @slot(id).is_final() }
  }
}

// The outlook after all the steps, or none if one of them isn't allowed or comes too soon.
pub spec fn Outlook.following(self, steps: [Step]) -> Outlook? {
  step = steps.first() else return self
  if step.at < @now or not @until(step.at).allows(step.action) { return none }
  @until(step.at).after(step.action).following(steps[1..])
}

pub spec fn can_follow(kitchen: Kitchen, cook: Cook, steps: [Step]) -> Bool {
  outlook_of(kitchen, cook).following(steps) is not none
}

// Whether the steps can be followed, and leave the cook no steak on the grill and none spoiled, of
// all the orders that are still to be settled.
pub spec fn would_finish(kitchen: Kitchen, cook: Cook, steps: [Step]) -> Bool {
  outlook_of(kitchen, cook).following(steps) is some(end) and every id in 0..order_count {
    kitchen.statuses[id].is_final() or end.slot(id) is not :own(_, _) | :spoiled
  }
}

// Whether the cook has earned the order's full tip, or will by following these steps.
pub spec fn is_assured(kitchen: Kitchen, cook: Cook, steps: [Step], id: OrderId) -> Bool {
  kitchen.earned(cook, id) == kitchen.orders[id].tip
    or (kitchen.steak_of(cook, id) is not none and would_finish(kitchen, cook, steps))
}

// The outlook allows what the kitchen does.
pub proof fn allows_the_same(kitchen: Kitchen, action: Action) {
  claim outlook_of(kitchen, kitchen.next_cook()).allows(action) == (kitchen.refusal(action) is none)
}

// An action changes its cook's outlook just as `after` says.
pub proof fn own_action(before: Kitchen, action: Action, after: Kitchen) {
  require is_next(before, action, after)

  claim outlook_of(after, before.next_cook())
    == outlook_of(before, before.next_cook()).after(action)
}

// The rival's wait doesn't change it at all, however long it is.
pub proof fn rivals_wait(before: Kitchen, action: Action, after: Kitchen, cook: Cook) {
  require is_next(before, action, after), action is :wait(_), cook != before.next_cook()

  claim outlook_of(after, cook) == outlook_of(before, cook)
}

proof fn idling_adds_up(outlook: Outlook, first: Int, second: Int) {
  require outlook.now <= first <= second

  claim outlook.until(first).until(second) == outlook.until(second)
}

pub proof fn no_idling(kitchen: Kitchen, cook: Cook) {
  claim outlook_of(kitchen, cook).until(kitchen.clock(cook)) == outlook_of(kitchen, cook)
}

// Whoever waits, the kitchen will be the same at a later second.
pub proof fn either_waits(
  before: Kitchen,
  action: Action,
  after: Kitchen,
  cook: Cook,
  second: Int,
) {
  require is_next(before, action, after), action is :wait(_), after.clock(cook) <= second

  claim outlook_of(after, cook).until(second) == outlook_of(before, cook).until(second)

  if cook == before.next_cook() {
    own_action(before, action, after)
  } else {
    rivals_wait(before, action, after, cook)
  }
}

pub proof fn nothing_once_over(kitchen: Kitchen, cook: Cook, second: Int, action: Action) {
  claim if kitchen.is_over() { not outlook_of(kitchen, cook).until(second).allows(action) }
}

// The outlook's verdicts are those of the diners.
pub proof fn perfect_is_the_full_tip(kitchen: Kitchen, cook: Cook) {
  claim every id in 0..order_count {
    slot = outlook_of(kitchen, cook).slot(id)
    (slot is :perfect) == (kitchen.earned(cook, id) == kitchen.orders[id].tip)
      and (slot is :own(_, _) | :perfect | :spoiled) == (kitchen.statuses[id].cook() == cook)
  }
}

// Waiting a second is no change to a schedule whose first step isn't due yet.
pub proof fn a_spare_second(kitchen: Kitchen, steps: [Step]) {
  require not kitchen.is_over(), steps.size == 0 or steps[0].at != kitchen.now()

  claim if would_finish(kitchen, kitchen.next_cook(), steps) {
    would_finish(
      kitchen,
      kitchen.next_cook(),
      [Step { at: kitchen.now(), action: :wait(1) }] + steps,
    )
  }

  outlook = outlook_of(kitchen, kitchen.next_cook())
  no_idling(kitchen, kitchen.next_cook())
  allows_the_same(kitchen, :wait(1))
  prove outlook.after(:wait(1)) == outlook.until(outlook.now + 1)
  if steps.size > 0 and steps[0].at > outlook.now {
    idling_adds_up(outlook, outlook.now + 1, steps[0].at)
  }
}

proof fn final_slots_stay(outlook: Outlook, steps: [Step], id: OrderId) {
  require outlook.slot(id).is_final()
  decreases steps.size

  claim if outlook.following(steps) is some(end) { end.slot(id) == outlook.slot(id) }

  if steps.first() is some(step) {
    final_slots_stay(outlook.until(step.at).after(step.action), steps[1..], id)
  }
}

// A schedule that would finish still would after its first step, or after the rival has waited.
// Every order that the cook held or claimed is then assured.
pub proof fn stays_on_course(
  before: Kitchen,
  action: Action,
  after: Kitchen,
  cook: Cook,
  steps: [Step],
) {
  spec is_on_course = if cook == before.next_cook() {
    would_finish(before, cook, [Step { at: before.now(), action }] + steps)
  } else {
    action is :wait(_) and would_finish(before, cook, steps)
  }

  require is_next(before, action, after)

  claim if is_on_course {
    every id: OrderId {
      if not before.statuses[id].is_final() and after.statuses[id].cook() == cook {
        is_assured(after, cook, steps, id)
      }
    }
  }

  if is_on_course {
    if cook == before.next_cook() {
      own_action(before, action, after)
      no_idling(before, cook)
    } else {
      rivals_wait(before, action, after, cook)
    }

    prove would_finish(after, cook, steps)
    perfect_is_the_full_tip(after, cook)
    prove every id: OrderId {
      if not before.statuses[id].is_final()
          and after.statuses[id].cook() == cook
          and after.statuses[id].is_final() {
        outlook_of(after, cook).slot(id) is :perfect
      }
    } by {
      final_slots_stay(outlook_of(after, cook), steps, id)
    }
  }
}

proof fn only_a_rest_earns(outlook: Outlook, steps: [Step], id: OrderId) {
  require outlook.slot(id) is :own(_, _) | :spoiled
  require every step in steps { step.action != :rest(id) }
  decreases steps.size

  claim if outlook.following(steps) is some(end) { end.slot(id) is :own(_, _) | :spoiled }

  if steps.first() is some(step) {
    only_a_rest_earns(outlook.until(step.at).after(step.action), steps[1..], id)
  }
}

// A schedule that claims an order and would finish has a step that rests it.
pub proof fn a_claim_is_rested(kitchen: Kitchen, steps: [Step], id: OrderId) {
  require would_finish(kitchen, :computer, steps)
  require steps.size > 0 and steps[0].action is :start(of, _) and of == id

  claim any step in steps { step.action == :rest(id) }

  outlook = outlook_of(kitchen, :computer)
  if every step in steps { step.action != :rest(id) } {
    only_a_rest_earns(outlook.until(steps[0].at).after(steps[0].action), steps[1..], id)
  }
}
