// The rules of the duel. Both cooks change the kitchen through `act`, and in no other way.
import ./grill { Heat, Patch, Side, Steak }
import ./orders { Order, OrderId, fine, order_count }

pub type Cook = player | computer

pub fn Cook.rival(self) -> Cook {
  if self == :player { :computer } else { :player }
}

pub const longest_wait = 999

pub type Pause = Int where 1 <= it <= longest_wait

// An action takes effect in the second that it starts, and then keeps its cook busy.
pub type Action =
  | start(OrderId, Patch)  // Claims an order, and lays its steak on a patch.
  | turn(OrderId)
  | move(OrderId, Patch)
  | rest(OrderId)  // Takes the steak off the grill, and serves it.
  | wait(Pause)

pub const start_seconds = 6
pub const turn_seconds = 2
pub const move_seconds = 3
pub const rest_seconds = 4

pub table seconds_for(action: Action) -> Pause {
  :start(_, _)   => start_seconds
  :turn(_)       => turn_seconds
  :move(_, _)    => move_seconds
  :rest(_)       => rest_seconds
  :wait(seconds) => seconds
}

pub data Grilling { cook: Cook, patch: Patch, steak: Steak }

// What has become of an order. The last three are final.
pub type Status =
  | open
  | grilling(Grilling)
  | served(Cook, Steak)
  | late(Cook)  // It was still on the grill after it was due, and went in the bin.
  | unclaimed

pub fn Status.is_final(self) -> Bool { self is :served(_, _) | :late(_) | :unclaimed }

pub fn Status.patch(self) -> Patch? {
  if self is :grilling(on) { on.patch } else { none }
}

pub fn Status.cook(self) -> Cook? {
  match self {
    :grilling(on) => on.cook
    :served(cook, _) | :late(cook) => cook
    :open | :unclaimed => none
  }
}

// The status at `now`, given that it was this one `seconds` earlier and nobody has acted since.
fn Status.aged(self, order: Order, seconds: Size, now: Size) -> Status {
  proved require if self is :grilling(on) { on.steak.age() + seconds <= now } else { true }

  claim is_left_alone(order, self, result, now - seconds, now)

  match self {
    :open if now > order.last_call() => :unclaimed
    :grilling(on) if now > order.due => :late(on.cook)
    :grilling(on) => :grilling(Grilling { ..on, steak: on.steak.cooked(on.patch.heat, seconds) })
    else => self
  }
}

pub type Refusal = game_over | not_open(OrderId) | not_yours(OrderId) | patch_taken(Patch)

pub type Kitchen {
  pub readonly orders: [Order; order_count],
  pub readonly statuses: [Status; order_count],
  player_clock: Size = 0,
  computer_clock: Size = 0,
}
  // A patch holds one steak.
  claim every a in 0..order_count {
    every b in 0..order_count {
      if a != b and @statuses[a].patch() is not none {
        @statuses[a].patch() != @statuses[b].patch()
      }
    }
  }
  // No order outlasts its deadline.
  claim every id in 0..order_count {
    @statuses[id].is_final() or min(@player_clock, @computer_clock) <= @orders[id].due
  }
  // No steak has cooked for longer than the evening has lasted.
  claim every id in 0..order_count {
    if @statuses[id] is :grilling(on) { on.steak.age() <= min(@player_clock, @computer_clock) }
  }
  // An order is only open while the hot patch could still cook it in time.
  claim every id in 0..order_count {
    if @statuses[id] == :open {
      3 * (@orders[id].due - min(@player_clock, @computer_clock)) >= @orders[id].grade.low
    }
  }

pub fn Kitchen.new(orders: [Order; order_count]) -> Kitchen {
  var statuses = [Status.unclaimed; order_count]
  for id, order in orders {
    if order.last_call() >= 0 { statuses[id] = :open }
  }

  Kitchen { orders, statuses }
}

// The second at which the cook is next free.
pub fn Kitchen.clock(self, cook: Cook) -> Size {
  if cook == :player { @player_clock } else { @computer_clock }
}

// The second that the grill has reached, which is when the next action starts.
pub fn Kitchen.now(self) -> Size {
  claim result == @clock(@next_cook())

  min(@player_clock, @computer_clock)
}

pub fn Kitchen.next_cook(self) -> Cook {
  claim @clock(result) <= @clock(result.rival())
  claim if @clock(:player) == @clock(:computer) { result == :player }

  if @player_clock <= @computer_clock { :player } else { :computer }
}

pub fn Kitchen.is_over(self) -> Bool {
  claim result == every id in 0..order_count { @statuses[id] is not :open | :grilling(_) }

  @statuses.all(status => status.is_final())
}

pub fn Kitchen.is_free(self, patch: Patch) -> Bool {
  @statuses.all(status => status.patch() != patch)
}

// Returns the order's steak, if this cook has it on the grill.
pub fn Kitchen.steak_of(self, cook: Cook, id: OrderId) -> Grilling? {
  if @statuses[id] is :grilling(on) and on.cook == cook { on } else { none }
}

// Returns why the cook whose turn it is can't do this, or none if they can.
pub fn Kitchen.refusal(self, action: Action) -> Refusal? {
  // A cook may always wait, claim an open order for a free patch, and handle their own steaks.
  claim (result is none)
    == (not @is_over() and match action {
      :start(id, patch) => @statuses[id] == :open and @is_free(patch)
      :move(id, patch) => @steak_of(@next_cook(), id) is not none and @is_free(patch)
      :turn(id) | :rest(id) => @steak_of(@next_cook(), id) is not none
      :wait(_) => true
    })

  if @is_over() { return :game_over }
  match action {
    :start(id, _) if @statuses[id] != :open => :not_open(id)
    :turn(id) | :move(id, _) | :rest(id) if @steak_of(@next_cook(), id) is none => :not_yours(id)
    :start(_, patch) | :move(_, patch) if not @is_free(patch) => :patch_taken(patch)
    else => none
  }
}

// Has the cook whose turn it is do something, and runs the grill on to the next turn.
pub fn Kitchen.act(edit self, action: Action) {
  spec before = old self
  spec actor = before.next_cook()

  claim fails == (before.refusal(action) is not none)
  claim if fails { self == before }
  claim @orders == before.orders

  // An action costs its own cook the listed seconds, and the rival nothing.
  claim if succeeds { @clock(actor) == before.clock(actor) + seconds_for(action) }
  claim @clock(actor.rival()) == before.clock(actor.rival())

  // The action does just what it says to the order that it names, and then only time passes.
  claim if succeeds { is_next(before, action, self) }

  // No steak is binned while it could still be served, and nobody is handed an order unasked.
  claim every id in 0..order_count {
    (before.statuses[id].is_final() or @statuses[id] is not :late(_) or @now() > @orders[id].due)
      and (@statuses[id].cook() == before.statuses[id].cook()
        or (@statuses[id].cook() == actor and action is :start(of, _) and of == id))
  }

  // Each steak on the grill gains exactly the seconds that passed, at the heat of its patch.
  claim every id in 0..order_count {
    if @statuses[id] is :grilling(on) {
      every heat: Heat {
        on.steak.seconds_at(heat)
          == seconds_so_far(before.statuses[id], heat)
            + if heat == on.patch.heat { @now() - before.now() } else { 0 }
      }
    }
  }

  // An order never changes hands, and what's final stays as it is.
  claim every id in 0..order_count {
    was = before.statuses[id]
    (was.cook() is none or @statuses[id].cook() == was.cook())
      and (not was.is_final() or @statuses[id] == was)
  }

  // The rival's steaks stay where they are, and the same way up, unless they're overdue.
  claim every id in 0..order_count {
    if before.steak_of(actor.rival(), id) is some(was) {
      if @statuses[id] is :grilling(on) {
        on.patch == was.patch and on.steak.up == was.steak.up
      } else {
        @statuses[id] == :late(was.cook) and @now() > @orders[id].due
      }
    }
  }

  // A diner gets the very steak that was on the grill, from its own cook, and in time.
  claim every id in 0..order_count {
    if @statuses[id] is :served(by, steak) and not before.statuses[id].is_final() {
      action == :rest(id)
        and by == actor
        and before.steak_of(actor, id)?.steak == steak
        and before.now() <= @orders[id].due
    }
  }

  if @refusal(action) is some(reason) { fail reason }
  cook = @next_cook()
  began = @now()
  var statuses = copy @statuses
  apply(edit statuses, cook, action)
  if cook == :player {
    @player_clock += seconds_for(action)
  } else {
    @computer_clock += seconds_for(action)
  }

  now = min(@player_clock, @computer_clock)
  for id in 0..order_count {
    @statuses[id] = statuses[id].aged(@orders[id], now - began, now)
  }
}

// Whether `after` is the kitchen at the next turn, once the cook in `before` has done this.
pub spec fn is_next(before: Kitchen, action: Action, after: Kitchen) -> Bool {
  actor = before.next_cook()
  before.refusal(action) is none
    and after.orders == before.orders
    and after.clock(actor) == before.clock(actor) + seconds_for(action)
    and after.clock(actor.rival()) == before.clock(actor.rival())
    and every id in 0..order_count {
      was = just_after(before.statuses[id], id, actor, action)
      is_left_alone(before.orders[id], was, after.statuses[id], before.now(), after.now())
    }
}

// An order's status in the second that the cook starts an action that's allowed.
spec fn just_after(status: Status, id: Int, cook: Cook, action: Action) -> Status {
  match (action, status) {
    (:start(of, patch), _) if of == id => :grilling(Grilling { cook, patch, steak: Steak {} })
    (:turn(of), :grilling(on)) if of == id => {
      :grilling(Grilling { ..on, steak: Steak { down: on.steak.up, up: on.steak.down } })
    }
    (:move(of, patch), :grilling(on)) if of == id => :grilling(Grilling { ..on, patch })
    (:rest(of), :grilling(on)) if of == id => :served(cook, on.steak)
    else => status
  }
}

// Whether an order that `was` like this in one second, and that nobody touched, has this `status`
// in another.
spec fn is_left_alone(order: Order, was: Status, status: Status, from: Int, to: Int) -> Bool {
  match was {
    :open => status == if 3 * (order.due - to) >= order.grade.low { :open } else { :unclaimed }
    :grilling(on) if to > order.due => status == :late(on.cook)
    :grilling(on) => {
      status is :grilling(later)
        and (later.cook, later.patch, later.steak.up) == (on.cook, on.patch, on.steak.up)
        and has_gained(on.steak.down, later.steak.down, on.patch.heat, to - from)
    }
    :served(_, _) | :late(_) | :unclaimed => status == was
  }
}

spec fn has_gained(was: Side, side: Side, heat: Heat, seconds: Int) -> Bool {
  side.hot == was.hot + (if heat == :hot { seconds } else { 0 })
    and side.warm == was.warm + (if heat == :warm { seconds } else { 0 })
    and side.cool == was.cool + (if heat == :cool { seconds } else { 0 })
}

spec fn seconds_so_far(status: Status, heat: Heat) -> Int {
  if status is :grilling(on) { on.steak.seconds_at(heat) } else { 0 }
}

// Makes the change that an allowed action makes in the second that it starts.
fn apply(edit statuses: [Status; order_count], cook: Cook, action: Action) {
  claim every id in 0..order_count {
    statuses[id] == just_after((old statuses)[id], id, cook, action)
  }

  match action {
    :start(id, patch) => statuses[id] = :grilling(Grilling { cook, patch, steak: Steak {} })
    :turn(id) => if edit statuses[id] is :grilling(on) { on.steak = on.steak.turned() }
    :move(id, patch) => if edit statuses[id] is :grilling(on) { on.patch = patch }
    :rest(id) => if statuses[id] is :grilling(on) { statuses[id] = :served(cook, on.steak) }
    :wait(_) => {}
  }
}

// What an order has earned or cost the cook so far.
pub fn Kitchen.earned(self, cook: Cook, id: OrderId) -> Int {
  // Only an order's own cook gains or loses by it, and only a steak that was served earns anything.
  claim result == 0 or @statuses[id].cook() == cook
  claim if result > 0 { @statuses[id] is :served(_, _) and result <= @orders[id].tip }

  // A cook gets all that their steak earned, and loses $5 for one that was binned.
  claim if @statuses[id] is :served(by, steak) and by == cook {
    result == @orders[id].earnings(steak)
  }

  claim if @statuses[id] == :late(cook) { result == -5 }
  claim if not @statuses[id].is_final() { result == 0 }

  match @statuses[id] {
    :served(by, steak) if by == cook => @orders[id].earnings(steak)
    :late(by) if by == cook => -fine
    else => 0
  }
}

pub fn Kitchen.tips(self, cook: Cook) -> Int {
  claim result == range_list(0, order_count).sum(id => @earned(cook, id))
  claim -5 * order_count <= result <= 100 * order_count

  order_ids.sum(id => @earned(cook, id))
}

pub const order_ids: [OrderId; order_count] = [0, 1, 2, 3, 4, 5, 6, 7, 8, 9, 10, 11]

// So the tips count each order exactly once.
claim every id: OrderId { order_ids[id] == id }

// The cook with more tips, or none if they're level.
pub fn Kitchen.leader(self) -> Cook? {
  claim every cook: Cook { (result == cook) == (@tips(cook) > @tips(cook.rival())) }

  lead = @tips(:player) - @tips(:computer)
  if lead > 0 { :player } else if lead < 0 { :computer } else { none }
}

// Every action takes at least a second of one clock, so the clocks can't stay short of this.
pub proof fn over_after_the_last_deadline(kitchen: Kitchen) {
  require every order in kitchen.orders { order.due < kitchen.now() }

  claim kitchen.is_over()
}
