// What the diners ask for, and what they tip for the steak that they get.
import random
import ./grill { Heat, Steak }

// A grade runs from `low` to just under the next grade.
pub table Grade | low: Int | title: Str {
  rare          | 30       | "rare"
  medium_rare   | 40       | "medium-rare"
  medium        | 50       | "medium"
  medium_well   | 60       | "medium-well"
  well_done     | 70       | "well-done"
}

const grade_width = 10

pub fn Grade.high(self) -> Int { @low + grade_width - 1 }

// Some diners also want their steak to have spent `seconds` at one heat.
pub table Wish | heat: Heat | seconds: Int {
  seared       | :hot       | 6
  smoked       | :cool      | 15
}

pub const order_count = 12

// An order's place in the list. The player sees it counted from 1.
pub type OrderId = Int where 0 <= it < order_count

// No order is due later than this, so every evening is over after it.
pub const last_second = 1000

pub type Second = Int where 0 <= it <= last_second
pub type Tip = Int where 8 <= it <= 100

// `due` is the last second at which the steak may come off the grill.
pub data Order { grade: Grade, wish: Wish? = none, due: Second, tip: Tip }

// What a cook loses for a steak that's sent back or never comes.
pub const fine = 5

// How far the steak's doneness is outside the grade, and below 0 if it's underdone.
pub fn Order.miss(self, steak: Steak) -> Int {
  doneness = steak.doneness()
  doneness - doneness.clamp(@grade.low, @grade.high())
}

// Returns the diner's wish, unless the steak already meets it.
pub fn Order.unmet_wish(self, steak: Steak) -> Wish? {
  wish = try @wish
  if steak.seconds_at(wish.heat) < wish.seconds { wish } else { none }
}

pub fn Order.sends_back(self, steak: Steak) -> Bool { @miss(steak).abs() > grade_width }

// How many flaws the steak has that no turning would have prevented.
pub fn Order.heat_flaws(self, steak: Steak) -> Int {
  Int(@miss(steak) != 0) + Int(@unmet_wish(steak) is not none)
}

// Each flaw halves the tip.
pub fn Order.earnings(self, steak: Steak) -> Int {
  // The full tip is for exactly what was ordered.
  claim (result == @tip)
    == (@grade.low <= steak.doneness() < @grade.low + 10
      and -10 <= steak.down.doneness() - steak.up.doneness() <= 10
      and if @wish is some(wish) { steak.seconds_at(wish.heat) >= wish.seconds } else { true })

  // A steak within a grade of the order always earns something, and any other costs the fine.
  claim if @grade.low - 10 <= steak.doneness() < @grade.low + 20 {
    1 <= result <= @tip
  } else {
    result == -5
  }

  // Each flaw halves the tip, rounded down.
  claim result == -5 or result == @tip / [1, 2, 4, 8][flaw_count(self, steak)]

  tip = @earnings_if_even(steak)
  if tip == -fine or steak.is_even() { tip } else { tip / 2 }
}

// What the steak would earn if it had been turned at just the right time.
pub fn Order.earnings_if_even(self, steak: Steak) -> Int {
  if @sends_back(steak) { return -fine }
  var tip: Int = @tip
  if @miss(steak) != 0 { tip /= 2 }
  if @unmet_wish(steak) is not none { tip /= 2 }
  tip
}

spec fn flaw_count(order: Order, steak: Steak) -> Int {
  Int(not order.grade.low <= steak.doneness() < order.grade.low + 10)
    + Int(not -10 <= steak.down.doneness() - steak.up.doneness() <= 10)
    + Int(order.wish == :seared and steak.seconds_at(:hot) < 6)
    + Int(order.wish == :smoked and steak.seconds_at(:cool) < 15)
}

// The seconds that a fresh steak needs at this heat to reach the grade.
pub fn Order.seconds_needed(self, heat: Heat) -> Int { @grade.low.ceil_div(heat.rate) }

// The last second at which the order can be claimed. After it, even the hot patch is too slow.
pub fn Order.last_call(self) -> Int { @due - @seconds_needed(:hot) }

// Deals an evening's orders, with the earliest due first. Every evening has the same mix of grades
// and wishes.
pub fn deal(seed: Int) -> [Order; order_count] {
  // There's time for every order, and they're numbered by when they're due.
  claim every id in 0..order_count { 42 <= result[id].due < 114 }
  claim every id in 1..order_count { result[id - 1].due < result[id].due }

  var rng = random.new(seed)
  var grades = List.filled_by(order_count, at => Grade.all[at % Grade.all.size])
  var wishes: List<Wish?> = [:seared, :seared, :seared, :seared, :smoked, :smoked, :smoked]
  wishes.grow_to(order_count, none)
  rng.shuffle(edit grades)
  rng.shuffle(edit wishes)

  var orders = [Order { grade: :rare, due: 0, tip: 8 }; order_count]
  for id in 0..order_count {
    invariant every dealt in 0..id { 42 + 6 * dealt <= orders[dealt].due < 48 + 6 * dealt }

    grade = grades[id]
    wish = wishes[id]
    tip = 8 + Int(grade) + rng.below(7) + if wish is none { 0 } else { 4 }
    orders[id] = Order { grade, wish, due: 42 + 6 * id + rng.below(6), tip }
  }

  orders
}
