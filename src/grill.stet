// The grill's patches, and what their heat does to a steak.

// `rate` is the doneness that a steak gains in each second.
pub table Heat | rate: Int {
  hot          | 3
  warm         | 2
  cool         | 1
}

pub table Patch | heat: Heat | letter: Str {
  a             | :hot       | "A"
  b             | :warm      | "B"
  c             | :warm      | "C"
  d             | :cool      | "D"
  e             | :cool      | "E"
}

// The seconds that one side of a steak has spent at each heat.
pub data Side { hot: Size = 0, warm: Size = 0, cool: Size = 0 }

pub fn Side.seconds_at(self, heat: Heat) -> Int {
  match heat {
    :hot => @hot
    :warm => @warm
    :cool => @cool
  }
}

pub fn Side.doneness(self) -> Int {
  claim result == 3 * @hot + 2 * @warm + @cool

  @hot * Heat.hot.rate + @warm * Heat.warm.rate + @cool * Heat.cool.rate
}

// Only the side that's down cooks.
pub data Steak { down: Side = Side {}, up: Side = Side {} }

pub fn Steak.seconds_at(self, heat: Heat) -> Int { @down.seconds_at(heat) + @up.seconds_at(heat) }

pub spec fn Steak.age(self) -> Int { @seconds_at(:hot) + @seconds_at(:warm) + @seconds_at(:cool) }

pub fn Steak.doneness(self) -> Int {
  claim result == 3 * @seconds_at(:hot) + 2 * @seconds_at(:warm) + @seconds_at(:cool)

  @down.doneness() + @up.doneness()
}

pub fn Steak.cooked(self, heat: Heat, seconds: Size) -> Steak {
  require @down.seconds_at(heat) + seconds <= 1 << 56  // That is the limit of a Size.

  claim result.up == @up
  claim every each: Heat {
    result.seconds_at(each) == @seconds_at(each) + if each == heat { seconds } else { 0 }
  }

  var down = @down
  match heat {
    :hot => down.hot += seconds
    :warm => down.warm += seconds
    :cool => down.cool += seconds
  }

  Steak { down, up: @up }
}

pub fn Steak.turned(self) -> Steak {
  claim result.down == @up and result.up == @down
  claim every heat: Heat { result.seconds_at(heat) == @seconds_at(heat) }

  Steak { down: @up, up: @down }
}

// How far apart the doneness of the two sides may be before a diner notices.
pub const even_margin = 10

pub fn Steak.is_even(self) -> Bool { (@down.doneness() - @up.doneness()).abs() <= even_margin }

// It doesn't matter in which order the seconds came, or on which side.
pub proof fn only_seconds_matter(a: Steak, b: Steak) {
  require every heat: Heat { a.seconds_at(heat) == b.seconds_at(heat) }

  claim a.doneness() == b.doneness()
}

test "each heat cooks the side that's down at its own rate" {
  steak = Steak {}.cooked(:hot, 4).turned().cooked(:warm, 3).cooked(:cool, 5)
  expect (steak.up.doneness(), steak.down.doneness(), steak.doneness()) == (12, 11, 23)
}

test "sides are even up to the margin" {
  expect Steak {}.cooked(:cool, 10).is_even()
  expect not Steak {}.cooked(:cool, 11).is_even()
  expect not Steak {}.cooked(:cool, 11).turned().is_even()
}
