// Goes through every way to time one steak's steps, whatever it would earn: first the move and the
// rest, and then for those that are worth it, the turn.
import ./grill { Patch }
import ./kitchen { move_seconds, turn_seconds }
import ./orders { OrderId, Second, last_second }
import ./timings { Timing }
import ./workable { is_orderly }

// A steak that lies on `start`, and can be handled from the second `ready` until it's `due`.
pub data Leeway { id: OrderId, start: Patch, ready: Size, due: Second }

pub spec fn Leeway.allows(self, timing: Timing) -> Bool {
  timing.id == @id
    and timing.start == @start
    and is_orderly(timing, @ready)
    and timing.rest_at <= @due
}

// Every timing with no turn that ends on `finish`, and doesn't move there before the second
// `free_from`. The soonest comes first.
pub fn Leeway.unturned_timings(self, finish: Patch, free_from: Int = 0) -> UnturnedTimings {
  claim every timing: Timing {
    result.will_give(timing)
      == (@allows(timing)
        and timing.turn_at is none
        and timing.finish == finish
        and (timing.move_at else free_from) >= free_from)
  }

  move_at: Int? = if finish == @start { none } else { max(@ready, free_from) }
  UnturnedTimings { upcoming: @soonest_with(finish, move_at), leeway: self }
}

// The timing with this move and no turn that's rested soonest, unless that's too late.
fn Leeway.soonest_with(self, finish: Patch, move_at: Int?) -> Timing? {
  if move_at is some(at) and at > @due - move_seconds { return none }
  rest_at = if move_at is some(at) { at + move_seconds } else { @ready }
  if rest_at > @due { return none }
  Timing { id: @id, start: @start, finish, move_at, turn_at: none, rest_at }
}

// There can be thousands, and a search often stops at one of the first, so they aren't listed.
pub type UnturnedTimings { upcoming: Timing?, leeway: Leeway }
  claim if @upcoming is some(timing) { @leeway.allows(timing) and timing.turn_at is none }

pub spec fn UnturnedTimings.will_give(self, timing: Timing) -> Bool {
  @upcoming is some(first)
    and @leeway.allows(timing)
    and timing.turn_at is none
    and timing.finish == first.finish
    and not timing.is_sooner(first)
}

// A limit on how many it will still give.
pub spec fn UnturnedTimings.most_left(self) -> Int {
  claim result >= 0

  first = @upcoming else return 0
  moves_left = last_second - first.sort_key(:move)
  moves_left * (last_second + 1) + (last_second + 1 - first.rest_at)
}

pub UnturnedTimings is Iterator {
  fn next(edit self) -> Timing? {
    claim every timing: Timing {
      (old self).will_give(timing) == (result == timing or @will_give(timing))
    }

    claim if result is some(timing) {
      not @will_give(timing) and @most_left() < (old self).most_left()
    }

    timing = try @upcoming
    if timing.rest_at < @leeway.due {
      // Building a new timing here would slow the searches noticeably.
      if edit @upcoming is some(upcoming) { upcoming.rest_at += 1 }
    } else if timing.move_at is some(at) {
      @upcoming = @leeway.soonest_with(timing.finish, at + 1)
    } else {
      @upcoming = none
    }

    timing
  }
}

// The timing as it is, and then with a turn in each second that has room for one.
pub fn Leeway.with_each_turn(self, unturned: Timing) -> List<Timing> {
  proved require @allows(unturned) and unturned.turn_at is none

  claim every timing: Timing {
    result.has(timing) == (@allows(timing) and timing.unturned() == unturned)
  }

  var timings = List<Timing>()
  timings.reserve(unturned.rest_at - @ready + 1)
  timings.push(unturned)
  for turn_at in @ready..unturned.rest_at - turn_seconds + 1 {
    invariant every timing: Timing {
      timings.has(timing)
        == (@allows(timing) and timing.unturned() == unturned and timing.sort_key(:turn) < turn_at)
    }

    if not overlaps_move(unturned, turn_at) { timings.push(Timing { ..unturned, turn_at }) }
  }

  timings
}

// Whether a turn in this second would overlap the move.
fn overlaps_move(timing: Timing, turn_at: Int) -> Bool {
  timing.move_at is some(at) and at - turn_seconds < turn_at < at + move_seconds
}
