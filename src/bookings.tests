import random
import ./fixtures { after, kitchen_with, medium }
import ./kitchen { Action, seconds_for }
import ./orders { Grade, Order, deal }
import ./schedule { Step, finishes, rehearse }

fn bookings_of(pairs: [(OrderId, Patch)]) -> List<Booking> {
  pairs.map(((id, finish)) => Booking { id, finish })
}

const slow = Order { grade: :well_done, due: 100, tip: 16 }

test "a steak that isn't booked holds its patch through its due second, whoever's it is" {
  opening =
    each<List<Action>>([:start(0, :d), :start(1, :a)], [:start(0, :d), :wait(99), :start(1, :a)])
  kitchen = after(kitchen_with([slow, Order { ..medium, due: 40 }]), opening)
  expect soonest_timings(kitchen, bookings_of([(0, :a)]))?.first()?.move_at == 41
}

test "a booked steak's patch is free once it's been rested" {
  kitchen = after(kitchen_with([slow, medium]), [:start(0, :d), :wait(99), :start(1, :a)])
  booked = soonest_timings(kitchen, bookings_of([(0, :a), (1, :a)])) else panic("they fit")
  expect (booked[1].rest_at, booked[0].move_at else 0) == (23, 27)
}

test "two steaks can't swap patches" {
  kitchen = after(kitchen_with([slow, slow]), [:start(0, :d), :wait(99), :start(1, :e)])
  expect not are_workable(kitchen, bookings_of([(0, :e), (1, :d)]))
    and are_workable(kitchen, bookings_of([(0, :e), (1, :b)]))
}

fn steps_of(booked: BookedTimings) -> List<Step> {
  booked.flat_map(timing => timing.steps()).sorted_by(step => step.at)
}

// The model: tries each steak's timings in order, and plays every combination out in the kitchen.
fn first_that_pays(kitchen: Kitchen, choices: Choices, chosen: BookedTimings) -> BookedTimings? {
  steps = steps_of(chosen)
  for at in 1..steps.size {
    if steps[at - 1].at + seconds_for(steps[at - 1].action) > steps[at].at { return none }
  }

  if choices.get(chosen.size) is some(timings) {
    for timing in timings {
      if first_that_pays(kitchen, choices, chosen + [timing]) is some(found) { return found }
    }

    return none
  }

  end = try rehearse(kitchen, :player, steps)
  pays = chosen.all(timing => end.earned(:player, timing.id) == kitchen.orders[timing.id].tip)
  if pays { chosen } else { none }
}

// Remy has one steak and the player three, all due soon so that the model has few timings to try.
fn busy_kitchen(edit rng: random.Rng) -> Kitchen {
  var patches = copy Patch.all[..]
  rng.shuffle(edit patches)
  orders = List.filled_by(4, _ => {
    Order { grade: Grade.all[rng.below(3)], due: 30 + rng.below(24), tip: 8 + 8 * rng.below(3) }
  })

  after(kitchen_with(orders), [
    :start(0, patches[0]),
    :start(3, patches[3]),
    :start(1, patches[1]),
    :wait(99),
    :start(2, patches[2]),
  ])
}

// Bookings for some of the player's steaks, each of which could earn its tip if it were alone.
fn random_bookings(kitchen: Kitchen, edit rng: random.Rng) -> List<Booking> {
  order_ids.filter_map(id => {
    patches = Patch.all.filter(patch => not timings_for(kitchen, id, patch, 0).is_empty())
    if rng.below(5) == 0 { none } else { Booking { id, finish: try rng.choice(patches) } }
  })
}

test "the booked timings are the first that pay in full when they're played out" (seed: Int) {
  var rng = random.new(seed)
  loop {
    kitchen = busy_kitchen(edit rng)
    bookings = random_bookings(kitchen, edit rng)
    choices = bookings.map(booking => timings_for(kitchen, booking.id, booking.finish, 0))
    var combinations = 1
    for timings in choices { combinations *= timings.size }
    if combinations > 100_000 { continue }  // The model could take minutes.

    expected = first_that_pays(kitchen, choices, [])
    expect soonest_timings(kitchen, bookings) == expected
    expect are_workable(kitchen, bookings) == (expected is not none)
    return
  }
}

fn kept(kitchen: Kitchen, bookings: [Booking]) -> List<OrderId> {
  best_paid_timings(kitchen, bookings).map(timing => timing.id)
}

test "of two steaks that can't both have a patch, the better paid is kept, or else the first" {
  (tip, id) = each((15, 0), (16, 0), (17, 1))
  seared = Order { ..medium, wish: :seared, due: 28 }
  orders = [seared, Order { ..seared, tip }]
  kitchen = after(kitchen_with(orders), [:start(0, :b), :wait(99), :start(1, :c)])
  expect kept(kitchen, bookings_of([(0, :a), (1, :a)])) == [id]
}

// The model: compares every set that fits with the best so far.
fn best_by_trial(kitchen: Kitchen, bookings: [Booking]) -> List<OrderId> {
  var best = List<OrderId>()
  for bits in 0..1 << bookings.size {
    var set = List<Booking>()
    for at, booking in bookings {
      if ((bits >> at) & 1) == 1 { set.push(booking) }
    }

    ids = set.map(booking => booking.id)
    lead = ids.sum(id => Int(kitchen.orders[id].tip)) - best.sum(id => Int(kitchen.orders[id].tip))
    wins_tie = order_ids.first_where(id => ids.has(id) != best.has(id)) is some(id) and ids.has(id)
    if (lead > 0 or (lead == 0 and wins_tie)) and are_workable(kitchen, set) { best = ids }
  }

  best
}

test "the bookings that are kept are the best-paid set that fits" (seed: Int) {
  var rng = random.new(seed)
  kitchen = busy_kitchen(edit rng)
  bookings = random_bookings(kitchen, edit rng)
  expect kept(kitchen, bookings) == best_by_trial(kitchen, bookings)
}

// This was among the slowest to search of many thousands of crowded kitchens.
test "four steaks that are due late, and all have to move, get timings that pay in full" {
  claims: List<Action> = [:start(7, :e), :wait(999), :start(3, :d), :start(11, :c), :start(8, :b)]
  kitchen = after(Kitchen.new(deal(1008664)), claims)
  bookings = bookings_of([(3, :c), (7, :d), (8, :a), (11, :b)])
  booked = soonest_timings(kitchen, bookings) else panic("they fit")
  expect finishes(kitchen, :player, steps_of(booked))
}
