// Searches for a schedule for the steaks that a cook has on the grill. It plans one steak at a
// time, with at most one move and one turn for each, so it can miss a schedule that exists.
import ./grill { Patch, Steak }
import ./kitchen { Action, Cook, Grilling, Kitchen, order_ids, seconds_for }
import ./orders { OrderId, order_count }
import ./outlook { Outlook, can_follow, outlook_of }
import ./schedule { Schedule, Step, has_no_claims, rehearse }

part proofs/planner

// A steak can be a grade off, lopsided and without its wish, and still earn something.
pub const any_flaws = 3

// Returns the best-paid schedule that it finds, in which no steak has more than `max_flaws`. A
// steak that it can't serve is left out.
pub fn plan(kitchen: Kitchen, cook: Cook, max_flaws: Int) -> Schedule {
  // No step is refused or comes too soon, if the rival only waits. None of them claims an order.
  claim can_follow(kitchen, cook, result)
  claim has_no_claims(result)
  claim never panics

  ids = order_ids.filter(id => kitchen.steak_of(cook, id) is not none)
  prove every id: OrderId { order_ids.count_of(id) == 1 }
  prove every id in ids { ids.count_of(id) == 1 }

  // Whichever steak is planned first gets its pick of the cook's time, so each has a go at that.
  drafts = List.filled_by(ids.size, first => {
    prove ids == ids[..first] + ids[first..]
    prove is_permutation(ids[first..] + ids[..first], ids)
    plan_in_order(kitchen, cook, ids[first..] + ids[..first], max_flaws)
  })

  drafts.max_by(draft => tips_after(kitchen, cook, draft)) else []
}

fn tips_after(kitchen: Kitchen, cook: Cook, steps: [Step]) -> Int {
  proved require can_follow(kitchen, cook, steps)

  rehearsed = rehearse(kitchen, cook, steps)
  prove rehearsed is not none  // The claims that nothing panics need this spelled out.
  end = rehearsed else panic("the planner only chooses steps that are allowed")
  end.tips(cook)
}

fn plan_in_order(kitchen: Kitchen, cook: Cook, ids: [OrderId], max_flaws: Int) -> Schedule {
  proved require every id in ids {
    ids.count_of(id) == 1 and kitchen.steak_of(cook, id) is not none
  }

  claim can_follow(kitchen, cook, result)
  claim has_no_claims(result)

  var planned = Schedule()
  for done, id in ids {
    // The steps so far go together, and none of them is for a steak that's still to be planned.
    invariant is_sound(outlook_of(kitchen, cook), planned)
    invariant every step in planned {
      every later in ids[done..] { not names(step, later) }
    }

    on = kitchen.steak_of(cook, id) else panic("the ids are those of the cook's steaks")
    for flaws in 0..=max_flaws {
      search = Search { kitchen, id, on, planned, max_flaws: flaws }
      if search.run() is some(steps) {
        proof an_answer_keeps_it_sound(search, steps)
        planned.append(steps)
        break
      }
    }
  }

  sorted = planned.sorted_by(step => step.at)
  proof sound_steps_can_be_followed(outlook_of(kitchen, cook), sorted)
  sorted
}

// The search for one steak's steps, around those that are already planned for other steaks.
type Search { kitchen: read Kitchen, id: OrderId, on: Grilling, planned: [Step], max_flaws: Int }
  claim @kitchen.steak_of(@on.cook, @id) == @on

// Prefers to leave the steak where it is, and then to have it done soonest.
fn Search.run(self) -> Schedule? {
  claim if result is some(steps) { @is_answer(steps) }

  ready = @kitchen.clock(@on.cook)
  due = @kitchen.orders[@id].due
  for rest_at in ready..=due {
    if @complete([Step { at: rest_at, action: :rest(@id) }]) is some(steps) { return steps }
  }

  var moves = Schedule()
  for patch in Patch.all {
    invariant every move in moves { move.action is :move(_, _) and @may_plan(move) }

    free_from = @free_from(patch) else continue
    for at in max(ready, free_from)..due { moves.push(Step { at, action: :move(@id, patch) }) }
  }

  for rest_at in ready..=due {
    rest = Step { at: rest_at, action: :rest(@id) }
    for move in moves {
      if end_of(move) <= rest_at and @complete([move, rest]) is some(steps) { return steps }
    }
  }

  none
}

// The second from which the patch is this steak's for the taking. A rival's steak may never leave.
fn Search.free_from(self, patch: Patch) -> Int? {
  claim if result is some(second) { @is_free_by(patch, second) }

  if @planned.any(step => step.action is :move(_, to) and to == patch) { return none }
  holder = order_ids.first_where(id => @kitchen.statuses[id].patch() == patch) else return 0
  leaves =
    try @planned.first_where(step => step.action is :move(id, _) | :rest(id) and id == holder)
  leaves.at
}

// Takes steps that end with the rest, and adds a turn if they need one. Returns none if they clash
// with what's planned, or the steak would have too many flaws.
fn Search.complete(self, steps: [Step]) -> Schedule? {
  proved require steps.size > 0
    and is_in_order(steps)
    and have_no_clash(steps)
    and every step in steps { @may_plan(step) }
  proved require every step in steps {
    step.action is not :rest(_) or step == steps[steps.size - 1]
  }

  claim if result is some(all) { @is_answer(all) }

  order = @kitchen.orders[@id]
  steak = @steak_after(steps)
  flaws = order.heat_flaws(steak)
  if order.sends_back(steak) or flaws > @max_flaws { return none }
  if not steps.all(step => has_hands_free(step, @planned)) { return none }
  if steak.is_even() or flaws < @max_flaws { return copy steps }

  for at in @kitchen.clock(@on.cook)..steps[steps.size - 1].at {
    turn = Step { at, action: :turn(@id) }
    if not has_hands_free(turn, steps) or not has_hands_free(turn, @planned) { continue }
    with_turn = (steps + [turn]).sorted_by(step => step.at)
    if @steak_after(with_turn).is_even() { return with_turn }
  }

  none
}

// The steak as it will be at the last of its steps.
fn Search.steak_after(self, steps: [Step]) -> Steak {
  proved require is_in_order(steps) and every step in steps { step.at >= @kitchen.now() }

  var steak = @on.steak, patch = @on.patch, now: Size = @kitchen.now()
  for done, step in steps {
    invariant steak.age() <= now and every later in steps[done..] { later.at >= now }

    steak = steak.cooked(patch.heat, step.at - now)
    now = step.at
    if step.action is :move(_, to) { patch = to }
    if step.action is :turn(_) { steak = steak.turned() }
  }

  steak
}

fn end_of(step: Step) -> Int { step.at + seconds_for(step.action) }

// Whether the cook's hands are free for the whole step.
fn has_hands_free(step: Step, others: [Step]) -> Bool {
  claim result == is_apart(step, others)

  others.all(other => end_of(step) <= other.at or end_of(other) <= step.at)
}
