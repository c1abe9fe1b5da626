// The computer's cook. It keeps a schedule for its steaks, adds an order when one fits in, and uses
// any slack to keep the player off the patches that they need.
import ./grill { Patch }
import ./heat_needs
import ./kitchen { Action, Kitchen, order_ids }
import ./orders { OrderId }
import ./outlook { would_finish }
import ./planner { any_flaws, plan }
import ./schedule { Schedule, Step, finishes, has_no_claims }

pub type Computer { pub readonly schedule: Schedule = [] }
  // An order is claimed at once or not at all, so no claim is ever made on a stale check.
  claim has_no_claims(@schedule)

pub fn Computer.new() -> Computer { Computer {} }

// Chooses the computer's action, and leaves the steps that are to follow it in `schedule`.
pub fn Computer.choose(edit self, kitchen: Kitchen) -> Action {
  require kitchen.next_cook() == :computer
  proved require not kitchen.is_over()

  // It never tries anything that the kitchen would refuse.
  claim kitchen.refusal(result) is none

  // It claims an order only with a schedule that finishes it, and all its other steaks too.
  claim if result is :start(_, _) {
    would_finish(kitchen, :computer, [Step { at: kitchen.now(), action: result }] + @schedule)
  }

  // It only ever leaves such a schedule for another one.
  claim if would_finish(kitchen, :computer, old @schedule) {
    would_finish(kitchen, :computer, [Step { at: kitchen.now(), action: result }] + @schedule)
  }

  if (hog(kitchen) else best_claim(kitchen, Patch.all)) is some(steps) {
    @schedule = copy steps[1..]
    return steps[0].action
  }

  // The player may have taken a patch that it was counting on, or freed one that it lacked.
  if not finishes(kitchen, :computer, @schedule) { @schedule = plan(kitchen, :computer, any_flaws) }

  if lingering(kitchen, @schedule) is some(steps) { @schedule = steps }

  if @schedule.first() is some(step) and step.at == kitchen.now() {
    return @schedule.remove(0).action
  }

  // It waits a second at a time, so as to see a patch come free.
  proof outlook.a_spare_second(kitchen, @schedule)
  :wait(1)
}

// Returns a schedule that does this now, and then finishes all of the computer's steaks.
fn schedule_starting_with(kitchen: Kitchen, action: Action) -> Schedule? {
  claim if result is some(steps) {
    steps.first() == Step { at: kitchen.now(), action }
      and has_no_claims(steps[1..])
      and would_finish(kitchen, :computer, steps)
  }

  var next = copy kitchen
  next.act(action) catch _ { return none }
  steps = [Step { at: kitchen.now(), action }] + plan(next, :computer, 0)
  if finishes(kitchen, :computer, steps) { steps } else { none }
}

// Returns the schedule for the most attractive order that it can finish, beginning with the claim.
fn best_claim(kitchen: Kitchen, patches: [Patch]) -> Schedule? {
  claim if result is some(steps) {
    steps.size > 0 and steps[0].at == kitchen.now() and would_finish(kitchen, :computer, steps)
  }

  claim if result is some(steps) { has_no_claims(steps[1..]) }
  claim if result is some(steps) { steps[0].action is :start(_, patch) and patches.has(patch) }

  var best: Schedule? = none, best_appeal = 0
  for id in order_ids {
    for patch in patches {
      steps = schedule_starting_with(kitchen, :start(id, patch)) else continue
      proof outlook.a_claim_is_rested(kitchen, steps, id)
      appeal = appeal_of(kitchen, id, steps)
      if best is none or appeal > best_appeal { (best, best_appeal) = (steps, appeal) }
    }
  }

  best
}

// A dollar of tip is worth twelve seconds of grill time. A planned move counts as $3 off, since the
// player can take the patch first. These weights did well against a player who follows the cues.
fn appeal_of(kitchen: Kitchen, id: OrderId, steps: [Step]) -> Int {
  proved require any step in steps { step.action == :rest(id) }

  rest = steps.first_where(step => step.action == :rest(id)) else panic("it finishes the order")
  moves = steps.count(step => step.action is :move(_, _))
  12 * (kitchen.orders[id].tip - 3 * moves) - (rest.at - kitchen.now())
}

// Returns a schedule that begins by taking a patch that the player needs, with a new steak if it
// can, or else with one that's on the grill. It never gives up any of its own tips for that.
fn hog(kitchen: Kitchen) -> Schedule? {
  claim if result is some(steps) {
    steps.size > 0 and steps[0].at == kitchen.now() and would_finish(kitchen, :computer, steps)
  }

  claim if result is some(steps) { has_no_claims(steps[1..]) }

  // It only takes a patch that the player needs, and never leaves another such patch to do it.
  claim if result is some(steps) {
    match steps[0].action {
      :start(_, patch) => heat_needs.depends_on(kitchen, :player, patch)
      :move(id, patch) => {
        heat_needs.depends_on(kitchen, :player, patch)
          and kitchen.statuses[id].patch() is some(from)
          and not heat_needs.depends_on(kitchen, :player, from)
      }
      else => false
    }
  }

  // It really does shut the player out: afterward, every patch of that heat has a steak on it.
  claim if result is some(steps) and steps[0].action is :start(_, taken) | :move(_, taken) {
    every other: Patch {
      if other != taken and other.heat == taken.heat {
        not kitchen.is_free(other)
          and not (steps[0].action is :move(id, _) and kitchen.statuses[id].patch() == other)
      }
    }
  }

  wanted = Patch.all.filter(
    patch => kitchen.is_free(patch) and heat_needs.depends_on(kitchen, :player, patch)
  )
  if best_claim(kitchen, wanted) is some(steps) { return steps }
  for id in order_ids {
    on = kitchen.steak_of(:computer, id) else continue
    if heat_needs.depends_on(kitchen, :player, on.patch) { continue }
    for patch in wanted {
      if patch.heat == on.patch.heat { continue }  // That would free one just as good.
      if schedule_starting_with(kitchen, :move(id, patch)) is some(steps) { return steps }
    }
  }

  none
}

// If the step that's due is for a steak on a patch that the player needs, returns the schedule with
// that step a second later, as long as it still works. A later turn makes room for a later rest.
fn lingering(kitchen: Kitchen, steps: [Step]) -> Schedule? {
  step = try steps.first()
  :turn(id) | :move(id, _) | :rest(id) = step.action else return none
  on = try kitchen.steak_of(:computer, id)
  if step.at != kitchen.now() or not heat_needs.depends_on(kitchen, :player, on.patch) {
    return none
  }

  delayed = [Step { ..step, at: step.at + 1 }] + steps[1..]
  if finishes(kitchen, :computer, delayed) { delayed } else { none }
}
