// Why a schedule that works can be followed in the real kitchen.
part of workable

// The kitchen allows the step that's due.
pub proof fn a_due_step_is_allowed(kitchen: Kitchen, timetable: [Timing], action: Action) {
  require kitchen.is_over() or kitchen.next_cook() == :player
  require works(outlook_of(kitchen, :player), timetable)
  require any timing in timetable { is_step(timing, kitchen.now(), action) }

  claim kitchen.refusal(action) is none

  prove kitchen.next_cook() == :player
  prove outlook_of(kitchen, :player).allows(action)

  outlook.allows_the_same(kitchen, action)
}
