// One evening against the computer, seen from the player's turns.
import ./board
import ./computer { Computer }
import ./cues
import ./grill { Patch }
import ./kitchen { Action, Kitchen, seconds_for }
import ./story

pub type Game { pub readonly kitchen: Kitchen, computer: Computer }
  // The player is only ever asked on their own turn.
  claim @kitchen.is_over() or @kitchen.next_cook() == :player

pub fn Game.new(take kitchen: Kitchen) -> Game {
  require kitchen.next_cook() == :player

  Game { kitchen, computer: Computer.new() }
}

// Takes the player's action and then all of the computer's, and returns what happened.
pub fn Game.play(edit self, action: Action) -> List<Text> {
  claim fails == ((old @kitchen).refusal(action) is not none)
  claim if fails { self == old self }

  // The computer's turns come to an end, and the player's next is later in the evening.
  claim terminates
  claim if succeeds { @kitchen.is_over() or @kitchen.now() > (old @kitchen).now() }
  claim if succeeds {
    @kitchen.clock(:player) == (old @kitchen).clock(:player) + seconds_for(action)
  }

  var events = act_and_tell(edit @kitchen, action)
  while not @kitchen.is_over() and @kitchen.next_cook() == :computer {
    decreases @kitchen.clock(:player) - @kitchen.clock(:computer)

    reply = @computer.choose(@kitchen)
    told = act_and_tell(edit @kitchen, reply) catch _ { panic("the computer keeps to the rules") }
    events.append(told)
  }

  events
}

// Waits a second at a time, until one of the player's steaks needs them or a patch comes free.
pub fn Game.stand_by(edit self) -> List<Text> {
  claim fails == (old @kitchen).is_over()
  claim terminates
  claim if succeeds { @kitchen.is_over() or @kitchen.now() > (old @kitchen).now() }

  var events = List<Text>()
  loop {
    invariant @kitchen.is_over() == (old @kitchen).is_over()
      and @kitchen.now() >= (old @kitchen).now()
    decreases max(1001 - @kitchen.now(), 0)

    taken = Patch.all.filter(patch => not @kitchen.is_free(patch))
    events.append(@play(:wait(1)))
    has_freed = taken.any(patch => @kitchen.is_free(patch))
    if has_freed or @kitchen.is_over() or cues.is_needed(@kitchen, :player) { return events }
  }
}

fn act_and_tell(edit kitchen: Kitchen, action: Action) -> List<Text> {
  before = copy kitchen
  kitchen.act(action)
  story.tell(before, action, kitchen)
}

// The board and the prompt, or the result if the game is over.
pub fn Game.view(self) -> List<Text> {
  if @kitchen.is_over() { return story.ending(@kitchen) }
  var lines = board.draw(@kitchen, @computer.schedule)
  lines.push(prompt)
  lines
}

const prompt: Text =
  "Your move: claim N PATCH {seconds_for(:start(0, :a))}s, turn N {seconds_for(:turn(0))}s, "
    + "move N PATCH {seconds_for(:move(0, :a))}s, rest N {seconds_for(:rest(0))}s, wait, help"
