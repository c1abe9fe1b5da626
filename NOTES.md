# Notes

## Rules that must always hold
1. The cook with less time on the clock acts next, and I win a tie. An action costs its cook the listed seconds, and costs the other cook nothing.
2. All the meat keeps cooking, whoever is busy, and a steak's doneness depends only on its seconds at each heat.
3. A patch holds one steak, an order has one cook, and my rival can't touch my steaks.
4. Each diner pays once, only for a steak that came off in time, and the cook with more tips wins.
5. Remy claims an order only when it has a schedule that would currently finish it. With me doing nothing more, that schedule would earn the full tip on the order, and on each steak that Remy already has.
6. A command that's refused costs me nothing.
7. The game always ends.
8. A slow steak that I turn once, as cued and before its down side passes half, isn't lopsided if I serve it underdone for a tip, or in its first second in range, wherever I've moved it.
9. After its first second, a plain `wait` never passes a second in which one of my lines would say NOW, or that's an unbooked steak's last chance.
10. The board never shows Remy moving to a patch where my steak, left alone, would still be. If mine is due in the second of the move or later, the whole line of that one steak of Remy's is `You're blocking Remy's move to A at 20`.
11. If I type only `go`, and Remy takes no patch that my schedule moves to, every booked steak earns its full tip.
12. I'm told that something doesn't fit only when no schedule works. A schedule *works* if, with Remy doing nothing more, I could take each step in its second, and every booked steak would earn its full tip. Each gets one move if it isn't on its finishing patch, one more turn at most, and a rest. Remy's steaks and my unbooked ones hold their patches through their due seconds.
13. Booking bends no rule: the evening goes just as if I'd typed the same claims, steps and waits by hand.
14. `book 3` takes the first patch that would be accepted if I named it, and the evening goes and prints just as if I had. An open order tries the free patches from A to E. A steak of mine, booked or not, tries the patch where it lies, and then the others from A to E.
15. A `go` that has waited never takes a step if an unbooked steak of mine, left alone, would be due or say NOW in any second that the step takes. A turn at 16 takes 16 and 17. Nor does it if such a steak would have ended the wait in that same second. A patch that comes free or a booking that's lost in that second doesn't in itself stop it, though the lost booking's steak then counts as unbooked.

## Other rules

### The kitchen
- An action takes effect in the second that it starts. Its cost is how long the cook is busy afterward. So a steak is judged as it comes off, and cooks no further.
- All twelve orders are open from second 0, numbered by when they're due, from second 42 to 113. Each evening has four seared and three smoked, and each order can earn its full tip on an empty grill.
- An open order goes, at no cost to anyone, once even the hot patch couldn't cook it in time.
- The game ends when no order is open or on the grill.
- A steak that's still on the grill after its due second is binned, which frees its patch.
- A halved tip is rounded down. Level tips are a draw.
- An empty line shows the board again. `quit` or the end of the input leaves the game with no winner, and exits with 0.
- Every reply comes within a second.

### The `>` line
- A steak is *slow* if it won't reach its range where it lies by its due second. Its *half* is half of its range's low end.
  - It's cued to turn only while its upper side has less than half minus 4, and never for a second later than two before it's due.
  - The cue gives the seconds in which its down side has from half minus 4 to half, if it stays put. Past half, and up to half plus 9, it's `too slow here: turn NOW`.
  - In its due second, if resting it would earn a tip, its line is `underdone: rest NOW`.
  - Otherwise its line is `too slow on this patch`.
- An overdone steak's line leads to the most that it can earn where it lies. If that takes a turn, it's `overdone: turn NOW`. Otherwise it gives the first second that earns the most, as in `overdone: rest at 39`, so one that will be sent back anyway says `overdone: rest NOW`.
- An unmet wish follows any cue. A booked steak has no cue, and its whole line gives its steps in order.

### Waiting
- A wait with a number is from 1 to 999 seconds, and isn't cut short.
- A plain `wait` lasts at least a second. It ends when a line says NOW, a steak is due, a patch comes free, a patch that a steak needs is free, or it's a steak's last chance. A booked steak ends it only when its line says NOW or its booking is lost.
- A steak *needs* the heat of its wish while it could still have that and its grade. Otherwise it needs a heat that would get it to its grade in time, and earn more than staying put.
- An unbooked steak's *best tip* is the most that it could earn with my hands free, by one turn at most and one move at most, to a patch that's free now. The steps may come at any seconds, one after another, and lopsidedness counts. Its *last chance* is a second after which, left alone and with the same patches free, its best tip would be less.
- `go` does the step that's due now. If none is, it waits as a plain `wait` does, and then does a step only if one is due and rule 15 allows it. With no bookings it's refused.

### Remy
- Remy hogs a patch only when one of my steaks on the grill needs it, that leaves no patch of that heat free, and its own schedule still earns every tip. It doesn't leave one such patch to hog another. It can't see my bookings, so it treats a booked steak like any other.
- The board shows Remy's schedule as of its last turn. It may change that on its next: to fit in a new order, to take or stay on a patch that I need, or because I've taken one that it counted on or freed one that it lacked.
- When I spoil its schedule, Remy settles for a smaller tip, with as many flaws as it takes, and claims nothing more until it can promise the full tip on all that it holds. It gives up on a steak only if it finds no way to earn anything by it. It may keep that steak until it's binned, since it often saves one later.

### Bookings
- `book 3 d` for a steak of mine replaces any earlier booking for it. If that steak lies on A, `book 3 a d` does just the same, refusals included. Every other `book` that names a patch is a claim, and can first be refused as `claim` would be.
- `book 3` says `#3 doesn't fit.` just when `fit 3` would. An open order that fits only with a move gets `#3 fits only with a move. Type fit 3 for the ways.`
- `fit` lists just what `book` would accept, with a line for each starting patch that has a finish. My own steak starts where it lies. For any other order that isn't open, `fit 3` and `book 3` say `#3 isn't an open order.`
- `book`, `drop` and `go` end with one board, unless they're refused. `fit` prints none.
- My schedule is worked out afresh for each board, and each second of a plain wait, but not during a numbered wait or another action. Of those that work, it's the one with the earliest move for the lowest-numbered steak, then its earliest rest, then no turn or else the earliest, and then likewise for the next steak.
- A booked steak that I move by hand is then booked to finish there. One that's rested or binned just stops being booked.
- When no schedule works, the set of bookings that works and has the most in tips is kept. On a tie, it's the set with the lowest number that the other lacks. Each of the others gets its cue back, and a line, in number order after that second's events so far. `drop` can lose other bookings too, since the dropped steak then holds its patch.
