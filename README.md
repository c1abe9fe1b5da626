# Two Cooks and One Grill

A scheduling duel at the terminal. You and Remy, the computer, share a grill with five patches and compete for twelve orders. Actions cost seconds, whoever is earlier on the clock moves next, and all the meat keeps cooking. The cook with more tips wins.

    stet build
    tmp/main             # a new evening
    tmp/main --seed 6    # the same orders every time

## How to play

| Command | Seconds | What it does |
|-|-|-|
| `claim 12 a` | 6 | Takes order 12, and lays its steak on patch A |
| `turn 12` | 2 | Puts its other side down |
| `move 12 d` | 3 | Shifts it to patch D |
| `rest 12` | 4 | Takes it off and serves it, no later than its due second |
| `wait 5` | 5 | Does nothing for that long |
| `wait` | 1 or more | Does nothing until a steak needs you or a patch comes free |
| `book 12 a d` | 6 | Claims order 12 for A, and has its steps planned to finish on D. `book 12 a` finishes on A |
| `book 12 d` | 0 | Has steps planned for a steak that you already have, to finish on D. So does `book 12 a d`, if it lies on A |
| `book 12` | 6 or 0 | Books order 12, or your steak 12, and has its patch chosen |
| `fit 12` | 0 | Lists the patches on which order 12 can be booked |
| `drop 12` | 0 | Ends its booking |
| `go` | 1 or more | Waits for your next booked step, and does it. It stops short when the wait ends sooner, or an unbooked steak needs you |
| `look`, `help`, `quit` | 0 | |

First letters will do, as in `c 12 a`. You win ties on the clock.

The side that's down gains 3 doneness a second on the hot patch, 2 on a warm one and 1 on a cool one. For the full tip, the two sides add up to the order's range and are within 10 of each other. A seared steak also needs 6 seconds on hot, and a smoked one 15 on cool. Each flaw halves the tip. A steak that's late, or more than 10 outside its range, costs $5.

With `--seed 6`, after `claim 12 a`, the board begins:

    == Second 6 == You $0, Remy $0 == Remy acts next at 6 ==
    GRILL                                               DUE  TIP  DOWN + UP
    A hot  +3  You  #12 well-done 70-79, seared 6/6     110  $21  18 + 0 = 18
                        > turn at 12-13
    B warm +2  free
    C warm +2  free
    D cool +1  Remy  #2 rare 30-39, smoked 6/15          51  $18  6 + 0 = 6
                        Remy will turn at 10, rest at 30
    E cool +1  free

The `>` line says what your steak needs if it stays put. The open orders below it show how long each would take at each heat. Remy's schedule is on the board too, so if it counts on a patch, you can get there first, and the board says when you're blocking its move. Remy will do the same to you.

A steak that won't reach its range in time where it lies still gets a cue, such as `> too slow here: turn at 28-30`, which is when its down side is about halfway to the range. That cue is a rule of thumb, and no cue covers a move. An overdone steak's line leads to the most that it can still earn where it lies, which may take a turn or a short wait.

A plain `wait` also ends at an unbooked steak's *last chance*: a second after which it could earn less, by one turn at most and one move at most to a patch that's free now. Its line may not say NOW then, since it may need a move.

To have the seconds found for you, book the steak. With `--seed 6`, after `book 12 a b`, its line is:

    > booked: move to B NOW, turn at 12, rest at 32

A booking is accepted only if a schedule *works* for it and all your others: with Remy doing nothing more, you could take each step in its second, and every booked steak would earn its full tip. Each gets one move at most, one turn at most and a rest. Type `go` until they're served, or act by hand, and the schedule is worked out again. If you miss a step, or Remy takes a patch that you need, the game keeps the best-paid bookings that still fit, and tells you of the rest. Remy can't see your bookings.

A `go` that has had to wait just shows the board if an unbooked steak needs you in the step's first second, or would be due or say NOW before the step is over. See to that steak, or type `go` again to take the step anyway.

If you don't mind which patch, leave it out. For an open order, `book 12` claims the first free patch from A to E on which the steak can both start and finish. If it would have to be moved, you're told so at no cost, and `fit 12` lists the pairs of patches that you can name. A steak that you already have is booked, for free, to finish where it lies, or else on the first patch from A to E that works. That replaces any earlier booking for it.

## What's proved
**The rules**
- The cook with less time on the clock is next, and you win a tie. An action adds its seconds to that cook's clock alone.
- An action does just what it says, to the order and on the patch that it names. Anything else that changes is the work of time: an open order goes once the hot patch is too slow for it, and a steak is binned once it's overdue, and neither any sooner.
- Each steak on the grill gains exactly the seconds that pass, on the side that's down and at its patch's heat. Its doneness depends only on its seconds at each heat.
- A patch holds one steak, an order never changes hands, and a cook can't turn, move or serve the other's steak.
- A diner is served at most once, in time, with the steak that was on the grill. Only its cook gains or loses by it. The full tip is for exactly what was ordered, each flaw halves it, and a steak that's binned or sent back costs $5. The winner is the cook whose tips add up to more.
- An action that's refused changes nothing. Until the game is over, a cook may always wait, claim an open order for a free patch, and turn, rest or move their own steak to a free one.
- The orders are numbered by when they're due, from second 42 to 113.

**Remy**
- It claims an order only with a schedule that would earn the full tip on that order, and on every steak that it has, if you only waited. The search isn't proved to find one: Remy plays each schedule out before it claims, and that check is proved to be right.
- If you do only wait from then on, for any lengths of time, those steaks do earn their full tips. Remy may change its schedule meanwhile, but only for another that would. The proof stops at your next claim, turn, move or rest.
- Whatever you do, it never picks an action that would be refused.
- When it takes a patch in order to block you, you have a steak on a different heat, and it leaves no patch of the blocked heat free. Its own steaks would still earn their full tips if you only waited. Whether your steak really needs that heat is only tested.

**A slow steak's cue**
- Say that you turn a slow steak just once, when it's cued on the patch where it lies, and its down side is at most half of its range's low end (30, for 60-69). Wherever you then move it, it isn't lopsided if you serve it underdone for a tip, or in its first second in range. The board goes on saying `turn NOW` a little past half, and a turn that late can leave it lopsided.

**Your unbooked steaks**
- A plain `wait` never passes a last chance, other than one in the second that you type it. The search for a steak's best tip gives the most that any timing of one turn, one move and a rest earns. That it's given the right steak, patches and seconds, and that a timing's two sides cook as they would on the grill, is only tested.
- A `go` that has waited never takes a step during which an unbooked steak, left alone, is due or has a cue for that second. That those are the cues that the board shows as NOW is only tested.

**Bookings**

Here a schedule *works* only if it needs no more than one move and one turn for each steak. It also has to assume that Remy's steaks, and any that you haven't booked, stay where they are until they're due. So an order that doesn't fit may still earn its full tip if you cook it by hand.
- The schedule that the game holds for you always works, and `go` is refused only when nothing is booked.
- A `book` that names a patch is accepted just when a schedule works for it and your other bookings. If it claims an order, that claim has to be allowed too.
- `fit` finds every start and finish for which a schedule works, and no others. Those are just the pairs of patches that `book` accepts, for your own steak too.
- A `book` with no patch is accepted just when naming a single patch would be. It takes the first such patch, in the order given above, and does just what naming it would. It finds that an order doesn't fit only when no start and finish works, and that it needs a move only when some do.
- When the schedule is worked out again, it keeps all the bookings that it's given, if one works for them all.
- Each booked steak stays booked until it has earned its full tip, so long as you take each step when it's due, wait a second at a time in between, and Remy takes no patch that your schedule moves to.
- A `book`, `drop` or `go` that's refused changes nothing. Dropping a booking, or booking a steak that you already have, changes no clock, steak or order, and nothing of Remy's.

**The end**
- Remy's turns always come to an end, each of yours is later than the last, and the game is over once both clocks pass the last deadline.
- No seed and nothing that you type can crash the game. That leaves out running out of memory, and a failure of the terminal itself.

## What's only tested
- How many seconds each action costs, and which patch has which heat.
- That Remy claims anything at all, which order it prefers, that it does hog or stay on a patch that you need, and how much it saves of a steak that you've spoiled.
- That only taking a patch that Remy counts on can spoil its schedule.
- The deal's mix of orders, and that each can earn its full tip.
- That following the `>` line earns the full tip whenever the steak could earn it where it lies, and half if it can only be a little underdone. An overdone steak's line is compared with the most that any number of turns could earn there.
- That a slow steak gets a cue at all, which seconds the cue gives, and the other reasons for a plain `wait` to end, including that it never passes a NOW.
- That `wait` and `go` stop no sooner than they should, and that `go` stops for a steak's last chance or a patch that it needs.
- That an accepted `book` makes the claim and the booking that you asked for, that `drop` ends the one that you name, and that `go` keeps to the schedule.
- That your other bookings are carried over when you book, drop or depart from the schedule, and what a move by hand does to a booking.
- That the search counts every schedule that you could play, within the limits given under Bookings.
- Which schedule is chosen when several work, and which bookings are kept when they don't all fit.
- That an evening with bookings goes just as it would by hand.
- The commands and all that's printed. That includes the score, the winner's name, that the schedule on the board is the one that Remy follows, and that it never shows a move to a patch where your steak would still be.

How long a reply takes isn't proved. The slowest that was measured took 0.14 seconds: `wait 999` with `--seed 39229`, in which Remy plays a whole evening. Among about 80,000 games with four or five steaks of yours on the grill, many of them varied to be as slow as possible, the slowest reply took 0.06 seconds. It's a `book`, with `--seed 12298`. test/crowded.sh has both, and fails if one takes a second.

Random games are also compared with a plain second-by-second model, after every action: the clocks, what's refused, the steaks, the orders that leave, the tips, the fines and the winner.
