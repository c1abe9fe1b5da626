# Two Cooks and One Grill

This is a scheduling duel that you play at the terminal. You and Remy, the computer, share a grill with five patches and compete for twelve steak orders. Every action costs seconds, whoever is earlier on the clock acts next, and all the meat keeps cooking meanwhile. When no order is left, the cook with more tips wins.

## Your first steak

Build the game and start it. The seed deals the same orders every time, and without one you get a new evening.

    stet build
    tmp/main --seed 6

The game prints its help and a board, which lists the open orders and how long each would take at each heat. Type `claim 12 a` to take order 12 and lay its steak on patch A. The next board begins:

    == Second 6 == You $0, Remy $0 == Remy acts next at 6 ==
    GRILL                                               DUE  TIP  DOWN + UP
    A hot  +3  You  #12 well-done 70-79, seared 6/6     110  $21  18 + 0 = 18
                        > turn at 12-13
    B warm +2  free
    C warm +2  free
    D cool +1  Remy  #2 rare 30-39, smoked 6/15          51  $18  6 + 0 = 6
                        Remy will turn at 10, rest at 30
    E cool +1  free

This diner wants a doneness of 70 to 79 by second 110, and will tip $21. Your steak has 18 so far, all on the side that's down. The `>` line says what to do next if the steak stays where it is, so type these four lines:

    wait
    turn 12
    wait
    rest 12

Here each `wait` ends when the line says NOW, and `rest` serves the steak:

    [ 24] You rest #12 at 72: perfect! Tip: $21.

## Playing an evening

Remy has claimed four orders by then, so to win you'll have to keep several steaks going at once. You act first, and you win ties on the clock.

| Command | Seconds | What it does |
|-|-|-|
| `claim 12 a` | 6 | Takes order 12, and lays its steak on patch A. |
| `turn 12` | 2 | Puts the steak's other side down. |
| `move 12 d` | 3 | Shifts the steak to patch D. |
| `rest 12` | 4 | Takes the steak off and serves it, no later than its due second. |
| `wait 5` | 5 | Does nothing for that long. |
| `wait` | 1 or more | Does nothing until a steak needs you or a patch comes free. |
| `look`, `help`, `quit` | 0 | Show the board, show the rules and leave the game. |

First letters will do, as in `c 12 a`.

The side that's down gains 3 doneness a second on the hot patch, 2 on a warm one and 1 on a cool one. For the full tip, the two sides add up to the order's range and are within 10 of each other. A seared steak also needs 6 seconds on hot, and a smoked one 15 on cool. Each flaw halves the tip. A steak that's late, or more than 10 outside its range, costs you $5.

The `>` line never tells you to move a steak, so that's up to you when it says `too slow` or asks for another heat. Remy's schedule is on the board too. If it counts on a patch, you can get there first, and Remy will do the same to you.

## Booking a steak

If you book a steak, the game finds the seconds for its steps, and `go` takes them. With `--seed 6`, typing `book 12`, `go` and `go` earns the same $21.

| Command | Seconds | What it does |
|-|-|-|
| `book 12` | 6 or 0 | Books order 12 and chooses its patch. It's free if you already have the steak. |
| `book 12 d` | 6 or 0 | Does the same, but has the steak finish on D. An open order starts there too. |
| `book 12 a d` | 6 or 0 | Does the same, but has the steak start on A and move to D. |
| `fit 12` | 0 | Lists the patches on which order 12 can start and finish. |
| `go` | 1 or more | Waits for your next booked step, and does it. It stops short if the wait ends sooner, or an unbooked steak needs you. |
| `drop 12` | 0 | Ends the booking. |

A booking is accepted only if a schedule works for it and all your others, so that each would earn its full tip if Remy did nothing more. If you miss a step, or Remy takes a patch that you need, the game keeps the best-paid bookings that still fit, and tells you of the rest.

"Doesn't fit" only means that there's no such schedule with one move and one turn at most for each steak. It also supposes that Remy's steaks, and any that you haven't booked, stay where they are until they're due. So an order that doesn't fit may still earn its full tip if you cook it by hand.

[NOTES.md](NOTES.md) has the finer rules, such as just when `wait` and `go` stop.

## What's proved

`stet prove` checks these for every game.

- **The rules hold.** The cook who's earlier on the clock acts next, and an action does just what it says or is refused at no cost. A steak's doneness depends only on its seconds at each heat. A patch holds one steak, no cook can touch the other's, and tips, fines and the winner are as described above.
- **Remy plays fair.** It never tries an action that would be refused. It plays a schedule out before each claim, and that check is proved right, so the steaks that it then holds earn their full tips if you only wait.
- **Bookings are exact.** The schedule that the game holds for you always works. Of the patches that you could start on, `book` accepts and `fit` finds just those for which one does, within the limits above. A booked steak earns its full tip if you take each step when it's due, wait a second at a time in between, and Remy takes no patch that your schedule moves to.
- **Waiting is safe.** After its first second, a plain `wait` never passes what the game works out to be an unbooked steak's last chance at its best tip. A `go` that has waited takes no step during which an unbooked steak is due or has a cue for that second.
- **The game ends, and doesn't crash.** Each of your turns is later than the last, and it's over once both clocks pass the last deadline. No seed and nothing that you type can crash it, which leaves out running out of memory, and a failure of the terminal.

## What's only tested

`stet test --scripts` tries the rest on examples and random games, and compares much of it with plain, slow models.

- The commands, all that's printed, each action's seconds, each patch's heat and the mix of orders are only tested.
- So is how well Remy plays: whether it finds a schedule, which order it takes and when it hogs a patch.
- Tests show that following the `>` line earns the full tip whenever the steak could earn it where it lies. The cue for a steak that's too slow is a rule of thumb.
- The search behind a last chance is proved exact, but what it's given and how it cooks a steak are only tested. So are the other reasons for `wait` and `go` to stop, and that they stop no sooner.
- It's only tested that `book`, `drop` and `go` do what you asked and keep your other bookings, that the search counts every schedule that you could play within its limits, and which schedule or bookings are chosen.

How long a reply takes isn't proved. The slowest that was measured took 0.14 seconds: `wait 999` with `--seed 39229`, in which Remy plays a whole evening. In about 80,000 games on a crowded grill, the slowest was a `book` with `--seed 12298`, which took 0.06 seconds. test/crowded.sh has both, and fails if one takes a second.
