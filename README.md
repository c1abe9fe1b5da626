# Two Cooks and One Grill

A scheduling duel at the terminal. You and Remy, the computer, share a grill with five patches and compete for twelve orders. Actions cost seconds, whoever is earlier on the clock moves next, and all the meat keeps cooking. The cook with more tips wins.

    stet build
    tmp/main             # a new evening
    tmp/main --seed 6    # the same orders every time

## How to play

| Command | Seconds | What it does |
|-|-|-|
| `claim 12 a` | 6 | Takes order 12, and lays its steak on patch A |
| `turn 12` | 2 | Puts its other side down |
| `move 12 d` | 3 | Shifts it to patch D |
| `rest 12` | 4 | Takes it off and serves it, no later than its due second |
| `wait 5` | 5 | Does nothing for that long |
| `wait` | 1 or more | Does nothing until a steak needs you or a patch comes free |
| `look`, `help`, `quit` | 0 | |

First letters will do, as in `c 12 a`. You win ties on the clock.

The side that's down gains 3 doneness a second on the hot patch, 2 on a warm one and 1 on a cool one. For the full tip, the two sides add up to the order's range and are within 10 of each other. A seared steak also needs 6 seconds on hot, and a smoked one 15 on cool. Each flaw halves the tip. A steak that's late, or more than 10 outside its range, costs $5.

With `--seed 6`, after `claim 12 a`, the board begins:

    == Second 6 == You $0, Remy $0 == Remy acts next at 6 ==
    GRILL                                               DUE  TIP  DOWN + UP
    A hot  +3  You  #12 well-done 70-79, seared 6/6     110  $21  18 + 0 = 18
                        > turn at 12-13
    B warm +2  free
    C warm +2  free
    D cool +1  Remy  #2 rare 30-39, smoked 6/15          51  $18  6 + 0 = 6
                        Remy will turn at 10, rest at 30
    E cool +1  free

The `>` line says what your steak needs if it stays put. The open orders below it show how long each would take at each heat. Remy's schedule is on the board too, so if it counts on a patch, you can get there first. Remy will do the same to you.

## What's proved
- The cook with less time on the clock is next, and you win a tie. An action adds its seconds to that cook's clock alone.
- Each steak on the grill gains exactly the seconds that pass, at its patch's heat, and its doneness depends only on its seconds at each heat.
- A patch holds one steak, an order never changes hands, and a cook can't turn, move or serve the other's steak.
- A diner is served at most once, in time, with the steak that was on the grill. Only its cook gains or loses by it, the full tip is for exactly what was ordered, and the winner is the cook with more tips.
- An action that's refused changes nothing. Until the game is over, a cook may always wait, claim an open order for a free patch, and turn, rest or move their own steak to a free one.
- Every action takes at least a second, and the game is over once both clocks pass the last deadline.

## What's checked as it runs
Before each claim, Remy plays its schedule out under the real rules with you standing idle, and goes ahead only if every one of its steaks earns the full tip. It's proved that no claim skips this check. The check itself, and that Remy then keeps to the schedule, are only tested.

## What's only tested
Each action's cost and that it does what it says, the size of a reduced tip, the deal, Remy's search and its hogging, the cues, the commands and all that's printed. Random games are compared with a plain second-by-second model.
