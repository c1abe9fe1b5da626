# Reviews

## 2027-01-08, of ca34d85

### Bug: a reply can take over three seconds when the grill is full
With `--seed 80458`, type these lines. The player then has all five patches.

    claim 12 e
    claim 11 d
    claim 5 c
    claim 7 b
    turn 5
    wait
    claim 8 a
    book 5 c
    book 7 c
    book 11 b
    book 12 d
    wait

- **Right answer:** each reply within a second. NOTES.md says "Every reply comes within a second", as the ticket for bookings asked.
- **What it did:** `book 12 d` took 3.2 s, and the last `wait`, which passes one second of the game, took 2.8 s. Each earlier reply took under 0.01 s. That's processor time, for `stet build`'s program on an idle machine.
- Other commands are slow there too. After the first seven lines, and then `book 5 c`, `book 11 c`, `book 12 d` and `book 8`, `fit 7` took 1.2 s to say `#7 doesn't fit.`
- It's rare. It took a search of crowded grills to find, and no other seed that I tried took over 0.3 s. There may be slower ones.

### For the owner to decide
The tickets or NOTES.md allow each of these, but a player could be hurt or misled.
1. **Should `go` stop when an unbooked steak needs you in the same second as a booked step?** With `--seed 822`, type `claim 1 e`, `wait 6`, `book 7`, and `go` 14 times. The last `go` rests #7 at second 42, and #1 is binned, for a $5 fine. Its `underdone: rest NOW` is never shown. A `wait` in place of that `go` shows it, and #1 can then earn $5.
2. **Should "doesn't fit" allow for Remy's schedule?** With `--seed 1`, after `wait 1`, `fit 2` says `#2 doesn't fit.` That counts Remy's steak as on A until it's due at 59, though the board says that Remy rests it at 24. `claim 2 d`, `wait` four times, `book 2` and `go` three times earn the full $16.
3. **Should a booking that moves be so easy to lose?** With `--seed 6`, `book 12 a d` is accepted, costs 6 seconds, and is lost in the same reply, since Remy takes D. E is free and would do, but the player has to book again. That befell 1,803 of 3,420 accepted opening bookings with a move to another heat (seeds 1 to 59, six pairs of patches).
4. **Should `book` take the two patches that `fit` lists for your own steak?** With `--seed 6`, after `claim 12 a`, `fit 12` says `start on A, finish on A/B/C/E`, but `book 12 a c` says `#12 isn't an open order.` Only `book 12 c` works.
5. **Should a slow steak's late cue say that it's late?** With `--seed 96`, after `wait 15`, `claim 1 b` and `wait 13`, the line is `too slow here: turn NOW`, just as in the last second that's safe. After `turn 1`, `wait` and `rest 1`, the steak is lopsided, and earns $3 of $15.

The open question in NOTES.md, on `book 6` for an order that fits only with a move, still stands. The program does what it says there.

### What I tried, and found nothing wrong with
- About 13,000 random games (1.5 million commands) against a separate model, written for this review. It checked Remy's clock and the cost of each action, doneness, tips, fines, the diners who leave, the winner and blocked moves. By a search of its own, it checked each answer of `fit` and `book`, each booked line, and which bookings are kept. It left about 4% of the games early, when its search grew too large, and few of the rest had four bookings at once.
- 14,000 games in which the player takes the patch that Remy plans to move to. Remy had 828 steaks binned. At none of the player's turns could it have rested one of them for a tip, with its hands free.
- Odd input: the largest and smallest seeds, bad seeds, numbers out of range, tabs, capitals, NUL, no last newline, closed input, and the game piped into itself.
- README.md's examples, and each thing that it calls proved. In a scratch copy, I made `book` claim without booking and `drop` end other bookings too, and `stet prove` still passed. README.md now says that those jobs are only tested.
