# Reviews
The two bugs below have since been fixed, and the owner has answered the questions. NOTES.md has the rules that hold today.

## 2027-01-08, of ca34d85

### Bug: a reply can take over three seconds when the grill is full
With `--seed 80458`, type these lines. The player then has all five patches.

    claim 12 e
    claim 11 d
    claim 5 c
    claim 7 b
    turn 5
    wait
    claim 8 a
    book 5 c
    book 7 c
    book 11 b
    book 12 d
    wait

- **Right answer:** each reply within a second. NOTES.md says "Every reply comes within a second", as the ticket for bookings asked.
- **What it did:** `book 12 d` took 3.2 s, and the last `wait`, which passes one second of the game, took 2.8 s. Each earlier reply took under 0.01 s. That's processor time, for `stet build`'s program on an idle machine.
- Other commands are slow there too. After the first seven lines, and then `book 5 c`, `book 11 c`, `book 12 d` and `book 8`, `fit 7` took 1.2 s to say `#7 doesn't fit.`
- It's rare. It took a search of crowded grills to find, and no other seed that I tried took over 0.3 s. There may be slower ones.

### For the owner to decide
The tickets or NOTES.md allow each of these, but a player could be hurt or misled.
1. **Should `go` stop when an unbooked steak needs you in the same second as a booked step?** With `--seed 822`, type `claim 1 e`, `wait 6`, `book 7`, and `go` 14 times. The last `go` rests #7 at second 42, and #1 is binned, for a $5 fine. Its `underdone: rest NOW` is never shown. A `wait` in place of that `go` shows it, and #1 can then earn $5.
2. **Should "doesn't fit" allow for Remy's schedule?** With `--seed 1`, after `wait 1`, `fit 2` says `#2 doesn't fit.` That counts Remy's steak as on A until it's due at 59, though the board says that Remy rests it at 24. `claim 2 d`, `wait` four times, `book 2` and `go` three times earn the full $16.
3. **Should a booking that moves be so easy to lose?** With `--seed 6`, `book 12 a d` is accepted, costs 6 seconds, and is lost in the same reply, since Remy takes D. E is free and would do, but the player has to book again. That befell 1,803 of 3,420 accepted opening bookings with a move to another heat (seeds 1 to 59, six pairs of patches).
4. **Should `book` take the two patches that `fit` lists for your own steak?** With `--seed 6`, after `claim 12 a`, `fit 12` says `start on A, finish on A/B/C/E`, but `book 12 a c` says `#12 isn't an open order.` Only `book 12 c` works.
5. **Should a slow steak's late cue say that it's late?** With `--seed 96`, after `wait 15`, `claim 1 b` and `wait 13`, the line is `too slow here: turn NOW`, just as in the last second that's safe. After `turn 1`, `wait` and `rest 1`, the steak is lopsided, and earns $3 of $15.

The open question in NOTES.md, on `book 6` for an order that fits only with a move, still stands. The program does what it says there.

### What I tried, and found nothing wrong with
- About 13,000 random games (1.5 million commands) against a separate model, written for this review. It checked Remy's clock and the cost of each action, doneness, tips, fines, the diners who leave, the winner and blocked moves. By a search of its own, it checked each answer of `fit` and `book`, each booked line, and which bookings are kept. It left about 4% of the games early, when its search grew too large, and few of the rest had four bookings at once.
- 14,000 games in which the player takes the patch that Remy plans to move to. Remy had 828 steaks binned. At none of the player's turns could it have rested one of them for a tip, with its hands free.
- Odd input: the largest and smallest seeds, bad seeds, numbers out of range, tabs, capitals, NUL, no last newline, closed input, and the game piped into itself.
- README.md's examples, and each thing that it calls proved. In a scratch copy, I made `book` claim without booking and `drop` end other bookings too, and `stet prove` still passed. README.md now says that those jobs are only tested.

## 2027-01-08, of cd3c647
This one looked at what the first left out: the `>` line, when a plain `wait` ends, crowded bookings and a release build.

### Bug: a plain `wait` sleeps through a steak's last second to keep its best tip
NOTES.md says that a plain wait ends when "it's a steak's last second to keep its best tip by staying or moving". The help says that it ends when a steak needs you. With `--seed 6`, type:

    claim 5 d
    wait 35
    wait

- **Right answer:** the last `wait` ends by second 44, the last in which #5 can earn its full $12. With `wait 3` in its place, `fit 5` says `start on D, finish on A/B/C`, and `turn 5`, `move 5 b`, `wait`, `wait`, `rest 5` earn the $12. After `wait 4`, #5 doesn't fit.
- **What it did:** it ran from second 41 to 59. All that time the line was `> lopsided: rest at 70-71`, and following it earns $6.
- It also befalls a player who has missed no cue. With `--seed 82743`, type `wait`, `claim 2 d`, and `wait` three times. The last runs from 35 to 39, past #2's last chance at 37. With `wait 2` in its place, `move 2 a`, `turn 2`, `wait` and `rest 2` earn $7. At 39, the same four earn $3.
- A plain `wait` or a `go` passed such a second 164 times in about 9,300 random games. In the cases that I looked at, most cost a few dollars of a tip that was already halved.

### The slow reply is still there, and a release has it too
The first review's `book 12 d`, with `--seed 80458`, took 4 to 7 s of processor time from run to run, both for `stet build`'s program and for `stet release`'s. About 40,000 other grills with four or five of the player's steaks gave no reply over a second.

### For the owner to decide
The first review's five questions stand. README.md doesn't promise the best tip in this one, but the board's advice costs the player money.

6. **Should `rest NOW` be shown when a turn or a short wait would double the tip?** With `--seed 3011`, after `claim 11 b`, `wait`, `turn 11`, `wait` and `wait 5`, the line is `> overdone: rest NOW`. `rest 11` earns $2 of $10, but `turn 11` and then `rest 11` earn $5. About one `>` line in 350 gave such advice. Nearly all said `overdone`, and a few `lopsided`.

### What I tried, and found nothing wrong with
- About 9,300 whole random games and 16,000 openings, with each `>` line checked against a search, written for this review, for the most that its steak could earn where it lies. No cue lost a full tip that the steak could have had there.
- The same games, each beside a twin that was played by hand, a second at a time. No plain `wait` passed a NOW, a due second or a patch coming free. The events came in order of time, no line after the help was over 80 columns, and the board never showed a step of Remy's in the past, or a move onto the player's steak.
  - Eleven twins parted ways. In the five that I looked at, Remy chose differently during one numbered wait than during as many `wait 1`s. No rule forbids that.
- About 3,000 games with four bookings at once, and 24 with five, played out by `go` alone. Each went just as it did by hand. In the third of them in which Remy took no patch that the schedule moved to, every booked steak earned its full tip.
- A real terminal, with Ctrl-C, and Ctrl-D at and within a line. Also CRLF, bytes that aren't UTF-8, a line of 200 MB, a folder as the input, and a full disk as the output.
