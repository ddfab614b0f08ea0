# Reviews

## 2027-01-06, at a533ab2, after `leave` was added
No bug found.

### What was tried
- 40,000 random plans of up to 36 boxes, with furniture, cancels, stalls, leaves, halts, ties, jobs
  that take no time and more workers than boxes. Each was compared with a model written for this
  review, which simulates every worker and so has no spares. The steps, reports, trials and exit
  codes all agreed, and both refused the same 9,345 plans for leaving too few workers.
- 2,000 such plans with `--live`, and commands typed at random moments. None panicked or hung, and
  nobody took a new box after being told to leave.
- Floods of typed commands, closed input, the log piped back in, and signals during a move, during
  endless retries and while a plan is looked ahead at.
- Odd names, numbers and times, and a plan that's doubled, cut short, linked or replaced mid-move.
- A million boxes (11 s), 100,000 canceled rooms, 100,000 `for` lines with as many stalls, and 50,000
  leaves (under 2 s each), and the largest crews that can be written.

### For the owner to decide
Each of these follows NOTES.md, but could mislead a chief. Unless it says otherwise, the plan has one
worker in each role and `hallway 2`.

1. **A later `halt` hides a `leave` that strands the move.** `room den box*20` with
   `at 10m leave loader 1` is refused. Add `at 8h halt`, and it's accepted, as is the same `leave`
   when it's typed. The crew stands idle for over seven hours with 16 boxes at the curb. The report
   lists those boxes and who left, but nothing says that a role was short. Should it?
2. **A typed `leave` is refused for a standstill that it didn't cause.** Use `packers 2`,
   `carriers 2`, `room den piano`, `for den carriers 2 load 20m`, `at 4m leave carrier 2` and
   `at 2h leave packer 1`, and type `cancel den` at about 0:08:00. The piano can't go back now, but
   the move isn't halted until 2:00:00, when the plan's last command has come. Meanwhile
   `leave packer 2` is refused for lack of carriers, and `leave carrier 2` gets "carrier 2 can't
   leave", though that carrier went at 0:04:00. Should the `cancel` get the warning instead?
3. **A `#` before a letter drops boxes without a word.** `room den tv #A2 lamp sofa` moves one box
   and exits with 0, while `#2` in the same place is refused. Is that safe for a chief whose labels
   look like `#A2`?
4. **"Can't be simulated" doesn't say that a role ran short.** With `room den a b`,
   `at 0s stall stage den/b forever` and `at 4m leave loader 1`, the report has
   `No stalls: can't be simulated.` The move only finishes because b gets stuck, so the loader can't
   really be spared, and the chief isn't told so. Should the line give its reason?

## 2027-01-06, at 98c92da, a second look
One small bug found. Unless it says otherwise, each plan below has one worker in each role and
`hallway 2`.

### Bug: a form feed inside a line loses a room or a cancel, with no warning
`\f` stands for a form feed, as in `printf`. It's the page break in text taken from a paged document,
so it's unlikely in a plan that was typed by hand.

| Input | What the program did |
|-|-|
| `room den a b # page 1\froom hall c d` | Delivered 2 boxes and exited with 0. The hall isn't in the report |
| `room den a b\fat 1m cancel den` | Canceled nothing, reported `delivered: a b at 1m cancel den` and exited with 0 |

Both should be refused with exit code 2. NOTES.md says that "a line with another kind of line break
inside it is refused", and Unicode counts a form feed as one, just as it does a vertical tab. With a
vertical tab in its place, both plans are refused.

### What was tried
- 852 moves with `--live` and typed commands, each run again with those commands as `at` lines, at a
  time within the second that the log gave. 843 gave the same log, report, trials and exit code. The
  other 9 were halted when typed and refused when planned, as NOTES.md says of a stranded move.
- 2,569 random plans with furniture, cancels, stalls and leaves. Every trial's line matched a run of
  the edited plan. The report was the same with the crew's lines last, tabs, CR LF, comments and a
  byte order mark, and it scaled exactly when seconds became hours.
- `--live` on a terminal: half-typed lines, arrow keys, bad UTF-8, Ctrl-C, Ctrl-D, Ctrl-S, and being
  stopped and resumed. Also `nohup`, the highest speed, and a file of commands that outlasts the move.
- 8,000 commands that raced the live clock. Each was logged once, in order.
- Wrong options, a folder as the plan, closed or full output, 34 ways to write a time, and 19
  invisible or odd characters in a name.

### For the owner to decide
Each of these follows README.md or NOTES.md, but could mislead or hold up a chief. The four above are
still open.

5. **When boxes need teams, the bottleneck can point away from the carriers.** Use `carriers 2`,
   `room hall box*4`, `room den sofa*20` and `for den carriers 2 carry 10m`. The carriers work 96% of
   the time, but a third has nobody to pair with, so the report says `One more carrier: same time.`
   and `Bottleneck: the packers.` That packer saves 0:04:00, where two more carriers save 1:38:00.
   Should one more team be tried too?
6. **The bottleneck can be the change that gives up soonest.** With `room den box*20`, `load 10m` and
   `at 0s stall stage forever`, all 20 boxes get stuck. The report says `Bottleneck: the packers.`,
   since another packer gets them all stuck 0:35:00 sooner. "No stalls" delivers all 20, but ends
   later and so isn't named. Should fewer stuck boxes count for more than time?
7. **A room's name of two words adds a box.** `room living room sofa tv` is a room called `living`
   with three boxes, one of them called `room`. It's packed, carried and counted in the move's time.
   Should a box with that name get a warning?
8. **A large number that's meant as "no limit" is slow.** `room den box*10` with `tries 999999` and
   `at 0s stall load forever` took 37 s, and with 100 boxes it was stopped after 170 s. With 999999
   for each crew and the hallway, 1,000 boxes took half a second and 10,000 took 47 s. Nothing is
   printed meanwhile. You've accepted slow crews of many thousands, but should `tries` have a limit?

## The owner's answers
The form feed and cases 1, 2, 3 and 5 have been mended. Cases 4, 6, 7 and 8 stand as they are.
