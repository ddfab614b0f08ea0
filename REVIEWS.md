# Reviews

## 2027-01-06, at a533ab2, after `leave` was added
No bug found.

### What was tried
- 40,000 random plans of up to 36 boxes, with furniture, cancels, stalls, leaves, halts, ties, jobs
  that take no time and more workers than boxes. Each was compared with a model written for this
  review, which simulates every worker and so has no spares. The steps, reports, trials and exit
  codes all agreed, and both refused the same 9,345 plans for leaving too few workers.
- 2,000 such plans with `--live`, and commands typed at random moments. None panicked or hung, and
  nobody took a new box after being told to leave.
- Floods of typed commands, closed input, the log piped back in, and signals during a move, during
  endless retries and while a plan is looked ahead at.
- Odd names, numbers and times, and a plan that's doubled, cut short, linked or replaced mid-move.
- A million boxes (11 s), 100,000 canceled rooms, 100,000 `for` lines with as many stalls, and 50,000
  leaves (under 2 s each), and the largest crews that can be written.

### For the owner to decide
Each of these follows NOTES.md, but could mislead a chief. Unless it says otherwise, the plan has one
worker in each role and `hallway 2`.

1. **A later `halt` hides a `leave` that strands the move.** `room den box*20` with
   `at 10m leave loader 1` is refused. Add `at 8h halt`, and it's accepted, as is the same `leave`
   when it's typed. The crew stands idle for over seven hours with 16 boxes at the curb. The report
   lists those boxes and who left, but nothing says that a role was short. Should it?
2. **A typed `leave` is refused for a standstill that it didn't cause.** Use `packers 2`,
   `carriers 2`, `room den piano`, `for den carriers 2 load 20m`, `at 4m leave carrier 2` and
   `at 2h leave packer 1`, and type `cancel den` at about 0:08:00. The piano can't go back now, but
   the move isn't halted until 2:00:00, when the plan's last command has come. Meanwhile
   `leave packer 2` is refused for lack of carriers, and `leave carrier 2` gets "carrier 2 can't
   leave", though that carrier went at 0:04:00. Should the `cancel` get the warning instead?
3. **A `#` before a letter drops boxes without a word.** `room den tv #A2 lamp sofa` moves one box
   and exits with 0, while `#2` in the same place is refused. Is that safe for a chief whose labels
   look like `#A2`?
4. **"Can't be simulated" doesn't say that a role ran short.** With `room den a b`,
   `at 0s stall stage den/b forever` and `at 4m leave loader 1`, the report has
   `No stalls: can't be simulated.` The move only finishes because b gets stuck, so the loader can't
   really be spared, and the chief isn't told so. Should the line give its reason?
