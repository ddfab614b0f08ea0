# Notes

## Rules that must always hold
### Boxes
1. The boxes in the hallway never take more spaces than it has.
2. Every box is in exactly one place, and the report says where, however the move ends.
3. Once a room is canceled, none of its boxes is loaded. Those that are staged or being carried go
   back, and those that are already loaded go on to the destination.
4. A box is reported stuck only after every try at its handoff has timed out.

### The crew
5. The crew never jams for good: unless it's halted, every plan that's accepted ends, whatever its
   sizes and teams, and whatever is canceled or stalls.
6. A box is only ever carried by exactly as many carriers as it needs, and no carrier has two boxes
   at once.
7. No box is dropped or changes hands because its worker is leaving, and a worker who has gone never
   touches another.
8. Telling a worker to leave again is never a mistake.

### The report
9. The same plan always gives the same report.
10. Each trial's line is what you'd find by making that change to the plan, removing its halts and
    running it yourself.
11. Trials change nothing in the real move: its log, its exit code or the rest of its report.
12. The bottleneck is a change that saves time and leaves no more boxes stuck. No other such change
    saves more, counting a team's saving per carrier.
13. A halted move's report names every short role, and no other, unless the move took no time.

## Other rules
These are the rules that neither SPEC.md nor README.md gives.

### Reading a plan
- Any space separates words, even a no-break one. Lines end with LF or CR LF, and a line with another
  kind of line break inside it, such as a form feed, is refused. One at either end is harmless.
- A name can't hold a slash or a control character. A room, a box within a room or a setting that's
  given twice is refused.
- In `chair*3`, the count is plain digits and there has to be a name before the `*`, so a slip such
  as `chair *3` is refused. A `*` in a room's name is just part of it, and `stall` takes only one box.
- `for den/chair*2` needs chair1 and chair2 to be listed, however they were written, and leaves any
  chair3 alone.
- Two checks wait until the whole plan has been read, so any other mistake is reported first. One is
  the number in each `leave`, which may come before the line for its crew. After that, a `for` line
  that asks for too much space or too many carriers is refused, even if no box ends up with that value.

### The hallway and the curb
- A box takes all of its spaces while it's staged or being carried back in, and only enters or turns
  back once it fits. A box on its way out frees them when it's picked up.
- No packer stages a box while another waits for space with a bigger one. A packer who's still
  packing, or is in the middle of a stalled try, isn't waiting for space.
- Packers leave enough free for the biggest box that's waiting to turn back or to come in from the
  curb.
- The curb and the truck have no limit.

### Jobs and teams
- Workers take boxes in the plan's order. Carriers take returning boxes before outgoing ones, and
  those in the hallway before those at the curb. At the curb only the first is considered, and until
  it fits they go on carrying boxes out.
- While too few carriers are free for their next job, they take no other, and the box stays put. The
  job is chosen afresh whenever anything changes.
- A team is the carriers who've been free longest, then by number. It acts as one carrier, stays
  together through stalls and turning back, and shares one set of tries. All are free as soon as it
  puts the box down.

### Time, and who goes first
- If several workers can act at the same moment, the one whose job or wait began first goes first.
  Each try is a new wait, but a stall that's extended doesn't begin one. In a tie it's packers, then
  carriers, then loaders, each by number.
- A team's job begins on the turn of the member who's been free longest. Once it has picked its box
  up, it ranks in ties as its lowest number.
- A command in the plan takes effect before anything that the crew does at the same moment. Those
  with the same time act in the plan's order, and any that come after the move has finished are
  ignored.
- Handing a box over, setting it aside and walking back empty-handed take no time of their own.
- A move that would outlast the simulated clock, about 36,000 years, is refused with exit code 2.

### Canceled rooms
- A canceled room's box that's at the curb, or in a loader's hands, isn't loaded yet, so it goes back.
- A carrier whose box is canceled turns back as soon as it fits in the hallway. If it doesn't by the
  time they reach the curb, they leave the box there for later.
- A return takes the box's own carry time and a full team, wherever it starts.
- Canceling a room twice changes nothing.

### Stalls and stuck boxes
- Waiting for a full hallway isn't a stall. A packer waits for space for as long as it takes, and
  only a delay from outside makes a handoff time out.
- Stalls that overlap last until the later one ends. One that ends just as a try would time out lets
  the box through.
- A retry begins as soon as a try times out, or for a packer, once the hallway has space again. Each
  handoff of each box has its own tries. A cancel ends the retries of a box that's on its way out.
- A stuck box is set aside, in its room or at the curb, and stays there even if its room is canceled
  later. One that can't be returned ends up at the curb, even if it had never left the hallway.

### Leaving, and standstills
- A worker who's leaving goes the moment their box is out of their hands. A cancel takes it out of a
  packer's or a loader's hands. One who goes just as the move ends is listed as having left, and one
  who still has a box at a halt isn't.
- A `leave` is logged even if the worker has been told before. A whole role may leave if it isn't
  needed again.
- A box waits for packers when it isn't packed yet, for carriers when it's staged or waiting to go
  back, and for loaders when it's at the curb on its way out. It makes no role short until it gets
  there, but then it does even if other boxes are ahead of it.
- A move is at a standstill when too few workers are left for it to go on, and no command is still to
  come. We look ahead for one as far as a million timeouts, going by the plan and what has been typed
  so far, and accept the plan or the typed `leave` if that's not far enough to tell.
  - A plan that would come to one is refused before any step is printed. The line that's named is the
    `leave` of the last to go in the role that's short. A signal that comes while we look ahead at a
    plan halts the move at its start.
  - A move that comes to one anyway is halted there, and standard error says which role is short.

### The report
- Loaded boxes are "delivered" if the move finishes, and "on the truck" if it's halted.
- A move that takes no time gets no analysis, no list of who left or is short, and no trials.
- Each percentage is rounded by itself, with a half going up, so a row may not add up to 100%. If a
  role's workers all left at the very start, each of its shares is 0%.
- The time of each member of a team counts in the table. A carrier who goes on with a canceled box,
  until there's space to turn back, counts as working. A packer who leaves space for a returning box,
  or waits behind a bigger one, counts under "hallway full", even if the hallway is empty.
- The hallway "was full" when no space was free. A box that's picked up the moment it's put down
  doesn't count as having waited there.
- A halted move's busiest role is the one that spent the largest share of its time working or
  stalled. In a tie it's the earliest of packers, carriers and loaders. It's "mostly stalled" if it
  spent longer stalled than working.

### Trials
- A trial keeps every `for` line. Its commands are the plan's, even those that came too late for the
  real move, and those that were typed in time to take effect. One that was typed just after the crew
  had acted at some moment comes after them in the trial too. "No stalls" is only tried if one of
  those commands is a stall.
- The team that's tried is the largest that any box needs, canceled or not. A `for` line whose value
  no box ends up with doesn't count. The team's saving is divided by its size with no rounding.
- Finishing times are compared exactly, and the difference is rounded down to a second as the clock
  is, so `0:00:00 sooner` is a saving. Of changes that save as much, the earlier line is the bottleneck.
- A trial can't be simulated if its number would pass 9,223,372,036,854,775,807, if it would outlast
  the clock or come to a standstill, or once more tries have timed out than twice the real move's,
  plus a million. It's then never the bottleneck.

### Typed commands, signals and output
- With `--live`, a mistyped command or a refused `leave` is reported on standard error and the move
  goes on, as it does when the input ends. Without it, no commands are read from standard input.
- With `timeout 0s`, a typed command isn't heard until the retries end. A signal still halts the move.
- No report is printed if a signal comes while the plan is being read, or if the output is still
  blocked 5 seconds after one, as under a paused pager. If the output can't be written, the exit code
  is 101, or 141 for a closed pipe.

### Speed
- Crews of many thousands may be slow, since each step looks at the whole crew.
- With its trials, a run may take about six times as long as the move alone, seven if a box needs a
  team, or longer if a trial uses its extra million timeouts. Looking ahead for a standstill may take
  as long as one more move, or two for a typed `leave`.
