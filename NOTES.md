# Notes

## Open questions
- **Should the hallway itself be named as the bottleneck?** We always name the busiest role, even
  when more of it wouldn't help. If ten boxes have to come back through a hallway of 1, the report
  blames the carriers or the packers, though only a wider hallway is quicker. Spare workers also
  lower a role's share: with one box, ten packers who take an hour lose to a carrier who takes ten
  minutes. We could instead rerun the move with more of each, and name what saves the most time.
- **Is waiting for a full hallway a stalled handoff?** We say no. A packer waits for space for as
  long as it takes, and only a delay from outside makes a handoff time out. Otherwise a slow but
  healthy move would report stuck boxes.
- **What happens to a canceled room's box at the curb, or in a loader's hands?** It isn't loaded
  yet, so it goes back.
- **Where does a stuck box go?** It's set aside, in its room or at the curb, and stays there even if
  its room is canceled later. Left in the hallway, it could block the crew for good. So a box that
  can't be returned ends up at the curb, even if it had never left the hallway.
- **What counts against the hallway's capacity?** Staged boxes, and boxes that are being carried
  back in. A box on its way out frees its space when a carrier picks it up.
- **Do crews of many thousands matter?** We say no. Each step looks at the whole crew, so 100,000
  boxes take 3 seconds with 1,000 workers in each role, but 6 minutes with a million carriers.

## Rules that must always hold
1. The hallway never holds more boxes than fit.
2. Every box is in exactly one place, and the report says where, however the move ends.
3. Once a room is canceled, none of its boxes is loaded. Those that are staged or being carried go
   back, and those that are already loaded go on to the destination.
4. The crew never jams for good: unless it's halted, every move ends, whatever is canceled or stalls.
5. A box is reported stuck only after every try at its handoff has timed out.
6. The same plan always gives the same report.

## Other rules
- Workers take boxes in the plan's order. Carriers take returning boxes before outgoing ones, and
  those in the hallway before those at the curb.
- If several workers can act at the same moment, the one whose job or wait began first goes first.
  Each try is a new wait, but a stall that's extended doesn't begin one. In a tie it's packers, then
  carriers, then loaders, each by number.
- A command in the plan takes effect before anything that the crew does at the same moment. Those
  with the same time act in the plan's order, and any that come after the move has finished are
  ignored.
- A carrier whose box is canceled turns back as soon as the hallway has space. If there's none by the
  time they reach the curb, they leave the box there for later.
- A return takes as long as a carry, wherever it starts. Handing a box over, setting it aside and
  walking back empty-handed take no time of their own.
- The curb and the truck have no limit. Loaded boxes are "delivered" if the move finishes, and "on
  the truck" if it's halted.
- A retry begins as soon as a try times out, or for a packer, once the hallway has space again. Each
  handoff of each box has its own tries. A stall that ends just as a try would time out lets the box
  through. A cancel ends the retries of a box that's on its way out.
- Stalls that overlap last until the later one ends. Canceling a room twice changes nothing.
- The bottleneck is the role that spent the largest share of its time working or stalled. In a tie
  it's the earliest of packers, carriers and loaders. A move that takes no time gets no such analysis.
- Each percentage is rounded by itself, with a half going up, so a row may not add up to 100%. A
  carrier who goes on with a canceled box, until there's space to turn back, counts as working.
- A packer who leaves the last space to a returning box counts under "hallway full", even if the
  hallway is empty.
- A box that's picked up the moment it's put down doesn't count as having waited there.
- A name can't hold a slash or a control character. A room, a box within a room or a setting that's
  given twice is refused.
- Any space separates words, even a no-break one. Lines end with LF or CR LF, and a line with another
  kind of line break inside it is refused.
- A line is refused if its first `#` looks like part of a name, as in `box#2` or `room den #2`. Any
  other `#` begins a comment, so `room den tv #A2` has one box.
- With `--live`, a mistyped command is reported on standard error and the move goes on, as it does
  when the input ends. Without it, no commands are read from standard input.
- No report is printed if a signal comes while the plan is being read, or if the output is still
  blocked 5 seconds after one, as under a paused pager. If the output can't be written, the exit code
  is 101, or 141 for a closed pipe.
- A move that would outlast the simulated clock, about 36,000 years, is refused with exit code 2.
