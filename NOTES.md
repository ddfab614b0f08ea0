# Notes

## Open questions
- **Is waiting for a full hallway a stalled handoff?** We say no. A packer waits for space for as
  long as it takes, and only a delay from outside makes a handoff time out. Otherwise a slow but
  healthy move would report stuck boxes.
- **What happens to a canceled room's box at the curb, or in a loader's hands?** It isn't loaded
  yet, so it goes back.
- **Where does a stuck box go?** It's set aside, in its room or at the curb, and stays there even if
  its room is canceled later. Left in the hallway, it could block the crew for good.
- **What counts against the hallway's capacity?** Staged boxes, and boxes that are being carried
  back in. A box on its way out frees its space when a carrier picks it up.

## Rules that must always hold
1. The hallway never holds more boxes than fit.
2. Every box is in exactly one place, and the report says where, however the move ends.
3. Once a room is canceled, none of its boxes is loaded. Those that are staged or being carried go
   back, and those that are already loaded go on to the destination.
4. The crew never jams for good: unless it's halted, every move ends, whatever is canceled or stalls.
5. A box is reported stuck only after every try at its handoff has timed out.
6. The same plan always gives the same report.
