# crew

Simulates a move, to show where it will bog down. Packers stage boxes in a cramped hallway, carriers
take them to the curb, and loaders put them on the truck, all at once. Rooms can be canceled and
handoffs can stall, and however the move ends, the report says where every box is.

Build it with `stet release -o out/crew`, and then:

    out/crew examples/flat.plan             # runs the whole move at once
    out/crew examples/flat.plan --log       # prints each step too
    out/crew examples/flat.plan --live 60   # runs a minute each second, and takes typed commands

The first of those prints:

    Finished at 0:17:15 with 11 boxes: 6 delivered, 4 left at home, 1 stuck.

    crew       working  hallway full  stalled  idle
    3 packers      43%           28%       0%   30%
    1 carrier      81%            0%       4%   14%
    1 loader       22%            0%       9%   70%

    The hallway was full 68% of the time, and held at most 2 of 2.
    At most 3 boxes waited at the curb.
    Bottleneck: the carriers.

    kitchen
      delivered: plates pots pans
      stuck at the curb, couldn't be loaded: glasses

    study
      back in its room: desk books files lamp

    bedroom
      delivered: linen coats mirror

The exit code is 0 if the move finished, 1 if it finished with a box stuck, 2 if the plan or an
option is wrong, and 3 if it was halted. Ctrl-C, SIGTERM or SIGHUP also halts it, and the program
then prints the report and ends by that signal.

## The plan
A plan has one item on each line, and `#` begins a comment. A time is written as `45s` or `1h30m`.

| Line | Meaning | Default |
|-|-|-|
| `packers N`, `carriers N`, `loaders N` | the size of each crew | required |
| `hallway N` | how many boxes fit in the hallway | required |
| `room NAME BOX...` | a room and its boxes, each named by one word | |
| `pack TIME`, `carry TIME`, `load TIME` | how long each job takes for one box | 2m, 1m, 30s |
| `timeout TIME` | how long one try at a stalled handoff lasts | 30s |
| `tries N` | how many tries time out before the box is stuck | 3 |
| `at TIME COMMAND` | a command from outside, after the line for any room that it names | |

These are the commands. With `--live`, you can also type them as the move runs.

| Command | Effect |
|-|-|
| `cancel ROOM` | Its loaded boxes go on to the destination, those still in the room stay, and the rest go back through the hallway |
| `stall HANDOFF TIME` | Holds up that handoff for this long, or `forever`. It's `stage` (into the hallway), `carry` (onto the curb), `load` (onto the truck) or `return` (back into a room) |
| `stall HANDOFF ROOM/BOX TIME` | The same, for one box |
| `halt` | Stops the move, with every box where it is |

## How it works
Each worker is a task (src/crew.stet), and they share a ledger of boxes (src/ledger.stet). Time is
simulated: a timekeeper moves the clock on once every worker is waiting (src/site.stet).

Returning boxes need hallway space too. They can't jam the crew, because a carrier never stands
waiting for space with a box in hand, and packers leave the last space to a box that's coming back.

## What's proved, and what's tested
Proved of the ledger and the choice of jobs, for any order of steps:
- The hallway never holds more boxes than its capacity.
- Each box has exactly one place, none appears or vanishes, and the count for each place is right.
- A loaded box stays loaded. A canceled box that isn't loaded never will be, and if it's between its
  room and the truck, it can only end up back in its room or stuck on the way.
- No box goes round in circles. Carriers and loaders always have space to put down what they hold,
  and once they have, somebody has a step to take until every box is settled.

Only tested:
- That the workers' tasks take those steps, so that every move ends. A jam is also checked for at
  run time, where it would stop the program rather than hang it.
- Timeouts and retries, the times and percentages, reading the plan (including which boxes belong to
  a canceled room), typed commands, signals, and that the report lists each box once, where it is.
- That the order in which the tasks run doesn't change the result.

src/audit.tests plays the outside world against generated plans, and checks each step against the
spec. The scripts in test/ run the built program, with real signals and with 100,000 boxes.
