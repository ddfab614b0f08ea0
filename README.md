# crew

`crew` simulates a house move, so that a crew chief can see where it will bog down. Packers stage
boxes in a cramped hallway, carriers take them to the curb, and loaders put them on the truck, all at
once. Rooms can be canceled, handoffs can stall and workers can go home early. However the move ends,
the report says where every box is.

## Running a move
You describe the move in a plan, which gives the crew, the hallway, the rooms with their boxes, and
anything that happens along the way. This one is examples/flat.plan:

    # A small flat with a narrow hallway.
    packers 3
    carriers 1
    loaders 1
    hallway 2

    room kitchen plates pots pans glasses
    room study desk books files lamp
    room bedroom linen coats mirror

    at 0s stall load kitchen/glasses forever  # It won't fit on the truck.
    at 4m stall carry 45s                     # A neighbor blocks the steps.
    at 9m cancel study

From the project's top folder, build the program and run it on that plan:

    stet release -o out/crew
    out/crew examples/flat.plan

It runs the whole move at once, and prints this report:

    Finished at 0:17:15 with 11 boxes: 6 delivered, 4 left at home, 1 stuck.

    crew       working  hallway full  stalled  idle
    3 packers      43%           28%       0%   30%
    1 carrier      81%            0%       4%   14%
    1 loader       22%            0%       9%   70%

    The hallway was full 68% of the time, and held at most 2 of 2.
    At most 3 boxes waited at the curb.
    One more packer: same time.
    One more carrier: 0:06:45 sooner.
    One more loader: 0:01:00 sooner.
    One more hallway space: same time.
    No stalls: 0:02:45 sooner, 1 fewer stuck.
    Bottleneck: the carriers.

    kitchen
      delivered: plates pots pans
      stuck at the curb, couldn't be loaded: glasses

    study
      back in its room: desk books files lamp

    bedroom
      delivered: linen coats mirror

The table shows how each role spent its time, and the lines below it show what would speed the move
up. Here a second carrier would help the most.

Add `--log` to print each step before the report. Add `--live 60` to watch the move at a minute each
second, and type commands as it goes.

The exit code is 0 if the move finished, 1 if it finished with a box stuck, 2 if the plan or an
option is wrong, and 3 if it was halted. Ctrl-C, SIGTERM or SIGHUP also halts it, and the program
then prints the report and ends by that signal.

## The bottleneck
After a move finishes, it's tried again from the start with each of the changes above. Each trial
gets the same commands, planned or typed, except for `halt`. Its line says how much sooner or later
it finished, and how many more or fewer boxes got stuck, or that it's too large, too long or too
short of workers and `can't be simulated`. The bottleneck is the change that saves the most time
without leaving more boxes stuck, if there is one.

One more carrier may have nobody to pair with. So if some box needs a team, as many more carriers as
the largest team are tried too, on a line such as `2 more carriers: 1:38:00 sooner.` That line shows
the whole saving, but for choosing the bottleneck it counts per carrier, here as 0:49:00.

Only one change is tried at a time, so two roles that keep pace with each other may each show little
gain, even if more of both would help a lot.

A halted move gets no trials, and names the role that was `Busiest so far`. A signal during the
trials ends them, and the finished move is reported without their lines or a bottleneck.

## The plan
A plan has one item on each line. A time is written as `45s` or `1h30m`.

A `#` before any word begins a comment. After a word, the line's first `#` begins one only with a
space before it, and a space or the line's end after it. Otherwise the line is refused, or is a
mistake if it's typed, so a name can't hold a `#`. `room den tv #A2 lamp` is refused, but `# A2` is a
comment, so `room den tv # A2 lamp` has one box.

| Line | Meaning | Default |
|-|-|-|
| `packers N`, `carriers N`, `loaders N` | the size of each crew | required |
| `hallway N` | how many spaces the hallway has | required |
| `room NAME BOX...` | a room and its boxes, each named by one word. `chair*3` stands for `chair1 chair2 chair3`, with a count up to 10,000 | |
| `for ROOM SETTING...`, `for ROOM/BOX SETTING...` | what a room's boxes or some of them need, after that room's line | |
| `pack TIME`, `carry TIME`, `load TIME` | how long each job takes for one box | 2m, 1m, 30s |
| `timeout TIME` | how long one try at a stalled handoff lasts | 30s |
| `tries N` | how many tries time out before the box is stuck | 3 |
| `at TIME COMMAND` | a command from outside, after the line for any room that it names | |

These are the commands. With `--live`, you can also type them as the move runs.

| Command | Effect |
|-|-|
| `cancel ROOM` | Its loaded boxes go on to the destination, those still in the room stay, and the rest go back through the hallway |
| `stall HANDOFF TIME` | Holds up that handoff for this long, or `forever`. It's `stage` (into the hallway), `carry` (onto the curb), `load` (onto the truck) or `return` (back into a room) |
| `stall HANDOFF ROOM/BOX TIME` | The same, for one box |
| `leave ROLE N` | Sends that `packer`, `carrier` or `loader` home, by the number that the log uses |
| `halt` | Stops the move, with every box where it is |

## Furniture
    room den box*20 chair*4 sofa
    for den carry 2m
    for den/chair*4 pack 1m
    for den/sofa space 3 carriers 2 carry 8m

A `for` line gives one or more of these, in any order. For each, a box's own value beats its room's.

| Setting | Meaning | Default |
|-|-|-|
| `space N` | how many of the hallway's spaces the box takes | 1 |
| `carriers N` | how many carry it together, out or back, from 1 to 9 | 1 |
| `pack TIME`, `carry TIME`, `load TIME` | how long each job takes for the box | the plan's |

A line is refused if it repeats a setting for the same room or box, or asks for more space or
carriers than there are. The carriers wait, idle, until enough of them are free for their next box,
and a team is named as in `(carriers 1+3)`. In the report, "held at most" counts spaces, and every
other count is of boxes. NOTES.md has the rules for who goes first.

## Leaving early
    at 2h leave carrier 3

An idle worker goes at once. One who has a box, alone or in a team, first finishes with it as usual.
The others keep their numbers, and telling a worker again changes nothing. Under the table, the
report has a line such as `Carrier 3 left at 2:01:30.` for each worker who has gone. The table's
shares, and `Busiest so far`, are of the time that the workers were there. Trials keep every `leave`,
and their extra workers stay to the end.

A plan is refused if its move would come to a standstill with too few workers left. A typed `leave`
is refused only if that would happen with it, and wouldn't without it. If a typed `cancel` or `stall`
makes work for somebody who has gone, the move is halted once nothing more can be done. NOTES.md has
the details.

However a move is halted, the lines on who left are followed by one such as `Too few loaders are left
to finish the move.` for each role that's short. That means that some box waiting for the role needs
more of its workers than remain. One who's leaving but still has a box remains.

## Limits
- `can't be simulated` doesn't say which of its reasons applies.
- The bottleneck goes by time saved. When a stall leaves many boxes stuck, only the "No stalls" line
  shows what ending it would rescue.
- A room's name is one word, so `room living room sofa` has a box called `room`.
- Every try is simulated, so a huge `tries` under an endless stall is slow.
- A refused `leave` doesn't say how long the worker must stay.

## How it works
Each worker is a task (src/crew.stet), and the tasks share one site (src/site.stet). The site keeps
track of where each box is (src/ledger.stet), who has it (src/custody.stet) and whose turn is next
(src/turns.stet). One carrier's task acts for a whole team, which a roster picks (src/roster.stet).
Time is simulated, and a timekeeper moves the clock on once every worker is waiting
(src/simulation.stet). To look ahead, the program runs the same simulation unseen
(src/forecast.stet). It does that for each trial (src/trials.stet), and to find out whether too many
are leaving (src/rehearsal.stet).

Returning boxes need hallway space too. They can't jam the crew, because a carrier never stands
waiting for space with a box in hand, and packers leave enough for the biggest box that's coming back.
Nor can teams, because a team only forms once all of it is free and its box can move.

## What's proved
`stet prove` proves these rules for any plan and any order of steps. They're about the values that
the program works out, and they cover calls that return, so they don't rule out a panic.

- Splitting a line into words loses or changes none, apart from those in a comment.
- Each box has exactly one place and one room, and none appears, vanishes or goes round in circles.
- The boxes in the hallway never take more spaces than it has, and a full hallway can't jam the crew.
  Carriers and loaders always have space to put a box down. Once they have, some box has space to move
  on, until every box is loaded, left at home or stuck.
- A cancel stops that room's boxes and no others. A loaded box stays loaded, and one that's between
  its room and the truck can only end up back in its room or stuck. Nothing else sends a box back.
- A job takes the first box in the plan's order of those that wait in its place. A turn goes to a
  worker who has waited longest of those who can act.
- A box that's being carried has exactly as many carriers as it needs, and no carrier has two.
- A stall is recorded against just the handoffs that it names, and a worker only gives a box up after
  the plan's number of tries have timed out.
- A `leave` moves no box, takes none out of anybody's hands, and sends nobody else home. Given who has
  gone, a role is found short just when a box that waits for it needs more workers than remain.
- The headline's counts, and the choice among exit codes 0, 1 and 3, match how the move ended and
  where the boxes are.
- A trial's plan has its one change and no halts, and is otherwise the same. Going by the trials'
  results, the bottleneck saves the most time, counting a team's saving per carrier, without leaving
  more boxes stuck. One is named whenever such a change saves any time.

## What's checked as it runs
The program stops if a worker makes a move that isn't allowed or touches a box after going home, if
the clock runs backward, or if the crew comes to a standstill with no role short. It also stops if a
move finishes with a box still on its way.

## What's only tested
- The proofs don't show that the workers take the right steps at the right times, or that every move
  ends. That includes ties, how long each try lasts, and when a worker who's leaving goes.
- They don't cover making sense of a line's words, setting the move up from the plan, or carrying
  out each command on time, on the room, box or worker that it names.
- They don't show that a `leave` is refused just when it's to blame for a standstill.
- They don't cover running the trials, timing the move for the report's percentages and peaks, the
  report's wording and its lists of boxes, signals, or exit code 2.
- They don't show that the result is the same in any order of tasks, and at any speed of `--live`.

`stet test --scripts` runs the tests. They play the outside world against generated plans of up to 15
boxes (src/samples.tests), check each step against the spec (src/audit.tests), and compare the steps
and the report with a plain model's (src/model.tests). src/main.tests and src/command/ run the whole
command on a simulated machine. The scripts in test/ run the built program, with real signals and
with 100,000 boxes.
