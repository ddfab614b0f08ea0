# crew

`crew` simulates a house move, so that a crew chief can see where it will bog down. Packers stage
boxes in a cramped hallway, carriers take them to the curb, and loaders put them on the truck, all at
once. Rooms can be canceled, handoffs can stall and workers can go home early. However the move ends,
the report says where every box is.

## Running a move
You describe the move in a plan, which gives the crew, the hallway, the rooms with their boxes, and
anything that happens along the way. This one is examples/flat.plan:

    # A small flat with a narrow hallway.
    packers 3
    carriers 1
    loaders 1
    hallway 2

    room kitchen plates pots pans glasses
    room study desk books files lamp
    room bedroom linen coats mirror

    at 0s stall load kitchen/glasses forever  # It won't fit on the truck.
    at 4m stall carry 45s                     # A neighbor blocks the steps.
    at 9m cancel study

From the project's top folder, build the program and run it on that plan:

    stet release -o out/crew
    out/crew examples/flat.plan

It runs the whole move at once, and prints this report:

    Finished at 0:17:15 with 11 boxes: 6 delivered, 4 left at home, 1 stuck.

    crew       working  hallway full  stalled  idle
    3 packers      43%           28%       0%   30%
    1 carrier      81%            0%       4%   14%
    1 loader       22%            0%       9%   70%

    The hallway was full 68% of the time, and held at most 2 of 2.
    At most 3 boxes waited at the curb.
    One more packer: same time.
    One more carrier: 0:06:45 sooner.
    One more loader: 0:01:00 sooner.
    One more hallway space: same time.
    No stalls: 0:02:45 sooner, 1 fewer stuck.
    Bottleneck: the carriers.

    kitchen
      delivered: plates pots pans
      stuck at the curb, couldn't be loaded: glasses

    study
      back in its room: desk books files lamp

    bedroom
      delivered: linen coats mirror

The table shows how each role spent its time, and the lines below it show what would speed the move
up. Here a second carrier would help the most.

Add `--log` to print each step before the report. Add `--live 60` to watch the move at a minute each
second, and type commands as it goes.

The exit code is 0 if the move finished, 1 if it finished with a box stuck, 2 if the plan or an
option is wrong, and 3 if it was halted. Ctrl-C, SIGTERM or SIGHUP also halts it, and the program
then prints the report and ends by that signal.

## The bottleneck
After a move finishes, it's tried again from the start with each of the changes above. Each trial
gets the same commands, planned or typed, except for `halt`. Its line says how much sooner or later
it finished, and how many more or fewer boxes got stuck, or that it's too large, too long or too
short of workers and `can't be simulated`. The bottleneck is the change that saves the most time
without leaving more boxes stuck, if there is one.

One more carrier may have nobody to pair with. So if some box needs a team, as many more carriers as
the largest team are tried too, on a line such as `2 more carriers: 1:38:00 sooner.` That line shows
the whole saving, but for choosing the bottleneck it counts per carrier, here as 0:49:00.

Only one change is tried at a time, so two roles that keep pace with each other may each show little
gain, even if more of both would help a lot.

A halted move gets no trials, and names the role that was `Busiest so far`. A signal during the
trials ends them, and the finished move is reported without their lines or a bottleneck.

## The plan
A plan has one item on each line. A time is written as `45s` or `1h30m`.

A `#` before any word begins a comment. After a word, the line's first `#` begins one only with a
space before it, and a space or the line's end after it. Otherwise the line is refused, or is a
mistake if it's typed, so a name can't hold a `#`. `room den tv #A2 lamp` is refused, but `# A2` is a
comment, so `room den tv # A2 lamp` has one box.

| Line | Meaning | Default |
|-|-|-|
| `packers N`, `carriers N`, `loaders N` | the size of each crew | required |
| `hallway N` | how many spaces the hallway has | required |
| `room NAME BOX...` | a room and its boxes, each named by one word. `chair*3` stands for `chair1 chair2 chair3`, with a count up to 10,000 | |
| `for ROOM SETTING...`, `for ROOM/BOX SETTING...` | what a room's boxes or some of them need, after that room's line | |
| `pack TIME`, `carry TIME`, `load TIME` | how long each job takes for one box | 2m, 1m, 30s |
| `timeout TIME` | how long one try at a stalled handoff lasts | 30s |
| `tries N` | how many tries time out before the box is stuck | 3 |
| `at TIME COMMAND` | a command from outside, after the line for any room that it names | |

These are the commands. With `--live`, you can also type them as the move runs.

| Command | Effect |
|-|-|
| `cancel ROOM` | Its loaded boxes go on to the destination, those still in the room stay, and the rest go back through the hallway |
| `stall HANDOFF TIME` | Holds up that handoff for this long, or `forever`. It's `stage` (into the hallway), `carry` (onto the curb), `load` (onto the truck) or `return` (back into a room) |
| `stall HANDOFF ROOM/BOX TIME` | The same, for one box |
| `leave ROLE N` | Sends that `packer`, `carrier` or `loader` home, by the number that the log uses |
| `halt` | Stops the move, with every box where it is |

## Furniture
    room den box*20 chair*4 sofa
    for den carry 2m
    for den/chair*4 pack 1m
    for den/sofa space 3 carriers 2 carry 8m

A `for` line gives one or more of these, in any order. For each, a box's own value beats its room's.

| Setting | Meaning | Default |
|-|-|-|
| `space N` | how many of the hallway's spaces the box takes | 1 |
| `carriers N` | how many carry it together, out or back, from 1 to 9 | 1 |
| `pack TIME`, `carry TIME`, `load TIME` | how long each job takes for the box | the plan's |

A line is refused if it repeats a setting for the same room or box, or asks for more space or
carriers than there are. The carriers wait, idle, until enough of them are free for their next box,
and a team is named as in `(carriers 1+3)`. In the report, "held at most" counts spaces, and every
other count is of boxes. NOTES.md has the rules for who goes first.

## Leaving early
    at 2h leave carrier 3

An idle worker goes at once. One who has a box, alone or in a team, first finishes with it as usual.
The others keep their numbers, and telling a worker again changes nothing. Under the table, the
report has a line such as `Carrier 3 left at 2:01:30.` for each worker who has gone. The table's
shares, and `Busiest so far`, are of the time that the workers were there. Trials keep every `leave`,
and their extra workers stay to the end.

A plan is refused if its move would come to a standstill with too few workers left. A typed `leave`
is refused only if that would happen with it, and wouldn't without it. If a typed `cancel` or `stall`
makes work for somebody who has gone, the move is halted once nothing more can be done. NOTES.md has
the details.

However a move is halted, the lines on who left are followed by one such as `Too few loaders are left
to finish the move.` for each role that's short. That means that some box waiting for the role needs
more of its workers than remain. One who's leaving but still has a box remains.

## Limits
- `can't be simulated` doesn't say which of its reasons applies.
- The bottleneck goes by time saved. When a stall leaves many boxes stuck, only the "No stalls" line
  shows what ending it would rescue.
- A room's name is one word, so `room living room sofa` has a box called `room`.
- Every try is simulated, so a huge `tries` under an endless stall is slow.
- A refused `leave` doesn't say how long the worker must stay.

## How it works
Each worker is a task (src/crew.stet), and the tasks share one site (src/site.stet). The site keeps
track of where each box is (src/ledger.stet), who has it (src/custody.stet) and whose turn is next
(src/turns.stet). One carrier's task acts for a whole team, which a roster picks (src/roster.stet).
Time is simulated, and a timekeeper moves the clock on once every worker is waiting
(src/simulation.stet). To look ahead, the program runs the same simulation unseen
(src/forecast.stet). It does that for each trial (src/trials.stet), and to find out whether too many
are leaving (src/rehearsal.stet).

Returning boxes need hallway space too. They can't jam the crew, because a carrier never stands
waiting for space with a box in hand, and packers leave enough for the biggest box that's coming back.
Nor can teams, because a team only forms once all of it is free and its box can move.

## What's proved, and what's tested
Proved of reading a line, planned or typed:
- Splitting it into words loses or changes none, apart from those from a lone `#` on, or a whole line
  that begins with `#`. That comments are accepted and left out is only tested.

Proved of boxes and the choice of jobs, for any order of steps:
- The boxes in the hallway never take more spaces than it has, and no size ever changes.
- A box may enter the hallway if it fits, except that a packer has to leave enough for a box that's
  coming back, and let a bigger box that's waiting go first. Keeping track of which packers are
  waiting is only tested.
- Each box has exactly one place and one room, none appears or vanishes, and the count for each
  place is right.
- A cancel stops that room's boxes and no others. A loaded box stays loaded. A canceled box that
  isn't loaded never will be, and if it's between its room and the truck, it can only end up back in
  its room or stuck. Nothing but a cancel keeps a box at home or sends it back.
- No box goes round in circles, and a full hallway can't jam the crew. Carriers and loaders always
  have space to put down what they hold. Once they have, some box has space to move on, until every
  box is loaded, left at home or stuck.
- A job takes the first box, in the plan's order, of those that wait in its place. No box is carried
  out while one waits in the hallway to go back, or while the first that waits at the curb would fit.

Proved of teams:
- A box that's being carried has exactly as many carriers as it needs, even as workers leave. Any
  other box has none, and no carrier has two. That enough are free is checked at each pick-up.
- A team is the carriers who've been free longest, and all of it is free once the box is put down.
  Noting the time when each became free, and settling ties by number, are only tested.
- As long as no carrier has gone home, there are enough for any box once their hands are empty.
- Naming a team in the log and the report, and counting each member's time, are only tested.

Proved of leaving:
- A `leave` moves no box, and takes none out of anybody's hands. It sends nobody home but the worker
  that it names, and nobody at all if they've been told before.
- That worker goes at once, unless they're found to have a box. Finding out whether they have one is
  only tested, and so is their going the moment it's out of their hands.
- Once a worker is recorded as gone, they stay so, and their time of leaving never changes. That they
  touch no box afterward isn't proved, but is checked each time that a worker moves one.
- Given where the boxes are and who has gone, a role is found short just when some box waiting for it
  needs more workers than remain. That the report has a line for each such role is only tested.
- Whether those who stay can finish the move isn't proved. That idle workers take over, that a `leave`
  is refused just when it's to blame for a standstill, and that repeating one never is, are only
  tested.

Proved of turns, stalls and retries:
- If any workers can act, one is given the turn, and none of the others has waited longer. That all
  of them act before the clock moves on, and the order of workers and teams in a tie, are only tested.
- A stall is recorded for its whole length, against just the handoffs that it names.
- A worker only gives a box up after the plan's number of tries have timed out. That each try lasts
  as long as it should, and only times out under a stall, is only tested.

Proved of the numbers in the report:
- The headline's four counts match where the boxes are, and add up to the number of boxes.
- The exit code chosen for a move is 3 if it didn't finish, else 1 if any box is stuck, else 0. It's
  only 0 if every box is delivered or at home. Exit code 2, and ending by a signal, are only tested.
- The two "at most" figures count every space that's taken in the hallway, and every box that's
  waiting at the curb. That they're updated whenever time passes is only tested.
- Shares are rounded and compared exactly, and the busiest role is the first of those with the
  largest busy share. The shares themselves are only tested: whose time is counted, what it counts
  as, how long each worker was there, and how long the hallway was full.

Proved of the trials:
- A trial's plan has its one change and no halts, and is otherwise the plan that it was made from.
- The time saved and the difference in stuck boxes are exact for the two moves that are compared.
- Going by those numbers, the bottleneck saves time and leaves no more boxes stuck. No other such
  change saves more, or as much on an earlier line, counting a team's saving per carrier. One is
  named whenever there is one.
- The list of changes to try has a team just when some box needs one, and it's the largest such team.
- The rest of that list and its order, running each trial, adding the typed commands to their plans,
  comparing each with the real move and no other, and giving one up as too long are only tested.

These proofs stop at the values: putting them into words, and printing them, is only tested. They
cover calls that return, so they don't rule out a panic. The compiler also checks that without
`--live`, the simulation reads neither the real clock nor random numbers, and that trials neither
read that clock nor print to the console.

Checked at run time, where a failure would stop the program: that no box needs more space or
carriers than there are, that the crew only comes to a standstill for lack of workers who have left,
that each move a worker makes is allowed, that the clock never runs backward, and that a finished
move has no unsettled box.

Only tested:
- That the workers' tasks take the right steps at the right times, so that every move ends.
- That the ledger and the roster are set up with the plan's boxes, sizes and teams, and that each
  command is carried out on time, on the room, box or worker that it names. The proofs above begin
  from there.
- Reading the plan and its `for` lines, typed commands, signals, and that the report lists each box
  once, where it is.
- That neither the order in which the tasks run nor the speed of `--live` changes the result.

The tests play the outside world against generated plans of up to 15 boxes, with and without
furniture and leaves (src/samples.tests). src/audit.tests checks each step against the spec, and the
report's headline and lists against those steps. src/model.tests compares the steps, their times, the
percentages, who left or is short, the peaks, the trials and the bottleneck with a plain model's.
src/main.tests follows the report's advice, by editing the plan and running it again. src/live.tests
judges each typed `leave` by playing the move with it and without. The scripts in test/ run the built
program, with real signals and with 100,000 boxes.
