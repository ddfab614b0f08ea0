// The plan's `for` lines, which say how a room or a box differs from the usual.
import ./house { House }
import ./jobs { Role }
import ./roster { TeamSize, max_team_size }
import ./whereabouts { BoxId }
import ./words { Count, Mistake, Span }

// What it takes to move one box.
pub data Needs {
  space: Count = 1,
  carriers: TeamSize = 1,
  pack_time: Span,
  carry_time: Span,
  load_time: Span,
}

pub fn Needs.team_size(self, role: Role) -> TeamSize {
  if role == :carrier { @carriers } else { 1 }
}

// What has been given for one room, or for one box.
data Settings {
  space: Count? = none,
  carriers: TeamSize? = none,
  pack_time: Span? = none,
  carry_time: Span? = none,
  load_time: Span? = none,
}

// What one line asks of the hallway and the crew. Every plan has at least 1 of each.
data Demand { line: Int, space: Count = 1, carriers: TeamSize = 1 }

pub type Survey { rooms: Map<Text, Settings>, boxes: Map<BoxId, Settings>, demands: List<Demand> }

pub fn Survey.new() -> Survey { Survey { rooms: Map(), boxes: Map(), demands: [] } }

// Reads the words that follow `for`.
pub fn Survey.read_line(edit self, house: House, number: Int, line: [Text]) {
  if line.size < 3 or line.size % 2 == 0 {
    fail Mistake {
      message: "expected 'for ROOM' or 'for ROOM/BOX', then settings and their values",
    }
  }

  (room_name, boxes) = line[0].cut('/')
  room = house.room(room_name)
  var demand = Demand { line: number }
  if boxes is some(word) {
    for short_name in words.box_names(word) {
      name = "{room.name}/{short_name}"
      @boxes.get_or_insert(house.box(name), Settings {}).add(name, line[1..], edit demand)
    }
  } else {
    @rooms.get_or_insert(room.name, Settings {}).add(room.name, line[1..], edit demand)
  }

  @demands.push(demand)
}

// Returns the first line that asks for more than there is, by its number. This has to wait for the
// end of the plan, since the hallway and the crew may be given after the line.
pub fn Survey.first_excess(self, hallway: Count, crew: Count) -> (Int, Mistake)? {
  for demand in @demands {
    (line, space, team) = (demand.line, demand.space, demand.carriers)
    if space > hallway {
      return (line, Mistake { message: "it needs {space} spaces, but the hallway has {hallway}" })
    }

    if team > crew {
      return (line, Mistake { message: "it needs {team} carriers, but the crew has {crew}" })
    }
  }

  none
}

// `pairs` has each setting and then its value. `owner` is the name of the room or the box. Any
// space or carriers are noted in `demand` too.
fn Settings.add(edit self, owner: Str, pairs: [Text], edit demand: Demand) {
  for at in 0..pairs.size by 2 {
    (setting, value) = (pairs[at], pairs[at + 1])
    is_new = match setting {
      "space" => {
        demand.space = words.count(value)
        replace(edit @space, demand.space) is none
      }
      "carriers" => {
        demand.carriers = team_size(value)
        replace(edit @carriers, demand.carriers) is none
      }
      "pack" => replace(edit @pack_time, words.span(value)) is none
      "carry" => replace(edit @carry_time, words.span(value)) is none
      "load" => replace(edit @load_time, words.span(value)) is none
      else => fail Mistake {
        message: "expected space, carriers, pack, carry or load, but got '{setting}'",
      }
    }

    if not is_new {
      fail Mistake { message: "'{setting}' is set twice for '{owner}'" }
    }
  }
}

fn team_size(word: Str) -> TeamSize {
  if word.to_int() is some(number) and TeamSize.of(number) is some(size) { return size }
  fail Mistake { message: "expected 1 to {max_team_size} carriers, but got '{word}'" }
}

// Returns each box's needs. Its own settings beat its room's, and those beat the usual ones.
pub fn Survey.needs(self, house: House, usual: Needs) -> List<Needs> {
  var needs = List.filled(house.box_names.size, usual)
  for name, room in house.rooms {
    settings = @rooms.get(name) else continue
    for box in room.first..room.end { needs[box] = settings.over(usual) }
  }

  for box, settings in @boxes { needs[box] = settings.over(needs[box]) }
  needs
}

fn Settings.over(self, usual: Needs) -> Needs {
  Needs {
    space: @space else usual.space,
    carriers: @carriers else usual.carriers,
    pack_time: @pack_time else usual.pack_time,
    carry_time: @carry_time else usual.carry_time,
    load_time: @load_time else usual.load_time,
  }
}
