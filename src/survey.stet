// The plan's `for` lines, which say how a room or a box differs from the usual.
import ./house { House }
import ./jobs { Role }
import ./roster { TeamSize, max_team_size }
import ./whereabouts { BoxId }
import ./words { Count, Mistake, Span }

// What it takes to move one box.
pub data Needs {
  space: Count = 1,
  carriers: TeamSize = 1,
  pack_time: Span,
  carry_time: Span,
  load_time: Span,
}

pub fn Needs.team_size(self, role: Role) -> TeamSize {
  if role == :carrier { @carriers } else { 1 }
}

// What has been given for one room, or for one box.
data Settings {
  space: Count? = none,
  carriers: TeamSize? = none,
  pack_time: Span? = none,
  carry_time: Span? = none,
  load_time: Span? = none,
}

pub type Survey {
  rooms: Map<Text, Settings>,
  boxes: Map<BoxId, Settings>,
  lines: List<(Int, Settings)>,  // what each line gave, with its number
}

pub fn Survey.new() -> Survey { Survey { rooms: Map(), boxes: Map(), lines: [] } }

// Reads the words that follow `for`.
pub fn Survey.read_line(edit self, house: House, number: Int, line: [Text]) {
  if line.size < 3 or line.size % 2 == 0 {
    fail Mistake {
      message: "expected 'for ROOM' or 'for ROOM/BOX', then settings and their values",
    }
  }

  (room_name, boxes) = line[0].cut('/')
  room = house.room(room_name)
  if boxes is some(word) {
    for short_name in words.box_names(word) {
      name = "{room.name}/{short_name}"
      @boxes.get_or_insert(house.box(name), Settings {}).add(name, line[1..])
    }
  } else {
    @rooms.get_or_insert(room.name, Settings {}).add(room.name, line[1..])
  }

  var given = Settings {}
  given.add(line[0], line[1..])
  @lines.push((number, given))
}

// Returns the first line that asks for more than there is, by its number. This has to wait for the
// end of the plan, since the hallway and the crew may be given after the line.
pub fn Survey.first_excess(self, hallway: Count, crew: Count) -> (Int, Mistake)? {
  for (number, given) in @lines {
    if given.space is some(space) and space > hallway {
      return (number, Mistake { message: "it needs {space} spaces, but the hallway has {hallway}" })
    }

    if given.carriers is some(team) and team > crew {
      return (number, Mistake { message: "it needs {team} carriers, but the crew has {crew}" })
    }
  }

  none
}

// `pairs` has each setting and then its value. `owner` is the name of the room or the box.
fn Settings.add(edit self, owner: Str, pairs: [Text]) {
  for at in 0..pairs.size by 2 {
    (setting, value) = (pairs[at], pairs[at + 1])
    is_new = match setting {
      "space" => replace(edit @space, words.count(value)) is none
      "carriers" => replace(edit @carriers, team_size(value)) is none
      "pack" => replace(edit @pack_time, words.span(value)) is none
      "carry" => replace(edit @carry_time, words.span(value)) is none
      "load" => replace(edit @load_time, words.span(value)) is none
      else => fail Mistake {
        message: "expected space, carriers, pack, carry or load, but got '{setting}'",
      }
    }

    if not is_new {
      fail Mistake { message: "'{setting}' is set twice for '{owner}'" }
    }
  }
}

fn team_size(word: Str) -> TeamSize {
  if word.to_int() is some(number) and TeamSize.of(number) is some(size) { return size }
  fail Mistake { message: "expected 1 to {max_team_size} carriers, but got '{word}'" }
}

// Returns each box's needs. Its own settings beat its room's, and those beat the usual ones.
pub fn Survey.needs(self, house: House, usual: Needs) -> List<Needs> {
  var needs = List.filled(house.box_names.size, usual)
  for name, room in house.rooms {
    settings = @rooms.get(name) else continue
    for box in room.first..room.end { needs[box] = settings.over(usual) }
  }

  for box, settings in @boxes { needs[box] = settings.over(needs[box]) }
  needs
}

fn Settings.over(self, usual: Needs) -> Needs {
  Needs {
    space: @space else usual.space,
    carriers: @carriers else usual.carriers,
    pack_time: @pack_time else usual.pack_time,
    carry_time: @carry_time else usual.carry_time,
    load_time: @load_time else usual.load_time,
  }
}
