import unicode
import ./helpers { refusal }
import ./house { Room }

const crew = "packers 3\ncarriers 2\nloaders 1\nhallway 4\n"

// These lines begin at the plan's fifth.
fn refusal_after_crew(lines: Str) -> Text { refusal("{crew}{lines}") }

test "a plan gives the crew, the times and the rooms" {
  plan = parse("\u{feff}{crew}\r\n# Upstairs\nroom den tv books  # heavy\r\nroom hall\ncarry 1m30s")
  expect Role.all.map(role => plan.crew_size(role)) == [3, 2, 1]
  expect plan.hallway == 4
  expect plan.needs == List.filled(2, Needs { pack_time: 2m, carry_time: 90s, load_time: 30s })
  expect plan.house.box_names == ["den/tv", "den/books"]
  expect plan.house.rooms.values()
    == [Room { name: "den", first: 0, end: 2 }, Room { name: "hall", first: 2, end: 2 }]
}

test "the crew sizes and the hallway have to be given" {
  setting = each("packers", "carriers", "loaders", "hallway")
  lines = crew.lines().filter(line => not line.starts_with(setting)).join("\n")
  expect parse(lines) fails BadPlan { line: none, .. }
}

test "events are put in order of time, and ties keep the plan's order" {
  plan = parse("{crew}room den tv\nat 2m cancel den\nat 2m halt\nat 1m halt")
  expect plan.events == [
    Event { at: 1m, command: :halt, line: 8 },
    Event { at: 2m, command: :cancel(plan.house.room("den")), line: 6 },
    Event { at: 2m, command: :halt, line: 7 },
  ]
}

test refusal_after_crew {
  "room a x\nroom b x"     => "accepted"
  "room a x\nroom a y"     => "6: the room 'a' is listed twice"
  "room a x\nroom a"       => "6: the room 'a' is listed twice"
  "room a x # x # x"       => "accepted"
  "room a x # A2 #lamp"    => "accepted"
  "room a x #\r\n"         => "accepted"
  "room a x #"             => "accepted"
  " #1 is room#2"          => "accepted"
  "room a x x"             => "5: the box 'a/x' is listed twice"
  "room a/b x"             => "5: the name 'a/b' has a slash or a control character"
  "room a \u{1b}"          => "5: the name '\u{1b}' has a slash or a control character"
  "room"                   => "5: expected 'room NAME BOX...', 'at TIME ...' or a setting"
  "hallway 2"              => "5: 'hallway' is set twice"
  "hallway 0"              => "5: expected a whole number from 1 up, but got '0'"
  "pack -1s"               => "5: expected a time such as 45s or 1h30m, but got '-1s'"
  "pack 5"                 => "5: expected a time such as 45s or 1h30m, but got '5'"
  "at 1m cancel den"       => "5: the room 'den' hasn't been listed"
  "at 1m"                  => "5: expected 'cancel ROOM', 'stall HANDOFF [ROOM/BOX] TIME', 'leave ROLE N' or 'halt'"
  "at 1m stall lift 1s"    => "5: expected stage, carry, load or return, but got 'lift'"
  "at 1m stall load tv 1s" => "5: the box 'tv' hasn't been listed as ROOM/BOX"
  "at 1m leave packer 3"   => "accepted"
  "at 1m leave carrier 3"  => "5: there's no carrier 3, since the crew has 2"
  "at 1m leave loader 0"   => "5: expected a whole number from 1 up, but got '0'"
  "at 1m leave loaders 1"  => "5: expected packer, carrier or loader, but got 'loaders'"
  "tries 0"                => "5: expected a whole number from 1 up, but got '0'"
  "drivers 2"              => "5: there's no setting called 'drivers'"
}

expect parse([0xff]) fails BadPlan { line: 1, .. }

test "a # in a name doesn't hide the rest of its line" {
  line = each(
    "room den box#1 box#2",
    "room den #1 #2",
    "room bed#1 a b",
    "at 1m cancel bed#2",
    "room a x #heavy",
    "room a x# heavy",
  )

  expect refusal_after_crew("room bed\n{line}")
    == "6: a name can't hold a #, and to begin a comment here it needs a space on each side"
}

// The ways that a chief might write a room's or a box's name around its number.
table Spelling | before: Str | after: Str | must_be_accepted: Bool {
  plain        | "box"       | ""         | true
  accented     | "boîte-"    | ""         | true
  numbered     | "box#"      | ""         | false
  number_only  | "#"         | ""         | false
  marked       | "box"       | "#"        | false
  labeled      | "#A"        | ""         | false
  doubled      | "##"        | ""         | false
  symbol       | "#→"        | ""         | false
}

table Gap  | text: Str {
  space    | " "
  tab      | "\t"
  no_break | "\u{a0}"
  thin     | "\u{2009}"
  wide     | "\u{3000}"
}

table LineEnd  | text: Str  | must_be_accepted: Bool {
  unix         | "\n"       | true
  windows      | "\r\n"     | true
  old_mac      | "\r"       | false
  vertical_tab | "\u{b}"    | false
  next_line    | "\u{85}"   | false
  separator    | "\u{2028}" | false
  paragraph    | "\u{2029}" | false
}

data WrittenRoom { name: Spelling, boxes: List<(Gap, Spelling)>, comment_after: Gap?, end: LineEnd }
type WrittenRooms = List<WrittenRoom> where it.size <= 3

fn Spelling.of(self, number: Int) -> Text { "{@before}{number}{@after}" }

test "a plan is read with just the boxes that were written, or refused" (rooms: WrittenRooms) {
  var text = copy crew, written = List<Text>()
  for room_number, room in rooms {
    text.add("room {room.name.of(room_number)}")
    for box_number, (gap, box) in room.boxes {
      text.add("{gap.text}{box.of(box_number)}")
      written.push("{room.name.of(room_number)}/{box.of(box_number)}")
    }

    if room.comment_after is some(gap) { text.add("{gap.text}# box#1 is heavy") }
    text.add(room.end.text)
  }

  plan = parse(text) catch _ {
    expect not rooms.all(room => {
      room.name.must_be_accepted
        and room.end.must_be_accepted
        and room.boxes.all(((_, box)) => box.must_be_accepted)
    })

    return
  }

  expect plan.house.box_names == written
  expect plan.house.rooms.size == rooms.size
}

test "any space separates two boxes" {
  space = each("\u{a0}", "\u{3000}")
  expect parse("{crew}room den tv{space}books {space}").house.box_names == ["den/tv", "den/books"]
}

test "a line break of another kind doesn't join two lines" {
  (first, line_break) = (each("room den tv", "# Upstairs"), each("\r", "\u{2028}"))
  expect refusal_after_crew("{first}{line_break}room attic trunk")
    == "5: a line has to end with LF or CR LF"
}

// This goes by Unicode's tables, so that it shares no list of characters with the program.
test "white space either leaves a gap in its line, or is only accepted at the line's ends" {
  for code in 0..=0x10ffff {
    char = Char.of(u32(code)) else continue
    if not char.is_space() or char == '\n' { continue }

    expect parse("{crew}{char}room den a{char}").house.box_names == ["den/a"]
    is_gap = char == '\t' or unicode.category(char) == :space_separator
    expected = if is_gap { "accepted" } else { "5: a line has to end with LF or CR LF" }
    for first in ["room den a", "room den a # heavy", "# Upstairs"] {
      expect (code, refusal_after_crew("{first}{char}room hall b")) == (code, expected)
    }
  }
}

test "a count after a box's name stands for that many, numbered from 1" {
  expect parse("{crew}room den tv chair*3 chair box1*1").house.box_names
    == ["den/tv", "den/chair1", "den/chair2", "den/chair3", "den/chair", "den/box11"]
  expect parse("{crew}room den box*10000").house.box("den/box10000") == 9999
}

test "any other * in a box's name is refused" {
  word =
    each("a*0", "a*10001", "a*{"9".repeat(30)}", "a*-1", "a*+1", "a*", "*", "*3", "a*2b", "a*2*2")
  expect refusal_after_crew("room den {word}")
    == "5: expected NAME*COUNT with a count from 1 to 10,000, but got '{word}'"
}

test "a name can't come out twice" {
  boxes = each("a*11 a11", "a11 a*11", "a*11 a1*1")
  expect refusal_after_crew("room den {boxes}") == "5: the box 'den/a11' is listed twice"
}

test "a * counts nothing in a room's name or a stall" {
  expect parse("{crew}room den*2 a*2").house.box_names == ["den*2/a1", "den*2/a2"]
  expect refusal_after_crew("room den a*2\nat 0s stall load den/a*2 1s")
    == "6: the box 'den/a*2' hasn't been listed as ROOM/BOX"
}

test "a leave may come before the line for its crew" {
  expect parse("at 1m leave packer 3\n{crew}").events.size == 1
  expect parse("at 1m leave packer 4\n{crew}") fails BadPlan { line: 1, .. }
}

test "of the checks that wait for the whole plan, the first wrong leave comes first" {
  expect refusal_after_crew(
    "room den a\nfor den space 5\nat 2m leave loader 2\nat 1m leave loader 3"
  ) == "7: there's no loader 2, since the crew has 1"
}
