// The rooms and their boxes, by name.
import ./whereabouts { BoxId }
import ./words { Mistake }

// A room's boxes are `first..end`.
pub data Room { name: Text, first: BoxId, end: BoxId } where first <= end

// A box's name is ROOM/BOX.
pub type House {
  pub readonly rooms: Map<Text, Room>,
  boxes: Map<Text, BoxId>,
  pub readonly box_names: List<Text>,
}
  // Each box is in exactly one room, so a cancel can't touch another room's boxes.
  claim every _, room in @rooms { room.end <= @box_names.size }
  claim every box in 0..@box_names.size {
    any _, room in @rooms { room.first <= box < room.end }
  }
  claim every a, first in @rooms {
    every b, second in @rooms {
      a == b or first.end <= second.first or second.end <= first.first
    }
  }

pub fn House.new() -> House { House { rooms: Map(), boxes: Map(), box_names: [] } }

pub fn House.add_room(edit self, name: Str, boxes: [Text]) {
  claim if succeeds {
    @box_names.size == (old @box_names).size + boxes.size
      and @rooms.get(name) == Room { name, first: (old @box_names).size, end: @box_names.size }
  }

  room = words.name(name)
  if @rooms.has(room) {
    fail Mistake { message: "the room '{room}' is listed twice" }
  }

  first = @box_names.size
  var names = List<Text>()
  for box in boxes {
    box_name = "{room}/{words.name(box)}"
    if @boxes.has(box_name) {
      fail Mistake { message: "the box '{box_name}' is listed twice" }
    }

    @boxes[box_name] = first + names.size
    names.push(box_name)
  }

  @box_names.append(names)
  @rooms[room] = Room { name: room, first, end: @box_names.size }
}

pub fn House.room(self, name: Str) -> Room {
  @rooms.get(name) else fail Mistake { message: "the room '{name}' hasn't been listed" }
}

pub fn House.box(self, name: Str) -> BoxId {
  @boxes.get(name) else fail Mistake { message: "the box '{name}' hasn't been listed as ROOM/BOX" }
}
