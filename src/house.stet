// The rooms and their boxes, by name.
import ./whereabouts { BoxId }
import ./words { Mistake }

// A room's boxes are `first..end`.
pub data Room { name: Text, first: BoxId, end: BoxId } where first <= end

// A box's name is ROOM/BOX.
pub type House {
  pub readonly rooms: Map<Text, Room>,
  boxes: Map<Text, BoxId>,
  pub readonly box_names: List<Text>,
}

pub fn House.new() -> House { House { rooms: Map(), boxes: Map(), box_names: [] } }

pub fn House.add_room(edit self, name: Str, boxes: [Text]) {
  room = words.name(name)
  if @rooms.has(room) {
    fail Mistake { message: "the room '{room}' is listed twice" }
  }

  first = @box_names.size
  for box in boxes {
    box_name = "{room}/{words.name(box)}"
    if @boxes.has(box_name) {
      fail Mistake { message: "the box '{box_name}' is listed twice" }
    }

    @boxes[box_name] = @box_names.size
    @box_names.push(box_name)
  }

  @rooms[room] = Room { name: room, first, end: @box_names.size }
}

pub fn House.room(self, name: Str) -> Room {
  @rooms.get(name) else fail Mistake { message: "the room '{name}' hasn't been listed" }
}

pub fn House.box(self, name: Str) -> BoxId {
  @boxes.get(name) else fail Mistake { message: "the box '{name}' hasn't been listed as ROOM/BOX" }
}
