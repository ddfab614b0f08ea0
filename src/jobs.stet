// Who does what next.
import ./ledger { Ledger, a_clear_hallway_admits_a_box }
import ./route { is_in_hallway, is_settled }
import ./whereabouts { BoxId, Place, is_first }

pub table Role | plural: Str | title: Str {
  packer       | "packers"   | "Packer"
  carrier      | "carriers"  | "Carrier"
  loader       | "loaders"   | "Loader"
}

pub const role_count = Role.all.size

// One of the plan's crew. `number` counts from 1 within the role.
pub data Worker { role: Role, number: Int }

// As in "carrier 2".
pub fn Worker.name(self) -> Text { "{@role.name} {@number}" }

// The same, to begin a sentence.
pub fn Worker.title(self) -> Text { "{@role.title} {@number}" }

// A job begins when a worker picks a box up `from` a place, and it's then `held`. A worker takes
// the first job listed that can begin, so returns clear the hallway before more boxes go out.
pub table JobKind     | role: Role | from: Place          | held: Place {
  return_from_hallway | :carrier   | :recalled_in_hallway | :returning
  return_from_curb    | :carrier   | :recalled_at_curb    | :returning
  carry               | :carrier   | :staged              | :carried
  pack                | :packer    | :unpacked            | :packing
  load                | :loader    | :at_curb             | :loading
}

pub data Job { kind: JobKind, box: BoxId }

// A carrier picks up a returning box only once the hallway has space for it. If carriers picked
// boxes up first and waited afterward, they could all end up waiting outside a full hallway that
// only a carrier can empty.
pub fn next_job(ledger: Ledger, role: Role) -> Job? {
  claim if result is some(job) {
    job.kind.role == role
      and job.box < ledger.boxes.places.size
      and ledger.place(job.box) == job.kind.from
      and ledger.can_move(job.box, job.kind.held)
  }

  claim (result is none) == every kind: JobKind { kind.role != role or not can_begin(ledger, kind) }

  // Boxes are taken in the plan's order, and none goes out while the next to go back could.
  claim if result is some(job) { is_first(ledger.boxes.places, job.box, job.kind.from) }
  claim if result is some(job) and job.kind == :carry {
    not ledger.boxes.places.has(:recalled_in_hallway) and every box in 0..ledger.boxes.places.size {
      not (is_first(ledger.boxes.places, box, :recalled_at_curb)
        and ledger.can_move(box, :returning))
    }
  }

  claim if result is some(job) and job.kind == :return_from_curb {
    not ledger.boxes.places.has(:recalled_in_hallway)
  }

  kind = try JobKind.all.first_where(kind => kind.role == role and can_begin(ledger, kind))
  Job { kind, box: ledger.boxes.first(kind.from) else panic("a job that can begin has a box") }
}

// Only the first box in a place is considered, even if a later one would fit where it doesn't.
fn can_begin(ledger: Ledger, kind: JobKind) -> Bool {
  ledger.boxes.first(kind.from) is some(box) and ledger.has_space(box, kind.held)
}

// Carriers and loaders can always put down what they hold, however full the hallway is.
pub proof fn hands_can_be_emptied(ledger: Ledger, box: BoxId) {
  require box < ledger.boxes.places.size

  claim match ledger.place(box) {
    :carried => ledger.can_move(box, :at_curb)
    :recalled_in_transit => ledger.can_move(box, :recalled_at_curb)
    :returning => ledger.can_move(box, :returned)
    :loading => ledger.can_move(box, :loaded)
    else => true
  }
}

// Once their hands are empty, somebody can go on, as long as any box is unsettled. That holds even
// if every packer is holding a box, and so can't take a job.
pub proof fn never_jams(ledger: Ledger, box: BoxId) {
  require box < ledger.boxes.places.size and not is_settled(ledger.place(box))
  require every place in ledger.boxes.places {
    place is not :carried | :recalled_in_transit | :returning | :loading
  }

  claim next_job(ledger, :carrier) is not none
    or next_job(ledger, :loader) is not none
    or if ledger.boxes.places.has(:packing) {
      any packed, place in ledger.boxes.places {
        place == :packing and ledger.can_move(packed, :staged)
      }
    } else {
      next_job(ledger, :packer) is not none
    }

  if not ledger.boxes.places.any(is_in_hallway) { a_clear_hallway_admits_a_box(ledger) }
}
