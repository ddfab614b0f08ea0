// Whether the workers who remain are too few for the boxes that are waiting.
import ./jobs { JobKind, Role, Worker }
import ./plan { Plan }
import ./whereabouts { Place }

// `places` is by box. A worker who's leaving but still has a box hasn't `gone`, and so remains.
pub fn is_short(role: Role, plan: Plan, places: [Place], gone: Map<Worker, Duration>) -> Bool {
  require places.size == plan.needs.size
  spec gone_count = gone.count((worker, _) => worker.role == role)
  claim result == match role {
    :packer => places.has(:unpacked) and gone_count >= plan.packers
    :loader => places.has(:at_curb) and gone_count >= plan.loaders
    :carrier => any box, place in places {
      place is :staged | :recalled_in_hallway | :recalled_at_curb
        and plan.needs[box].carriers > plan.carriers - gone_count
    }
  }

  remaining = plan.crew_size(role) - gone.count((worker, _) => worker.role == role)
  for box, place in places {
    is_waiting = JobKind.all.any(kind => kind.role == role and kind.from == place)
    if is_waiting and plan.needs[box].team_size(role) > remaining { return true }
  }

  false
}
