import ./helpers { plan_of }

const four_boxes =
  "packers 2; carriers 2; loaders 2; hallway 1; room den a b c d; for den/d carriers 2"

// Returns the line that's blamed, if these events follow the plan's first six lines.
fn blamed_line(events: Str) -> Int? {
  plan = plan_of("{four_boxes}; {events}")
  :standstill(worker) = rehearse(plan, 100) else return none
  plan.line_of_leave(worker)
}

test blamed_line {
  "at 0s leave packer 1; at 0s leave packer 1"  => none
  "at 1s leave packer 1; at 2s leave packer 2"  => 8
  "at 2s leave loader 1; at 1s leave loader 2; at 3s leave loader 1" => 7
  "at 0s leave carrier 1; at 1s leave loader 1" => 7
  // These moves end, though too few are left for some box.
  "at 3m leave packer 1; at 3m leave packer 2"  => none
  "at 0s leave carrier 1; at 1m cancel den"     => none
  "at 0s leave carrier 1; at 1h halt"           => none
  "at 1h leave carrier 1"                       => none
}

test "a rehearsal doesn't wait out retries that a typed command could end" {
  retries = "tries 1000000000000; at 0s stall load forever"
  expect blamed_line("at 0s leave carrier 1; {retries}") is none
}

const long_retries = "tries 1000; at 0s stall load den/a forever"

fn verdict(events: Str) -> Verdict { rehearse(plan_of("{four_boxes}; {events}"), 100) }

test verdict {
  "at 0s leave carrier 1"                   => :standstill(Worker { role: :carrier, number: 1 })
  "at 0s leave carrier 1; at 1m cancel den" => :no_standstill
  "at 0s leave carrier 1; at 1h halt"       => :no_standstill
  // The first of these does come to a standstill, but further ahead than we look.
  "at 0s leave carrier 1; {long_retries}"   => :unknown
  "at 0s leave packer 1; {long_retries}"    => :no_standstill
}
