import sim

test "a command is heard even if the move has fallen behind, and doesn't skip the next step" {
  sim.set_max_delay(0ms)
  start = Clock.monotonic()
  with Inbox = queue.Queue<Command>.new(inbox_size) {
    _ = tasks.sleep(10s)
    expect pass_time(start, 1, 2s, 3s) is none

    _ = queue.put(inbox, :halt)
    expect pass_time(start, 1, 2s, 3s) == Event { at: 3s, command: :halt }
  }
}
