// Applies each deadline as it comes, even if no client says anything.
import shared_state
import tasks
import ./station { Shared }

// Runs until it's canceled.
pub fn run() {
  claim before station.Station.expire(now: now) {
    last Clock.monotonic returned time and now == time
  }

  while not tasks.is_canceled() {
    station.change((state, tx) => state.expire(edit tx, Clock.monotonic()))
    deadline = next_deadline()
    timeout = if deadline is some(time) { time - Clock.monotonic() } else { forever }
    _ = station.air_changed.wait_until(timeout, () => next_deadline() != deadline)
  }
}

fn next_deadline() -> MonotonicTime? {
  shared_state.read(Shared, state => state.air.next_deadline())
}
