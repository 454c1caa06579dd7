import ./air { Timeout, Timeouts }
import ./arrivals { Arrivals }

with Arrivals = arrivals.Counter()

const start = MonotonicTime.distant_past()

fn new_station(systems: [Text] = []) -> Station {
  studios = Frozen.of(Map.of_pairs<Text, Timeout>([("van", 8s), ("boat", 1s)]))
  timeouts = Timeouts { heartbeat: 5s, accept: 3s, release: 2s, studios }
  Station { air: Air(timeouts, systems, 0, start) }
}

// Signs a source in on a connection that has only just been opened.
fn Station.connect(edit self, edit tx: Tx, name: Str) -> Session {
  @sign_in(edit tx, name, Arrivals.next()) else panic("no connection is newer")
}

// Handles a line at the given time since the start, and returns all that its sender is sent.
fn Station.exchange(edit self, session: Session, line: Str, time: Duration) -> Text {
  var tx = Tx.for_test()
  @answer(edit tx, session, protocol.parse_request(line), start + time)
  @drop_slow_clients(edit tx)
  @take_outbox(session).text
}

test "a heartbeat at the deadline is late, even if the timer hasn't run" {
  var station = new_station(), tx = Tx.for_test()
  north = station.connect(edit tx, "north")
  _ = station.exchange(north, "TAKE 0", 0s)
  expect station.exchange(north, "HEARTBEAT 1", 5s - 1us) == "OK\n"
  expect station.exchange(north, "HEARTBEAT 1", 10s - 1us)
    == "LIVE 2 automation silence\nERR stale\n"
}

test "a listed studio's heartbeat is late at its own deadline, and no sooner" {
  (name, timeout) = each(("van", 8s), ("boat", 1s))
  var station = new_station(), tx = Tx.for_test()
  studio = station.connect(edit tx, name)
  _ = station.exchange(studio, "TAKE 0", 0s)
  expect station.exchange(studio, "HEARTBEAT 1", timeout - 1us) == "OK\n"
  expect station.exchange(studio, "HEARTBEAT 1", timeout * 2 - 1us)
    == "LIVE 2 automation silence\nERR stale\n"
}

test "a line from a connection that was replaced is ignored" {
  var station = new_station(), tx = Tx.for_test()
  replaced = station.connect(edit tx, "north")
  _ = station.connect(edit tx, "north")
  expect station.exchange(replaced, "TAKE 0", 0s) == "BYE replaced\n"
  expect station.air.live.source == "automation"
}

test "a client that falls too far behind is dropped, and the others miss nothing" {
  var station = new_station(), tx = Tx.for_test()
  north = station.connect(edit tx, "north")
  slow = station.connect(edit tx, "south")
  _ = station.take_outbox(north)
  for turn in 0..4000 by 2 {
    expect station.exchange(north, "TAKE {turn}", 0s) == "LIVE {turn + 1} north takeover\nOK\n"
    expect station.exchange(north, "SIGNOFF {turn + 1}", 0s)
      == "LIVE {turn + 2} automation signoff\nOK\n"
  }

  expect station.take_outbox(slow) == Delivery { text: "BYE too_slow\n", is_last: true }
}

test "a studio that was dropped for falling behind can't take the air" {
  var station = new_station(), tx = Tx.for_test()
  north = station.connect(edit tx, "north")
  slow = station.connect(edit tx, "south")
  for turn in 0..4000 by 2 {
    _ = station.exchange(north, "TAKE {turn}", 0s)
    _ = station.exchange(north, "SIGNOFF {turn + 1}", 0s)
  }

  expect station.exchange(slow, "TAKE 4000", 0s) == "BYE too_slow\n"
  expect station.air.live.source == "automation"
}

test "a studio is dropped at one byte over 64 KB, and that cancels an offer to it" {
  excess = each(0, 1)
  var station = new_station(), tx = Tx.for_test()
  automation = station.connect(edit tx, "automation")
  _ = station.take_outbox(automation)
  south = station.connect(edit tx, "south")
  _ = station.take_outbox(south)
  station.tell(edit tx, "south", "x".repeat(65_536 - "\nOFFERED 1 south\n".size + excess))

  heard = station.exchange(automation, "OFFER 0 south", 0s)
  if excess == 0 {
    expect heard == "OFFERED 1 south\nOK\n"
    expect station.take_outbox(south).text.size == 65_536
  } else {
    expect heard == "OFFERED 1 south\nOK\nCANCELED 1 disconnected\n"
    expect station.take_outbox(south) == Delivery { text: "BYE too_slow\n", is_last: true }
  }
}

// Signs in these playout systems, best first, and brings them up. The first is then live in turn 1.
fn Station.bring_up(edit self, systems: [Text]) -> List<Session> {
  var tx = Tx.for_test()
  sessions = systems.map(name => @connect(edit tx, name))
  for session in sessions { _ = @exchange(session, "HEARTBEAT {@air.live.turn}", 0s) }
  for session in sessions { _ = @take_outbox(session) }
  sessions
}

const three_systems: List<Text> = ["automation", "tape", "spare"]

test "clients that are dropped together go down best first, before any handover is canceled" {
  var station = new_station(three_systems), tx = Tx.for_test()
  for name in ["south", "spare", "tape", "automation"] {
    session = station.connect(edit tx, name)
    _ = station.exchange(session, "HEARTBEAT {station.air.live.turn}", 0s)
  }

  north = station.connect(edit tx, "north")
  for line in ["TAKE 1", "OFFER 2 south"] { _ = station.exchange(north, line, 0s) }
  for name in three_systems + ["south"] { station.tell(edit tx, name, "x".repeat(65_536)) }
  station.drop_slow_clients(edit tx)
  expect station.take_outbox(north).text
    == "DOWN automation\nDOWN tape\nDOWN spare\nCANCELED 3 disconnected\n"
}

test "the air doesn't fall to a standby whose time is up too, even if the timer hasn't run" {
  var station = new_station(three_systems)
  sessions = station.bring_up(three_systems)
  heard = station.exchange(sessions[each(0..3)], each("HEARTBEAT 1", "SIGNOFF 1"), 5s)
  expect heard
    == "DOWN automation\nDOWN tape\nDOWN spare\n"
      + "LIVE 2 automation silence\nDEADAIR 2\nERR stale\n"
}

test "a system goes down before an offer that lapses at the same moment" {
  var station = new_station(three_systems), tx = Tx.for_test()
  automation = station.bring_up(three_systems[..2])[0]
  _ = station.connect(edit tx, "north")
  for line in ["HEARTBEAT 1", "OFFER 1 north"] { _ = station.exchange(automation, line, 2s) }
  expect station.exchange(automation, "HEARTBEAT 1", 5s - 1us) == "OK\n"
  expect station.exchange(automation, "HEARTBEAT 1", 5s) == "DOWN tape\nCANCELED 2 unanswered\nOK\n"
}
