import ./air { Timeouts }

const start = MonotonicTime.distant_past()

fn new_station() -> Station {
  Station { air: Air(Timeouts { heartbeat: 5s, accept: 3s, release: 2s }, [], 0, start) }
}

// Handles a line at the given time since the start, and returns all that its sender is sent.
fn Station.exchange(edit self, session: Session, line: Str, time: Duration) -> Text {
  var tx = Tx.for_test()
  @answer(edit tx, session, protocol.parse_request(line), start + time)
  @drop_slow_clients(edit tx)
  @take_outbox(session).text
}

test "a heartbeat at the deadline is late, even if the timer hasn't run" {
  var station = new_station(), tx = Tx.for_test()
  north = station.sign_in(edit tx, "north")
  _ = station.exchange(north, "TAKE 0", 0s)
  expect station.exchange(north, "HEARTBEAT 1", 5s - 1us) == "OK\n"
  expect station.exchange(north, "HEARTBEAT 1", 10s - 1us)
    == "LIVE 2 automation silence\nERR stale\n"
}

test "a line from a connection that was replaced is ignored" {
  var station = new_station(), tx = Tx.for_test()
  replaced = station.sign_in(edit tx, "north")
  _ = station.sign_in(edit tx, "north")
  expect station.exchange(replaced, "TAKE 0", 0s) == "BYE replaced\n"
  expect station.air.live.source == "automation"
}

test "a client that falls too far behind is dropped, and the others miss nothing" {
  var station = new_station(), tx = Tx.for_test()
  north = station.sign_in(edit tx, "north")
  slow = station.sign_in(edit tx, "south")
  _ = station.take_outbox(north)
  for turn in 0..4000 by 2 {
    expect station.exchange(north, "TAKE {turn}", 0s) == "LIVE {turn + 1} north takeover\nOK\n"
    expect station.exchange(north, "SIGNOFF {turn + 1}", 0s)
      == "LIVE {turn + 2} automation signoff\nOK\n"
  }

  expect station.take_outbox(slow) == Outbox { text: "BYE too_slow\n", is_last: true }
}

test "a studio that was dropped for falling behind can't take the air" {
  var station = new_station(), tx = Tx.for_test()
  north = station.sign_in(edit tx, "north")
  slow = station.sign_in(edit tx, "south")
  for turn in 0..4000 by 2 {
    _ = station.exchange(north, "TAKE {turn}", 0s)
    _ = station.exchange(north, "SIGNOFF {turn + 1}", 0s)
  }

  expect station.exchange(slow, "TAKE 4000", 0s) == "BYE too_slow\n"
  expect station.air.live.source == "automation"
}

test "a studio is dropped at one byte over 64 KB, and that cancels an offer to it" {
  excess = each(0, 1)
  var station = new_station(), tx = Tx.for_test()
  automation = station.sign_in(edit tx, "automation")
  _ = station.take_outbox(automation)
  south = station.sign_in(edit tx, "south")
  _ = station.take_outbox(south)
  station.tell(edit tx, "south", "x".repeat(65_536 - "\nOFFERED 1 south\n".size + excess))

  heard = station.exchange(automation, "OFFER 0 south", 0s)
  if excess == 0 {
    expect heard == "OFFERED 1 south\nOK\n"
    expect station.take_outbox(south).text.size == 65_536
  } else {
    expect heard == "OFFERED 1 south\nOK\nCANCELED 1 disconnected\n"
    expect station.take_outbox(south) == Outbox { text: "BYE too_slow\n", is_last: true }
  }
}
