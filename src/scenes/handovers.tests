// Handovers: offer, accept and release, and each way that one is canceled.
import tasks
import server/scenarios { checkpoint, close, wait }
import ./clients { Script, expect_goodbye, receive, sign_in, with_sources }

// Keeps north's turn #1 alive for about that long, and returns the notices that north hears.
fn Script.stay_live(self, seconds: Int) -> List<Text> {
  var heard = List<Text>()
  for _ in 0..seconds {
    wait(900ms)
    heard.append(@send("north", "HEARTBEAT #1"))
  }

  heard.filter(line => line != "OK")
}

test "the air changes hands at the release, and everyone is told" with scenarios {
  with_sources(script => {
    script.run("automation", "OFFER #0 north")
    script.run("north", "ACCEPT #1")
    script.run("automation", "RELEASE #1")
    script.run("north", "OFFER #1 south")
    script.run("south", "ACCEPT #2")
    expect script.shorten(sign_in("east"))
      == ["LIVE #1 north handover", "OFFERED #2 south", "ACCEPTED #2 south", "OK east"]

    script.run("north", "RELEASE #2")
    expect script.receive("automation")
      == ["OFFERED #2 south", "ACCEPTED #2 south", "LIVE #2 south handover"]
    for name in ["south", "east"] { expect script.receive(name) == ["LIVE #2 south handover"] }
    script.refused("north", "HEARTBEAT #1", "stale")

    // South has a whole timeout from the release, and never sends a heartbeat.
    wait(4s)
    expect script.receive("east") == []
    wait(500ms)
    expect script.receive("east") == ["LIVE #3 automation silence"]
  })
}

test "each step of a handover has to come in order, from the right source" with scenarios {
  with_sources(script => {
    script.run("north", "TAKE #0")
    script.refused("south", "OFFER #1 south", "not_yours", unread: ["LIVE #1 north takeover"])
    script.refused("north", "OFFER #1 north", "already_live")
    script.refused("north", "OFFER #1 automation", "not_a_studio")
    script.refused("south", "ACCEPT #2", "stale")
    script.run("north", "OFFER #1 south")
    script.refused("north", "OFFER #1 south", "busy")
    script.refused("north", "RELEASE #2", "not_accepted")
    script.refused("north", "ACCEPT #2", "not_yours")
    script.run("south", "ACCEPT #2")
    script.refused("south", "ACCEPT #2", "already_accepted")
    script.refused("south", "RELEASE #2", "not_yours")
    script.run("north", "RELEASE #2")
  })
}

test "a command that's wrong in several ways always gets the same reason" with scenarios {
  with_sources(script => {
    script.causes("north", "TAKE #0", ["automation", "south"], ["LIVE #1 north takeover"])
    script.causes("north", "OFFER #1 south", ["automation", "south"], ["OFFERED #2 south"])
    script.refused("north", "OFFER #1 boat", "not_connected")
    script.refused("north", "OFFER #1 north", "already_live")
    script.refused("north", "OFFER #1 automation", "not_a_studio")
    script.refused("south", "OFFER #0 boat", "not_connected")
    script.refused("south", "OFFER #0 north", "stale")
    script.refused("south", "RELEASE #2", "not_yours")
    script.refused("automation", "TAKE #1", "not_a_studio")
    script.refused("automation", "TAKE #0", "stale")
  })
}

test "an offer that goes unanswered leaves the live studio on air" with scenarios {
  with_sources(script => {
    script.run("north", "TAKE #0")
    script.run("north", "OFFER #1 south")
    expect script.stay_live(29) == []
    expect script.stay_live(2) == ["CANCELED #2 unanswered"]

    // The old offer's acceptance doesn't count for a new one.
    script.run("north", "OFFER #1 south")
    script.refused("south", "ACCEPT #2", "stale", unread: [
      "LIVE #1 north takeover",
      "OFFERED #2 south",
      "CANCELED #2 unanswered",
      "OFFERED #3 south",
    ])
    script.refused("north", "RELEASE #3", "not_accepted")
  })
}

test "an offer that is accepted but never released leaves the live studio on air" with scenarios {
  with_sources(script => {
    script.run("north", "TAKE #0")
    script.run("north", "OFFER #1 south")
    expect script.stay_live(10) == []
    script.run("south", "ACCEPT #2")
    expect script.stay_live(59) == ["ACCEPTED #2 south"]
    expect script.stay_live(2) == ["CANCELED #2 unreleased"]
    script.refused("north", "RELEASE #2", "stale")
    expect script.send("north", "STATUS") == ["LIVE #1 north takeover", "OK"]
  })
}

test "an acceptance can bring the deadline forward" with scenarios {
  with_sources(options: ["--release-timeout=2s"], script => {
    script.run("automation", "OFFER #0 north")
    accepted_at = checkpoint().at
    script.run("north", "ACCEPT #1")
    script.expect_timeout(accepted_at, ["north"], ["CANCELED #1 unreleased"], 2s)
  })
}

test "an offer that lapses leaves automation on air" with scenarios {
  with_sources(script => {
    script.run("automation", "OFFER #0 north")
    wait(30s)
    expect script.receive("south") == ["OFFERED #1 north", "CANCELED #1 unanswered"]
    expect script.send("south", "STATUS") == ["LIVE #0 automation start", "OK"]
    script.run("south", "TAKE #0")
  })
}

test "a studio can take over when automation has crashed in a handover" with scenarios {
  with_sources(script => {
    script.run("automation", "OFFER #0 north")
    script.run("north", "ACCEPT #1")
    close("automation")
    _ = receive("south")

    notices: List<Text> = ["CANCELED #1 turn_ended", "LIVE #2 north takeover"]
    expect script.send("north", "TAKE #0") == notices + ["OK"]
    expect script.receive("south") == notices
    script.refused("north", "HEARTBEAT #1", "stale")
    expect script.send("north", "HEARTBEAT #2") == ["OK"]
  })
}

test "a takeover cancels automation's offer to another studio for good" with scenarios {
  with_sources(script => {
    script.run("automation", "OFFER #0 north")
    for name in ["north", "south"] { _ = receive(name) }

    notices: List<Text> = ["CANCELED #1 turn_ended", "LIVE #2 south takeover"]
    expect script.send("south", "TAKE #0") == notices + ["OK"]
    for name in ["automation", "north"] { expect script.receive(name) == notices }
    script.refused("north", "ACCEPT #1", "stale")
    script.refused("automation", "RELEASE #1", "stale")

    for _ in 0..35 {
      wait(1s)
      expect script.send("south", "HEARTBEAT #2") == ["OK"]
    }

    for name in ["automation", "north"] { expect script.receive(name) == [] }
  })
}

test "a refused takeover leaves automation's handover standing" with scenarios {
  with_sources(script => {
    script.run("automation", "OFFER #0 north")
    script.run("north", "ACCEPT #1")
    for name in ["automation", "south"] { _ = receive(name) }
    script.refused("south", "TAKE #1", "stale")
    script.refused("automation", "TAKE #0", "not_a_studio")
    script.refused("automation", "OFFER #0 south", "busy")
    expect script.receive("north") == []
    expect script.send("automation", "RELEASE #1") == ["LIVE #1 north handover", "OK"]
  })
}

test "a studio's handover can't be cut short by a takeover" with scenarios {
  with_sources(script => {
    script.run("north", "TAKE #0")
    script.run("north", "OFFER #1 south")
    script.run("south", "ACCEPT #2")
    script.refused("south", "TAKE #1", "studio_live")
    expect script.send("south", "STATUS")
      == ["LIVE #1 north takeover", "OFFERED #2 south", "ACCEPTED #2 south", "OK"]
  })
}

test "silence cancels a handover, and its acceptance is then worthless" with scenarios {
  with_sources(script => {
    script.run("north", "TAKE #0")
    script.run("north", "OFFER #1 south")
    script.run("south", "ACCEPT #2")
    wait(5s)
    handover: List<Text> = ["LIVE #1 north takeover", "OFFERED #2 south", "ACCEPTED #2 south"]
    fallback: List<Text> = ["CANCELED #2 turn_ended", "LIVE #3 automation silence"]
    expect script.receive("south") == fallback
    script.refused("north", "RELEASE #2", "stale", unread: ["ACCEPTED #2 south"] + fallback)
    script.refused("automation", "RELEASE #2", "stale", unread: handover + fallback)
    script.refused("south", "ACCEPT #2", "stale")
    script.refused("south", "HEARTBEAT #2", "stale")
  })
}

test "either side can call a handover off, and nobody else can" with scenarios {
  with_sources(script => {
    script.run("north", "TAKE #0")
    script.run("north", "OFFER #1 south")
    script.refused("automation", "CANCEL #2", "not_yours", unread: [
      "LIVE #1 north takeover",
      "OFFERED #2 south",
    ])
    expect script.send("north", "CANCEL #2") == ["CANCELED #2 withdrawn", "OK"]

    script.run("north", "OFFER #1 south")
    script.run("south", "ACCEPT #3")
    expect script.send("south", "CANCEL #3") == ["CANCELED #3 declined", "OK"]
    script.refused("north", "RELEASE #3", "stale", unread: [
      "ACCEPTED #3 south",
      "CANCELED #3 declined",
    ])
  })
}

test "the air isn't handed to a studio whose connection has ended" with scenarios {
  with_sources(script => {
    script.refused("automation", "OFFER #0 east", "not_connected")
    script.run("automation", "OFFER #0 south")
    script.run("south", "ACCEPT #1")
    close("north")
    expect script.receive("automation") == ["ACCEPTED #1 south"]
    close("south")
    expect script.receive("automation") == ["CANCELED #1 disconnected"]
    script.refused("automation", "RELEASE #1", "stale")
    script.refused("automation", "OFFER #0 south", "not_connected")
  })
}

test "a line that's too long ends a studio's connection, and the handover to it" with scenarios {
  with_sources(script => {
    script.run("north", "TAKE #0")
    script.run("north", "OFFER #1 south")
    script.run("south", "ACCEPT #2")
    expect_goodbye("south", "x".repeat(1025) + "\n", "too_long")
    expect script.receive("north") == ["ACCEPTED #2 south", "CANCELED #2 disconnected"]
    script.refused("north", "RELEASE #2", "stale")
    expect script.shorten(sign_in("south", on: "new")) == ["LIVE #1 north takeover", "OK south"]
  })
}

test "the live studio's offer still stands when it reconnects" with scenarios {
  with_sources(script => {
    script.run("north", "TAKE #0")
    script.run("north", "OFFER #1 south")
    script.run("south", "ACCEPT #2")
    close("north")
    wait(300ms)
    expect script.shorten(sign_in("north"))
      == ["LIVE #1 north takeover", "OFFERED #2 south", "ACCEPTED #2 south", "OK north"]
    expect script.receive("south") == []
    script.causes("north", "RELEASE #2", ["south"], ["LIVE #2 south handover"])
  })
}

test "an acceptance doesn't carry over to a new connection" with scenarios {
  with_sources(script => {
    script.run("automation", "OFFER #0 south")
    script.run("south", "ACCEPT #1")
    expect script.shorten(sign_in("south", on: "new")) == ["LIVE #0 automation start", "OK south"]
    expect script.receive("automation") == ["ACCEPTED #1 south", "CANCELED #1 disconnected"]
    script.refused("new", "ACCEPT #1", "stale")
  })
}

test "when a release and a cancel cross, everyone hears the same outcome" with scenarios {
  with_sources(script => {
    script.run("automation", "OFFER #0 south")
    script.run("south", "ACCEPT #1")
    for name in ["automation", "north"] { _ = receive(name) }
    (releaser, canceler) = simulate(
      only: [],
      () => tasks.all(
        () => script.send("automation", "RELEASE #1"),
        () => script.send("south", "CANCEL #1"),
      ),
    )
    was_released = releaser.has("OK")
    outcome = if was_released { "LIVE #1 south handover" } else { "CANCELED #1 declined" }
    expect releaser == [outcome, if was_released { "OK" } else { "ERR stale" }]
    expect canceler == [outcome, if was_released { "ERR stale" } else { "OK" }]
    expect script.receive("north") == [outcome]
  })
}

test "when a release and a takeover cross, exactly one studio goes on air" with scenarios {
  with_sources(script => {
    script.run("automation", "OFFER #0 north")
    script.run("north", "ACCEPT #1")
    for name in ["automation", "south"] { _ = receive(name) }
    (releaser, taker) = simulate(
      only: [],
      () => tasks.all(
        () => script.send("automation", "RELEASE #1"),
        () => script.send("south", "TAKE #0"),
      ),
    )
    was_released = releaser.has("OK")
    outcome: List<Text> = if was_released {
      ["LIVE #1 north handover"]
    } else {
      ["CANCELED #1 turn_ended", "LIVE #2 south takeover"]
    }

    expect releaser == outcome + [if was_released { "OK" } else { "ERR stale" }]
    expect taker == outcome + [if was_released { "ERR stale" } else { "OK" }]
    expect script.receive("north") == outcome
  })
}
