// The playout systems that `--playout` watches, their standbys, and dead air.
import tasks
import server/scenarios { checkpoint, close, wait }
import ../main { with_server }
import ./clients { Script, receive, send, sign_in, turn_in, with_sources }

const playout_options: List<Text> = ["--playout=automation,spare,tape", "--heartbeat-timeout=2s"]

const systems: List<Text> = ["automation", "spare", "tape"]
const everyone: List<Text> = ["automation", "spare", "tape", "north", "south"]

fn all_but(absent: [Text]) -> List<Text> { everyone.filter(name => not absent.has(name)) }

// Starts with everyone signed in, each playout system up, and automation live in turn #0.
fn with_standbys(scenario: fn(Script)) {
  with_sources(options: playout_options, _ => {
    for name in ["spare", "tape"] { _ = sign_in(name) }
    for name in systems {
      expect send(name, "HEARTBEAT {current_turn()}").last() == "OK"
    }

    _ = tasks.map(everyone, name => receive(name))
    script = Script { first_turn: current_turn() }
    _ = script.beat(systems, "#0")
    scenario(script)
  })
}

fn current_turn() -> Int {
  lines = send("south", "STATUS")
  turn_in(lines.last_where(line => line.starts_with("LIVE ")) else panic("no status"))
}

test "without --playout, automation isn't watched, and any other source is a studio"
    with scenarios {
  with_sources(options: ["--heartbeat-timeout=2s"], script => {
    expect script.shorten(sign_in("spare")) == ["LIVE #0 automation start", "OK spare"]
    expect script.send("automation", "HEARTBEAT #0") == ["OK"]
    script.refused("automation", "SIGNOFF #0", "not_a_studio")
    wait(10s)
    expect script.send("north", "STATUS") == ["LIVE #0 automation start", "OK"]
    expect script.send("spare", "TAKE #0") == ["LIVE #1 spare takeover", "OK"]
    script.refused("automation", "HEARTBEAT #1", "not_yours", unread: ["LIVE #1 spare takeover"])
  })
}

test "a playout system isn't a studio, whether or not it's connected" with scenarios {
  with_sources(options: playout_options, script => {
    _ = sign_in("spare")
    script.refused("spare", "TAKE #0", "not_a_studio")
    script.refused("automation", "OFFER #0 spare", "not_a_studio")
    script.refused("automation", "OFFER #0 tape", "not_a_studio")
  })
}

test "a playout system is up from a current heartbeat until it's silent or signed out"
    with scenarios {
  with_sources(options: playout_options, script => {
    script.causes("north", "TAKE #0", ["south"], ["LIVE #1 north takeover"])
    _ = sign_in("tape")
    script.refused("tape", "HEARTBEAT #0", "stale")
    script.causes("tape", "HEARTBEAT #1", ["north", "south"], ["UP tape"])
    last_heartbeat = script.beat(["tape", "north"], "#1")
    wait(1s)
    _ = script.beat(["north"], "#1")
    script.refused("tape", "HEARTBEAT #2", "stale")
    script.expect_timeout(last_heartbeat, ["tape", "north", "south"], ["DOWN tape"])

    script.causes("tape", "HEARTBEAT #1", ["north", "south"], ["UP tape"])
    close("tape")
    script.expect_heard(["north", "south"], ["DOWN tape"])
  })
}

test "a silent studio is followed by the best system that's up, which can hand over"
    with scenarios {
  with_standbys(script => {
    script.causes("north", "TAKE #0", everyone, ["LIVE #1 north takeover"])
    close("automation")
    others = all_but(["automation"])
    script.expect_heard(others, ["DOWN automation"])

    spare_heard_at = script.beat(["spare", "tape", "north"], "#1")
    wait(1s)
    north_heard_at = script.beat(["tape", "north"], "#1")
    script.expect_timeout(spare_heard_at, others, ["DOWN spare"])
    _ = script.beat(["tape"], "#1")
    script.expect_timeout(north_heard_at, others, ["LIVE #2 tape silence"])

    _ = script.beat(["tape"], "#2")
    script.refused("tape", "SIGNOFF #2", "no_standby")
    script.causes("tape", "OFFER #2 south", others, ["OFFERED #3 south"])
    script.causes("south", "ACCEPT #3", others, ["ACCEPTED #3 south"])
    script.causes("tape", "RELEASE #3", others, ["LIVE #3 south handover"])
  })
}

test "a system that signs in again is down, and a sign-off passes it over" with scenarios {
  with_standbys(script => {
    script.refused("spare", "TAKE #0", "not_a_studio")
    script.refused("automation", "OFFER #0 spare", "not_a_studio")
    script.refused("spare", "SIGNOFF #0", "not_yours")
    script.refused("north", "HEARTBEAT #0", "not_yours")

    expect sign_in("spare", on: "new")[1..]
      == ["UP automation", "DOWN spare", "UP tape", "OK spare"]
    others = all_but(["spare"])
    script.expect_heard(others, ["DOWN spare"])
    script.causes("automation", "SIGNOFF #0", others + ["new"], ["LIVE #1 tape signoff"])
    close("new")
    script.expect_heard(others, [])
    script.refused("tape", "OFFER #1 spare", "not_a_studio")
  })
}

test "a start is dead air until a system comes up, and a better one waits its turn" with scenarios {
  with_server(options: playout_options, () => {
    greeting = sign_in("north")
    script = Script { first_turn: turn_in(greeting[0]) }
    expect script.shorten(greeting) == [
      "LIVE #0 automation start",
      "DEADAIR #0",
      "DOWN automation",
      "DOWN spare",
      "DOWN tape",
      "OK north",
    ]
    for name in ["automation", "spare"] { _ = sign_in(name) }
    present = all_but(["tape", "south"])
    wait(5s)
    script.expect_heard(present, [])

    script.causes("spare", "HEARTBEAT #0", present, ["UP spare", "LIVE #1 spare recovered"])
    _ = script.beat(["spare"], "#1")
    script.refused("automation", "HEARTBEAT #0", "stale")
    script.causes("automation", "HEARTBEAT #1", present, ["UP automation"])
    script.causes("spare", "SIGNOFF #1", present, ["LIVE #2 automation signoff"])
  })
}

test "a standby steps in when automation hangs in a handover" with scenarios {
  with_standbys(script => {
    last_heartbeat = script.beat(systems, "#0")
    script.causes("automation", "OFFER #0 north", everyone, ["OFFERED #1 north"])
    script.causes("north", "ACCEPT #1", everyone, ["ACCEPTED #1 north"])
    wait(1s)
    _ = script.beat(["spare", "tape"], "#0")
    script.expect_timeout(last_heartbeat, everyone, [
      "DOWN automation",
      "CANCELED #1 turn_ended",
      "LIVE #2 spare silence",
    ])

    _ = script.beat(["spare", "tape"], "#2")
    script.refused("automation", "HEARTBEAT #0", "stale")
    script.refused("automation", "RELEASE #1", "stale")
    expect script.send("automation", "STATUS")
      == ["LIVE #2 spare silence", "DOWN automation", "UP spare", "UP tape", "OK"]
    script.causes("south", "TAKE #2", everyone, ["LIVE #3 south takeover"])
  })
}

test "a live system that loses its connection keeps its turn until its heartbeat is due"
    with scenarios {
  with_standbys(script => {
    others = all_but(["automation"])
    close("automation")
    script.expect_heard(others, ["DOWN automation"])
    wait(400ms)
    expect script.shorten(sign_in("automation"))
      == ["LIVE #0 automation recovered", "DOWN automation", "UP spare", "UP tape", "OK automation"]
    last_heartbeat = checkpoint().at
    script.causes("automation", "HEARTBEAT #0", others, ["UP automation"])

    close("automation")
    script.expect_heard(others, ["DOWN automation"])
    _ = script.beat(["spare", "tape"], "#0")
    script.expect_timeout(last_heartbeat, others, ["LIVE #1 spare silence"])
  })
}

test "a studio can sign off into dead air, and the next studio ends the alarm" with scenarios {
  with_standbys(script => {
    script.causes("north", "TAKE #0", everyone, ["LIVE #1 north takeover"])
    for rank, name in reverse systems {
      close(name)
      script.expect_heard(all_but(systems[rank..]), ["DOWN {name}"])
    }

    studios = all_but(systems)
    script.causes("north", "SIGNOFF #1", studios, ["LIVE #2 automation signoff", "DEADAIR #2"])
    script.causes("south", "TAKE #2", studios, ["LIVE #3 south takeover"])
    expect script.send("south", "STATUS")
      == ["LIVE #3 south takeover", "DOWN automation", "DOWN spare", "DOWN tape", "OK"]
    _ = sign_in("spare")
    script.causes("spare", "HEARTBEAT #3", studios, ["UP spare"])
  })
}

test "automation by itself falls silent into dead air, once, and recovers" with scenarios {
  with_sources(options: ["--playout=automation", "--heartbeat-timeout=2s"], script => {
    studios = all_but(systems)
    script.causes("automation", "HEARTBEAT #0", studios, [
      "UP automation",
      "LIVE #1 automation recovered",
    ])
    last_heartbeat = script.beat(["automation"], "#1")
    present = studios + ["automation"]
    script.expect_timeout(last_heartbeat, present, [
      "DOWN automation",
      "LIVE #2 automation silence",
      "DEADAIR #2",
    ])
    wait(10s)
    script.expect_heard(present, [])

    script.refused("automation", "HEARTBEAT #1", "stale")
    script.causes("automation", "OFFER #2 north", studios, ["OFFERED #3 north"])
    expect script.send("automation", "STATUS")
      == ["LIVE #2 automation silence", "DEADAIR #2", "OFFERED #3 north", "DOWN automation", "OK"]
    script.causes("automation", "HEARTBEAT #2", studios, [
      "UP automation",
      "CANCELED #3 turn_ended",
      "LIVE #4 automation recovered",
    ])
  })
}

test "a standby that hangs just before its turn goes down, and still has a whole timeout"
    with scenarios {
  with_standbys(script => {
    last_heartbeat = script.beat(systems, "#0")
    wait(1s)
    switched_at = checkpoint().at
    script.causes("automation", "SIGNOFF #0", everyone, ["LIVE #1 spare signoff"])
    _ = script.beat(["automation", "tape"], "#1")
    script.expect_timeout(last_heartbeat, everyone, ["DOWN spare"])
    script.expect_timeout(switched_at, everyone, ["LIVE #2 automation silence"])
  })
}

test "of the systems and studios that end dead air at once, exactly one goes on air"
    with scenarios {
  with_sources(options: playout_options, script => {
    for name in ["spare", "tape"] { _ = sign_in(name) }
    heard = simulate(only: [], () => tasks.map(everyone, name => {
      script.send(name, if systems.has(name) { "HEARTBEAT #0" } else { "TAKE #0" })
    }))

    winner = everyone[heard.find_where(lines => lines.has("OK")) else panic("nobody won")]
    notices: List<Text> = if systems.has(winner) {
      ["UP {winner}", "LIVE #1 {winner} recovered"]
    } else {
      ["LIVE #1 {winner} takeover"]
    }

    for index, name in everyone {
      reply = if name == winner { "OK" } else { "ERR stale" }
      expect heard[index] + script.receive(name) == notices + [reply]
    }
  })
}
