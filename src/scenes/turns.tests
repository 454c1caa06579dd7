// A studio's turn: taking over, heartbeats, signing off and the fallback.
import tasks
import server/scenarios { checkpoint, close, move_clock, wait }
import ../main { with_server }
import ./clients { Script, send_text, sign_in, turn_in, with_sources }

test "a studio takes over from automation and signs off, and everyone is told" with scenarios {
  with_sources(script => {
    expect script.send("north", "STATUS") == ["LIVE #0 automation start", "OK"]
    expect script.send("north", "TAKE #0") == ["LIVE #1 north takeover", "OK"]
    expect script.shorten(sign_in("east")) == ["LIVE #1 north takeover", "OK east"]
    expect script.send("north", "SIGNOFF #1") == ["LIVE #2 automation signoff", "OK"]
    for name in ["automation", "south"] {
      expect script.receive(name) == ["LIVE #1 north takeover", "LIVE #2 automation signoff"]
    }
  })
}

test "nobody can take the air from a studio, or sign it off" with scenarios {
  with_sources(script => {
    script.refused("automation", "TAKE #0", "not_a_studio")
    script.refused("automation", "SIGNOFF #0", "not_a_studio")
    script.run("north", "TAKE #0")
    script.refused("south", "TAKE #0", "stale", unread: ["LIVE #1 north takeover"])
    script.refused("south", "TAKE #1", "studio_live")
    script.refused("south", "SIGNOFF #1", "not_yours")
    script.refused("automation", "SIGNOFF #1", "not_yours", unread: ["LIVE #1 north takeover"])
    expect script.receive("north") == []
  })
}

test "of the studios that take over at once, exactly one goes on air" with scenarios {
  with_sources(script => {
    _ = sign_in("east")
    studios = ["north", "south", "east"]
    heard = simulate(only: [], () => tasks.map(studios, name => script.send(name, "TAKE #0")))
    winner = studios[heard.find_where(lines => lines.has("OK")) else panic("nobody won")]
    for index, name in studios {
      reply = if name == winner { "OK" } else { "ERR stale" }
      expect heard[index] + script.receive(name) == ["LIVE #1 {winner} takeover", reply]
    }
  })
}

test "heartbeats keep a studio on air, and five seconds without one don't" with scenarios {
  with_sources(script => {
    script.run("north", "TAKE #0")
    for _ in 0..5 {
      wait(4.5s)
      expect script.send("north", "HEARTBEAT #1") == ["OK"]
    }

    wait(4.6s)
    expect script.receive("automation") == ["LIVE #1 north takeover"]
    wait(300ms)
    for name in ["automation", "north"] {
      expect script.receive(name) == ["LIVE #2 automation silence"]
    }
  })
}

test "only the live studio's heartbeats count" with scenarios {
  with_sources(script => {
    script.run("north", "TAKE #0")
    wait(4s)
    script.refused("south", "HEARTBEAT #1", "not_yours", unread: ["LIVE #1 north takeover"])
    script.refused("north", "HEARTBEAT #0", "stale")
    script.run("north", "STATUS")
    wait(700ms)
    expect script.receive("north") == ["LIVE #2 automation silence"]
  })
}

test "a studio that comes back can't regain the air with an old message" with scenarios {
  with_sources(script => {
    script.run("north", "TAKE #0")
    close("north")
    wait(6s)
    expect script.shorten(sign_in("north")) == ["LIVE #2 automation silence", "OK north"]
    script.refused("north", "HEARTBEAT #1", "stale")
    script.refused("north", "HEARTBEAT #2", "not_yours")
    script.refused("north", "TAKE #0", "stale")
    expect script.send("north", "TAKE #2") == ["LIVE #3 north takeover", "OK"]
  })
}

test "a live studio that reconnects in time stays on air" with scenarios {
  with_sources(script => {
    script.run("north", "TAKE #0")
    close("north")
    wait(4s)
    expect script.shorten(sign_in("north")) == ["LIVE #1 north takeover", "OK north"]
    script.run("north", "HEARTBEAT #1")
    wait(4s)
    expect script.receive("south") == ["LIVE #1 north takeover"]
  })
}

test "a held-up TAKE still works, and the air then falls to automation that never connected"
    with scenarios {
  with_server(() => {
    script = Script { first_turn: turn_in(sign_in("north")[0]) }
    _ = sign_in("van")
    expect send_text("van", "TAKE {script.first_turn}") == []
    wait(10s)
    taken_at = checkpoint().at
    script.causes("van", "", ["north"], ["LIVE #1 van takeover"])
    close("van")
    script.expect_timeout(taken_at, ["north"], ["LIVE #2 automation silence"], 5s)
  })
}

test "changing the date doesn't move a deadline" with scenarios {
  with_sources(script => {
    script.run("north", "TAKE #0")
    move_clock(1h)
    script.run("north", "HEARTBEAT #1")
    move_clock(-2h)
    wait(5s)
    expect script.receive("north") == ["LIVE #2 automation silence"]
  })
}
