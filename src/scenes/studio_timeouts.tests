// Studios that `--studio-timeout` gives a timeout of their own.
import server/scenarios { checkpoint, close, wait }
import ./clients { Script, outside_crew, sign_in, with_outside_crew }

// Hands the air from turn #1 to turn #2. Returns the time of the release, in ms.
fn Script.hand_over(self, from: Str, to: Str) -> Int {
  @causes(from, "OFFER #1 {to}", outside_crew, ["OFFERED #2 {to}"])
  @causes(to, "ACCEPT #2", outside_crew, ["ACCEPTED #2 {to}"])
  released_at = checkpoint().at
  @causes(from, "RELEASE #2", outside_crew, ["LIVE #2 {to} handover"])
  released_at
}

test "a listed studio outlasts a drop, and loses the air at its own timeout" with scenarios {
  with_outside_crew(script => {
    script.causes("van", "TAKE #0", outside_crew, ["LIVE #1 van takeover"])
    _ = script.beat(["van"], "#1")
    wait(6s)
    last_heartbeat = script.beat(["van"], "#1")
    script.expect_timeout(last_heartbeat, outside_crew, ["LIVE #2 automation silence"], 8s)
    script.refused("van", "HEARTBEAT #1", "stale")
  })
}

test "a listed studio that's handed the air has its own timeout from the release" with scenarios {
  with_outside_crew(script => {
    script.causes("north", "TAKE #0", outside_crew, ["LIVE #1 north takeover"])
    released_at = script.hand_over("north", "van")
    script.expect_timeout(released_at, outside_crew, ["LIVE #3 automation silence"], 8s)
  })
}

test "a studio's timeout doesn't pass to the next, and can be shorter than the usual one"
    with scenarios {
  with_outside_crew(script => {
    script.causes("van", "TAKE #0", outside_crew, ["LIVE #1 van takeover"])
    released_at = script.hand_over("van", "north")
    script.expect_timeout(released_at, outside_crew, ["LIVE #3 automation silence"], 2s)

    taken_at = checkpoint().at
    script.causes("boat", "TAKE #3", outside_crew, ["LIVE #4 boat takeover"])
    script.expect_timeout(taken_at, outside_crew, ["LIVE #5 automation silence"], 1s)
  })
}

test "neither a lost connection nor a new one moves a listed studio's deadline" with scenarios {
  with_outside_crew(script => {
    script.causes("van", "TAKE #0", outside_crew, ["LIVE #1 van takeover"])
    last_heartbeat = script.beat(["van"], "#1")
    close("van")
    wait(4s)
    script.refused("north", "TAKE #1", "studio_live")
    wait(1s)
    expect script.shorten(sign_in("van")) == ["LIVE #1 van takeover", "OK van"]
    script.expect_timeout(last_heartbeat, outside_crew, ["LIVE #2 automation silence"], 8s)
  })
}

test "playout systems keep the usual timeout during and after a listed studio's turn"
    with scenarios {
  with_outside_crew(options: ["--playout=automation,spare"], first => {
    first.causes("automation", "HEARTBEAT #0", outside_crew, [
      "UP automation",
      "LIVE #1 automation recovered",
    ])
    script = Script { first_turn: first.first_turn + 1 }
    script.causes("spare", "HEARTBEAT #0", outside_crew, ["UP spare"])

    taken_at = checkpoint().at
    script.causes("van", "TAKE #0", outside_crew, ["LIVE #1 van takeover"])
    automation_heard_at = script.beat(["automation", "spare"], "#1")
    wait(1s)
    _ = script.beat(["spare"], "#1")
    script.expect_timeout(automation_heard_at, outside_crew, ["DOWN automation"])
    for _ in 0..5 {
      _ = script.beat(["spare"], "#1")
      wait(900ms)
    }

    _ = script.beat(["spare"], "#1")
    script.expect_timeout(taken_at, outside_crew, ["LIVE #2 spare silence"], 8s)
    spare_heard_at = script.beat(["spare"], "#2")
    script.expect_timeout(spare_heard_at, outside_crew, [
      "DOWN spare",
      "LIVE #3 automation silence",
      "DEADAIR #3",
    ])
  })
}

test "a listed studio's offer keeps the accept timeout" with scenarios {
  with_outside_crew(options: ["--accept-timeout=3s"], script => {
    taken_at = checkpoint().at
    script.causes("van", "TAKE #0", outside_crew, ["LIVE #1 van takeover"])
    offered_at = checkpoint().at
    script.causes("van", "OFFER #1 north", outside_crew, ["OFFERED #2 north"])
    script.expect_timeout(offered_at, outside_crew, ["CANCELED #2 unanswered"], 3s)
    script.expect_timeout(taken_at, outside_crew, ["LIVE #3 automation silence"], 8s)
  })
}
