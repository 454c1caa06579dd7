// The wait at the start, shutdowns and restarts.
import tasks
import server/scenarios {
  HostProcess, checkpoint, close, kill, send_sigterm, start, wait, write_bytes, write_bytes_until,
}
import ../main {
  PublicNet, launch, listening_line, start_server, token, wait_until_listening, with_no_server,
  with_server,
}
import ./clients { Script, expect_goodbye, send, send_text, sign_in, turn_in, with_sources }

type Millis = Int where 1 <= it <= 4000
type Stop = kill | terminate | interrupt
type Activity = keeping_up | partway_through_a_line | behind_with_reading

// Signs north in and puts it on air, and returns its turn.
fn put_north_on_air(server: HostProcess) -> Int {
  wait_until_listening(server)
  turn_in(send("north", "TAKE {turn_in(sign_in("north")[0])}")[0])
}

// Keeps trying to sign south in, and returns the time of the first try that's told who is live.
fn first_sign_in_within(time: Duration) -> Int? {
  deadline = checkpoint().at + time.ms()
  while checkpoint().at < deadline {
    tried_at = checkpoint().at
    if sign_in("south").any(line => line.starts_with("LIVE ")) { return tried_at }
    close("south")
    wait(50ms)
  }

  none
}

test "the wait at the start is the longest heartbeat timeout that any source has" with scenarios {
  (list, longest) = each(("van=8s,boat=1s", 8s), ("van=3s,boat=7s,north=4s", 7s), ("boat=1s", 2s))
  with_no_server(() => {
    server = launch(["--heartbeat-timeout=2s", "--studio-timeout={list}"])
    wait(longest - 50ms)
    expect server.stdout() == ""
    expect sign_in("north") == ["BYE starting"]
    wait(100ms)
    expect server.stdout() == listening_line
  })
}

test "during the wait, any first line gets the same goodbye" with scenarios {
  with_no_server(() => {
    server = launch(["--heartbeat-timeout=5s"])
    wait(100ms)
    for line in [
      "",
      "STATUS",
      "HELLO {token("north")}\nSTATUS",
      "x".repeat(2000),
      "GET / HTTP/1.1",
    ] {
      expect_goodbye("{line.size} bytes", "{line}\r\n", "starting")
    }

    expect_goodbye("binary", [0xff, '\n'], "starting")

    // What counts is when the line arrives, and not when the connection was made.
    expect send_text("early", "HELLO ") == []
    wait_until_listening(server, 5s)
    expect send("early", token("north")).last() == "OK north"
  })
}

test "a wrong token during the wait doesn't count as a guess" with scenarios {
  with Net = PublicNet {} {
    with_no_server(() => {
      _ = launch(["--heartbeat-timeout=2s"])
      wait(1s)
      early = tasks.map_index(40, guess => send("early {guess}", "HELLO {guess}"))
      expect early.all(reply => reply == ["BYE starting"])
      wait(1s)
      late = tasks.map_index(30, guess => send("late {guess}", "HELLO {guess}"))
      expect late.all(reply => reply == ["BYE bad_token"])
    })
  }
}

test "neither a port that's in use nor a signal has to sit out the wait" with scenarios {
  with_no_server(() => {
    first = launch(["--heartbeat-timeout=60s"])
    wait(1s)
    expect launch(["--heartbeat-timeout=60s"]).wait_for_exit(1s) == 1
    first.signal(each(:term, :int))
    expect first.wait_for_exit(1s) == 0
    expect first.stdout() == ""
  })
}

test "a server that's stopped during the wait never says that it's listening" with scenarios {
  with_no_server(() => {
    server = launch(["--heartbeat-timeout=2s"])
    wait(1.5s)
    expect send_text("slow", "HEL") == []  // This makes the shutdown outlast the wait.
    server.signal(:term)
    expect server.wait_for_exit(1s) is none
    expect_goodbye("slow", "LO {token("north")}\n", "starting")
    expect server.wait_for_exit(5s) == 0
    expect server.stdout() == ""
  })
}

test "a shutdown says goodbye, and doesn't wait for clients" with scenarios {
  with_server(() => {
    _ = sign_in("north")
    since = checkpoint()
    send_sigterm()
    expect since.exit_codes() == [0]
    expect checkpoint().at - since.at < 1000
    expect_goodbye("north", "", "shutdown")
  })
}

test "a first line that's too long, and never ends, doesn't hold up a shutdown for long"
    with scenarios {
  with_no_server(() => {
    server = launch()
    wait_until_listening(server)
    _ = sign_in("north")
    expect send_text("stranger", "x".repeat(2000)) == ["BYE too_long"]
    server.signal(:term)
    expect server.wait_for_exit(3s) == 0
    expect_goodbye("north", "", "shutdown")
  })
}

test "a server that has given up its port confirms no heartbeat" with scenarios {
  with_no_server(() => {
    server = launch(["--heartbeat-timeout=5s"])
    turn = put_north_on_air(server)
    expect send_text("north", "HEARTB") == []  // A shutdown waits for the rest of a line.
    server.signal(:term)
    wait(1s)
    expect_goodbye("north", "EAT {turn}\n", "shutdown")
  })
}

test "a restart puts automation on air, and makes earlier messages stale" with scenarios {
  with_sources(script => {
    script.run("north", "TAKE #0")
    kill()
    start_server()
    close("north")
    expect sign_in("north")[0].ends_with(" automation start")
    script.refused("north", "TAKE #0", "stale")
  })
}

test "a restarted server signs nobody in for one heartbeat timeout" with scenarios {
  with_sources(options: ["--heartbeat-timeout=2s"], script => {
    script.run("north", "TAKE #0")
    script.run("north", "HEARTBEAT #1")
    send_sigterm()
    since = checkpoint()
    start([])

    wait(1s)
    expect_goodbye("right", "HELLO {token("south")}\n", "starting")
    expect_goodbye("wrong", "HELLO 7351\n", "starting")
    wait(Duration.from_ms(since.at + 1990 - checkpoint().at))
    expect since.output() == ""
    wait(100ms)
    expect since.output() == listening_line

    close("south")
    greeting = sign_in("south")
    restarted = Script { first_turn: turn_in(greeting[0]) }
    expect restarted.shorten(greeting) == ["LIVE #0 automation start", "OK south"]
    expect restarted.send("south", "TAKE #0") == ["LIVE #1 south takeover", "OK"]
  })
}

// North follows README.md: it's on air for its timeout from sending a heartbeat that gets an OK.
// It sends one just before the old run is stopped, and another some time after.
test "however the server is restarted, a studio is off air before anyone is told who is live" (
  extra_timeout: Millis,
  extra_own_timeout: Millis,
  stop: Stop,
  activity: Activity,
  downtime: Millis,
  heartbeat_delay: Millis,
) with scenarios {
  usual_ms = 500 + extra_timeout
  is_listed = each(false, true)
  timeout_ms = if is_listed { 500 + extra_own_timeout } else { usual_ms }
  var options: List<Text> = ["--heartbeat-timeout={usual_ms}ms"]
  if is_listed { options.push("--studio-timeout=north={timeout_ms}ms") }
  with_no_server(() => {
    earlier = launch(options)
    heartbeat = "HEARTBEAT {put_north_on_air(earlier)}\n"
    var on_air_until = checkpoint().at + timeout_ms
    expect send_text("north", heartbeat) == ["OK"]

    sent_early = if activity is :partway_through_a_line { 1 } else { 0 }
    backlog = if activity is :behind_with_reading { "STATUS\n".repeat(5000) } else { "" }
    early = write_bytes_until("north", backlog + heartbeat[..sent_early], 100ms, _ => true)
    earlier.signal(match stop {
      :kill => :kill
      :terminate => :term
      :interrupt => :int
    })

    (_, told_at) = tasks.all(
      () => {
        wait(heartbeat_delay * 1ms)
        sent_at = checkpoint().at
        late = write_bytes("north", heartbeat[sent_early..], 100ms)
        replies = concat([early.bytes(), late.bytes()]).utf8_lossy()
        if replies.count("OK\n") > backlog.count("\n") { on_air_until = sent_at + timeout_ms }
      },
      () => {
        wait(10ms + downtime * 1ms)  // The earlier run needs a moment to free its port.
        _ = launch(options)
        first_sign_in_within(max(usual_ms, timeout_ms) * 1ms + 300ms)
      },
    )
    expect told_at is some(time) and time >= on_air_until
  })
}

test "runs start at turns that are far apart" with scenarios {
  with_server(() => {
    var first_turns = List<Int>()
    for run in 0..20 {
      first_turns.push(turn_in(sign_in("north", on: "run {run}")[0]))
      kill()
      start_server()
    }

    first_turns.sort()
    expect first_turns[19] - first_turns[0] > 100_000_000_000
    for run in 1..20 { expect first_turns[run] - first_turns[run - 1] > 1000 }
  })
}
