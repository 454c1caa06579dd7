// Signed-in clients that send odd or bad lines, or stop reading.
import server/scenarios { checkpoint, close, wait, write_bytes }
import ./clients { Script, expect_goodbye, receive, send, send_text, sign_in, with_sources }

// North goes on and off air, from turn #0, and only it and automation read the notices.
fn Script.switch_often(self, switch_count: Int) {
  for batch in @first_turn..@first_turn + switch_count by 200 {
    var commands = ""
    for turn in batch..batch + 200 by 2 { commands.add("TAKE {turn}\nSIGNOFF {turn + 1}\n") }
    expect send_text("north", commands).count(line => line == "OK") == 200
    expect receive("automation").size == 200
  }
}

// Signs south in on that connection, and lets it fall behind until it's signed out. That uses up
// 5,000 turns, so this returns a Script that starts after them.
fn Script.drop_south(self, connection: Str) -> Script {
  expect sign_in("south", on: connection).last() == "OK south"
  since = checkpoint()
  @switch_often(5000)
  expect since.was_logged("signed out: south")
  Script { first_turn: @first_turn + 5000 }
}

test "a bad line is refused, and the connection stays open" with scenarios {
  with_sources(script => {
    for line in ["", "TAKE", "TAKE -1", "TAKE 9223372036854775808", "TAKE #0 now", "take #0"] {
      script.refused("north", line, "bad_command")
    }

    expect write_bytes("north", [0xff, '\n'], 1s).bytes() == "ERR bad_command\n"
    script.run("north", "TAKE #0")
  })
}

test "blanks around words and zeros before a number are ignored, but a sign isn't" with scenarios {
  with_sources(script => {
    expect script.shorten(send("north", " STATUS\t")) == ["LIVE #0 automation start", "OK"]
    script.refused("north", "TAKE +{script.first_turn}", "bad_command")
    expect script.shorten(send("north", "TAKE  00{script.first_turn}"))
      == ["LIVE #1 north takeover", "OK"]
  })
}

test "half a line holds up neither the fallback nor the news of it" with scenarios {
  with_sources(script => {
    script.run("north", "TAKE #0")
    expect send_text("north", "HEARTB") == []
    wait(5s)
    expect script.receive("north") == ["LIVE #2 automation silence"]
    script.refused("north", "EAT #1", "stale")
  })
}

test "a client that stops reading delays no fallback, and is dropped after 60 seconds"
    with scenarios {
  with_sources(script => {
    // These notices are more than the network holds for south, but don't fill its outbox too.
    script.switch_often(2400)
    turn = script.first_turn + 2400
    expect send("north", "TAKE {turn}").last() == "OK"
    wait(5s)
    expect receive("north") == ["LIVE {turn + 2} automation silence"]

    since = checkpoint()
    wait(50s)
    expect not since.was_logged("signed out: south")
    wait(6s)
    script.refused("automation", "OFFER {turn + 2} south", "not_connected", unread: [
      "LIVE {turn + 1} north takeover",
      "LIVE {turn + 2} automation silence",
    ])
  })
}

test "a studio that was dropped for falling behind can't be offered the air" with scenarios {
  with_sources(script => {
    // South reads nothing, and these notices are more than the network and its outbox hold.
    script.switch_often(5000)
    script.refused("automation", "OFFER {script.first_turn + 5000} south", "not_connected")
    script.run("north", "TAKE {script.first_turn + 5000}")
  })
}

test "each connection that was dropped for falling behind is told so" with scenarios {
  with_sources(script => {
    close("south")
    connections = ["first", "second", "third"]
    var rest = copy script
    for connection in connections { rest = rest.drop_south(connection) }
    for connection in connections { expect receive(connection).last() == "BYE too_slow" }
  })
}

test "a connection that was dropped isn't told that a later one replaced it" with scenarios {
  with_sources(script => {
    close("south")
    _ = script.drop_south("first")
    for connection in ["second", "third"] { _ = sign_in("south", on: connection) }
    expect_goodbye("second", "", "replaced")
    expect receive("first").last() == "BYE too_slow"
    expect send("third", "STATUS").last() == "OK"
  })
}
