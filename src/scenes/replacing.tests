// Several connections, or several machines, with one source's token.
import tasks
import server/scenarios { checkpoint, close, wait }
import ../main { token, with_server }
import ./clients {
  Script, expect_goodbye, expect_signed_in, outside_crew, own_timeouts, receive, send_text, sign_in,
  turn_in, with_outside_crew, with_sources,
}

type Link = Int where 0 <= it < 6
type LinkStep = hello(link: Link, is_van: Bool) | hang_up(Link)
type Which = Int where 0 <= it < 2
type MachineStep = act(Which) | give_up(Which) | stall(Which) | late_hello

// A machine with van's token, which plays whenever README.md lets it.
data Machine {
  connection: Text,
  is_signed_in: Bool = false,
  is_stood_down: Bool = false,
  plays_until: Int = 0,
}

fn Machine.is_playing(self) -> Bool { checkpoint().at < @plays_until }

// It never reads that connection again, and the server isn't told.
fn Machine.give_up(edit self) {
  @connection += " again"
  @is_signed_in = false
}

// Does what README.md asks of it each second, while van is live in turn #1.
fn Machine.act(edit self, script: Script) {
  if @is_stood_down { return }
  var heard = if @is_signed_in { List<Text>() } else { sign_in("van", on: @connection) }
  if heard.has("OK van") { @is_signed_in = true }
  sent_at = checkpoint().at
  if @is_signed_in { heard = script.send(@connection, "HEARTBEAT #1") }
  if heard.has("OK") { @plays_until = sent_at + 8000 }
  if heard.has("BYE replaced") {
    @is_stood_down = true
    @plays_until = 0
  }
}

test "a source that signs in again replaces its old connection" with scenarios {
  with_server(() => {
    _ = sign_in("north")
    _ = sign_in("north", on: "new")
    expect_goodbye("north", "", "replaced")
    expect_signed_in("new")
  })
}

test "a held-up HELLO leaves the working connection and its handover alone" with scenarios {
  with_sources(script => {
    script.run("north", "TAKE #0")
    expect send_text("slow", "HELLO {token("van")}") == []
    _ = sign_in("van")
    script.run("north", "OFFER #1 van")
    script.run("van", "ACCEPT #2")
    present: List<Text> = ["automation", "north", "south", "van"]
    _ = tasks.map(present, name => receive(name))

    expect_goodbye("slow", "\n", "replaced")
    script.expect_heard(present, [])
    script.causes("north", "RELEASE #2", present, ["LIVE #2 van handover"])
    _ = script.beat(["van"], "#2")
  })
}

test "an early connection's HELLO takes no system down, and is late only for its own source"
    with scenarios {
  with_server(options: ["--playout=automation,spare"], () => {
    for connection in ["first", "second", "third"] { expect receive(connection) == [] }
    script = Script { first_turn: turn_in(sign_in("automation")[0]) }
    script.run("automation", "HEARTBEAT #0")
    _ = sign_in("spare")
    script.causes("spare", "HEARTBEAT #1", ["automation"], ["UP spare"])

    expect_goodbye("first", "HELLO {token("spare")}\n", "replaced")
    _ = script.beat(["automation", "spare"], "#1")
    expect_goodbye("second", "HELLO {token("nobody")}\n", "bad_token")
    expect script.shorten(sign_in("south", on: "third"))
      == ["LIVE #1 automation recovered", "UP automation", "UP spare", "OK south"]
  })
}

test "a held-up HELLO signs in a source that's signed out" with scenarios {
  with_sources(script => {
    expect receive("first") == []
    expect sign_in("van").last() == "OK van"
    close("van")
    wait(100ms)
    for connection in ["first", "third"] {
      expect script.shorten(sign_in("van", on: connection))
        == ["LIVE #0 automation start", "OK van"]
    }

    expect_goodbye("first", "", "replaced")
  })
}

// The connections are opened in the order of their numbers, before any of them says anything.
test "whatever order the HELLOs come in, a source keeps the connection that was opened last" (
  steps: List<LinkStep>,
) with scenarios {
  with_server(() => {
    var silent = Set<Int>(), current = Map<Text, Int>()
    for link in 0..6 {
      expect receive("{link}") == []
      silent.add(link)
    }

    for step in steps {
      match step {
        :hello(link, is_van) => {
          if not silent.swap_remove(link) { continue }
          name = if is_van { "van" } else { "boat" }
          hello = "HELLO {token(name)}\n"
          rival = copy current.get(name)
          if rival is some(later) and later > link {
            expect_goodbye("{link}", hello, "replaced")
          } else {
            expect send_text("{link}", hello).last() == "OK {name}"
            if rival is some(earlier) { expect_goodbye("{earlier}", "", "replaced") }
            current[name] = link
          }
        }
        :hang_up(link) => {
          if not silent.swap_remove(link) and not current.values().has(link) { continue }
          close("{link}")
          wait(100ms)
          current.retain((_, held) => held != link)
        }
      }

      for _, link in current { expect_signed_in("{link}") }
    }
  })
}

test "of two machines with one token, only the second stays on air" with scenarios {
  with_outside_crew(script => {
    var first = Machine { connection: "van", is_signed_in: true }
    script.causes("van", "TAKE #0", outside_crew, ["LIVE #1 van takeover"])
    first.act(script)
    expect first.is_playing()

    var second = Machine { connection: "laptop", is_signed_in: true }
    expect script.shorten(sign_in("van", on: "laptop")) == ["LIVE #1 van takeover", "OK van"]
    for _ in 0..9 {
      first.act(script)
      second.act(script)
      expect second.is_playing() and not first.is_playing()
      wait(800ms)
    }

    expect script.receive("north") == []
  })
}

test "whatever their links did, just one of two machines plays once both can hear the server" (
  steps: [MachineStep; 16],
) with scenarios {
  with_sources(options: own_timeouts, script => {
    _ = sign_in("van")
    script.run("van", "TAKE #0")
    var machines = [
      Machine { connection: "van", is_signed_in: true },
      Machine { connection: "laptop" },
    ]
    var held_up = List<Text>()
    for step in steps {
      match step {
        :act(which) => machines[which].act(script)
        :give_up(which) => machines[which].give_up()
        // It opens a connection, and gives up on it while its HELLO is still on the way.
        :stall(which) => if not machines[which].is_signed_in and not machines[which].is_stood_down {
          expect receive(machines[which].connection) == []
          held_up.push(machines[which].connection)
          machines[which].give_up()
        }
        :late_hello => if held_up.pop() is some(connection) { _ = sign_in("van", on: connection) }
      }
    }

    for _ in 0..2 {
      for edit machine in machines { machine.act(script) }
    }

    expect machines.count(machine => machine.is_playing()) == 1
  })
}
