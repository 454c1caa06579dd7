// These tests run the real main on a simulated network and clock.
import json
import net
import shlex
import tasks
import server/scenarios {
  HostProcess, becomes_true, checkpoint, close, kill, move_clock, send_sigterm, start,
  start_command, wait, write_bytes, write_bytes_until,
}

const names: List<Text> = ["automation", "north", "south", "east", "spare", "tape", "van", "boat"]

fn token(name: Str) -> Text { "the-secret-token-of-{name}" }

fn tokens_for(sources: [Text]) -> Text { sources.map(name => "{name}:{token(name)}").join(",") }

const listening_line = "listening on 127.0.0.1:8090\n"

// The scene's clients call port 8090, so that's the address unless the options give one.
fn command_line(options: [Text], tokens: Str) -> List<Text> {
  var words: List<Text> = ["TOKENS={tokens}"]
  if not options.any(option => option.starts_with("--listen")) {
    words.extend(["--listen", "127.0.0.1:8090"])
  }

  words + options
}

fn with_no_server(scenario: fn()) { scenarios.run(main, autostart: false, scenario) }

// This server is the scene's own, which `kill` and `send_sigterm` stop.
fn with_server(options: [Text] = [], scenario: fn()) {
  with_no_server(() => {
    start_server(options)
    scenario()
  })
}

// Starts the scene's own server, and waits until clients can sign in.
fn start_server(options: [Text] = []) {
  since = checkpoint()
  start(command_line(options, tokens_for(names)))
  expect becomes_true(10s, () => since.output() == listening_line)
}

// Starts a server that can be sent any signal, or run beside another. This doesn't wait for it.
fn launch(options: [Text] = [], tokens: Str = tokens_for(names)) -> HostProcess {
  start_command(shlex.join(command_line(options, tokens)))
}

// Launches a server while another has the port. It exits with 2 if it refuses its settings before
// it tries to take the port, and otherwise with 1.
fn launch_second(options: [Text] = [], tokens: Str = tokens_for(names)) -> HostProcess {
  _ = launch()
  wait(100ms)
  launch(options, tokens)
}

fn wait_until_listening(server: HostProcess, timeout: Duration = 10s) {
  expect becomes_true(timeout, () => server.stdout() == listening_line)
}

// Expects the server to exit at once because of a bad setting, and returns its message.
fn complaint_of(server: HostProcess) -> Text {
  expect server.wait_for_exit(100ms) == 2
  expect server.stdout() == ""
  server.stderr()
}

// Sends text on the named connection, and returns the lines that arrive. That takes 100 ms.
fn send_text(connection: Str, text: Str) -> List<Text> {
  write_bytes(connection, text, 100ms).bytes().utf8_lossy().lines().map(line => copy line)
}

fn send(connection: Str, line: Str) -> List<Text> { send_text(connection, "{line}\n") }

fn receive(connection: Str) -> List<Text> { send_text(connection, "") }

// The connection has the source's own name, unless it's given another.
fn sign_in(name: Str, on: Str? = none) -> List<Text> { send(on else name, "HELLO {token(name)}") }

// Only a connection that's signed in has a bad line answered, and this one has to have no news.
fn expect_signed_in(connection: Str) { expect send(connection, "DANCE") == ["ERR bad_command"] }

// Sends text, and expects the server to say goodbye and close the connection.
fn expect_goodbye(connection: Str, text: Str, reason: Str) {
  reply = write_bytes(connection, text, 1s)
  expect reply.bytes().utf8_lossy() == "BYE {reason}\n"
  expect reply.is_closed()
}

// Turns are numbered from a random start, so these tests write #0 for the first, #1 for the next,
// and so on. A Script translates in both directions.
data Script { first_turn: Int }

// Starts the server with automation, north and south signed in.
fn with_sources(options: [Text] = [], scenario: fn(Script)) {
  with_server(options: options, () => {
    script = Script { first_turn: turn_in(sign_in("automation")[0]) }
    for name in ["north", "south"] { _ = sign_in(name) }
    scenario(script)
  })
}

fn turn_in(notice: Str) -> Int { notice.words().get(1)?.to_int() else panic("no turn") }

fn Script.shorten(self, lines: [Text]) -> List<Text> {
  lines.map(
    line => line.words()
      .map(word => {
        if word.to_int() is some(n) and 0 <= n - @first_turn < 100 { return "#{n - @first_turn}" }
        "{word}"
      })
      .join(" ")
  )
}

fn Script.send(self, connection: Str, line: Str) -> List<Text> {
  words = line.words().map(word => {
    if word.strip_prefix("#")?.to_int() is some(n) { "{@first_turn + n}" } else { "{word}" }
  })

  @shorten(send(connection, words.join(" ")))
}

fn Script.receive(self, connection: Str) -> List<Text> { @shorten(receive(connection)) }

// Sends a command that has to succeed.
fn Script.run(self, connection: Str, line: Str) { expect @send(connection, line).last() == "OK" }

// Sends a command that has to be refused. Its sender may first hear only the `unread` notices,
// which earlier steps have caused.
fn Script.refused(self, connection: Str, line: Str, reason: Str, unread: [Text] = []) {
  expect @send(connection, line) == unread + ["ERR {reason}"]
}

test "a token decides who a client is" with scenarios {
  with_server(() => {
    expect sign_in("north").last() == "OK north"
    expect send_text("other", "HELLO {token("south")}\r\n").last() == "OK south"
  })
}

test "a client without a token is told nothing, and can do nothing" with scenarios {
  with_server(() => {
    expect_goodbye("a", "HELLO north\nHELLO {token("north")}\n", "bad_token")
    expect_goodbye("b", "HELLO \n", "bad_token")
    expect_goodbye("c", "STATUS\n", "hello_first")
    expect_goodbye("d", "x".repeat(2000), "too_long")
  })
}

test "however many first lines are too long at once, each gets its goodbye" with scenarios {
  line = "x".repeat(2000) + each("", "\n", "\nSTATUS\n")
  with_server(() => {
    tasks.each_index(20, client => expect_goodbye("client {client}", line, "too_long"))
  })
}

// The usual tokens, but for one source's.
fn tokens_with(owner: Str, secret: Str) -> Text { tokens_for(names).replace(token(owner), secret) }

const token_size_complaint = "error: each token in TOKENS has to have 16 to 1,018 bytes\n"

test "the server doesn't start with a token that's too short or too long" with scenarios {
  secret = each("7351", "x".repeat(15), "x".repeat(1019), "é".repeat(510), "", "x".repeat(20_000))
  tokens = tokens_with(each(names), secret)
  with_no_server(() => {
    expect complaint_of(launch_second(tokens: tokens)) == token_size_complaint
  })
}

test "the shortest and longest tokens sign in, with either line ending" with scenarios {
  secret = each("x".repeat(16), "é".repeat(8), "x".repeat(1018), "é".repeat(509))
  with_no_server(() => {
    _ = launch(["--heartbeat-timeout=1s"], tokens_with("north", secret))
    wait(1.1s)
    expect send_text("lf", "HELLO {secret}\n").last() == "OK north"
    expect send_text("crlf", "HELLO {secret}\r\n").last() == "OK north"
    expect send_text("split", "HELLO {secret}\r") == []
    expect send_text("split", "\n").last() == "OK north"
  })
}

type Offset = Int where -2 <= it <= 2
type AnySize = Int where 1 <= it <= 1100
type TokenSize = near_shortest(Offset) | near_longest(Offset) | other(AnySize)
type TokensForm = pairs | json | json_with_escapes
type Position = Int where 0 <= it < 5

// A token of just that many bytes, made of `piece` as far as that fits.
fn token_of(size: TokenSize, piece: Str) -> Text {
  byte_count = match size {
    :near_shortest(offset) => 16 + offset
    :near_longest(offset) => 1018 + offset
    :other(count) => count
  }

  piece.repeat(byte_count / piece.size) + "x".repeat(byte_count % piece.size)
}

fn tokens_setting(entries: [(Text, Text)], form: TokensForm) -> Text {
  if form is :pairs {
    return entries.map(((name, secret)) => "{name}:{secret}").join(",")
  }

  members = entries.map(((name, secret)) => {
    key = json.quote(secret)
    escaped = if form is :json { key } else { key.replace("x", `\u0078`) }
    "{escaped}: {json.quote(name)}"
  })

  " \{{members.join(", ")}}"
}

// One more token is put anywhere among the usual ones, for a source that already has one.
test "however TOKENS is written, the server runs just when each token is safe and can sign in" (
  size: TokenSize,
  position: Position,
  form: TokensForm,
) with scenarios {
  // Only the JSON form can hold a quote or a comma.
  piece = each("x", "é", "a:b c", "📻", if form is :pairs { "\{}" } else { `","` })
  secret = token_of(size, piece)
  var entries = names.map(name => (copy name, token(name)))
  entries.insert(position, ("north", secret))
  with_no_server(() => {
    server = launch(["--heartbeat-timeout=1ms"], tokens_setting(entries, form))
    if not 16 <= secret.size <= 1018 {
      expect complaint_of(server) == token_size_complaint
      return
    }

    wait(100ms)
    for index, entry in entries {
      expect send("client {index}", "HELLO {entry.1}").last() == "OK {entry.0}"
    }
  })
}

// The server only limits wrong tokens from a public address, and a scene's clients are local.
type PublicNet {}

PublicNet is Net {
  fn peer_key(self, _socket: net.Conn) -> net.PeerKey? {
    net.PeerKey { network: 1, subnet: 1, is_public: true }
  }

  forward listen,
    listen_as,
    accept,
    connect,
    connect_public,
    read,
    write,
    write_pieces,
    write_counted,
    read_some,
    peek,
    write_some,
    wait_for_any,
    wait_for_close,
    bytes_written,
    unacked_bytes,
    cancel_on_close,
    shutdown,
    cancel_holder,
    close,
    reset_on_close,
    is_open,
    keep_open,
    attach_to_task
}

test "a stranger who keeps guessing is told to try later, and locks nobody out" with scenarios {
  with Net = PublicNet {} {
    with_server(() => {
      replies = tasks.map_index(30, guess => send("guess {guess}", "HELLO {guess}"))
      expect replies.all(reply => reply == ["BYE bad_token"])
      expect_goodbye("again", "HELLO 30\nSTATUS\n", "try_later")
      expect sign_in("north").last() == "OK north"
      wait(2s)
      expect_goodbye("later", "HELLO 31\n", "bad_token")
    })
  }
}

test "no token is logged or sent to anyone, even one that comes in the wrong place" with scenarios {
  with_sources(script => {
    since = checkpoint()
    secret = token("east")
    expect_goodbye("a", "{secret}\n", "hello_first")
    expect_goodbye("b", "HELLO {secret}x\n", "bad_token")
    script.refused("north", "HELLO {secret}", "bad_command")
    script.refused("automation", "OFFER #0 {secret}", "not_connected")
    expect script.shorten(sign_in("east")) == ["LIVE #0 automation start", "OK east"]
    close("east")
    expect script.receive("south") == []
    expect since.places_reached("signed out: east") == [:log]
    expect since.places_reached(secret) == []
  })
}

test "a source that signs in again replaces its old connection" with scenarios {
  with_server(() => {
    _ = sign_in("north")
    _ = sign_in("north", on: "new")
    expect_goodbye("north", "", "replaced")
    expect_signed_in("new")
  })
}

test "only a client that has signed in may stay silent" with scenarios {
  with_server(() => {
    _ = sign_in("north")
    expect receive("stranger") == []
    wait(3m)
    expect_goodbye("stranger", "", "idle")
    expect_signed_in("north")
  })
}

test "a client that hasn't signed in is given 60 seconds" with scenarios {
  with_server(() => {
    expect receive("stranger") == []
    wait(59s)
    expect receive("stranger") == []
    wait(1s)
    expect receive("stranger") == ["BYE idle"]
  })
}

test "a shutdown says goodbye, and doesn't wait for clients" with scenarios {
  with_server(() => {
    _ = sign_in("north")
    since = checkpoint()
    send_sigterm()
    expect since.exit_codes() == [0]
    expect checkpoint().at - since.at < 1000
    expect_goodbye("north", "", "shutdown")
  })
}

test "a studio takes over from automation and signs off, and everyone is told" with scenarios {
  with_sources(script => {
    expect script.send("north", "STATUS") == ["LIVE #0 automation start", "OK"]
    expect script.send("north", "TAKE #0") == ["LIVE #1 north takeover", "OK"]
    expect script.shorten(sign_in("east")) == ["LIVE #1 north takeover", "OK east"]
    expect script.send("north", "SIGNOFF #1") == ["LIVE #2 automation signoff", "OK"]
    for name in ["automation", "south"] {
      expect script.receive(name) == ["LIVE #1 north takeover", "LIVE #2 automation signoff"]
    }
  })
}

test "nobody can take the air from a studio, or sign it off" with scenarios {
  with_sources(script => {
    script.refused("automation", "TAKE #0", "not_a_studio")
    script.refused("automation", "SIGNOFF #0", "not_a_studio")
    script.run("north", "TAKE #0")
    script.refused("south", "TAKE #0", "stale", unread: ["LIVE #1 north takeover"])
    script.refused("south", "TAKE #1", "studio_live")
    script.refused("south", "SIGNOFF #1", "not_yours")
    script.refused("automation", "SIGNOFF #1", "not_yours", unread: ["LIVE #1 north takeover"])
    expect script.receive("north") == []
  })
}

test "of the studios that take over at once, exactly one goes on air" with scenarios {
  with_sources(script => {
    _ = sign_in("east")
    studios = ["north", "south", "east"]
    heard = simulate(only: [], () => tasks.map(studios, name => script.send(name, "TAKE #0")))
    winner = studios[heard.find_where(lines => lines.has("OK")) else panic("nobody won")]
    for index, name in studios {
      reply = if name == winner { "OK" } else { "ERR stale" }
      expect heard[index] + script.receive(name) == ["LIVE #1 {winner} takeover", reply]
    }
  })
}

test "a restart puts automation on air, and makes earlier messages stale" with scenarios {
  with_sources(script => {
    script.run("north", "TAKE #0")
    kill()
    start_server()
    close("north")
    expect sign_in("north")[0].ends_with(" automation start")
    script.refused("north", "TAKE #0", "stale")
  })
}

test "a restarted server signs nobody in for one heartbeat timeout" with scenarios {
  with_sources(options: ["--heartbeat-timeout=2s"], script => {
    script.run("north", "TAKE #0")
    script.run("north", "HEARTBEAT #1")
    send_sigterm()
    since = checkpoint()
    start([])

    wait(1s)
    expect_goodbye("right", "HELLO {token("south")}\n", "starting")
    expect_goodbye("wrong", "HELLO 7351\n", "starting")
    wait(Duration.from_ms(since.at + 1990 - checkpoint().at))
    expect since.output() == ""
    wait(100ms)
    expect since.output() == listening_line

    close("south")
    greeting = sign_in("south")
    restarted = Script { first_turn: turn_in(greeting[0]) }
    expect restarted.shorten(greeting) == ["LIVE #0 automation start", "OK south"]
    expect restarted.send("south", "TAKE #0") == ["LIVE #1 south takeover", "OK"]
  })
}

test "the wait at the start is the longest heartbeat timeout that any source has" with scenarios {
  (list, longest) = each(("van=8s,boat=1s", 8s), ("van=3s,boat=7s,north=4s", 7s), ("boat=1s", 2s))
  with_no_server(() => {
    server = launch(["--heartbeat-timeout=2s", "--studio-timeout={list}"])
    wait(longest - 50ms)
    expect server.stdout() == ""
    expect sign_in("north") == ["BYE starting"]
    wait(100ms)
    expect server.stdout() == listening_line
  })
}

// Signs north in and puts it on air, and returns its turn.
fn put_north_on_air(server: HostProcess) -> Int {
  wait_until_listening(server)
  turn_in(send("north", "TAKE {turn_in(sign_in("north")[0])}")[0])
}

test "during the wait, any first line gets the same goodbye" with scenarios {
  with_no_server(() => {
    server = launch(["--heartbeat-timeout=5s"])
    wait(100ms)
    for line in [
      "",
      "STATUS",
      "HELLO {token("north")}\nSTATUS",
      "x".repeat(2000),
      "GET / HTTP/1.1",
    ] {
      expect_goodbye("{line.size} bytes", "{line}\r\n", "starting")
    }

    expect write_bytes("binary", [0xff, '\n'], 1s).bytes() == "BYE starting\n"

    // What counts is when the line arrives, and not when the connection was made.
    expect send_text("early", "HELLO ") == []
    wait_until_listening(server, 5s)
    expect send("early", token("north")).last() == "OK north"
  })
}

test "a wrong token during the wait doesn't count as a guess" with scenarios {
  with Net = PublicNet {} {
    with_no_server(() => {
      _ = launch(["--heartbeat-timeout=2s"])
      wait(1s)
      early = tasks.map_index(40, guess => send("early {guess}", "HELLO {guess}"))
      expect early.all(reply => reply == ["BYE starting"])
      wait(1s)
      late = tasks.map_index(30, guess => send("late {guess}", "HELLO {guess}"))
      expect late.all(reply => reply == ["BYE bad_token"])
    })
  }
}

test "neither a port that's in use nor a signal has to sit out the wait" with scenarios {
  with_no_server(() => {
    first = launch(["--heartbeat-timeout=60s"])
    wait(1s)
    expect launch(["--heartbeat-timeout=60s"]).wait_for_exit(1s) == 1
    first.signal(each(:term, :int))
    expect first.wait_for_exit(1s) == 0
    expect first.stdout() == ""
  })
}

test "a server that's stopped during the wait never says that it's listening" with scenarios {
  with_no_server(() => {
    server = launch(["--heartbeat-timeout=2s"])
    wait(1.5s)
    expect send_text("slow", "HEL") == []  // This makes the shutdown outlast the wait.
    server.signal(:term)
    expect server.wait_for_exit(1s) is none
    expect_goodbye("slow", "LO {token("north")}\n", "starting")
    expect server.wait_for_exit(5s) == 0
    expect server.stdout() == ""
  })
}

test "a server that has given up its port confirms no heartbeat" with scenarios {
  with_no_server(() => {
    server = launch(["--heartbeat-timeout=5s"])
    turn = put_north_on_air(server)
    expect send_text("north", "HEARTB") == []  // A shutdown waits for the rest of a line.
    server.signal(:term)
    wait(1s)
    expect_goodbye("north", "EAT {turn}\n", "shutdown")
  })
}

type Millis = Int where 1 <= it <= 4000
type Stop = kill | terminate | interrupt
type Activity = keeping_up | partway_through_a_line | behind_with_reading

// North follows README.md: it's on air for its timeout from sending a heartbeat that gets an OK.
// It sends one just before the old run is stopped, and another some time after.
test "however the server is restarted, a studio is off air before anyone is told who is live" (
  extra_timeout: Millis,
  extra_own_timeout: Millis,
  stop: Stop,
  activity: Activity,
  downtime: Millis,
  heartbeat_delay: Millis,
) with scenarios {
  usual_ms = 500 + extra_timeout
  is_listed = each(false, true)
  timeout_ms = if is_listed { 500 + extra_own_timeout } else { usual_ms }
  var options: List<Text> = ["--heartbeat-timeout={usual_ms}ms"]
  if is_listed { options.push("--studio-timeout=north={timeout_ms}ms") }
  with_no_server(() => {
    earlier = launch(options)
    heartbeat = "HEARTBEAT {put_north_on_air(earlier)}\n"
    var on_air_until = checkpoint().at + timeout_ms
    expect send_text("north", heartbeat) == ["OK"]

    sent_early = if activity is :partway_through_a_line { 1 } else { 0 }
    backlog = if activity is :behind_with_reading { "STATUS\n".repeat(5000) } else { "" }
    early = write_bytes_until("north", backlog + heartbeat[..sent_early], 100ms, _ => true)
    earlier.signal(match stop {
      :kill => :kill
      :terminate => :term
      :interrupt => :int
    })

    (_, told_at) = tasks.all(
      () => {
        wait(heartbeat_delay * 1ms)
        sent_at = checkpoint().at
        late = write_bytes("north", heartbeat[sent_early..], 100ms)
        replies = concat([early.bytes(), late.bytes()]).utf8_lossy()
        if replies.count("OK\n") > backlog.count("\n") { on_air_until = sent_at + timeout_ms }
      },
      () => {
        wait(10ms + downtime * 1ms)  // The earlier run needs a moment to free its port.
        _ = launch(options)
        first_sign_in_within(max(usual_ms, timeout_ms) * 1ms + 300ms)
      },
    )
    expect told_at is some(time) and time >= on_air_until
  })
}

// Keeps trying to sign south in, and returns the time of the first try that's told who is live.
fn first_sign_in_within(time: Duration) -> Int? {
  deadline = checkpoint().at + time.ms()
  while checkpoint().at < deadline {
    tried_at = checkpoint().at
    if sign_in("south").any(line => line.starts_with("LIVE ")) { return tried_at }
    close("south")
    wait(50ms)
  }

  none
}

test "runs start at turns that are far apart" with scenarios {
  with_server(() => {
    var first_turns = List<Int>()
    for run in 0..20 {
      first_turns.push(turn_in(sign_in("north", on: "run {run}")[0]))
      kill()
      start_server()
    }

    first_turns.sort()
    expect first_turns[19] - first_turns[0] > 100_000_000_000
    for run in 1..20 { expect first_turns[run] - first_turns[run - 1] > 1000 }
  })
}

test "a bad line is refused, and the connection stays open" with scenarios {
  with_sources(script => {
    for line in ["", "TAKE", "TAKE -1", "TAKE 9223372036854775808", "TAKE #0 now", "take #0"] {
      script.refused("north", line, "bad_command")
    }

    expect write_bytes("north", [0xff, '\n'], 1s).bytes() == "ERR bad_command\n"
    script.run("north", "TAKE #0")
  })
}

test "heartbeats keep a studio on air, and five seconds without one don't" with scenarios {
  with_sources(script => {
    script.run("north", "TAKE #0")
    for _ in 0..5 {
      wait(4.5s)
      expect script.send("north", "HEARTBEAT #1") == ["OK"]
    }

    wait(4.6s)
    expect script.receive("automation") == ["LIVE #1 north takeover"]
    wait(300ms)
    for name in ["automation", "north"] {
      expect script.receive(name) == ["LIVE #2 automation silence"]
    }
  })
}

test "only the live studio's heartbeats count" with scenarios {
  with_sources(script => {
    script.run("north", "TAKE #0")
    wait(4s)
    script.refused("south", "HEARTBEAT #1", "not_yours", unread: ["LIVE #1 north takeover"])
    script.refused("north", "HEARTBEAT #0", "stale")
    script.run("north", "STATUS")
    wait(700ms)
    expect script.receive("north") == ["LIVE #2 automation silence"]
  })
}

test "a studio that comes back can't regain the air with an old message" with scenarios {
  with_sources(script => {
    script.run("north", "TAKE #0")
    close("north")
    wait(6s)
    expect script.shorten(sign_in("north")) == ["LIVE #2 automation silence", "OK north"]
    script.refused("north", "HEARTBEAT #1", "stale")
    script.refused("north", "HEARTBEAT #2", "not_yours")
    script.refused("north", "TAKE #0", "stale")
    expect script.send("north", "TAKE #2") == ["LIVE #3 north takeover", "OK"]
  })
}

test "a live studio that reconnects in time stays on air" with scenarios {
  with_sources(script => {
    script.run("north", "TAKE #0")
    close("north")
    wait(4s)
    expect script.shorten(sign_in("north")) == ["LIVE #1 north takeover", "OK north"]
    script.run("north", "HEARTBEAT #1")
    wait(4s)
    expect script.receive("south") == ["LIVE #1 north takeover"]
  })
}

test "changing the date doesn't move a deadline" with scenarios {
  with_sources(script => {
    script.run("north", "TAKE #0")
    move_clock(1h)
    script.run("north", "HEARTBEAT #1")
    move_clock(-2h)
    wait(5s)
    expect script.receive("north") == ["LIVE #2 automation silence"]
  })
}

test "half a line holds up neither the fallback nor the news of it" with scenarios {
  with_sources(script => {
    script.run("north", "TAKE #0")
    expect send_text("north", "HEARTB") == []
    wait(5s)
    expect script.receive("north") == ["LIVE #2 automation silence"]
    script.refused("north", "EAT #1", "stale")
  })
}

// North goes on and off air, from turn #0, and only it and automation read the notices.
fn Script.switch_often(self, switch_count: Int) {
  for batch in @first_turn..@first_turn + switch_count by 200 {
    var commands = ""
    for turn in batch..batch + 200 by 2 { commands.add("TAKE {turn}\nSIGNOFF {turn + 1}\n") }
    expect send_text("north", commands).count(line => line == "OK") == 200
    expect receive("automation").size == 200
  }
}

test "a client that stops reading delays no fallback, and is dropped after 60 seconds"
    with scenarios {
  with_sources(script => {
    // These notices are more than the network holds for south, but don't fill its outbox too.
    script.switch_often(2400)
    turn = script.first_turn + 2400
    expect send("north", "TAKE {turn}").last() == "OK"
    wait(5s)
    expect receive("north") == ["LIVE {turn + 2} automation silence"]

    since = checkpoint()
    wait(50s)
    expect not since.was_logged("signed out: south")
    wait(6s)
    script.refused("automation", "OFFER {turn + 2} south", "not_connected", unread: [
      "LIVE {turn + 1} north takeover",
      "LIVE {turn + 2} automation silence",
    ])
  })
}

test "a studio that was dropped for falling behind can't be offered the air" with scenarios {
  with_sources(script => {
    // South reads nothing, and these notices are more than the network and its outbox hold.
    script.switch_often(5000)
    script.refused("automation", "OFFER {script.first_turn + 5000} south", "not_connected")
    script.run("north", "TAKE {script.first_turn + 5000}")
  })
}

// Signs south in on that connection, and lets it fall behind until it's signed out. That uses up
// 5,000 turns, so this returns a Script that starts after them.
fn Script.drop_south(self, connection: Str) -> Script {
  expect sign_in("south", on: connection).last() == "OK south"
  since = checkpoint()
  @switch_often(5000)
  expect since.was_logged("signed out: south")
  Script { first_turn: @first_turn + 5000 }
}

test "each connection that was dropped for falling behind is told so" with scenarios {
  with_sources(script => {
    close("south")
    connections = ["first", "second", "third"]
    var rest = copy script
    for connection in connections { rest = rest.drop_south(connection) }
    for connection in connections { expect receive(connection).last() == "BYE too_slow" }
  })
}

test "a connection that was dropped isn't told that a later one replaced it" with scenarios {
  with_sources(script => {
    close("south")
    _ = script.drop_south("first")
    for connection in ["second", "third"] { _ = sign_in("south", on: connection) }
    expect_goodbye("second", "", "replaced")
    expect receive("first").last() == "BYE too_slow"
    expect send("third", "STATUS").last() == "OK"
  })
}

// Keeps north's turn #1 alive for about that long, and returns the notices that north hears.
fn Script.stay_live(self, seconds: Int) -> List<Text> {
  var heard = List<Text>()
  for _ in 0..seconds {
    wait(900ms)
    heard.append(@send("north", "HEARTBEAT #1"))
  }

  heard.filter(line => line != "OK")
}

test "the air changes hands at the release, and everyone is told" with scenarios {
  with_sources(script => {
    script.run("automation", "OFFER #0 north")
    script.run("north", "ACCEPT #1")
    script.run("automation", "RELEASE #1")
    script.run("north", "OFFER #1 south")
    script.run("south", "ACCEPT #2")
    expect script.shorten(sign_in("east"))
      == ["LIVE #1 north handover", "OFFERED #2 south", "ACCEPTED #2 south", "OK east"]

    script.run("north", "RELEASE #2")
    expect script.receive("automation")
      == ["OFFERED #2 south", "ACCEPTED #2 south", "LIVE #2 south handover"]
    for name in ["south", "east"] { expect script.receive(name) == ["LIVE #2 south handover"] }
    script.refused("north", "HEARTBEAT #1", "stale")

    // South has a whole timeout from the release, and never sends a heartbeat.
    wait(4s)
    expect script.receive("east") == []
    wait(500ms)
    expect script.receive("east") == ["LIVE #3 automation silence"]
  })
}

test "each step of a handover has to come in order, from the right source" with scenarios {
  with_sources(script => {
    script.run("north", "TAKE #0")
    script.refused("south", "OFFER #1 south", "not_yours", unread: ["LIVE #1 north takeover"])
    script.refused("north", "OFFER #1 north", "already_live")
    script.refused("north", "OFFER #1 automation", "not_a_studio")
    script.refused("south", "ACCEPT #2", "stale")
    script.run("north", "OFFER #1 south")
    script.refused("north", "OFFER #1 south", "busy")
    script.refused("north", "RELEASE #2", "not_accepted")
    script.refused("north", "ACCEPT #2", "not_yours")
    script.run("south", "ACCEPT #2")
    script.refused("south", "ACCEPT #2", "already_accepted")
    script.refused("south", "RELEASE #2", "not_yours")
    script.run("north", "RELEASE #2")
  })
}

test "an offer that goes unanswered leaves the live studio on air" with scenarios {
  with_sources(script => {
    script.run("north", "TAKE #0")
    script.run("north", "OFFER #1 south")
    expect script.stay_live(29) == []
    expect script.stay_live(2) == ["CANCELED #2 unanswered"]

    // The old offer's acceptance doesn't count for a new one.
    script.run("north", "OFFER #1 south")
    script.refused("south", "ACCEPT #2", "stale", unread: [
      "LIVE #1 north takeover",
      "OFFERED #2 south",
      "CANCELED #2 unanswered",
      "OFFERED #3 south",
    ])
    script.refused("north", "RELEASE #3", "not_accepted")
  })
}

test "an offer that is accepted but never released leaves the live studio on air" with scenarios {
  with_sources(script => {
    script.run("north", "TAKE #0")
    script.run("north", "OFFER #1 south")
    expect script.stay_live(10) == []
    script.run("south", "ACCEPT #2")
    expect script.stay_live(59) == ["ACCEPTED #2 south"]
    expect script.stay_live(2) == ["CANCELED #2 unreleased"]
    script.refused("north", "RELEASE #2", "stale")
    expect script.send("north", "STATUS") == ["LIVE #1 north takeover", "OK"]
  })
}

test "each timeout is set by its own option" with scenarios {
  options: List<Text> = ["--heartbeat-timeout=2s", "--accept-timeout=7s", "--release-timeout=11s"]
  with_sources(options: options, script => {
    offered_at = checkpoint().at
    script.run("automation", "OFFER #0 north")
    expect script.receive("north") == ["OFFERED #1 north"]
    script.expect_timeout(offered_at, ["north"], ["CANCELED #1 unanswered"], 7s)

    script.run("automation", "OFFER #0 north")
    accepted_at = checkpoint().at
    script.run("north", "ACCEPT #2")
    script.expect_timeout(accepted_at, ["north"], ["CANCELED #2 unreleased"], 11s)

    taken_at = checkpoint().at
    script.run("north", "TAKE #0")
    script.expect_timeout(taken_at, ["north"], ["LIVE #4 automation silence"], 2s)
  })
}

test "an acceptance can bring the deadline forward" with scenarios {
  with_sources(options: ["--release-timeout=2s"], script => {
    script.run("automation", "OFFER #0 north")
    accepted_at = checkpoint().at
    script.run("north", "ACCEPT #1")
    script.expect_timeout(accepted_at, ["north"], ["CANCELED #1 unreleased"], 2s)
  })
}

test "an offer that lapses leaves automation on air" with scenarios {
  with_sources(script => {
    script.run("automation", "OFFER #0 north")
    wait(30s)
    expect script.receive("south") == ["OFFERED #1 north", "CANCELED #1 unanswered"]
    expect script.send("south", "STATUS") == ["LIVE #0 automation start", "OK"]
    script.run("south", "TAKE #0")
  })
}

test "a studio can take over when automation has crashed in a handover" with scenarios {
  with_sources(script => {
    script.run("automation", "OFFER #0 north")
    script.run("north", "ACCEPT #1")
    close("automation")
    _ = receive("south")

    notices: List<Text> = ["CANCELED #1 turn_ended", "LIVE #2 north takeover"]
    expect script.send("north", "TAKE #0") == notices + ["OK"]
    expect script.receive("south") == notices
    script.refused("north", "HEARTBEAT #1", "stale")
    expect script.send("north", "HEARTBEAT #2") == ["OK"]
  })
}

test "a takeover cancels automation's offer to another studio for good" with scenarios {
  with_sources(script => {
    script.run("automation", "OFFER #0 north")
    for name in ["north", "south"] { _ = receive(name) }

    notices: List<Text> = ["CANCELED #1 turn_ended", "LIVE #2 south takeover"]
    expect script.send("south", "TAKE #0") == notices + ["OK"]
    for name in ["automation", "north"] { expect script.receive(name) == notices }
    script.refused("north", "ACCEPT #1", "stale")
    script.refused("automation", "RELEASE #1", "stale")

    for _ in 0..35 {
      wait(1s)
      expect script.send("south", "HEARTBEAT #2") == ["OK"]
    }

    for name in ["automation", "north"] { expect script.receive(name) == [] }
  })
}

test "a refused takeover leaves automation's handover standing" with scenarios {
  with_sources(script => {
    script.run("automation", "OFFER #0 north")
    script.run("north", "ACCEPT #1")
    for name in ["automation", "south"] { _ = receive(name) }
    script.refused("south", "TAKE #1", "stale")
    script.refused("automation", "TAKE #0", "not_a_studio")
    script.refused("automation", "OFFER #0 south", "busy")
    expect script.receive("north") == []
    expect script.send("automation", "RELEASE #1") == ["LIVE #1 north handover", "OK"]
  })
}

test "a studio's handover can't be cut short by a takeover" with scenarios {
  with_sources(script => {
    script.run("north", "TAKE #0")
    script.run("north", "OFFER #1 south")
    script.run("south", "ACCEPT #2")
    script.refused("south", "TAKE #1", "studio_live")
    expect script.send("south", "STATUS")
      == ["LIVE #1 north takeover", "OFFERED #2 south", "ACCEPTED #2 south", "OK"]
  })
}

test "silence cancels a handover, and its acceptance is then worthless" with scenarios {
  with_sources(script => {
    script.run("north", "TAKE #0")
    script.run("north", "OFFER #1 south")
    script.run("south", "ACCEPT #2")
    wait(5s)
    handover: List<Text> = ["LIVE #1 north takeover", "OFFERED #2 south", "ACCEPTED #2 south"]
    fallback: List<Text> = ["CANCELED #2 turn_ended", "LIVE #3 automation silence"]
    expect script.receive("south") == fallback
    script.refused("north", "RELEASE #2", "stale", unread: ["ACCEPTED #2 south"] + fallback)
    script.refused("automation", "RELEASE #2", "stale", unread: handover + fallback)
    script.refused("south", "ACCEPT #2", "stale")
    script.refused("south", "HEARTBEAT #2", "stale")
  })
}

test "either side can call a handover off, and nobody else can" with scenarios {
  with_sources(script => {
    script.run("north", "TAKE #0")
    script.run("north", "OFFER #1 south")
    script.refused("automation", "CANCEL #2", "not_yours", unread: [
      "LIVE #1 north takeover",
      "OFFERED #2 south",
    ])
    expect script.send("north", "CANCEL #2") == ["CANCELED #2 withdrawn", "OK"]

    script.run("north", "OFFER #1 south")
    script.run("south", "ACCEPT #3")
    expect script.send("south", "CANCEL #3") == ["CANCELED #3 declined", "OK"]
    script.refused("north", "RELEASE #3", "stale", unread: [
      "ACCEPTED #3 south",
      "CANCELED #3 declined",
    ])
  })
}

test "the air isn't handed to a studio whose connection has ended" with scenarios {
  with_sources(script => {
    script.refused("automation", "OFFER #0 east", "not_connected")
    script.run("automation", "OFFER #0 south")
    script.run("south", "ACCEPT #1")
    close("north")
    expect script.receive("automation") == ["ACCEPTED #1 south"]
    close("south")
    expect script.receive("automation") == ["CANCELED #1 disconnected"]
    script.refused("automation", "RELEASE #1", "stale")
    script.refused("automation", "OFFER #0 south", "not_connected")
  })
}

test "an acceptance doesn't carry over to a new connection" with scenarios {
  with_sources(script => {
    script.run("automation", "OFFER #0 south")
    script.run("south", "ACCEPT #1")
    expect script.shorten(sign_in("south", on: "new")) == ["LIVE #0 automation start", "OK south"]
    expect script.receive("automation") == ["ACCEPTED #1 south", "CANCELED #1 disconnected"]
    script.refused("new", "ACCEPT #1", "stale")
  })
}

test "when a release and a cancel cross, everyone hears the same outcome" with scenarios {
  with_sources(script => {
    script.run("automation", "OFFER #0 south")
    script.run("south", "ACCEPT #1")
    for name in ["automation", "north"] { _ = receive(name) }
    (releaser, canceler) = simulate(
      only: [],
      () => tasks.all(
        () => script.send("automation", "RELEASE #1"),
        () => script.send("south", "CANCEL #1"),
      ),
    )
    was_released = releaser.has("OK")
    outcome = if was_released { "LIVE #1 south handover" } else { "CANCELED #1 declined" }
    expect releaser == [outcome, if was_released { "OK" } else { "ERR stale" }]
    expect canceler == [outcome, if was_released { "ERR stale" } else { "OK" }]
    expect script.receive("north") == [outcome]
  })
}

test "when a release and a takeover cross, exactly one studio goes on air" with scenarios {
  with_sources(script => {
    script.run("automation", "OFFER #0 north")
    script.run("north", "ACCEPT #1")
    for name in ["automation", "south"] { _ = receive(name) }
    (releaser, taker) = simulate(
      only: [],
      () => tasks.all(
        () => script.send("automation", "RELEASE #1"),
        () => script.send("south", "TAKE #0"),
      ),
    )
    was_released = releaser.has("OK")
    outcome: List<Text> = if was_released {
      ["LIVE #1 north handover"]
    } else {
      ["CANCELED #1 turn_ended", "LIVE #2 south takeover"]
    }

    expect releaser == outcome + [if was_released { "OK" } else { "ERR stale" }]
    expect taker == outcome + [if was_released { "ERR stale" } else { "OK" }]
    expect script.receive("north") == outcome
  })
}

const playout_options: List<Text> = ["--playout=automation,spare,tape", "--heartbeat-timeout=2s"]

test "the server doesn't start with a bad list of playout systems" with scenarios {
  list = each("spare,automation", "automation,spare,spare", "automation,nobody", "automation,", "")
  with_no_server(() => {
    expect complaint_of(launch_second(["--playout", list])).contains("--playout")
  })
}

test "the server starts with 200 playout systems, and not with 201" with scenarios {
  listed = List.filled_by(201, rank => if rank == 0 { "automation" } else { "system-{rank}" })
  with_no_server(() => {
    wait_until_listening(launch(["--playout", listed[..200].join(",")], tokens_for(listed)))
    expect sign_in("automation")[2..]
      == listed[..200].map(name => "DOWN {name}") + ["OK automation"]

    second = launch(["--playout", listed.join(",")], tokens_for(listed))
    expect complaint_of(second) == "error: --playout can list at most 200 systems\n"
  })
}

test "without --playout, automation isn't watched, and any other source is a studio"
    with scenarios {
  with_sources(options: ["--heartbeat-timeout=2s"], script => {
    expect script.shorten(sign_in("spare")) == ["LIVE #0 automation start", "OK spare"]
    expect script.send("automation", "HEARTBEAT #0") == ["OK"]
    script.refused("automation", "SIGNOFF #0", "not_a_studio")
    wait(10s)
    expect script.send("north", "STATUS") == ["LIVE #0 automation start", "OK"]
    expect script.send("spare", "TAKE #0") == ["LIVE #1 spare takeover", "OK"]
    script.refused("automation", "HEARTBEAT #1", "not_yours", unread: ["LIVE #1 spare takeover"])
  })
}

test "a playout system isn't a studio, whether or not it's connected" with scenarios {
  with_sources(options: playout_options, script => {
    _ = sign_in("spare")
    script.refused("spare", "TAKE #0", "not_a_studio")
    script.refused("automation", "OFFER #0 spare", "not_a_studio")
    script.refused("automation", "OFFER #0 tape", "not_a_studio")
  })
}

// Expects each listener to hear just these notices. That takes 100 ms, however many there are.
fn Script.expect_heard(self, listeners: [Text], notices: [Text]) {
  for heard in tasks.map(listeners, name => @receive(name)) { expect heard == notices }
}

// Sends a command that has to succeed, and to give its sender and the listeners just these notices.
fn Script.causes(self, sender: Str, line: Str, listeners: [Text], notices: [Text]) {
  expect @send(sender, line) == notices + ["OK"]
  @expect_heard(listeners.filter(name => name != sender), notices)
}

// Has them all send a heartbeat at once, which has to get just `OK`. Returns the time, in ms.
fn Script.beat(self, senders: [Text], turn: Str) -> Int {
  sent_at = checkpoint().at
  for heard in tasks.map(senders, name => @send(name, "HEARTBEAT {turn}")) {
    expect heard == ["OK"]
  }

  sent_at
}

// Expects nothing until one timeout after that time, give or take 50 ms, and then the notices.
fn Script.expect_timeout(
  self,
  since_ms: Int,
  listeners: [Text],
  notices: [Text],
  timeout: Duration = 2s,
) {
  time_left = Duration.from_ms(since_ms - checkpoint().at) + timeout - 150ms
  expect time_left >= 0s
  wait(time_left)
  @expect_heard(listeners, [])
  @expect_heard(listeners, notices)
}

test "a playout system is up from a current heartbeat until it's silent or signed out"
    with scenarios {
  with_sources(options: playout_options, script => {
    script.causes("north", "TAKE #0", ["south"], ["LIVE #1 north takeover"])
    _ = sign_in("tape")
    script.refused("tape", "HEARTBEAT #0", "stale")
    script.causes("tape", "HEARTBEAT #1", ["north", "south"], ["UP tape"])
    last_heartbeat = script.beat(["tape", "north"], "#1")
    wait(1s)
    _ = script.beat(["north"], "#1")
    script.refused("tape", "HEARTBEAT #2", "stale")
    script.expect_timeout(last_heartbeat, ["tape", "north", "south"], ["DOWN tape"])

    script.causes("tape", "HEARTBEAT #1", ["north", "south"], ["UP tape"])
    close("tape")
    script.expect_heard(["north", "south"], ["DOWN tape"])
  })
}

const systems: List<Text> = ["automation", "spare", "tape"]
const everyone: List<Text> = ["automation", "spare", "tape", "north", "south"]

fn all_but(absent: [Text]) -> List<Text> { everyone.filter(name => not absent.has(name)) }

// Starts with everyone signed in, each playout system up, and automation live in turn #0.
fn with_standbys(scenario: fn(Script)) {
  with_sources(options: playout_options, _ => {
    for name in ["spare", "tape"] { _ = sign_in(name) }
    for name in systems {
      expect send(name, "HEARTBEAT {current_turn()}").last() == "OK"
    }

    _ = tasks.map(everyone, name => receive(name))
    script = Script { first_turn: current_turn() }
    _ = script.beat(systems, "#0")
    scenario(script)
  })
}

fn current_turn() -> Int {
  lines = send("south", "STATUS")
  turn_in(lines.last_where(line => line.starts_with("LIVE ")) else panic("no status"))
}

test "a silent studio is followed by the best system that's up, which can hand over"
    with scenarios {
  with_standbys(script => {
    script.causes("north", "TAKE #0", everyone, ["LIVE #1 north takeover"])
    close("automation")
    others = all_but(["automation"])
    script.expect_heard(others, ["DOWN automation"])

    spare_heard_at = script.beat(["spare", "tape", "north"], "#1")
    wait(1s)
    north_heard_at = script.beat(["tape", "north"], "#1")
    script.expect_timeout(spare_heard_at, others, ["DOWN spare"])
    _ = script.beat(["tape"], "#1")
    script.expect_timeout(north_heard_at, others, ["LIVE #2 tape silence"])

    _ = script.beat(["tape"], "#2")
    script.refused("tape", "SIGNOFF #2", "no_standby")
    script.causes("tape", "OFFER #2 south", others, ["OFFERED #3 south"])
    script.causes("south", "ACCEPT #3", others, ["ACCEPTED #3 south"])
    script.causes("tape", "RELEASE #3", others, ["LIVE #3 south handover"])
  })
}

test "a system that signs in again is down, and a sign-off passes it over" with scenarios {
  with_standbys(script => {
    script.refused("spare", "TAKE #0", "not_a_studio")
    script.refused("automation", "OFFER #0 spare", "not_a_studio")
    script.refused("spare", "SIGNOFF #0", "not_yours")
    script.refused("north", "HEARTBEAT #0", "not_yours")

    expect sign_in("spare", on: "new")[1..]
      == ["UP automation", "DOWN spare", "UP tape", "OK spare"]
    others = all_but(["spare"])
    script.expect_heard(others, ["DOWN spare"])
    script.causes("automation", "SIGNOFF #0", others + ["new"], ["LIVE #1 tape signoff"])
    close("new")
    script.expect_heard(others, [])
    script.refused("tape", "OFFER #1 spare", "not_a_studio")
  })
}

test "a start is dead air until a system comes up, and a better one waits its turn" with scenarios {
  with_server(options: playout_options, () => {
    greeting = sign_in("north")
    script = Script { first_turn: turn_in(greeting[0]) }
    expect script.shorten(greeting) == [
      "LIVE #0 automation start",
      "DEADAIR #0",
      "DOWN automation",
      "DOWN spare",
      "DOWN tape",
      "OK north",
    ]
    for name in ["automation", "spare"] { _ = sign_in(name) }
    present = all_but(["tape", "south"])
    wait(5s)
    script.expect_heard(present, [])

    script.causes("spare", "HEARTBEAT #0", present, ["UP spare", "LIVE #1 spare recovered"])
    _ = script.beat(["spare"], "#1")
    script.refused("automation", "HEARTBEAT #0", "stale")
    script.causes("automation", "HEARTBEAT #1", present, ["UP automation"])
    script.causes("spare", "SIGNOFF #1", present, ["LIVE #2 automation signoff"])
  })
}

test "a standby steps in when automation hangs in a handover" with scenarios {
  with_standbys(script => {
    last_heartbeat = script.beat(systems, "#0")
    script.causes("automation", "OFFER #0 north", everyone, ["OFFERED #1 north"])
    script.causes("north", "ACCEPT #1", everyone, ["ACCEPTED #1 north"])
    wait(1s)
    _ = script.beat(["spare", "tape"], "#0")
    script.expect_timeout(last_heartbeat, everyone, [
      "DOWN automation",
      "CANCELED #1 turn_ended",
      "LIVE #2 spare silence",
    ])

    _ = script.beat(["spare", "tape"], "#2")
    script.refused("automation", "HEARTBEAT #0", "stale")
    script.refused("automation", "RELEASE #1", "stale")
    expect script.send("automation", "STATUS")
      == ["LIVE #2 spare silence", "DOWN automation", "UP spare", "UP tape", "OK"]
    script.causes("south", "TAKE #2", everyone, ["LIVE #3 south takeover"])
  })
}

test "a live system that loses its connection keeps its turn until its heartbeat is due"
    with scenarios {
  with_standbys(script => {
    others = all_but(["automation"])
    close("automation")
    script.expect_heard(others, ["DOWN automation"])
    wait(400ms)
    expect script.shorten(sign_in("automation"))
      == ["LIVE #0 automation recovered", "DOWN automation", "UP spare", "UP tape", "OK automation"]
    last_heartbeat = checkpoint().at
    script.causes("automation", "HEARTBEAT #0", others, ["UP automation"])

    close("automation")
    script.expect_heard(others, ["DOWN automation"])
    _ = script.beat(["spare", "tape"], "#0")
    script.expect_timeout(last_heartbeat, others, ["LIVE #1 spare silence"])
  })
}

test "a studio can sign off into dead air, and the next studio ends the alarm" with scenarios {
  with_standbys(script => {
    script.causes("north", "TAKE #0", everyone, ["LIVE #1 north takeover"])
    for rank, name in reverse systems {
      close(name)
      script.expect_heard(all_but(systems[rank..]), ["DOWN {name}"])
    }

    studios = all_but(systems)
    script.causes("north", "SIGNOFF #1", studios, ["LIVE #2 automation signoff", "DEADAIR #2"])
    script.causes("south", "TAKE #2", studios, ["LIVE #3 south takeover"])
    expect script.send("south", "STATUS")
      == ["LIVE #3 south takeover", "DOWN automation", "DOWN spare", "DOWN tape", "OK"]
    _ = sign_in("spare")
    script.causes("spare", "HEARTBEAT #3", studios, ["UP spare"])
  })
}

test "automation by itself falls silent into dead air, once, and recovers" with scenarios {
  with_sources(options: ["--playout=automation", "--heartbeat-timeout=2s"], script => {
    studios = all_but(systems)
    script.causes("automation", "HEARTBEAT #0", studios, [
      "UP automation",
      "LIVE #1 automation recovered",
    ])
    last_heartbeat = script.beat(["automation"], "#1")
    present = studios + ["automation"]
    script.expect_timeout(last_heartbeat, present, [
      "DOWN automation",
      "LIVE #2 automation silence",
      "DEADAIR #2",
    ])
    wait(10s)
    script.expect_heard(present, [])

    script.refused("automation", "HEARTBEAT #1", "stale")
    script.causes("automation", "OFFER #2 north", studios, ["OFFERED #3 north"])
    expect script.send("automation", "STATUS")
      == ["LIVE #2 automation silence", "DEADAIR #2", "OFFERED #3 north", "DOWN automation", "OK"]
    script.causes("automation", "HEARTBEAT #2", studios, [
      "UP automation",
      "CANCELED #3 turn_ended",
      "LIVE #4 automation recovered",
    ])
  })
}

test "a standby that hangs just before its turn goes down, and still has a whole timeout"
    with scenarios {
  with_standbys(script => {
    last_heartbeat = script.beat(systems, "#0")
    wait(1s)
    switched_at = checkpoint().at
    script.causes("automation", "SIGNOFF #0", everyone, ["LIVE #1 spare signoff"])
    _ = script.beat(["automation", "tape"], "#1")
    script.expect_timeout(last_heartbeat, everyone, ["DOWN spare"])
    script.expect_timeout(switched_at, everyone, ["LIVE #2 automation silence"])
  })
}

test "of the systems and studios that end dead air at once, exactly one goes on air"
    with scenarios {
  with_sources(options: playout_options, script => {
    for name in ["spare", "tape"] { _ = sign_in(name) }
    heard = simulate(only: [], () => tasks.map(everyone, name => {
      script.send(name, if systems.has(name) { "HEARTBEAT #0" } else { "TAKE #0" })
    }))

    winner = everyone[heard.find_where(lines => lines.has("OK")) else panic("nobody won")]
    notices: List<Text> = if systems.has(winner) {
      ["UP {winner}", "LIVE #1 {winner} recovered"]
    } else {
      ["LIVE #1 {winner} takeover"]
    }

    for index, name in everyone {
      reply = if name == winner { "OK" } else { "ERR stale" }
      expect heard[index] + script.receive(name) == notices + [reply]
    }
  })
}

test "the server doesn't start with a bad list of studio timeouts" with scenarios {
  list = each(
    "van",
    "van=",
    "van=0s",
    "van=soon",
    "van=8s,",
    "van=8s,van=8s",
    "nobody=8s",
    "automation=8s",
    "",
    "=8s",
    ",van=8s",
    "van=8s=9s",
    "van=8s, boat=1s",
    "boat=1s,van=-8s",
    "van=8s,boat=1s,van=9s",
  )
  with_no_server(() => {
    expect complaint_of(launch_second(["--studio-timeout", list])).contains("--studio-timeout")
  })
}

test "a source can have its own timeout unless it's a playout system" with scenarios {
  with_server(options: ["--studio-timeout=spare=8s"], () => {
    expect sign_in("spare").last() == "OK spare"
    second = launch(["--studio-timeout", "spare=8s", "--playout", "automation,spare"])
    expect complaint_of(second)
      == "error: each name in --studio-timeout has to be a studio in TOKENS\n"
  })
}

test "a studio's time is written as for the other options" with scenarios {
  (time, is_valid) = each(
    ("250ms", true),
    ("1.5s", true),
    ("1m30s", true),
    ("PT5S", true),
    ("1us", true),
    ("8", false),
    ("0", false),
    (" 8s", false),
    ("1500ns", false),
    ("--help", false),
  )
  option = each("--heartbeat-timeout=", "--studio-timeout=van=")
  with_no_server(() => {
    expect launch_second(["{option}{time}"]).wait_for_exit(100ms) == if is_valid { 1 } else { 2 }
  })
}

// Each option, with two values that it takes.
const option_values: List<(Text, Text, Text)> = [
  ("--listen", "127.0.0.1:8091", "127.0.0.1:8090"),
  ("--heartbeat-timeout", "1s", "2s"),
  ("--accept-timeout", "1s", "2s"),
  ("--release-timeout", "1s", "2s"),
  ("--playout", "automation,spare", "automation"),
  ("--studio-timeout", "van=4s", "boat=2s"),
]

test "the server doesn't start with an option that's given twice" with scenarios {
  (option, first, other) = each(option_values)
  twice = "{option}{each(" ", "=")}{first} {option}{each(" ", "=")}{each(first, other)}"
  with_no_server(() => {
    second = launch_second(twice.words().map(word => copy word))
    expect complaint_of(second).lines()[0].contains(option)
  })
}

test "the server starts with each option given once" with scenarios {
  options = option_values[1..].map(((option, value, _)) => "{option}={value}")
  with_server(options: options, () => { expect sign_in("van").last() == "OK van" })
}

const own_timeouts: List<Text> = ["--heartbeat-timeout=2s", "--studio-timeout=van=8s,boat=1s"]
const outside_crew: List<Text> = ["automation", "spare", "north", "van", "boat"]

// Starts with all of `outside_crew` signed in, and automation live in turn #0.
fn with_outside_crew(options: [Text] = [], scenario: fn(Script)) {
  with_sources(options: own_timeouts + options, script => {
    for name in ["spare", "van", "boat"] { _ = sign_in(name) }
    scenario(script)
  })
}

test "a listed studio outlasts a drop, and loses the air at its own timeout" with scenarios {
  with_outside_crew(script => {
    script.causes("van", "TAKE #0", outside_crew, ["LIVE #1 van takeover"])
    _ = script.beat(["van"], "#1")
    wait(6s)
    last_heartbeat = script.beat(["van"], "#1")
    script.expect_timeout(last_heartbeat, outside_crew, ["LIVE #2 automation silence"], 8s)
    script.refused("van", "HEARTBEAT #1", "stale")
  })
}

// Hands the air from turn #1 to turn #2. Returns the time of the release, in ms.
fn Script.hand_over(self, from: Str, to: Str) -> Int {
  @causes(from, "OFFER #1 {to}", outside_crew, ["OFFERED #2 {to}"])
  @causes(to, "ACCEPT #2", outside_crew, ["ACCEPTED #2 {to}"])
  released_at = checkpoint().at
  @causes(from, "RELEASE #2", outside_crew, ["LIVE #2 {to} handover"])
  released_at
}

test "a listed studio that's handed the air has its own timeout from the release" with scenarios {
  with_outside_crew(script => {
    script.causes("north", "TAKE #0", outside_crew, ["LIVE #1 north takeover"])
    released_at = script.hand_over("north", "van")
    script.expect_timeout(released_at, outside_crew, ["LIVE #3 automation silence"], 8s)
  })
}

test "a studio's timeout doesn't pass to the next, and can be shorter than the usual one"
    with scenarios {
  with_outside_crew(script => {
    script.causes("van", "TAKE #0", outside_crew, ["LIVE #1 van takeover"])
    released_at = script.hand_over("van", "north")
    script.expect_timeout(released_at, outside_crew, ["LIVE #3 automation silence"], 2s)

    taken_at = checkpoint().at
    script.causes("boat", "TAKE #3", outside_crew, ["LIVE #4 boat takeover"])
    script.expect_timeout(taken_at, outside_crew, ["LIVE #5 automation silence"], 1s)
  })
}

test "neither a lost connection nor a new one moves a listed studio's deadline" with scenarios {
  with_outside_crew(script => {
    script.causes("van", "TAKE #0", outside_crew, ["LIVE #1 van takeover"])
    last_heartbeat = script.beat(["van"], "#1")
    close("van")
    wait(4s)
    script.refused("north", "TAKE #1", "studio_live")
    wait(1s)
    expect script.shorten(sign_in("van")) == ["LIVE #1 van takeover", "OK van"]
    script.expect_timeout(last_heartbeat, outside_crew, ["LIVE #2 automation silence"], 8s)
  })
}

test "playout systems keep the usual timeout during and after a listed studio's turn"
    with scenarios {
  with_outside_crew(options: ["--playout=automation,spare"], first => {
    first.causes("automation", "HEARTBEAT #0", outside_crew, [
      "UP automation",
      "LIVE #1 automation recovered",
    ])
    script = Script { first_turn: first.first_turn + 1 }
    script.causes("spare", "HEARTBEAT #0", outside_crew, ["UP spare"])

    taken_at = checkpoint().at
    script.causes("van", "TAKE #0", outside_crew, ["LIVE #1 van takeover"])
    automation_heard_at = script.beat(["automation", "spare"], "#1")
    wait(1s)
    _ = script.beat(["spare"], "#1")
    script.expect_timeout(automation_heard_at, outside_crew, ["DOWN automation"])
    for _ in 0..5 {
      _ = script.beat(["spare"], "#1")
      wait(900ms)
    }

    _ = script.beat(["spare"], "#1")
    script.expect_timeout(taken_at, outside_crew, ["LIVE #2 spare silence"], 8s)
    spare_heard_at = script.beat(["spare"], "#2")
    script.expect_timeout(spare_heard_at, outside_crew, [
      "DOWN spare",
      "LIVE #3 automation silence",
      "DEADAIR #3",
    ])
  })
}

test "a listed studio's offer keeps the accept timeout" with scenarios {
  with_outside_crew(options: ["--accept-timeout=3s"], script => {
    taken_at = checkpoint().at
    script.causes("van", "TAKE #0", outside_crew, ["LIVE #1 van takeover"])
    offered_at = checkpoint().at
    script.causes("van", "OFFER #1 north", outside_crew, ["OFFERED #2 north"])
    script.expect_timeout(offered_at, outside_crew, ["CANCELED #2 unanswered"], 3s)
    script.expect_timeout(taken_at, outside_crew, ["LIVE #3 automation silence"], 8s)
  })
}

test "a held-up HELLO leaves the working connection and its handover alone" with scenarios {
  with_sources(script => {
    script.run("north", "TAKE #0")
    expect send_text("slow", "HELLO {token("van")}") == []
    _ = sign_in("van")
    script.run("north", "OFFER #1 van")
    script.run("van", "ACCEPT #2")
    present: List<Text> = ["automation", "north", "south", "van"]
    _ = tasks.map(present, name => receive(name))

    expect_goodbye("slow", "\n", "replaced")
    script.expect_heard(present, [])
    script.causes("north", "RELEASE #2", present, ["LIVE #2 van handover"])
    _ = script.beat(["van"], "#2")
  })
}

test "an early connection's HELLO takes no system down, and is late only for its own source"
    with scenarios {
  with_server(options: ["--playout=automation,spare"], () => {
    for connection in ["first", "second", "third"] { expect receive(connection) == [] }
    script = Script { first_turn: turn_in(sign_in("automation")[0]) }
    script.run("automation", "HEARTBEAT #0")
    _ = sign_in("spare")
    script.causes("spare", "HEARTBEAT #1", ["automation"], ["UP spare"])

    expect_goodbye("first", "HELLO {token("spare")}\n", "replaced")
    _ = script.beat(["automation", "spare"], "#1")
    expect_goodbye("second", "HELLO {token("nobody")}\n", "bad_token")
    expect script.shorten(sign_in("south", on: "third"))
      == ["LIVE #1 automation recovered", "UP automation", "UP spare", "OK south"]
  })
}

test "a held-up HELLO signs in a source that's signed out" with scenarios {
  with_sources(script => {
    expect receive("first") == []
    expect sign_in("van").last() == "OK van"
    close("van")
    wait(100ms)
    for connection in ["first", "third"] {
      expect script.shorten(sign_in("van", on: connection))
        == ["LIVE #0 automation start", "OK van"]
    }

    expect_goodbye("first", "", "replaced")
  })
}

type Link = Int where 0 <= it < 6
type LinkStep = hello(link: Link, is_van: Bool) | hang_up(Link)

// The connections are opened in the order of their numbers, before any of them says anything.
test "whatever order the HELLOs come in, a source keeps the connection that was opened last" (
  steps: List<LinkStep>,
) with scenarios {
  with_server(() => {
    var silent = Set<Int>(), current = Map<Text, Int>()
    for link in 0..6 {
      expect receive("{link}") == []
      silent.add(link)
    }

    for step in steps {
      match step {
        :hello(link, is_van) => {
          if not silent.swap_remove(link) { continue }
          name = if is_van { "van" } else { "boat" }
          hello = "HELLO {token(name)}\n"
          rival = copy current.get(name)
          if rival is some(later) and later > link {
            expect_goodbye("{link}", hello, "replaced")
          } else {
            expect send_text("{link}", hello).last() == "OK {name}"
            if rival is some(earlier) { expect_goodbye("{earlier}", "", "replaced") }
            current[name] = link
          }
        }
        :hang_up(link) => {
          if not silent.swap_remove(link) and not current.values().has(link) { continue }
          close("{link}")
          wait(100ms)
          current.retain((_, held) => held != link)
        }
      }

      for _, link in current { expect_signed_in("{link}") }
    }
  })
}

// A machine with van's token, which plays whenever README.md lets it.
data Machine {
  connection: Text,
  is_signed_in: Bool = false,
  is_stood_down: Bool = false,
  plays_until: Int = 0,
}

fn Machine.is_playing(self) -> Bool { checkpoint().at < @plays_until }

// It never reads that connection again, and the server isn't told.
fn Machine.give_up(edit self) {
  @connection += " again"
  @is_signed_in = false
}

// Does what README.md asks of it each second, while van is live in turn #1.
fn Machine.act(edit self, script: Script) {
  if @is_stood_down { return }
  var heard = if @is_signed_in { List<Text>() } else { sign_in("van", on: @connection) }
  if heard.has("OK van") { @is_signed_in = true }
  sent_at = checkpoint().at
  if @is_signed_in { heard = script.send(@connection, "HEARTBEAT #1") }
  if heard.has("OK") { @plays_until = sent_at + 8000 }
  if heard.has("BYE replaced") {
    @is_stood_down = true
    @plays_until = 0
  }
}

test "of two machines with one token, only the second stays on air" with scenarios {
  with_outside_crew(script => {
    var first = Machine { connection: "van", is_signed_in: true }
    script.causes("van", "TAKE #0", outside_crew, ["LIVE #1 van takeover"])
    first.act(script)
    expect first.is_playing()

    var second = Machine { connection: "laptop", is_signed_in: true }
    expect script.shorten(sign_in("van", on: "laptop")) == ["LIVE #1 van takeover", "OK van"]
    for _ in 0..9 {
      first.act(script)
      second.act(script)
      expect second.is_playing() and not first.is_playing()
      wait(800ms)
    }

    expect script.receive("north") == []
  })
}

type Which = Int where 0 <= it < 2
type MachineStep = act(Which) | give_up(Which) | stall(Which) | late_hello

test "whatever their links did, just one of two machines plays once both can hear the server" (
  steps: [MachineStep; 16],
) with scenarios {
  with_sources(options: own_timeouts, script => {
    _ = sign_in("van")
    script.run("van", "TAKE #0")
    var machines = [
      Machine { connection: "van", is_signed_in: true },
      Machine { connection: "laptop" },
    ]
    var held_up = List<Text>()
    for step in steps {
      match step {
        :act(which) => machines[which].act(script)
        :give_up(which) => machines[which].give_up()
        // It opens a connection, and gives up on it while its HELLO is still on the way.
        :stall(which) => if not machines[which].is_signed_in and not machines[which].is_stood_down {
          expect receive(machines[which].connection) == []
          held_up.push(machines[which].connection)
          machines[which].give_up()
        }
        :late_hello => if held_up.pop() is some(connection) { _ = sign_in("van", on: connection) }
      }
    }

    for _ in 0..2 {
      for edit machine in machines { machine.act(script) }
    }

    expect machines.count(machine => machine.is_playing()) == 1
  })
}
