// Helpers that play the server's clients. The helpers that start a server are in ../main.tests.
import tasks
import server/scenarios { checkpoint, wait, write_bytes }
import ../main { token, with_server }

// Sends text on the named connection, and returns the lines that arrive. That takes 100 ms.
pub fn send_text(connection: Str, text: Str) -> List<Text> {
  write_bytes(connection, text, 100ms).bytes().utf8_lossy().lines().map(line => copy line)
}

pub fn send(connection: Str, line: Str) -> List<Text> { send_text(connection, "{line}\n") }

pub fn receive(connection: Str) -> List<Text> { send_text(connection, "") }

// The connection has the source's own name, unless it's given another.
pub fn sign_in(name: Str, on: Str? = none) -> List<Text> {
  send(on else name, "HELLO {token(name)}")
}

// Only a connection that's signed in has a bad line answered, and this one has to have no news.
pub fn expect_signed_in(connection: Str) { expect send(connection, "DANCE") == ["ERR bad_command"] }

// Sends text, and expects the server to say goodbye and close the connection.
pub fn expect_goodbye(connection: Str, text: [u8], reason: Str) {
  reply = write_bytes(connection, text, 1s)
  expect reply.bytes().utf8_lossy() == "BYE {reason}\n"
  expect reply.is_closed()
}

// Turns are numbered from a random start, so these tests write #0 for the first, #1 for the next,
// and so on. A Script translates in both directions.
pub data Script { first_turn: Int }

pub fn turn_in(notice: Str) -> Int { notice.words().get(1)?.to_int() else panic("no turn") }

pub fn Script.shorten(self, lines: [Text]) -> List<Text> {
  lines.map(
    line => line.words()
      .map(word => {
        if word.to_int() is some(n) and 0 <= n - @first_turn < 100 { return "#{n - @first_turn}" }
        "{word}"
      })
      .join(" ")
  )
}

pub fn Script.send(self, connection: Str, line: Str) -> List<Text> {
  words = line.words().map(word => {
    if word.strip_prefix("#")?.to_int() is some(n) { "{@first_turn + n}" } else { "{word}" }
  })

  @shorten(send(connection, words.join(" ")))
}

pub fn Script.receive(self, connection: Str) -> List<Text> { @shorten(receive(connection)) }

// Sets the scene with a command that has to succeed. Use `causes` to check its notices too.
pub fn Script.run(self, connection: Str, line: Str) {
  expect @send(connection, line).last() == "OK"
}

// Sends a command that has to be refused. Its sender may first hear only the `unread` notices,
// which earlier steps have caused.
pub fn Script.refused(self, connection: Str, line: Str, reason: Str, unread: [Text] = []) {
  expect @send(connection, line) == unread + ["ERR {reason}"]
}

// Expects each listener to hear just these notices. That takes 100 ms, however many there are.
pub fn Script.expect_heard(self, listeners: [Text], notices: [Text]) {
  for heard in tasks.map(listeners, name => @receive(name)) { expect heard == notices }
}

// Sends a command that has to succeed, and to give its sender and the listeners just these notices.
pub fn Script.causes(self, sender: Str, line: Str, listeners: [Text], notices: [Text]) {
  expect @send(sender, line) == notices + ["OK"]
  @expect_heard(listeners.filter(name => name != sender), notices)
}

// Has them all send a heartbeat at once, which has to get just `OK`. Returns the time, in ms.
pub fn Script.beat(self, senders: [Text], turn: Str) -> Int {
  sent_at = checkpoint().at
  for heard in tasks.map(senders, name => @send(name, "HEARTBEAT {turn}")) {
    expect heard == ["OK"]
  }

  sent_at
}

// Expects nothing until one timeout after that time, give or take 50 ms, and then the notices.
pub fn Script.expect_timeout(
  self,
  since_ms: Int,
  listeners: [Text],
  notices: [Text],
  timeout: Duration = 2s,
) {
  time_left = Duration.from_ms(since_ms - checkpoint().at) + timeout - 150ms
  expect time_left >= 0s
  wait(time_left)
  @expect_heard(listeners, [])
  @expect_heard(listeners, notices)
}

// Starts the server with automation, north and south signed in.
pub fn with_sources(options: [Text] = [], scenario: fn(Script)) {
  with_server(options: options, () => {
    script = Script { first_turn: turn_in(sign_in("automation")[0]) }
    for name in ["north", "south"] { _ = sign_in(name) }
    scenario(script)
  })
}

pub const own_timeouts: List<Text> = ["--heartbeat-timeout=2s", "--studio-timeout=van=8s,boat=1s"]
pub const outside_crew: List<Text> = ["automation", "spare", "north", "van", "boat"]

// Starts with all of `outside_crew` signed in, and automation live in turn #0.
pub fn with_outside_crew(options: [Text] = [], scenario: fn(Script)) {
  with_sources(options: own_timeouts + options, script => {
    for name in ["spare", "van", "boat"] { _ = sign_in(name) }
    scenario(script)
  })
}
