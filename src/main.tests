// These tests run the real main on a simulated network and clock.
import server/scenarios { checkpoint, close, send_sigterm, start, wait, write_bytes }

const names: List<Text> = ["automation", "north", "south", "east"]

fn token(name: Str) -> Text { "the-secret-token-of-{name}" }

fn server_settings() -> List<Text> {
  pairs = names.map(name => "{name}:{token(name)}")
  ["--listen", "127.0.0.1:8090", "TOKENS={pairs.join(",")}"]
}

fn with_server(scenario: fn()) {
  settings = server_settings()
  scenarios.run(main, settings: settings.map(setting => setting[..]), scenario)
}

// Sends text on the named connection, and returns the lines that arrive. That takes 100 ms.
fn send_text(connection: Str, text: Str) -> List<Text> {
  write_bytes(connection, text, 100ms).bytes().utf8_lossy().lines().map(line => copy line)
}

fn send(connection: Str, line: Str) -> List<Text> { send_text(connection, "{line}\n") }

fn receive(connection: Str) -> List<Text> { send_text(connection, "") }

fn sign_in(name: Str) -> List<Text> { send(name, "HELLO {token(name)}") }

// Sends text, and expects the server to say goodbye and close the connection.
fn expect_goodbye(connection: Str, text: Str, reason: Str) {
  reply = write_bytes(connection, text, 1s)
  expect reply.bytes().utf8_lossy() == "BYE {reason}\n"
  expect reply.is_closed()
}

test "a token decides who a client is" with scenarios {
  with_server(() => {
    expect sign_in("north") == ["OK north"]
    expect send_text("other", "HELLO {token("south")}\r\n") == ["OK south"]
  })
}

test "a client without a token is told nothing, and can do nothing" with scenarios {
  with_server(() => {
    expect_goodbye("a", "HELLO north\nHELLO {token("north")}\n", "bad_token")
    expect_goodbye("b", "HELLO \n", "bad_token")
    expect_goodbye("c", "STATUS\n", "hello_first")
    expect_goodbye("d", "x".repeat(2000), "too_long")
  })
}

test "a source that signs in again replaces its old connection" with scenarios {
  with_server(() => {
    _ = sign_in("north")
    _ = send("new", "HELLO {token("north")}")
    expect_goodbye("north", "", "replaced")
    expect send("new", "DANCE") == ["ERR bad_command"]
  })
}

test "only a client that has signed in may stay silent" with scenarios {
  with_server(() => {
    _ = sign_in("north")
    expect receive("stranger") == []
    wait(3m)
    expect_goodbye("stranger", "", "idle")
    expect send("north", "DANCE") == ["ERR bad_command"]
  })
}

test "a shutdown says goodbye, and doesn't wait for clients" with scenarios {
  with_server(() => {
    _ = sign_in("north")
    since = checkpoint()
    send_sigterm()
    expect since.exit_codes() == [0]
    expect checkpoint().at - since.at < 1000
    expect_goodbye("north", "", "shutdown")
  })
}
