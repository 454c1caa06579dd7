// Runs the real main on a simulated network and clock, for the tests in scenes/.
import net
import shlex
import server/scenarios { HostProcess, becomes_true, checkpoint, start, start_command, wait }

pub const names: List<Text> = [
  "automation", "north", "south", "east", "spare", "tape", "van", "boat",
]

pub fn token(name: Str) -> Text { "the-secret-token-of-{name}" }

pub fn tokens_for(sources: [Text]) -> Text { sources.map(name => "{name}:{token(name)}").join(",") }

pub const listening_line = "listening on 127.0.0.1:8090\n"

// The scene's clients call port 8090, so that's the address unless the options give one.
fn command_line(options: [Text], tokens: Str) -> List<Text> {
  var words: List<Text> = ["TOKENS={tokens}"]
  if not options.any(option => option.starts_with("--listen")) {
    words.extend(["--listen", "127.0.0.1:8090"])
  }

  words + options
}

pub fn with_no_server(scenario: fn()) { scenarios.run(main, autostart: false, scenario) }

// This server is the scene's own, which `kill` and `send_sigterm` stop.
pub fn with_server(options: [Text] = [], scenario: fn()) {
  with_no_server(() => {
    start_server(options)
    scenario()
  })
}

// Starts the scene's own server, and waits until clients can sign in.
pub fn start_server(options: [Text] = []) {
  since = checkpoint()
  start(command_line(options, tokens_for(names)))
  expect becomes_true(10s, () => since.output() == listening_line)
}

// Starts a server that can be sent any signal, or run beside another. This doesn't wait for it.
pub fn launch(options: [Text] = [], tokens: Str = tokens_for(names)) -> HostProcess {
  start_command(shlex.join(command_line(options, tokens)))
}

// Launches a server while another has the port. It exits with 2 if it refuses its settings before
// it tries to take the port, and otherwise with 1.
pub fn launch_second(options: [Text] = [], tokens: Str = tokens_for(names)) -> HostProcess {
  _ = launch()
  wait(100ms)
  launch(options, tokens)
}

pub fn wait_until_listening(server: HostProcess, timeout: Duration = 10s) {
  expect becomes_true(timeout, () => server.stdout() == listening_line)
}

// Expects the server to exit at once because of a bad setting, and returns its message.
pub fn complaint_of(server: HostProcess) -> Text {
  expect server.wait_for_exit(100ms) == 2
  expect server.stdout() == ""
  server.stderr()
}

// The server only limits wrong tokens from a public address, and a scene's clients are local.
pub data PublicNet {}

pub PublicNet is Net {
  fn peer_key(self, _socket: net.Conn) -> net.PeerKey? {
    net.PeerKey { network: 1, subnet: 1, is_public: true }
  }

  forward listen,
    listen_as,
    accept,
    connect,
    connect_public,
    read,
    write,
    write_pieces,
    write_counted,
    read_some,
    peek,
    write_some,
    wait_for_any,
    wait_for_close,
    bytes_written,
    unacked_bytes,
    cancel_on_close,
    shutdown,
    cancel_holder,
    close,
    reset_on_close,
    is_open,
    keep_open,
    attach_to_task
}
