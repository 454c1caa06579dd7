// TOKENS=automation:TOKEN,NAME:TOKEN,… airtime --listen HOST:PORT [OPTION…]
//
// Decides which of a radio station's sources is on air. README.md describes the protocol.
must only panic explicitly

import cli
import json
import net
import semaphore { Semaphore }
import settings
import shared_state
import tasks
import server/config
import server/listener
import ./air { Air, Timeout, Timeouts }
import ./arrivals { Arrivals }
import ./protocol
import ./startup { Startup }
import ./station { Shared }
import ./talk
import ./timer

// A source only acts through a connection that has signed in, so talk.stet's claims cover it all.
claim never uses station.Station.sign_in except [talk.handle_connection]
claim never uses station.Station.answer except [talk.serve_session]
claim never uses station.Station.take_outbox except [talk.take_outbox]
claim never uses talk.take_outbox except [talk.serve_session]
claim never uses talk.serve_session except [talk.handle_connection]
claim never uses Air.obey except [station.Station.answer]

// Only the wait at the start can let clients in.
claim never uses Startup.finish except [startup.wait]

// Both of these are proved to apply the deadlines by the clock's own time.
claim never uses station.Station.expire except [timer.run, station.Station.answer]

// Nothing can add to an outbox without dropping the clients that have fallen too far behind.
claim never uses shared_state.change except [station.change, talk.take_outbox]

// The status has a line for each, and has to fit in a client's outbox.
const max_playout_systems = 200

data Options is cli.Cli {
  listen: net.Address,  // where studios and automation connect
  heartbeat_timeout: Timeout = 5s,  // how long a source may go without a heartbeat
  accept_timeout: Timeout = 30s,  // how long an offer may wait to be accepted
  release_timeout: Timeout = 60s,  // how long an accepted offer may wait to be released
  playout: Text?,  // the playout systems to watch, best first, as in automation,spare
  studio_timeout: Text?,  // studios' own heartbeat timeouts, as in van=20s,boat=12s
}

// The exit code is 2 for a bad option or setting, and 1 for any other failure.
fn main() {
  // Each timeout is the one that its option gives.
  claim before Air.new(timeouts: used) {
    any cli.read<Options> returned given {
      used.heartbeat == given.heartbeat_timeout
        and used.accept == given.accept_timeout
        and used.release == given.release_timeout
    }
  }

  claim before Air.new(timeouts: used) {
    any cli.read<Options> returned given {
      any read_studio_timeouts(option: option) returned studios {
        option == given.studio_timeout and used.studios.value == studios
      }
    }
  }

  // The playout systems are those that the option lists.
  claim before Air.new(playout_names: used) {
    any cli.read<Options> returned given {
      any read_playout(option: option) returned names { option == given.playout and used == names }
    }
  }

  // The wait is the longest heartbeat timeout, and doesn't begin until a port has been reported.
  claim before startup.wait(time) {
    any Air.new(timeouts: used) returned _ { time == used.longest_heartbeat() }
      and startup.Progress.set_port called
  }

  // The first turn is drawn from at least 10^12 numbers.
  claim before Air.new(first_turn: first) {
    any Random.below(count) returned drawn { count >= 1_000_000_000_000 and drawn == first }
  }

  options = cli.read<Options>("airtime", reject_repeats: true)
  tokens = read_tokens()
  playout_names = read_playout(options.playout, tokens)
  timeouts = Timeouts {
    heartbeat: options.heartbeat_timeout,
    accept: options.accept_timeout,
    release: options.release_timeout,
    studios: Frozen.of(read_studio_timeouts(options.studio_timeout, tokens, playout_names)),
  }

  with Shared = station.new(Air(timeouts, playout_names, first_turn(), Clock.monotonic())),
      Startup = startup.Progress(),
      Arrivals = arrivals.Counter(),
      talk.LongLines = Semaphore(talk.max_long_lines) {
    has_listened = listener.serve(
      options.listen.host,
      options.listen.port,
      talk.options,
      port => Startup.set_port(port),
      connection => talk.handle_connection(edit connection, tokens),
      talk.send_goodbye,
      background: () => {
        startup.wait(timeouts.longest_heartbeat(), options.listen)
        timer.run()
      },
    )
    if not has_listened { tasks.quit(1) }
  }
}

// Each run numbers its turns from a random start, so a message from before a restart is stale too.
fn first_turn() -> Int { Random.below(1_000_000_000_000) }

fn read_tokens() -> config.Tokens {
  if settings.secret("TOKENS") is some(setting)
      and not token_sizes(setting.expose()).all(protocol.is_token_size) {
    fail config.exit_error(2, "each token in TOKENS has to have 16 to 1,018 bytes")
  }

  tokens = config.tokens_from_env("TOKENS")
  if not tokens.names().all(protocol.is_name) {
    fail config.exit_error(2, "a name in TOKENS has to be 1 to 64 letters, digits, - or _")
  }

  // Otherwise a misspelled automation system would sign in as a studio.
  if not tokens.has("automation") { fail config.exit_error(2, "TOKENS has no `automation`") }
  tokens
}

// The messages show no name, in case it's a token that was put in the wrong place.
fn read_playout(option: Text?, tokens: config.Tokens) -> List<Text> {
  claim if succeeds {
    if option is some(list) {
      result == list.parts(',')
        and result.first() == "automation"
        and result.all_distinct(name => name)
        and result.size <= 200
    } else {
      result.is_empty()
    }
  }

  list = option else return []
  names = list.split(',').map(name => copy name)
  if names.first() != air.automation {
    fail config.exit_error(2, "--playout has to begin with `automation`")
  }

  if names.size > max_playout_systems {
    fail config.exit_error(2, "--playout can list at most {max_playout_systems} systems")
  }

  if not names.all(name => tokens.has(name)) {
    fail config.exit_error(2, "each name in --playout has to be in TOKENS")
  }

  if Set.of(names).size != names.size { fail config.exit_error(2, "--playout has a name twice") }
  names
}

// As with `--playout`, the messages show nothing that was given.
fn read_studio_timeouts(
  option: Text?,
  tokens: config.Tokens,
  playout_names: [Text],
) -> Map<Text, Timeout> {
  claim if succeeds {
    every name: Text {
      if result.has(name) { name != "automation" and not playout_names.has(name) }
    }
  }

  // Each entry gives its studio its time, and no other studio gets one.
  claim if succeeds {
    if option is some(list) {
      holds_just(result, list.split(',').list())
    } else {
      result.is_empty()
    }
  }

  var timeouts = Map<Text, Timeout>()
  list = option else return timeouts
  for entry in list.split(',') {
    (name, time) = entry.cut('=')
    text = time else fail config.exit_error(2, "--studio-timeout takes a list of NAME=TIME")
    timeout = parse_timeout(text) else fail config.exit_error(
      2,
      "each time in --studio-timeout has to be more than zero, as in 20s",
    )

    if not tokens.has(name) or name == air.automation or playout_names.has(name) {
      fail config.exit_error(2, "each name in --studio-timeout has to be a studio in TOKENS")
    }

    if timeouts.has(name) {
      fail config.exit_error(2, "--studio-timeout has a name twice")
    }

    timeouts[name] = timeout
  }

  timeouts
}

spec fn holds_just(timeouts: Map<Text, Timeout>, entries: [Str]) -> Bool {
  every entry in entries { gives(timeouts, entry) } and every name: Text {
    if timeouts.has(name) {
      any entry in entries { entry.cut('=').0 == name }
    }
  }
}

spec fn gives(timeouts: Map<Text, Timeout>, entry: Str) -> Bool {
  (name, time) = entry.cut('=')
  time is some(text) and timeouts.has(name) and timeouts.get(name) == parse_timeout(text)
}

data TimeOption is cli.Cli { time: Timeout }

// This takes just what the other options do. `time.parse_duration` takes more, such as 1500ns.
fn parse_timeout(text: Str) -> Timeout? {
  cli.parse<TimeOption>("airtime", ["--time={text}"]).time catch _ { none }
}

// `config.Tokens` keeps only hashes, so this reads both of the forms that `tokens_from_env` takes:
// name:token pairs, and a JSON object whose keys are tokens. That call refuses a pair with no
// colon.
fn token_sizes(setting: Str) -> List<Int> {
  if not setting.trim_start().starts_with("\{") {
    return setting.split(',').filter_map(pair => pair.cut(':').1?.size)
  }

  json.parse(setting).root().entries().map(member => member.name.size) catch _ {
    // The parser's own message could show a token.
    fail config.exit_error(2, "TOKENS isn't valid JSON, or has a token twice")
  }
}
