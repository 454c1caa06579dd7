// Reads the options and TOKENS, and checks them. A bad one ends the program with code 2.
import cli
import json
import net
import settings as environment
import server/config
import ./air { Timeout, Timeouts }
import ./protocol { max_name_size, max_token_size, min_token_size }

// The status has a line for each, and has to fit in a client's outbox.
const max_playout_systems = 200

data Options is cli.Cli {
  listen: net.Address,  // where studios and automation connect
  heartbeat_timeout: Timeout = 5s,  // how long a source may go without a heartbeat
  accept_timeout: Timeout = 30s,  // how long an offer may wait to be accepted
  release_timeout: Timeout = 60s,  // how long an accepted offer may wait to be released
  playout: Text?,  // the playout systems to watch, best first, as in automation,spare
  studio_timeout: Text?,  // studios' own heartbeat timeouts, as in van=20s,boat=12s
}

pub data Settings {
  listen: net.Address,
  tokens: config.Tokens,
  playout_names: List<Text>,
  timeouts: Timeouts,
}

pub fn read() -> Settings {
  // Each timeout is the one that its option gives.
  claim if succeeds {
    any cli.read<Options> returned given {
      result.timeouts.heartbeat == given.heartbeat_timeout
        and result.timeouts.accept == given.accept_timeout
        and result.timeouts.release == given.release_timeout
    }
  }

  claim if succeeds {
    any cli.read<Options> returned given {
      any read_studio_timeouts(option: option) returned studios {
        option == given.studio_timeout and result.timeouts.studios.value == studios
      }
    }
  }

  // The playout systems are those that the option lists.
  claim if succeeds {
    any cli.read<Options> returned given {
      any read_playout(option: option) returned names {
        option == given.playout and result.playout_names == names
      }
    }
  }

  options = cli.read<Options>("airtime", reject_repeats: true)
  tokens = read_tokens()
  playout_names = read_playout(options.playout, tokens)
  timeouts = Timeouts {
    heartbeat: options.heartbeat_timeout,
    accept: options.accept_timeout,
    release: options.release_timeout,
    studios: Frozen.of(read_studio_timeouts(options.studio_timeout, tokens, playout_names)),
  }

  Settings { listen: options.listen, tokens, playout_names, timeouts }
}

fn read_tokens() -> config.Tokens {
  if environment.secret("TOKENS") is some(setting)
      and not token_sizes(setting.expose()).all(protocol.is_token_size) {
    fail config.exit_error(
      2,
      "each token in TOKENS has to have {min_token_size} to {with_comma(max_token_size)} bytes",
    )
  }

  tokens = config.tokens_from_env("TOKENS")
  if not tokens.names().all(protocol.is_name) {
    fail config.exit_error(
      2,
      "a name in TOKENS has to be 1 to {max_name_size} letters, digits, - or _",
    )
  }

  // Otherwise a misspelled automation system would sign in as a studio.
  if not tokens.has(air.automation) {
    fail config.exit_error(2, "TOKENS has no `{air.automation}`")
  }

  tokens
}

// A message would put `Int.with_commas` in quotes, as it does any text with a comma.
fn with_comma(number: Int) -> LogLine {
  proved require 1000 <= number < 1_000_000

  "{number / 1000},{(number % 1000).zero_pad(3)}"
}

// The messages show no name, in case it's a token that was put in the wrong place.
fn read_playout(option: Text?, tokens: config.Tokens) -> List<Text> {
  claim if succeeds {
    if option is some(list) {
      result == list.parts(',')
        and result.first() == "automation"
        and result.all_distinct(name => name)
        and result.size <= 200
    } else {
      result.is_empty()
    }
  }

  list = option else return []
  names = list.split(',').map(name => copy name)
  if names.first() != air.automation {
    fail config.exit_error(2, "--playout has to begin with `{air.automation}`")
  }

  if names.size > max_playout_systems {
    fail config.exit_error(2, "--playout can list at most {max_playout_systems} systems")
  }

  if not names.all(name => tokens.has(name)) {
    fail config.exit_error(2, "each name in --playout has to be in TOKENS")
  }

  if Set.of(names).size != names.size { fail config.exit_error(2, "--playout has a name twice") }
  names
}

// As with `--playout`, the messages show nothing that was given.
fn read_studio_timeouts(
  option: Text?,
  tokens: config.Tokens,
  playout_names: [Text],
) -> Map<Text, Timeout> {
  claim if succeeds {
    every name: Text {
      if result.has(name) { name != "automation" and not playout_names.has(name) }
    }
  }

  // Each entry gives its studio its time, and no other studio gets one.
  claim if succeeds {
    if option is some(list) {
      holds_just(result, list.split(',').list())
    } else {
      result.is_empty()
    }
  }

  var timeouts = Map<Text, Timeout>()
  list = option else return timeouts
  for entry in list.split(',') {
    (name, time) = entry.cut('=')
    text = time else fail config.exit_error(2, "--studio-timeout takes a list of NAME=TIME")
    timeout = parse_timeout(text) else fail config.exit_error(
      2,
      "each time in --studio-timeout has to be more than zero, as in 20s",
    )

    if not tokens.has(name) or name == air.automation or playout_names.has(name) {
      fail config.exit_error(2, "each name in --studio-timeout has to be a studio in TOKENS")
    }

    if timeouts.has(name) {
      fail config.exit_error(2, "--studio-timeout has a name twice")
    }

    timeouts[name] = timeout
  }

  timeouts
}

spec fn holds_just(timeouts: Map<Text, Timeout>, entries: [Str]) -> Bool {
  every entry in entries { gives(timeouts, entry) } and every name: Text {
    if timeouts.has(name) {
      any entry in entries { entry.cut('=').0 == name }
    }
  }
}

spec fn gives(timeouts: Map<Text, Timeout>, entry: Str) -> Bool {
  (name, time) = entry.cut('=')
  time is some(text) and timeouts.has(name) and timeouts.get(name) == parse_timeout(text)
}

data TimeOption is cli.Cli { time: Timeout }

// This takes just what the other options do. `time.parse_duration` takes more, such as 1500ns.
fn parse_timeout(text: Str) -> Timeout? {
  cli.parse<TimeOption>("airtime", ["--time={text}"]).time catch _ { none }
}

// `config.Tokens` keeps only hashes, so this reads both of the forms that `tokens_from_env` takes:
// name:token pairs, and a JSON object whose keys are tokens. That call refuses a pair with no
// colon.
fn token_sizes(setting: Str) -> List<Int> {
  if not setting.trim_start().starts_with("\{") {
    return setting.split(',').filter_map(pair => pair.cut(':').1?.size)
  }

  json.parse(setting).root().entries().map(member => member.name.size) catch _ {
    // The parser's own message could show a token.
    fail config.exit_error(2, "TOKENS isn't valid JSON, or has a token twice")
  }
}
