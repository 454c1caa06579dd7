// Which settings the server starts with, and what each timeout option sets.
import json
import server/scenarios { checkpoint, wait }
import ../main {
  complaint_of, launch, launch_second, names, token, tokens_for, wait_until_listening,
  with_no_server, with_server,
}
import ./clients { expect_goodbye, send, send_text, sign_in, turn_in, with_sources }

// The usual tokens, but for one source's.
fn tokens_with(owner: Str, secret: Str) -> Text { tokens_for(names).replace(token(owner), secret) }

const token_size_complaint = "error: each token in TOKENS has to have 16 to 1,018 bytes\n"

type Offset = Int where -2 <= it <= 2
type AnySize = Int where 1 <= it <= 1100
type TokenSize = near_shortest(Offset) | near_longest(Offset) | other(AnySize)
type TokensForm = pairs | json | json_with_escapes
type Position = Int where 0 <= it < 5

// A token of just that many bytes, made of `piece` as far as that fits.
fn token_of(size: TokenSize, piece: Str) -> Text {
  byte_count = match size {
    :near_shortest(offset) => 16 + offset
    :near_longest(offset) => 1018 + offset
    :other(count) => count
  }

  piece.repeat(byte_count / piece.size) + "x".repeat(byte_count % piece.size)
}

fn tokens_setting(entries: [(Text, Text)], form: TokensForm) -> Text {
  if form is :pairs {
    return entries.map(((name, secret)) => "{name}:{secret}").join(",")
  }

  members = entries.map(((name, secret)) => {
    key = json.quote(secret)
    escaped = if form is :json { key } else { key.replace("x", `\u0078`) }
    "{escaped}: {json.quote(name)}"
  })

  " \{{members.join(", ")}}"
}

// Each option, with two values that it takes.
const option_values: List<(Text, Text, Text)> = [
  ("--listen", "127.0.0.1:8091", "127.0.0.1:8090"),
  ("--heartbeat-timeout", "1s", "2s"),
  ("--accept-timeout", "1s", "2s"),
  ("--release-timeout", "1s", "2s"),
  ("--playout", "automation,spare", "automation"),
  ("--studio-timeout", "van=4s", "boat=2s"),
]

test "the server doesn't start with a token that's too short or too long" with scenarios {
  secret = each("7351", "x".repeat(15), "x".repeat(1019), "é".repeat(510), "", "x".repeat(20_000))
  tokens = tokens_with(each(names), secret)
  with_no_server(() => {
    expect complaint_of(launch_second(tokens: tokens)) == token_size_complaint
  })
}

test "the shortest and longest tokens sign in, with either line ending" with scenarios {
  secret = each("x".repeat(16), "é".repeat(8), "x".repeat(1018), "é".repeat(509))
  with_no_server(() => {
    _ = launch(["--heartbeat-timeout=1s"], tokens_with("north", secret))
    wait(1.1s)
    expect send_text("lf", "HELLO {secret}\n").last() == "OK north"
    expect send_text("crlf", "HELLO {secret}\r\n").last() == "OK north"
    expect send_text("split", "HELLO {secret}\r") == []
    expect send_text("split", "\n").last() == "OK north"
  })
}

// One more token is put anywhere among the usual ones, for a source that already has one.
test "however TOKENS is written, the server runs just when each token is safe and can sign in" (
  size: TokenSize,
  position: Position,
  form: TokensForm,
) with scenarios {
  // Only the JSON form can hold a quote or a comma.
  piece = each("x", "é", "a:b c", "📻", if form is :pairs { "\{}" } else { `","` })
  secret = token_of(size, piece)
  var entries = names.map(name => (copy name, token(name)))
  entries.insert(position, ("north", secret))
  with_no_server(() => {
    server = launch(["--heartbeat-timeout=1ms"], tokens_setting(entries, form))
    if not 16 <= secret.size <= 1018 {
      expect complaint_of(server) == token_size_complaint
      return
    }

    wait(100ms)
    for index, entry in entries {
      expect send("client {index}", "HELLO {entry.1}").last() == "OK {entry.0}"
    }
  })
}

test "the server says which name it wants, and what a name may be" with scenarios {
  (sources, playout, complaint) = each(
    ("north", "automation", "TOKENS has no `automation`"),
    ("automation north", "north", "--playout has to begin with `automation`"),
    ("automation no.1", "automation", "a name in TOKENS has to be 1 to 64 letters, digits, - or _"),
  )
  tokens = tokens_for(sources.words().map(name => copy name))
  with_no_server(() => {
    expect complaint_of(launch_second(["--playout", playout], tokens)) == "error: {complaint}\n"
  })
}

test "a source with two tokens still has one connection" with scenarios {
  var entries = names.map(name => (copy name, token(name)))
  entries.push(("north", "another-token-for-north"))
  tokens = tokens_setting(entries, each(TokensForm.all))
  with_no_server(() => {
    wait_until_listening(launch(tokens: tokens))
    first = sign_in("north")
    expect first == ["LIVE {turn_in(first[0])} automation start", "OK north"]
    expect send("later", "HELLO another-token-for-north") == first
    expect_goodbye("north", "", "replaced")
  })
}

test "a wrong separator in TOKENS isn't noticed until a sign-in fails" with scenarios {
  tokens = tokens_for(["automation", "north"]) + each(" ", ";") + tokens_for(["south"])
  with_no_server(() => {
    wait_until_listening(launch(tokens: tokens))
    for name in ["north", "south"] { expect_goodbye(name, "HELLO {token(name)}\n", "bad_token") }
  })
}

test "the server doesn't start with a bad list of playout systems" with scenarios {
  list = each("spare,automation", "automation,spare,spare", "automation,nobody", "automation,", "")
  with_no_server(() => {
    expect complaint_of(launch_second(["--playout", list])).contains("--playout")
  })
}

test "the server starts with 200 playout systems, and not with 201" with scenarios {
  listed = List.filled_by(201, rank => if rank == 0 { "automation" } else { "system-{rank}" })
  with_no_server(() => {
    wait_until_listening(launch(["--playout", listed[..200].join(",")], tokens_for(listed)))
    expect sign_in("automation")[2..]
      == listed[..200].map(name => "DOWN {name}") + ["OK automation"]

    second = launch(["--playout", listed.join(",")], tokens_for(listed))
    expect complaint_of(second) == "error: --playout can list at most 200 systems\n"
  })
}

test "the server doesn't start with a bad list of studio timeouts" with scenarios {
  list = each(
    "van",
    "van=",
    "van=0s",
    "van=soon",
    "van=8s,",
    "van=8s,van=8s",
    "nobody=8s",
    "automation=8s",
    "",
    "=8s",
    ",van=8s",
    "van=8s=9s",
    "van=8s, boat=1s",
    "boat=1s,van=-8s",
    "van=8s,boat=1s,van=9s",
  )
  with_no_server(() => {
    expect complaint_of(launch_second(["--studio-timeout", list])).contains("--studio-timeout")
  })
}

test "a source can have its own timeout unless it's a playout system" with scenarios {
  with_server(options: ["--studio-timeout=spare=8s"], () => {
    expect sign_in("spare").last() == "OK spare"
    second = launch(["--studio-timeout", "spare=8s", "--playout", "automation,spare"])
    expect complaint_of(second)
      == "error: each name in --studio-timeout has to be a studio in TOKENS\n"
  })
}

test "a studio's time is written as for the other options" with scenarios {
  (time, is_valid) = each(
    ("250ms", true),
    ("1.5s", true),
    ("1m30s", true),
    ("PT5S", true),
    ("1us", true),
    ("8", false),
    ("0", false),
    (" 8s", false),
    ("1500ns", false),
    ("--help", false),
  )
  option = each("--heartbeat-timeout=", "--studio-timeout=van=")
  with_no_server(() => {
    expect launch_second(["{option}{time}"]).wait_for_exit(100ms) == if is_valid { 1 } else { 2 }
  })
}

test "the server doesn't start with an option that's given twice" with scenarios {
  (option, first, other) = each(option_values)
  twice = "{option}{each(" ", "=")}{first} {option}{each(" ", "=")}{each(first, other)}"
  with_no_server(() => {
    second = launch_second(twice.words().map(word => copy word))
    expect complaint_of(second).lines()[0].contains(option)
  })
}

test "the server starts with each option given once" with scenarios {
  options = option_values[1..].map(((option, value, _)) => "{option}={value}")
  with_server(options: options, () => { expect sign_in("van").last() == "OK van" })
}

test "each timeout is set by its own option" with scenarios {
  options: List<Text> = ["--heartbeat-timeout=2s", "--accept-timeout=7s", "--release-timeout=11s"]
  with_sources(options: options, script => {
    offered_at = checkpoint().at
    script.run("automation", "OFFER #0 north")
    expect script.receive("north") == ["OFFERED #1 north"]
    script.expect_timeout(offered_at, ["north"], ["CANCELED #1 unanswered"], 7s)

    script.run("automation", "OFFER #0 north")
    accepted_at = checkpoint().at
    script.run("north", "ACCEPT #2")
    script.expect_timeout(accepted_at, ["north"], ["CANCELED #2 unreleased"], 11s)

    taken_at = checkpoint().at
    script.run("north", "TAKE #0")
    script.expect_timeout(taken_at, ["north"], ["LIVE #4 automation silence"], 2s)
  })
}
