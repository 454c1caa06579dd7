# Studio airtime handover server

A radio station has several studios, and an automation system that plays when nobody is presenting.
Each of these **sources** connects to this server over TCP, and the server decides which one is on
air. A studio takes over from automation, and hands over to the next by offer, accept and release.
If the live studio's heartbeats stop, automation goes back on air.

The server can also watch the automation, switch to a standby, announce dead air, and give a studio on
a poor link more time. It carries no sound, so each source has to start and stop playing by itself.
Read [What a source has to do](#what-a-source-has-to-do) before you connect one, and
[Limits](#limits) before you rely on it.

## An example
Build the server with `stet build`, and then run this in bash, from the same folder. North takes over
from automation and hands over to south. South then goes quiet, so the air falls back to automation.

```bash
export TOKENS=automation:change-me-automation,north:change-me-north-1,south:change-me-south-1
tmp/main --listen 127.0.0.1:9000 2>server.log &
sleep 7  # The server signs nobody in for its first 5 seconds.

# Open a connection for each studio.
exec 3<>/dev/tcp/127.0.0.1/9000 4<>/dev/tcp/127.0.0.1/9000
north=3 south=4

# Print what a studio hears, up to a reply or a fallback, and remember the latest numbers.
hear() {
  while read -r line <&"${!1}"; do
    echo "$1 < $line"
    read -r word number _ <<<"$line"
    case $word in LIVE) turn=$number ;; OFFERED) offer=$number ;; esac
    case $line in OK* | ERR* | BYE* | *silence) break ;; esac
  done
}

send() { echo "$1 > $2"; echo "$2" >&"${!1}"; hear "$1"; }

send north "HELLO change-me-north-1"
send south "HELLO change-me-south-1"
send north "TAKE $turn"
send north "HEARTBEAT $turn"
send north "OFFER $turn south"
send south "ACCEPT $offer"
send north "RELEASE $offer"
send south "HEARTBEAT $turn"
hear north  # South sends no more heartbeats, so this takes 5 seconds.

exec 3>&- 4>&-
kill $!
```

It prints this, with `>` before what a studio sends and `<` before what it hears. Your numbers will
differ, because they start at random in each run.

```text
listening on 127.0.0.1:9000
north > HELLO change-me-north-1
north < LIVE 206754303700 automation start
north < OK north
south > HELLO change-me-south-1
south < LIVE 206754303700 automation start
south < OK south
north > TAKE 206754303700
north < LIVE 206754303701 north takeover
north < OK
north > HEARTBEAT 206754303701
north < OK
north > OFFER 206754303701 south
north < OFFERED 206754303702 south
north < OK
south > ACCEPT 206754303702
south < LIVE 206754303701 north takeover
south < OFFERED 206754303702 south
south < ACCEPTED 206754303702 south
south < OK
north > RELEASE 206754303702
north < ACCEPTED 206754303702 south
north < LIVE 206754303702 south handover
north < OK
south > HEARTBEAT 206754303702
south < LIVE 206754303702 south handover
south < OK
north < LIVE 206754303703 automation silence
```

## Running it
The server reads its tokens from the variable TOKENS, and everything else from its options. If a
setting breaks a rule below, the server says why and exits with code 2 before it takes its port.

### Tokens
TOKENS gives each source a name and a secret token, and one source has to be named `automation`. A
name is 1 to 64 letters, digits, `-` or `_`, and a token is 16 to 1,018 bytes. Make each token random,
as with `openssl rand -hex 16`. Nothing is encrypted, so keep the server on a network that you trust.

Write TOKENS as `name:token` pairs with commas between them, as in the example, or as a JSON object
that maps each token to its name:

    export TOKENS='{"change-me-automation": "automation", "change-me-north-1": "north"}'

In either form, a source may have several tokens. It still has only one connection at a time.

**A space or `;` in place of a comma can go unnoticed until a sign-in fails.** The server takes the
next pair as part of the token before it, and both sources get `BYE bad_token`. So try each token
after you change TOKENS.

### Options
| Option | Default | What it sets |
|-|-|-|
| `--listen` | required | The host and port that sources connect to. |
| `--heartbeat-timeout` | `5s` | How long the live studio, or a watched playout system, may go without a heartbeat. |
| `--accept-timeout` | `30s` | How long an offer may wait to be accepted. |
| `--release-timeout` | `60s` | How long an accepted offer may wait to be released. |
| `--playout` | none | The [playout systems](#playout-systems) to watch, best first, as in `automation,spare,tape`. |
| `--studio-timeout` | none | [Studios' own heartbeat timeouts](#a-studio-on-a-poor-link), as in `van=20s,boat=12s`. |

Each time has to be more than zero. No option may be given twice, even with the same value, so put
all the studios in one `--studio-timeout` list.

The `--playout` list has to begin with `automation`, which may stand alone, and can have at most 200
systems in all. Each name has to be in TOKENS and appear once. Without the option, `automation` is the
only playout system, and it isn't watched. Any source that isn't a playout system is a studio.

The `--studio-timeout` list can't be empty, and each name in it has to be a studio in TOKENS and
appear once. A studio's time may be longer or shorter than `--heartbeat-timeout`.

### Starting and restarting
At every start, the server takes its port, and then waits for the longest heartbeat timeout that any
source has before it signs anyone in. By then, a studio that was live under an earlier run has gone
quiet. **So with `van=20s`, every start takes 20 seconds.** The server prints `listening on` when the
wait is over.

Nothing is saved. A restart means a spell of silence, then automation is live, and a studio that was
on air has to take it again. If you change the port, stop the earlier run first. A server that's
started on a paused terminal may answer nobody, so send its output to a file.

## The protocol
Each spell on air is a **turn**, with its own number. Commands name the turn that they're about, so
a late one can't act on a later turn. An offer has the number of the turn that it would start. A
source learns these numbers from the notices.

Lines end with LF or CR LF, and have at most 1,024 bytes. Each command gets one reply, `OK` or
`ERR reason`, after any notices that it causes.

| Command | From | What it does |
|-|-|-|
| `HELLO token` | anyone, as the first line | Signs in. The reply is `OK name`, after the status. |
| `STATUS` | any source | Gives `LIVE`, any `DEADAIR`, the notices of any unfinished handover, and then `UP` or `DOWN` for each watched system, best first. |
| `HEARTBEAT turn` | the live source, or a watched system | The live source's puts off the fallback, and no other command does. A watched system's keeps it up, and ends dead air. |
| `TAKE turn` | a studio | Ends a playout system's turn and goes on air. That cancels any unfinished handover, and the system can't refuse it. |
| `SIGNOFF turn` | the live studio or watched system | Gives the air to the best other system that's up. If there's none, a studio's gives it to `automation`, and a system's is refused. |
| `OFFER turn studio` | the live source | Offers the air to a studio that's connected. |
| `ACCEPT offer` | that studio | Accepts the offer. The air doesn't change hands yet. |
| `RELEASE offer` | the live source | Puts the studio that accepted on air. |
| `CANCEL offer` | either side | Calls the handover off. |

Everyone who is signed in gets these notices, in the same order:

| Notice | Meaning |
|-|-|
| `LIVE turn source cause` | That source is on air. The cause is `start`, `takeover`, `handover`, `signoff`, `silence` or `recovered`. |
| `OFFERED offer studio` | The live source has offered the air. |
| `ACCEPTED offer studio` | The studio has accepted. |
| `CANCELED offer reason` | The handover is off. The reason is `unanswered`, `unreleased`, `withdrawn`, `declined`, `disconnected` or `turn_ended`. |
| `UP system`, `DOWN system` | That watched system has come up, or gone down. |
| `DEADAIR turn` | No playout system is up to play that turn. The next `LIVE` ends the alarm. |

Notices of one moment come in this order: `UP` or `DOWN`, best system first, then `CANCELED`, `LIVE`
and `DEADAIR`.

| `ERR` reason | Meaning |
|-|-|
| `bad_command` | The line isn't one of the commands. |
| `stale` | The number isn't that of the current turn or offer. |
| `not_yours` | The command has to come from another source. |
| `not_a_studio` | A playout system can't take over or be offered the air. Unless it's watched, it can't sign off. |
| `no_standby` | A watched system can't sign off while no other is up. |
| `studio_live` | `TAKE` only works while a playout system is live. |
| `already_live`, `not_connected` | The offer is to the sender, or to a studio that isn't signed in. |
| `busy` | The offer comes while another handover is under way. |
| `not_accepted`, `already_accepted` | The step is out of order. |

If it can, the server sends `BYE reason` before it closes a connection.

| `BYE` reason | Meaning |
|-|-|
| `starting` | The first line came during the wait at the start. Any first line gets this, and it doesn't count as a wrong token. |
| `hello_first` | The first line isn't a `HELLO`. |
| `bad_token`, `try_later` | The token is wrong, or there have been too many wrong ones. |
| `replaced` | The source has signed in on a connection that was opened later. |
| `too_long` | A line has over 1,024 bytes. |
| `too_slow` | Over 64 KB of output was waiting for the client. |
| `idle` | The client hasn't signed in, and has been silent for 60 seconds. |
| `full` | The server has no room for the connection. |
| `shutdown` | The server is stopping. |

After the wait at the start, a first line that looks like an HTTP request is closed with no `BYE`. So
is a connection that begins with a TLS handshake.

A source has one connection. Of two that sign in as that source, the one that was opened later stays,
and the other gets `BYE replaced`. So a right `HELLO` on a connection that was opened before the
source's current one gets only that, and changes nothing else. If the source isn't signed in just
then, that `HELLO` signs it in.

### Playout systems
Automation that isn't watched needn't send heartbeats, and never times out. There are then no `UP`,
`DOWN` or `DEADAIR` notices.

A system that `--playout` lists starts **down**. It's **up** from a heartbeat with the current turn's
number until the heartbeat timeout passes without another, or it's signed out, or it signs in again.

A live system loses its turn to silence just as a studio does. When any live source goes silent or
signs off, any handover is canceled, and the best other system that's up goes on air. A better one
that comes back doesn't interrupt it, but the live one can give way with `SIGNOFF`.

If none is up, `automation` goes live all the same, and everyone is told `DEADAIR`, once. The first
turn after a start is dead air too. Such a turn never times out. The first system to come up goes on
air at once, in a new turn, which cancels any handover. Here automation hangs with no standby up, and
then spare steps in. This is spare's connection, with the numbers shortened:

    DOWN automation
    LIVE 702 automation silence
    DEADAIR 702
    > HEARTBEAT 702
    UP spare
    LIVE 703 spare recovered
    OK
    > HEARTBEAT 703
    OK

### A studio on a poor link
A studio that `--studio-timeout` lists loses its turn to silence once its own timeout has passed
since the turn's last heartbeat, or else since the turn began, whether or not it's still connected.
Until then, its silence raises no alarm. Every other studio and every playout system keeps
`--heartbeat-timeout`, and offers keep their own timeouts.

## What a source has to do
The server only says who is live. Listeners hear one source at a time only as far as the sources
follow these rules.

### Every source
- Send `HELLO` as soon as you have connected. After `BYE starting` or `BYE full`, connect and try
  again, say a second later.
- Keep reading what the server sends.
- Use only the connection that you opened last. Close any that you have given up on, and ignore
  whatever comes on it, even `BYE replaced`.
- **If you get `BYE replaced` on the connection that you're using, go quiet at once, and don't sign in
  again until a person says so.** Another machine has your token, and the server can't tell that from
  a studio that's reconnecting.

### A studio
- Send a heartbeat as soon as a `LIVE` notice names you, and then every second.
- Start playing at your first heartbeat's `OK`, since the notice may have been held up on the way.
- **Go quiet by yourself once your heartbeat timeout has passed since you sent the last heartbeat that
  got an `OK`.** A studio that's cut off can't be told that it lost the air.

### A studio that `--studio-timeout` lists
- Do as any studio does, but play on through a drop, and go quiet by your own timeout. The server
  doesn't tell you that timeout, so set the same one at both ends.
- If your connection ends, other than with `BYE replaced`, keep trying to sign in again. Signing in
  isn't a heartbeat, so if the status still names your turn, send one at once.
- Go quiet sooner if a `LIVE` notice names another turn, or if the link drops while you're waiting for
  the reply to a `RELEASE` or `SIGNOFF`, which may have been carried out.
- With a short timeout, such as `1s`, send heartbeats more often than every second.

### A system that `--playout` lists
- Send `HEARTBEAT turn` every second, on air or not, with the current turn's number. Any other number
  is `stale` and counts for nothing, so also send one after each `LIVE` notice.
- **Start and go quiet as a studio does, counting only heartbeats of your own turn.** Start at the
  first `OK` for a heartbeat with that turn's number. Go quiet once the heartbeat timeout has passed
  since you sent the last such one that got an `OK`.
- Don't count the `OK` of an off-air heartbeat, or of the one that ends dead air, even if you're
  automation. So [above](#playout-systems), spare starts at the second `OK`.

## Limits
### Two sources can play at once
- A studio or watched system that's cut off can't be told that it lost the air, so it can play over the
  next source until its own timeout is up. So can a studio that never hears the reply to its `RELEASE`.
- A machine that's cut off doesn't hear `BYE replaced`, so two with one token can both play. That lasts
  until its timeout is up, or until it signs in again and the other is told to go quiet.
- **Automation that isn't watched has no timeout.** If it's cut off, it can play over a studio until it
  signs in again.
- A restart that shortens a timeout, or drops a studio from `--studio-timeout`, waits only for the new
  timeouts. A studio may still be on air after that.

### There can be silence with no alarm
- **Without `--playout`, the air falls to automation even if it has never connected.**
- **With `--playout`, nothing plays while the server is down,** or during the wait at its start, and
  nobody is connected to hear `DEADAIR`. One studio's long timeout lengthens that wait for everyone.
- A studio that's given the air and never starts keeps it for its whole timeout, however long that
  is. No other source can cut that short.
- Going on air isn't a heartbeat. A standby that hangs just before its turn is `DOWN` one timeout
  after its last heartbeat, but keeps the air until one timeout after its turn began. That can double
  the silence, even while another standby is up.
- A `TAKE` that was held up on the way still works while that turn lasts, which can be hours. If the
  studio has given up by then, it takes a healthy system off the air for the studio's whole timeout.

### A client that stops reading
While a client blocks the server's sends by not reading, its own lines aren't read either. So a live
studio can lose the air while it's still sending heartbeats. Its connection is closed after 60 seconds
of that.

### Guesses and floods
Wrong tokens are limited only if they're under 16 bytes and come from a public address. So **nothing
slows a guess at a real token,** and only a random one is safe.

A client that's refused at its first line is closed at once, so it keeps no source out, whatever it
goes on sending. One that sends a single line and waits gets to read its `BYE`, unless the line looks
like HTTP and so gets none. If the line is too long, the server allows 2 seconds for the rest of it,
but only to 8 clients at a time. Any other that's still sending may find its connection reset.

With a limit of 1,024 open files, the server has about 700 places. There, it's tested to sign a source
in at its first try while strangers keep 1,044 refused connections going, and open another whenever
one is closed. **No server outlasts every flood,** and this one has these limits:
- Strangers who never finish a first line can fill it. A newcomer then takes one of their places, but
  can lose it again before its own `HELLO` is read.
- A client that has signed in keeps its place for several seconds after its `BYE` if it goes on
  sending, so anyone with a token can fill the server.
- Connections that come faster than the machine can accept them delay or keep out everyone else's.

## What's proved, and what's only tested
A proof covers every input and every order of events, while a test covers only those that it tries.
The proofs are about whom the server names as live, and what it tells its clients. They say nothing
about a source's sound, so the [limits](#limits) above still apply. Nor do they cover memory, or how
soon anything happens. They trust Stet's own networking, token check, option parser and shared state.

### Who is on air
These are proved, in src/air.stet:
- The server has just one live source at a time.
- A studio goes on air in only two ways. It takes over a playout system's current turn, or it accepts
  the live source's offer and that source releases.
- While a playout system is live, a signed-in studio's `TAKE` of that turn always works, unless the
  turn has already timed out. The new turn has a new number, and a handover that this cancels can
  never be completed.
- A studio isn't taken off the air by another source's command, a disconnection or a lapsed offer.
- Each command that acts on the air works just when the table of commands allows it, and does what
  that table says. A refused command changes nothing.
- A turn that has ended, or an offer that was canceled, never comes back while the server runs. Any
  command about it is refused.
- Each switch, offer, acceptance, canceled handover, dead-air turn and change between up and down has
  exactly one notice, with the right number, source and reason. There are no other notices.
- The notices of one command, sign-out or check of the deadlines come in the order that this page
  gives.
- `STATUS` gives just what the table of commands says.

Reading a line, including the token in `HELLO`, is only tested. So is the reason that an `ERR` gives.

### Timeouts
The server **checks the deadlines** before every command, and whenever its timer wakes. These are
proved, in src/air.stet and src/station.stet:
- No command is carried out without that check.
- A check ends the turn of a studio or watched system once it has been silent for its timeout, and
  never sooner. That cancels any handover. A dead-air turn doesn't time out.
- Silence counts from the turn's last heartbeat, or else from its start. Only the live source's own
  heartbeat extends its turn.
- A studio that `--studio-timeout` lists has its own timeout, and raises no alarm until that's up.
  Every other source has `--heartbeat-timeout`, whatever any studio is given.
- While the turn lasts, a check cancels a handover once its time is up, and never sooner.
- The server works out correctly when the next deadline is.

**It's only tested that the timer runs and wakes on time.** That's what makes a fallback come when
nobody sends anything.

### Standbys and dead air
These are proved, in src/air.stet and src/playout.stet:
- A system starts down, and only its own heartbeat with the current number brings it up. A check
  takes down just those that have been silent for `--heartbeat-timeout`.
- When a system signs in again, or is signed out because its connection ended, it goes down, and no
  other does.
- After silence, the best system that's still up goes on air. After a sign-off, the best other one
  does. If there's none, `automation` goes on air, and with `--playout` that turn is dead air.
- With `--playout`, a check never leaves a source on air that has been silent for its timeout,
  unless the turn is dead air.
- There's no dead air while any system is up, or while a studio is live.
- Outside dead air, no off-air system's command ends or extends the live source's turn.

It's only tested that a system which loses the air to silence isn't picked as its own standby. That
relies on the clock never going back.

### Signing in
These are proved, in src/talk.stet, src/ending.stet and src/station.stet:
- A client is signed in only after a token check has passed, and only under that token's name. Until
  then, its first line gets no answer other than a `BYE`.
- The server closes the connection of a client whose first line it refuses.
- A command is only ever carried out as the source that signed in on its connection.
- Each connection is given a number before anything is read from it, and is only ever replaced by one
  with a higher number.
- A right `HELLO` is refused just when the source's current connection has a higher number. It then
  changes nothing.
- A connection that was replaced or signed out can change nothing, and is never signed in again.

These are only tested:
- A right token signs in, a wrong one is refused, and no token is logged or sent to a source.
- Closing a refused client frees its place in time for a source.
- The connections' numbers follow the order in which they were opened.
- Just one of two machines with one token plays, if both follow this page and can hear the server.

### What clients are told
These are proved, in src/station.stet and src/talk.stet:
- Every notice is queued once for everyone who is signed in, in the same order and in the words above.
  A newcomer gets the status first.
- Nothing else is queued but a client's own replies, one for each line. A command's reply is `OK` just
  when it was carried out.
- What's taken from a client's queue is passed on for sending once, and in order.
- A client is signed out as too slow only if over 64 KB is queued for it. The last thing that's
  taken for sending to it is then `BYE too_slow`, and never `BYE replaced`.
- There's never a handover to a studio that isn't signed in.
- A heartbeat that's read after a shutdown has begun gets no `OK`.

These are only tested:
- A client's queue is sent without delay, and every other `BYE` gives the right reason.
- A healthy client stays connected, and one whose connection ends is signed out.
- A client is signed out as soon as it's too slow, and a system then goes down. When several are
  signed out at once, their notices come in the right order.
- Slow, flooding and idle clients hold nobody up, and there's enough memory for a crowd of them.
- A silent stranger, or a client that stops reading, is cut off after 60 seconds.

### Starting
These are proved, in src/main.stet, src/settings.stet and src/startup.stet:
- Nobody is signed in until the server has waited for the longest heartbeat timeout that any source
  has.
- The watched systems are those that `--playout` lists, in order. `automation` is first, none comes
  twice, and there are at most 200.
- The sources with a timeout of their own are those that `--studio-timeout` lists, and none is a
  playout system. Each has the time that was read from its entry.
- Each other timeout is the one that its option gives.
- The first turn is drawn from 10^12 numbers. So it's very unlikely, though not impossible, that a
  number from before a restart is current again.

These are only tested:
- A studio is off air before a restarted server tells anyone who is live. That needs the server to
  have its port before the wait begins.
- The wait ends with `listening on`, and a signal or a port that's in use ends the program without
  waiting.
- The default timeouts are right, and a time in `--studio-timeout` is read correctly.
- Good settings are accepted, and bad ones are refused. Those include a token of the wrong size, a
  playout system or listed studio that isn't in TOKENS, a studio that's listed twice, and an option
  that's given twice.

### Checked as it runs
The server would panic if it had no record of a client that it looks up, if its count of turns,
connections or sign-ins overflowed, or if it didn't know its port after the wait.

## The source
Run `stet prove` for the proofs, and `stet test --scripts` for the tests. NOTES.md has the rules that
must always hold.

| In src/ | What it does |
|-|-|
| main.stet | Starts the server. |
| settings.stet | Reads and checks the options and TOKENS. |
| startup.stet | Waits at the start. |
| air.stet | Decides who is on air. |
| air_rules.stet | Restates rules of NOTES.md for the claims of air.stet. |
| playout.stet | Tracks which playout systems are up. |
| station.stet | Holds the air and each client's outbox. |
| timer.stet | Applies the deadlines. |
| protocol.stet | Parses and words the lines. |
| talk.stet | Handles one connection. |
| arrivals.stet | Numbers the connections. |
| ending.stet | Chooses a connection's goodbye, and how it's closed. |

The tests in src/scenes/ run the whole server on a simulated network, with a file for each subject.
Their shared helpers are in src/main.tests and src/scenes/clients.tests. src/station.tests tries exact
deadlines and sizes, and src/model.tests compares the station with a plain model on generated
sessions. The scripts in test/ run the built program on real sockets, under load and through the
example above.
