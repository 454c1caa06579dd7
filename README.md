# Studio airtime handover server

A TCP line server that decides which of a radio station's sources is on air. Studios hand over to
each other by offer, accept and release, and automation goes on air when the live studio goes quiet.
It can also watch the automation, switch to a standby, announce dead air, and give a studio on a poor
link more time.

## Running it
Build it with `stet build`. Give each source a name and a secret token, and name one `automation`:

    export TOKENS=automation:change-me-automation,north:change-me-north-1,south:change-me-south-1
    tmp/main --listen 127.0.0.1:9000

Real tokens should be random, as from `openssl rand -hex 16`. Nothing is encrypted, so keep the
server on a network that you trust. A name is 1 to 64 letters, digits, `-` or `_`, and a token is 16
to 1,018 bytes. With any other, the server exits with code 2 before it takes its port.

| Option | Default | How long |
|-|-|-|
| `--heartbeat-timeout` | `5s` | the live studio, or a watched playout system, may go without a heartbeat |
| `--accept-timeout` | `30s` | an offer may wait to be accepted |
| `--release-timeout` | `60s` | an accepted offer may wait to be released |

`--playout automation,spare,tape` lists the playout systems to watch, best first, as
[described below](#playout-systems). The list has to begin with `automation`, which may stand alone,
and each name has to be in TOKENS and appear once. It can have at most 200 systems, counting
`automation`. Otherwise the server exits with code 2 before it takes its port. Without the option,
`automation` is the only playout system and isn't watched: it needn't send heartbeats, and there are
no `UP`, `DOWN` or `DEADAIR` notices. Any source that isn't a playout system is a studio.

`--studio-timeout van=20s,boat=12s` gives each studio that it lists a heartbeat timeout of its own,
as [described below](#a-studio-on-a-poor-link). A time is written as for the other options, has to be
more than zero, and may be longer or shorter than `--heartbeat-timeout`. Each name has to be a studio
in TOKENS and appear once. With any other list, even an empty one, the server exits with code 2
before it takes its port.

If any option is given twice, even with the same value, the server names it and exits with code 2
before it takes its port. So put all the studios in one `--studio-timeout` list.

At every start, the server takes its port, and then waits for the longest heartbeat timeout that any
source has before it signs anyone in. **So with `van=20s`, every start takes 20 seconds.** By then, a
studio that was live under an earlier run has gone quiet. It prints `listening on` when the wait is
over. Nothing is saved, so a restart means a spell of silence, then automation is live, and a studio
that was on air has to take it again. A restart that shortens a timeout, or drops a studio from the
list, waits only for the new timeouts, so a studio may still be on air after that. If you change the
port, stop the earlier run first.

## The protocol
Each spell on air is a **turn**, with its own number. Commands name the turn that they're about, so
a late one can't act on a later turn. An offer has the number of the turn that it would start.
Numbers start at random in each run, so copy them from the notices.

Here north takes over from automation and hands over to south, which then goes quiet. This is
north's connection, with `>` before what it sends. The numbers are shortened.

    > HELLO change-me-north-1
    LIVE 700 automation start
    OK north
    > TAKE 700
    LIVE 701 north takeover
    OK
    > HEARTBEAT 701
    OK
    > OFFER 701 south
    OFFERED 702 south
    OK
    ACCEPTED 702 south
    > RELEASE 702
    LIVE 702 south handover
    OK
    LIVE 703 automation silence

Lines end with LF or CR LF, and have at most 1,024 bytes. Each command gets one reply, `OK` or
`ERR reason`, after any notices that it causes.

| Command | From | What it does |
|-|-|-|
| `HELLO token` | anyone, as the first line | Signs in. The reply is `OK name`, after the status. |
| `STATUS` | any source | Gives `LIVE`, any `DEADAIR`, the notices of any unfinished handover, and then `UP` or `DOWN` for each watched system, best first. |
| `HEARTBEAT turn` | the live source, or a watched system | The live source's puts off the fallback, and no other command does. A watched system's keeps it up, and ends dead air. |
| `TAKE turn` | a studio | Ends a playout system's turn and goes on air. That cancels any unfinished handover, and the system can't refuse it. |
| `SIGNOFF turn` | the live studio or watched system | Gives the air to the best other system that's up. If there's none, a studio's gives it to `automation`, and a system's is refused. |
| `OFFER turn studio` | the live source | Offers the air to a studio that's connected. |
| `ACCEPT offer` | that studio | Accepts the offer. The air doesn't change hands yet. |
| `RELEASE offer` | the live source | Puts the studio that accepted on air. |
| `CANCEL offer` | either side | Calls the handover off. |

Everyone who is signed in gets these notices, in the same order:

| Notice | Meaning |
|-|-|
| `LIVE turn source cause` | That source is on air. The cause is `start`, `takeover`, `handover`, `signoff`, `silence` or `recovered`. |
| `OFFERED offer studio` | The live source has offered the air. |
| `ACCEPTED offer studio` | The studio has accepted. |
| `CANCELED offer reason` | The handover is off. The reason is `unanswered`, `unreleased`, `withdrawn`, `declined`, `disconnected` or `turn_ended`. |
| `UP system`, `DOWN system` | That watched system has come up, or gone down. |
| `DEADAIR turn` | No playout system is up to play that turn. The next `LIVE` ends the alarm. |

Notices of one moment come in this order: `UP` or `DOWN`, best system first, then `CANCELED`, `LIVE`
and `DEADAIR`.

| `ERR` reason | Meaning |
|-|-|
| `bad_command` | The line isn't one of the commands. |
| `stale` | The number isn't that of the current turn or offer. |
| `not_yours` | The command has to come from another source. |
| `not_a_studio` | A playout system can't take over or be offered the air. Unless it's watched, it can't sign off. |
| `no_standby` | A watched system can't sign off while no other is up. |
| `studio_live` | `TAKE` only works while a playout system is live. |
| `already_live`, `not_connected` | The offer is to the sender, or to a studio that isn't signed in. |
| `busy` | The offer comes while another handover is under way. |
| `not_accepted`, `already_accepted` | The step is out of order. |

If it can, the server sends `BYE reason` before it closes a connection. The reason is `starting`,
`hello_first`, `bad_token`, `try_later` (too many wrong tokens), `replaced`, `too_long`, `too_slow`,
`idle`, `full` or `shutdown`. During the wait at the start, any first line gets `BYE starting`, and
that doesn't count as a wrong token. The client should connect and try again, say a second later.

A source has one connection. Of two that sign in with its token, the one that was opened later stays,
and the other gets `BYE replaced`. So a right `HELLO` on a connection that was opened before the
source's current one gets only that, and changes nothing else. If the source isn't signed in just
then, that `HELLO` signs it in.

**Any source that gets `BYE replaced` on the connection it's using should go quiet at once, and not
sign in again until a person says so.** Another machine has its token, and the server can't tell that
from a studio that's reconnecting. A source should use only the connection that it opened last. It
should close any that it has given up on, and ignore whatever comes on it, even `BYE replaced`.

A machine that's cut off doesn't hear the `BYE`, so **both may play for a while.** That lasts until
its heartbeat timeout is up, or until it signs in again and the other is told to go quiet. Automation
that isn't watched has no such timeout.

A studio should send a heartbeat as soon as a `LIVE` notice names it, and then every second, and it
has to keep reading the replies. That notice may have been held up on the way, and a studio that's
cut off can't be told that it lost the air. So it should start at its first heartbeat's `OK`, and go
quiet by itself once its heartbeat timeout has passed since it sent the last one that got an `OK`.

## Floods
A client that's refused at its first line is sent its `BYE` and closed at once, so it keeps no source
out, whatever it goes on sending. One that sends a single line and waits gets to read that `BYE`. If
the line is too long, the server allows 2 seconds for the rest of it, but only to 8 clients at a time.
Any other that's still sending may find its connection reset.

With a limit of 1,024 open files, the server has about 700 places. There, it's tested to sign a source
in at its first try while strangers keep 1,044 refused connections going, and open another whenever
one is closed. **No server outlasts every flood,** and this one has these limits:
- Strangers who never finish a first line can fill it. A newcomer then takes one of their places, but
  can lose it again before its own `HELLO` is read. So a source should send `HELLO` as soon as it has
  connected, and try again after `BYE full`.
- A client that has signed in keeps its place for several seconds after its `BYE` if it goes on
  sending, so anyone with a token can fill the server.
- Connections that come faster than the machine can accept them delay or keep out everyone else's.

## A studio on a poor link
A studio that `--studio-timeout` lists loses its turn to silence once its own timeout has passed
since the turn's last heartbeat, or else since the turn began, whether or not it's still connected.
Until then, its silence raises no alarm. Every other studio and every playout system keeps
`--heartbeat-timeout`, and offers keep their own timeouts.

**A listed studio should play on through a drop, and go quiet by its own timeout,** counted from when
it sent the last heartbeat that got an `OK`. The server doesn't tell it that timeout, so set the same
one at both ends.
- If its connection ends, other than with `BYE replaced`, it should keep trying to sign in again.
  Signing in isn't a heartbeat, so if the status still names its turn, it should send one at once.
- It should go quiet sooner on `BYE replaced`, if a `LIVE` notice names another turn, or if the link
  drops while it's waiting for the reply to a `RELEASE` or `SIGNOFF`, which may have been carried out.
- With a short timeout, such as `1s`, it has to send heartbeats more often than every second.

## Playout systems
Each system that `--playout` lists sends `HEARTBEAT turn` every second, on air or not, with the
current turn's number. Any other number is `stale` and counts for nothing, so it should also send one
after each `LIVE` notice. A system starts **down**. It's **up** from a heartbeat until the heartbeat
timeout passes without another, or it's signed out, or it signs in again.

A live system loses its turn to silence just as a studio does. When any live source goes silent or
signs off, any handover is canceled, and the best other system that's up goes on air. A better one
that comes back doesn't interrupt it, but the live one can give way with `SIGNOFF`.

If none is up, `automation` goes live all the same, and everyone is told `DEADAIR`, once. The first
turn after a start is dead air too. Such a turn never times out. The first system to come up goes on
air at once, in a new turn, which cancels any handover. Here automation hangs with no standby up, and
then spare steps in:

    DOWN automation
    LIVE 702 automation silence
    DEADAIR 702
    > HEARTBEAT 702
    UP spare
    LIVE 703 spare recovered
    OK
    > HEARTBEAT 703
    OK

**A watched system should start and go quiet as a studio does, counting only heartbeats of its own
turn.** It starts at the first `OK` for a heartbeat with that turn's number, and goes quiet by itself
once the heartbeat timeout has passed since it sent the last such one that got an `OK`. An off-air
heartbeat's `OK` doesn't count, and nor does that of the one that ends dead air, even automation's.
So above, spare starts at the second `OK`. **The price is that nothing plays while the server is
down.**

## What's proved
The proofs are about whom the server names as live. It can't stop a source's sound, so a source
that's cut off may play over the next one until its own timeout is up.

The server **checks the deadlines** before every command, which is proved, and whenever its timer
wakes. The rules on timeouts below say what a check does. **That the timer runs and wakes on time,
so that a fallback comes when nobody sends anything, is only tested.**

**Who is on air** (src/air.stet)
- The server has just one live source at a time.
- A studio goes on air only by taking over a playout system's current turn, or when the live source
  releases an offer that it made and that studio accepted.
- While a playout system is live, a signed-in studio's `TAKE` of that turn always puts it on air,
  with a new number, unless the turn has already timed out. A handover that this cancels can never
  be completed.
- No other source's command, no disconnection and no lapsed offer takes a studio off the air.
- Each command that acts on the air works just when the table of commands allows it, and does what
  that table says. A refused command changes nothing.
- Until the server restarts, a turn that has ended or an offer that was canceled never comes back,
  and any command about it is refused.
- Each switch, offer, acceptance, canceled handover, dead-air turn and change between up and down
  produces exactly one notice, with the right number, source and reason, and there are no others.
  The notices of one command, sign-out or check come in the order given under the table of notices.
- `STATUS` gives just what the table of commands says.

**Timeouts** (src/air.stet)
- A check ends the turn of a studio or watched system once it has been silent for its timeout, and
  never sooner. That cancels any handover. A dead-air turn doesn't time out.
- A studio that `--studio-timeout` lists has its own timeout, and raises no alarm until that's up.
  Every other source has `--heartbeat-timeout`, whatever any studio is given.
- Only the live source's own heartbeat extends its turn.
- While the turn lasts, a check cancels a handover once its time is up, and never sooner.
- The server works out correctly when the next deadline is.

**Standbys and dead air** (src/air.stet and src/playout.stet)
- A system starts down, and only its own heartbeat with the current number brings it up. A check
  takes down just those that have been silent for `--heartbeat-timeout`.
- When a system signs in again, or is signed out because its connection ended, it goes down, and no
  other does.
- After silence, the best system that's still up goes on air, and after a sign-off, the best other
  one. If there's none, `automation` does, and with `--playout` that turn is dead air.
- With `--playout`, a check never leaves a source on air that has been silent for its timeout,
  unless the turn is dead air. Silence counts from the turn's last heartbeat, or else its start.
- There's no dead air while any system is up, or while a studio is live.
- Outside dead air, no off-air system's command ends or extends the live source's turn.

**Who may act, and who is told** (src/station.stet and src/talk.stet)
- A client is signed in only after a token check has passed, and only under that token's name. Until
  then, the only answer to its first line is a `BYE`.
- The server closes the connection of a client whose first line it refuses. **That this frees the
  client's place in time for a source is only tested.**
- A command is only ever carried out as the source that signed in on its connection.
- Connections are numbered before anything is read from them, and a source's is only ever replaced by
  one with a higher number. A right `HELLO` is refused just when the source's current connection has
  a higher number, and then it changes nothing. **That the numbers follow the order of opening is
  only tested.**
- A connection that was replaced or signed out can change nothing, and is never signed in again.
- Every notice is queued for everyone who is signed in, once, in the same order and in the words
  above. A newcomer gets the status first. Nothing else is queued but a client's own replies, one for
  each line, and a command's reply is `OK` just when it was carried out.
- What's taken from a client's queue is passed on for sending once, and in order.
- A client is signed out as too slow only if over 64 KB is queued for it. The last thing that's
  taken for sending to it is then `BYE too_slow`, and never `BYE replaced`.
- There's never a handover to a studio that isn't signed in.
- A heartbeat that's read after a shutdown has begun gets no `OK`.

**Starting** (src/main.stet and src/startup.stet)
- Nobody is signed in until the server has waited for the longest heartbeat timeout that any source
  has.
- The watched systems are those that `--playout` lists, in order, with `automation` first, none
  twice and at most 200 in all.
- The sources with a timeout of their own are those that `--studio-timeout` lists, each with the time
  that was read from its entry, and none is a playout system.
- Each other timeout is the one that its option gives.
- The first turn is drawn from 10^12 numbers. So it's very unlikely, though not impossible, that a
  number from before a restart is current again.

The proofs trust Stet's own networking, token check, option parser and shared state. They say nothing
about memory, or about how soon anything happens.

## What's only tested
- That the timer runs and wakes on time, and that a client's queue is sent without delay.
- Reading a line, including the token in `HELLO`, and reading a time in `--studio-timeout`.
- That a right token signs in, that a wrong one is refused, and that no token is logged or sent to a
  source. Wrong tokens are limited only if they're under 16 bytes and come from a public address, so
  **nothing slows a guess at a real token.**
- Which reason an `ERR` or any other `BYE` gives.
- That just one of two machines with one token plays, if both follow this page and can hear the
  server.
- That a healthy client stays connected, and that one whose connection ends is signed out.
- That a client is signed out as soon as it's too slow, that a system then goes down, and the order
  of the notices when several are signed out at once.
- That a system which loses the air to silence isn't picked as its own standby. That relies on the
  clock never going back.
- That slow, flooding and idle clients hold nobody up, that memory suffices for a crowd of them, and
  that a silent stranger or a client that stops reading is cut off after 60 seconds.
- That a studio is off air before a restarted server tells anyone who is live. That needs the server
  to have its port before the wait begins.
- That the wait ends with `listening on`, and that a signal or a port that's in use ends the program
  without waiting.
- The default timeouts, that good settings are accepted, and that bad ones are refused, including a
  token of the wrong size, a playout system or listed studio that isn't in TOKENS, a studio
  that's listed twice, and an option that's given twice.

src/scenes/ runs the whole server on a simulated network, src/model.tests compares it with a
plain model on generated sessions, and test/ runs the built program under load.

Three things are checked at run time, and would panic: that the server has a record of each client
that it looks up, that its counts of turns, connections and sign-ins don't overflow, and that it knows
its port after the wait.

## The source
- **air.stet** decides who is on air, **air_rules.stet** words the rules that its commands keep, and
  **playout.stet** tracks which playout systems are up.
- **station.stet** holds the air and each client's outbox.
- **protocol.stet** parses and words the lines.
- **talk.stet** handles one connection, **ending.stet** ends it, and **arrivals.stet** numbers the
  connections.
- **timer.stet** applies the deadlines.
- **settings.stet** reads the settings, **main.stet** starts the listener, and **startup.stet** is the
  wait at the start.
