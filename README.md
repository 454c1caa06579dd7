# Studio airtime handover server

A TCP line server that decides which of a radio station's sources is on air. Studios hand over to
each other by offer, accept and release, and automation goes on air when the live studio goes quiet.

## Running it
Build it with `stet build`. Give each source a name and a secret token, and name one `automation`:

    export TOKENS=automation:change-me-automation,north:change-me-north-1,south:change-me-south-1
    tmp/main --listen 127.0.0.1:9000

Real tokens should be random, as from `openssl rand -hex 16`. Nothing is encrypted, so keep the
server on a network that you trust. A name is 1 to 64 letters, digits, `-` or `_`, and a token is 16
to 1,018 bytes. With any other, the server exits with code 2 before it takes its port.

| Option | Default | How long |
|-|-|-|
| `--heartbeat-timeout` | `5s` | the live studio may go without a heartbeat |
| `--accept-timeout` | `30s` | an offer may wait to be accepted |
| `--release-timeout` | `60s` | an accepted offer may wait to be released |

At every start, the server takes its port, and then waits for one heartbeat timeout before it signs
anyone in. By then, a studio that was live under an earlier run has gone quiet. It prints
`listening on` when the wait is over. Nothing is saved, so a restart means a moment of silence, then
automation is live, and a studio that was on air has to take it again. A restart with a shorter
heartbeat timeout waits only for the shorter one, so a studio may still be on air after that. If
you change the port, stop the earlier run first.

## The protocol
Each spell on air is a **turn**, with its own number. Commands name the turn that they're about, so
a late one can't act on a later turn. An offer has the number of the turn that it would start.
Numbers start at random in each run, so copy them from the notices.

Here north takes over from automation and hands over to south, which then goes quiet. This is
north's connection, with `>` before what it sends. The numbers are shortened.

    > HELLO change-me-north-1
    LIVE 700 automation start
    OK north
    > TAKE 700
    LIVE 701 north takeover
    OK
    > HEARTBEAT 701
    OK
    > OFFER 701 south
    OFFERED 702 south
    OK
    ACCEPTED 702 south
    > RELEASE 702
    LIVE 702 south handover
    OK
    LIVE 703 automation silence

Lines end with LF or CR LF, and have at most 1,024 bytes. Each command gets one reply, `OK` or
`ERR reason`, after any notices that it causes.

| Command | From | What it does |
|-|-|-|
| `HELLO token` | anyone, as the first line | Signs in. The reply is `OK name`, after the status. |
| `STATUS` | any source | Repeats the `LIVE` notice, and the notices of any unfinished handover. |
| `HEARTBEAT turn` | the live source | Puts off the fallback. No other command does. Automation needn't send any. |
| `TAKE turn` | a studio | Ends automation's turn and goes on air. That cancels any unfinished handover, and automation can't refuse it. |
| `SIGNOFF turn` | the live studio | Gives the air back to automation. |
| `OFFER turn studio` | the live source | Offers the air to a studio that's connected. |
| `ACCEPT offer` | that studio | Accepts the offer. The air doesn't change hands yet. |
| `RELEASE offer` | the live source | Puts the studio that accepted on air. |
| `CANCEL offer` | either side | Calls the handover off. |

Everyone who is signed in gets these notices, in the same order:

| Notice | Meaning |
|-|-|
| `LIVE turn source cause` | That source is on air. The cause is `start`, `takeover`, `handover`, `signoff` or `silence`. |
| `OFFERED offer studio` | The live source has offered the air. |
| `ACCEPTED offer studio` | The studio has accepted. |
| `CANCELED offer reason` | The handover is off. The reason is `unanswered`, `unreleased`, `withdrawn`, `declined`, `disconnected` or `turn_ended`. |

| `ERR` reason | Meaning |
|-|-|
| `bad_command` | The line isn't one of the commands. |
| `stale` | The number isn't that of the current turn or offer. |
| `not_yours` | The command has to come from another source. |
| `not_a_studio` | Automation can't take over, sign off or be offered the air. |
| `studio_live` | `TAKE` only works while automation is live. |
| `already_live`, `not_connected` | The offer is to the sender, or to a studio that isn't signed in. |
| `busy` | The offer comes while another handover is under way. |
| `not_accepted`, `already_accepted` | The step is out of order. |

If it can, the server sends `BYE reason` before it closes a connection. The reason is `starting`,
`hello_first`, `bad_token`, `try_later` (too many wrong tokens), `replaced`, `too_long`, `too_slow`,
`idle`, `full` or `shutdown`. During the wait at the start, any first line gets `BYE starting`, and
that doesn't count as a wrong token. The client should connect and try again, say a second later.

A studio should send a heartbeat as soon as a `LIVE` notice names it, and then every second, and it
has to keep reading the replies. That notice may have been held up on the way, and a studio that's
cut off can't be told that it lost the air. So it should start at its first heartbeat's `OK`, and go
quiet by itself once the heartbeat timeout has passed since it sent the last one that got an `OK`.

## What's proved
**Who is on air** (src/air.stet, whose state has room for just one live source)
- A studio goes on air only by taking over automation's current turn, or when the live source
  releases an offer that it made and that studio accepted.
- While automation is live, a signed-in studio's `TAKE` of that turn always puts it on air, with a
  new number. A handover that this cancels can never be completed.
- No other source's command, no disconnection and no lapsed offer takes a studio off the air.
- Once the live studio has been silent for the timeout, applying the deadlines puts automation on
  air and cancels any handover. Short of that, it cancels a handover if its time is up, and not
  before. No command is carried out until the deadlines have been applied.
- Only the live source's own heartbeat extends its turn.
- Each command that acts on the air works just when the table above allows it, and does what the
  table says. A refused command changes nothing.
- A turn that has ended or an offer that was canceled never comes back, and any command about it is
  refused.
- Each switch, offer, acceptance and canceled handover produces exactly one notice, with the right
  number, source and reason, and there are no others. The status gives the live source and the steps
  that any handover has had.
- The time that the timer is given is that of the next deadline.

**Who may act, and who is told** (src/station.stet and src/talk.stet)
- A connection is signed in only under the name that the token check returned. Until then, all that
  its handler sends is `BYE` with `starting`, `hello_first`, `bad_token` or `try_later`, whichever
  applies.
- A command is only ever carried out as the source that signed in on its connection.
- A session that was replaced, was too slow or has ended can change nothing, and never comes back.
- Every notice is added to the outbox of everyone who is signed in, once, in the same order and in
  the words above. A newcomer's outbox starts with the status. Nothing else is added but a client's
  own replies, one for each line, and a command's reply is `OK` just when it was carried out.
- A client is signed out as too slow just when it has over 64 KB waiting, and there's never a
  handover to a studio that isn't signed in.
- A heartbeat that's read after a shutdown has begun is never passed on, so it gets no `OK`.
- A connection passes each outbox that it takes to the listener's `send`, once and in order.

**Starting** (src/main.stet and src/startup.stet)
- No token is checked, and so nobody is signed in, until the server has slept for one heartbeat
  timeout. That it has its port by the start of that sleep is only tested.
- Each timeout is the one that its option gives, and the first turn is drawn from 10^12 numbers. So
  it's very unlikely, though not impossible, that a number from before a restart is current again.

The proofs start from a parsed line, and stop at `send`. They take Stet's listener, token check,
option parser and shared state as given. They say nothing about memory, or about how soon anything
happens.

## What's only tested
- Parsing lines, which reason an `ERR` gives, and whether an ended session is told `BYE replaced` or
  `BYE too_slow`.
- That the timer wakes on time, and that a connection is woken when it has output.
- That a connection which ends is signed out, and the listener's own goodbyes, such as `BYE idle`.
- That slow, flooding and idle clients hold nobody up, that memory suffices for a crowd of them, and
  the 60-second limits.
- That wrong tokens are refused and limited, and that no token is logged or sent to a source.
- That a studio is off air before a restarted server tells anyone who is live, that the wait ends
  with `listening on`, and that a signal or a port that's in use ends the program without waiting.
- The default timeouts, and that bad settings are refused, including a token of the wrong size.

src/main.tests runs the whole server on a simulated network, src/model.tests compares it with a
plain model on generated sessions, and test/ runs the built program under load.

Three things are checked at run time, and would panic: that a client's row exists when it's looked
up, that the turn and session counters don't overflow, and that the port is known after the wait.

## The source
- **air.stet** decides who is on air.
- **station.stet** holds the air and each client's outbox.
- **protocol.stet** parses and words the lines.
- **talk.stet** handles one connection, and **timer.stet** applies the deadlines.
- **main.stet** reads the settings and starts the listener, and **startup.stet** is the wait at the
  start.
