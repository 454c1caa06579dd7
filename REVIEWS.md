# Reviews
Gaps 6, 10, 12 and 14, and the second review's bug, have since been fixed. The other gaps stay, as
the owner decided.

## 2027-01-07, at a8a4049
**No bug found.** All of this was tried on the built server, with real sockets and a real clock:
- Studios' own timeouts of 1 to 70 s, across takeovers, handovers, closed and replaced connections,
  a lapsed offer, standbys, and a heartbeat that stalled in mid-line for 66 s. Each fallback came
  within 10 ms of its deadline, and none came early.
- About 50 odd forms of `--studio-timeout` and TOKENS, malformed lines, numbers past 64 bits, and
  commands sent in one burst before a half-close.
- Four studios racing to `TAKE`, 2,000 times, and 20,000 sign-ins in a row, with no growth in memory.
- 200 playout systems and 800 listed studios, while others flooded the server with heartbeats,
  `STATUS`, sign-ins or wrong tokens. The live studio's slowest reply took 16 ms.
- Restarts by SIGTERM and SIGKILL, a second server on the same port, and output that was full, closed
  or never read. Fallbacks stayed on time. A server started on a terminal that was already paused
  answered nobody, which I put down to the library's logging.

### For the owner to decide
These follow README.md, NOTES.md or the ticket, so they aren't counted as bugs. Each could hurt a
listener or a station, and the worst come first.

1. **Two sources can play at once when the outgoing one is cut off.** With the default timeouts,
   watched automation got an `OK` for a heartbeat and lost its connection. North's `TAKE` and first
   heartbeat got `OK` 0.1 s later, so by README.md both play for 4.9 s. It's the same when a studio
   never hears the reply to its `RELEASE`. Only listed studios are told to go quiet in that case, or
   on a `LIVE` notice for another turn. Should that advice go to every source?
2. **One studio's long timeout lengthens every restart for the whole station** (the open question in
   NOTES.md). With `--heartbeat-timeout 2s` and `van=8s`, nobody could sign in for 8 s. A watched
   system stops after its own timeout, so `van=20s` with the defaults means at least 15 s of silence
   at each restart, and nobody is connected to hear `DEADAIR`.
3. **A restart that shortens or drops a studio's timeout can put two studios on air.** Van was live
   with `van=8s`, and the server was restarted with just `--heartbeat-timeout 2s`. North was cleared
   to play 2 s after van's last heartbeat, while van may play for 6 s more.
4. **A listed studio that never starts leaves silence, with no alarm, for its whole timeout.** With
   `van=8s`, van was released the air and its connection closed before its first heartbeat. North's
   `TAKE` got `ERR studio_live`, and the fallback came after 8 s. No command cuts that short.
5. **A standby that has just hung doubles the silence.** With a 2 s timeout, automation stopped, and
   spare stopped 0.5 s later. Spare was put on air, and stayed there for 1.5 s after `DOWN spare`.
   Tape was up throughout, but went live 4 s after automation's last heartbeat, with no `DEADAIR`.
6. **A second `--studio-timeout` silently replaces the first.** With `--heartbeat-timeout 1s
   --studio-timeout van=4s --studio-timeout boat=2s`, the server started, and cut van off after 1 s.
7. **Without `--playout`, the air falls to automation even if it has never connected,** with no alarm.
8. **The limit on wrong tokens slows no real guess.** NOTES.md exempts guesses of 16 bytes or more,
   and every real token is that long. It also exempts local addresses, so my 300 guesses, which all
   got `BYE bad_token`, don't show which exemption applied. Only a random token is safe.
9. **A live studio that stops reading can lose the air while it's still sending heartbeats.** With a
   2 s timeout it did so after 2.1 s, but it took a flood of `STATUS` to fill the buffers.

## 2027-01-07, at 9ad12f8
**One small bug found,** which doesn't affect who is on air. I looked where the review above didn't,
on the built server with real sockets:
- 29 odd tokens in both forms of TOKENS, such as base64, URLs and control characters, and wrong
  separators. Accept and release timeouts from 1 microsecond to 17,000 years.
- Two machines with one token, a `HELLO` or `TAKE` that arrives long after it was begun, a source
  that falls behind twice, and 199 systems dropped at once whose notices push a studio over 64 KB.
- A live studio that keeps reconnecting while 100 sources flood the server, which took 23 ms at
  worst, or while strangers fill it.
- A server paused for twice its timeout, six signals, and two servers on overlapping addresses.
- A million switches, with no growth in memory, and crowds that stop reading under memory limits of
  16 to 64 MB. The fallback stayed on time.

### Bug: a client that was dropped as too slow can be told `BYE replaced`
- **Input.** With no `--playout`, south signs in and stops reading. North repeats `TAKE` and
  `SIGNOFF` until the log has `signed out: south`, which took about 13,000 switches. South signs in
  on a second connection, which doesn't read either, and north goes on until that's signed out too.
  Then both connections read to their end, within 60 s of stalling.
- **Right answer.** Both end with `BYE too_slow`. NOTES.md says that this follows whenever a client
  is signed out for its backlog, and the first was signed out before the second connected.
- **What it did.** The first ended with `BYE replaced`, and the second with `BYE too_slow`. If the
  second connection isn't dropped, the first gets the right reason.

### More for the owner to decide
These aren't counted as bugs either. The worst come first.

10. **Two machines with one studio's token can both stay on air for good.** With `van=8s`, van took
    the air, and a second machine signed in as van. Each followed README.md: when its connection
    ended, it signed in again a second later and sent a heartbeat. For all 30 s that I ran it, each
    got an `OK` at least every 2 s, so both would play, and north was told nothing. A backup laptop
    with the same settings would do it. Should `BYE replaced` mean "go quiet, and don't sign in again"?
11. **Without `--playout`, automation that's cut off can play over a studio without limit.** Its
    connection closed, and north's `TAKE` and heartbeats got `OK`. README.md says that a source that's
    cut off plays over the next "until its own timeout is up", but unwatched automation has no
    timeout, needn't send heartbeats, and isn't told what to do when its link drops. Unlike gap 1,
    this lasts until it signs in again, and it's the default setup.
12. **Strangers with no token can keep a live studio from reconnecting.** With a limit of 1,024 files,
    I kept 1,044 connections open that each sent a wrong first line and then kept sending. North's
    connection closed, its next three tries got `BYE full`, and it lost the air to silence. This is
    the library's way of holding off callers. The test that strangers "lock nobody out" only has ones
    that never finish a line.
13. **A `TAKE` that was held up on a poor link still works after the studio has given up.** With
    `van=3s`, the end of van's `TAKE` arrived 10 s late, and its connection closed straight after.
    Automation, which was healthy, was taken off for 3 s, with no alarm. Its turn can last for hours,
    so the number doesn't go stale.
14. **So does a held-up `HELLO`, which ends the studio's working connection.** Van had accepted an
    offer on its second connection when the `HELLO` of its abandoned first one arrived. Van got
    `BYE replaced`, the handover was canceled, and van was left signed out. This case needs a studio
    to sign in again after `BYE replaced`, so decide it together with gap 10.
15. **A wrong separator in TOKENS can go unnoticed until a show starts.** With a space or `;` between
    north's pair and south's, the server started with no warning, and both got `BYE bad_token`.
