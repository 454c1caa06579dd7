# Reviews

## 2027-01-07, at a8a4049
**No bug found.** All of this was tried on the built server, with real sockets and a real clock:
- Studios' own timeouts of 1 to 70 s, across takeovers, handovers, closed and replaced connections,
  a lapsed offer, standbys, and a heartbeat that stalled in mid-line for 66 s. Each fallback came
  within 10 ms of its deadline, and none came early.
- About 50 odd forms of `--studio-timeout` and TOKENS, malformed lines, numbers past 64 bits, and
  commands sent in one burst before a half-close.
- Four studios racing to `TAKE`, 2,000 times, and 20,000 sign-ins in a row, with no growth in memory.
- 200 playout systems and 800 listed studios, while others flooded the server with heartbeats,
  `STATUS`, sign-ins or wrong tokens. The live studio's slowest reply took 16 ms.
- Restarts by SIGTERM and SIGKILL, a second server on the same port, and output that was full, closed
  or never read. Fallbacks stayed on time. A server started on a terminal that was already paused
  answered nobody, which I put down to the library's logging.

### For the owner to decide
These follow README.md, NOTES.md or the ticket, so they aren't counted as bugs. Each could hurt a
listener or a station, and the worst come first.

1. **Two sources can play at once when the outgoing one is cut off.** With the default timeouts,
   watched automation got an `OK` for a heartbeat and lost its connection. North's `TAKE` and first
   heartbeat got `OK` 0.1 s later, so by README.md both play for 4.9 s. It's the same when a studio
   never hears the reply to its `RELEASE`. Only listed studios are told to go quiet in that case, or
   on a `LIVE` notice for another turn. Should that advice go to every source?
2. **One studio's long timeout lengthens every restart for the whole station** (the open question in
   NOTES.md). With `--heartbeat-timeout 2s` and `van=8s`, nobody could sign in for 8 s. A watched
   system stops after its own timeout, so `van=20s` with the defaults means at least 15 s of silence
   at each restart, and nobody is connected to hear `DEADAIR`.
3. **A restart that shortens or drops a studio's timeout can put two studios on air.** Van was live
   with `van=8s`, and the server was restarted with just `--heartbeat-timeout 2s`. North was cleared
   to play 2 s after van's last heartbeat, while van may play for 6 s more.
4. **A listed studio that never starts leaves silence, with no alarm, for its whole timeout.** With
   `van=8s`, van was released the air and its connection closed before its first heartbeat. North's
   `TAKE` got `ERR studio_live`, and the fallback came after 8 s. No command cuts that short.
5. **A standby that has just hung doubles the silence.** With a 2 s timeout, automation stopped, and
   spare stopped 0.5 s later. Spare was put on air, and stayed there for 1.5 s after `DOWN spare`.
   Tape was up throughout, but went live 4 s after automation's last heartbeat, with no `DEADAIR`.
6. **A second `--studio-timeout` silently replaces the first.** With `--heartbeat-timeout 1s
   --studio-timeout van=4s --studio-timeout boat=2s`, the server started, and cut van off after 1 s.
7. **Without `--playout`, the air falls to automation even if it has never connected,** with no alarm.
8. **The limit on wrong tokens slows no real guess.** NOTES.md exempts guesses of 16 bytes or more,
   and every real token is that long. It also exempts local addresses, so my 300 guesses, which all
   got `BYE bad_token`, don't show which exemption applied. Only a random token is safe.
9. **A live studio that stops reading can lose the air while it's still sending heartbeats.** With a
   2 s timeout it did so after 2.1 s, but it took a flood of `STATUS` to fill the buffers.
