# Notes

## Rules that must always hold
1. Exactly one source is live at every moment, and everyone is told of each switch, in the same order.
2. Nobody takes the air from a studio that keeps up its heartbeats, and no playout system takes it
   from any source that keeps them up and hasn't signed off. One studio follows another only after
   the live one offered, the other accepted, and the live one released.
3. An offer that goes unanswered, or is accepted but never released, leaves the current source on air.
4. While a playout system is live, a signed-in studio can always take the air, and a handover that
   this cancels can never be completed.
5. A live studio, or a live system that `--playout` lists, loses the air to silence when its own
   heartbeat timeout is up, and never sooner, whatever timeout any other source has. Any unfinished
   handover is then canceled, and the best other playout system that's up goes on air. If there's
   none, `automation` does.
6. With `--playout`, no source stays live for its heartbeat timeout without a heartbeat of its own,
   unless everyone has been told `DEADAIR` for that turn. While any playout system is up, there's no
   such alarm, and the air never falls to one that's down.
7. A studio that lost the air can't get it back with a late heartbeat, an old acceptance or any
   other old message.
8. A studio or a watched playout system that follows README.md is off the air before a restarted
   server, with the same heartbeat timeouts, tells anyone who is live.
9. Nobody can speak for a source without its token.
10. A source's connection is only ever replaced by one that was opened after it, and one that was
    signed out as too slow is never told `BYE replaced`.
11. Of two machines with one token that follow README.md and can hear the server, at most one stays on
    air.
12. A slow or broken client doesn't hold up the others, or the fallback.
13. Connections that were refused before they signed in don't keep a source out, whichever `BYE` they
    got. A client that sends one wrong first line and waits still gets its `BYE`, except that after the
    wait at the start, a first line that looks like an HTTP request is closed with none.
14. The server never runs with a token of under 16 bytes or over 1,018, with more than 200 playout
    systems, or with an option that was given twice.

## Other rules
- A message that the server reads exactly at its deadline is late.
- Deadlines that have all passed by the time the server looks count as one moment.
- Deadlines go by elapsed time, so changing the date doesn't move them.
- A live studio or watched playout system whose connection ends stays on air until its heartbeat is
  due. If it signs in again by then, it carries on with the same turn, and any offer that it made
  still stands.
- A handover is canceled when the studio that was offered the air is signed out, or signs in again.
- A connection counts as opened when the server gives it a place, whenever the client began it.
- A first line that ends after the wait at the start is answered as usual, even if its connection
  was made during the wait. A client can still get `BYE idle`, `full` or `shutdown` during the wait.
- Where wrong tokens are limited, an address gets `BYE try_later` after 30 of them, with one more try
  every 2 seconds.
- The output that was waiting for a client that's too slow is dropped, and `BYE too_slow` follows
  whatever was already on its way. Signing such clients out is a moment of its own, so its `DOWN` and
  `CANCELED` notices follow the notices and reply of the step that left them behind.
- Once a shutdown has begun, a heartbeat gets `BYE shutdown` in place of a reply.
- A shutdown waits up to 2 seconds for the rest of a first line that's too long.
