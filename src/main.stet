// TOKENS=automation:TOKEN,NAME:TOKEN,… airtime --listen HOST:PORT [OPTION…]
//
// Decides which of a radio station's sources is on air. README.md describes the protocol.
must only panic explicitly

import semaphore { Semaphore }
import shared_state
import tasks
import server/listener
import ./air { Air }
import ./arrivals { Arrivals }
import ./ending
import ./settings
import ./startup { Startup }
import ./station { Shared }
import ./talk
import ./timer

// A source only acts through a connection that has signed in, so talk.stet's claims cover it all.
claim never uses station.Station.sign_in except [talk.handle_connection]
claim never uses station.Station.answer except [talk.serve_session]
claim never uses station.Station.take_outbox except [talk.take_outbox]
claim never uses talk.take_outbox except [talk.serve_session]
claim never uses talk.serve_session except [talk.handle_connection]
claim never uses Air.obey except [station.Station.answer]

// Only the wait at the start can let clients in.
claim never uses Startup.finish except [startup.wait]

// Both of these are proved to apply the deadlines by the clock's own time.
claim never uses station.Station.expire except [timer.run, station.Station.answer]

// Nothing can add to an outbox without dropping the clients that have fallen too far behind.
claim never uses shared_state.change except [station.change, talk.take_outbox]

// The exit code is 2 for a bad option or setting, and 1 for any other failure.
fn main() {
  // The air has the timeouts and the playout systems that were read.
  claim before Air.new(timeouts: timeouts, playout_names: names) {
    any settings.read returned given { timeouts == given.timeouts and names == given.playout_names }
  }

  // The wait is the longest heartbeat timeout, and doesn't begin until a port has been reported.
  claim before startup.wait(time) {
    any Air.new(timeouts: used) returned _ { time == used.longest_heartbeat() }
      and startup.Progress.set_port called
  }

  // The first turn is drawn from at least 10^12 numbers.
  claim before Air.new(first_turn: first) {
    any Random.below(count) returned drawn { count >= 1_000_000_000_000 and drawn == first }
  }

  given = settings.read()
  first_air = Air(given.timeouts, given.playout_names, first_turn(), Clock.monotonic())
  with Shared = station.new(first_air),
      Startup = startup.Progress(),
      Arrivals = arrivals.Counter(),
      ending.LongLines = Semaphore(ending.max_long_lines) {
    has_listened = listener.serve(
      given.listen.host,
      given.listen.port,
      talk.options,
      port => Startup.set_port(port),
      connection => talk.handle_connection(edit connection, given.tokens),
      ending.send_goodbye,
      background: () => {
        startup.wait(given.timeouts.longest_heartbeat(), given.listen)
        timer.run()
      },
    )
    if not has_listened { tasks.quit(1) }
  }
}

// Each run numbers its turns from a random start, so a message from before a restart is stale too.
fn first_turn() -> Int { Random.below(1_000_000_000_000) }
