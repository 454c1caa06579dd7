// How a connection ends: which goodbye its client gets, and whether it's closed at once.
import net
import semaphore { Semaphore }
import tasks
import server/listener
import ./protocol { Goodbye }
import ./startup { Startup }

type Closing =
  | at_once      // A client that's turned away mustn't keep a source from its place.
  | after_line   // A client that's cut off while it's writing a line might never read the goodbye.
  | by_listener  // The listener lingers for up to 8 seconds, so that the goodbye isn't lost.

// Two endings aren't here. A session that's replaced or too slow gets its goodbye from
// `Station.take_outbox`, behind its other lines, and is closed by the listener.
pub table Ending   | usual_goodbye: Goodbye? | closing: Closing {
  early_hello      | :starting               | :at_once
  not_hello        | :hello_first            | :at_once
  long_first_line  | :too_long               | :after_line
  http_or_hang_up  | none                    | :at_once
  wrong_token      | :bad_token              | :at_once
  too_many_guesses | :try_later              | :at_once
  held_up_hello    | :replaced               | :at_once
  server_full      | :full                   | :at_once
  silent_stranger  | :idle                   | :at_once
  long_command     | :too_long               | :by_listener
  shutdown         | :shutdown               | :by_listener
  broken           | none                    | :by_listener
}

// During the wait at the start, any other first line gets the same goodbye as a HELLO.
fn Ending.goodbye(self) -> Goodbye? {
  may_be_early = self is :not_hello | :long_first_line | :http_or_hang_up
  if may_be_early and not Startup.is_over() { :starting } else { @usual_goodbye }
}

// The listener keeps back a first line that looks like HTTP, and reports it as it does a hang-up.
table ending_for(reason: listener.EndReason) -> Ending {
  :closed                 => :http_or_hang_up
  :full                   => :server_full
  :idle                   => :silent_stranger
  :too_long               => :long_command
  :draining               => :shutdown
  :stopped(_) or :aborted => :broken
}

// A permit to wait for the rest of a first line that's too long. There are few, because a client
// keeps its place during that wait.
pub shared port LongLines = Semaphore
pub const max_long_lines = 8
const long_line_timeout = 2s

const max_unread_size = 64 << 10

// Ends a connection whose first line doesn't sign it in.
pub fn refuse(edit connection: listener.Connection, ending: Ending) {
  proved require ending.closing is not :by_listener

  if ending.goodbye() is some(goodbye) { say_last(edit connection, goodbye) }
  if ending.closing is :after_line { wait_for_line_end(edit connection) }
  close_now(connection.socket)
}

// The listener calls this whenever a connection ends, unless its handler returned normally.
pub fn send_goodbye(socket: net.Conn, reason: listener.EndReason) {
  // As with a first line that's refused, a client that's turned away doesn't keep its place.
  claim if reason is :full | :idle | :closed { Net.close called }

  ending = ending_for(reason)
  if ending.goodbye() is some(goodbye) { _ = Net.write(socket, goodbye.line) }
  if ending.closing is :at_once { close_now(socket) }
}

fn wait_for_line_end(edit connection: listener.Connection) {
  semaphore.with_permit(LongLines, 0s, () => {
    tasks.limit_waits(long_line_timeout, () => connection.skip_line())
  }) catch _ {}  // Whether or not the line has ended, there's nothing more to wait for.
}

// A client that can't be sent its goodbye is closed just the same.
fn say_last(edit connection: listener.Connection, goodbye: Goodbye) {
  connection.send(goodbye.line) catch _ { return }
  connection.flush() catch _ { return }
  Net.shutdown(connection.socket)
}

// This first discards what has arrived, since a close with unread input resets the connection.
fn close_now(socket: net.Conn) {
  var unread = List<u8>()
  unread.reserve(max_unread_size)
  _ = Net.read_some(socket, edit unread, max_unread_size)
  Net.close(socket)
}
