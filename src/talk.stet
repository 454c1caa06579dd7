// Handles one connection: it signs the client in, passes on its commands, and sends its outbox.
import shared_state
import server/auth_throttle
import server/config
import server/listener
import ./arrivals { Arrivals }
import ./ending { refuse }
import ./protocol { max_line_size }
import ./startup { Startup }
import ./station { Delivery, Session, Shared }

// A connection has no memory limit of its own, because a change that it makes copies everyone's
// outbox, so a limit would end it for other clients' backlogs. Its lines and outbox are bounded.
pub const options: listener.Options = listener.Options {
  files_per_connection: 0,
  // One delivery is being sent while the outbox fills. The rest is for a change's copies of that.
  memory_per_connection: (20 << 10) + 6 * station.max_outbox_size,
  shutdown_timeout: 4s,
  // The listener's queue would reorder a rush of connections before `Arrivals` has numbered them.
  queues_new_callers: false,
}

// Signs the session out however its connection ends, even in a panic.
unique type SignedIn { session: Session } cleanup sign_out(session)

fn sign_out(session: Session) {
  station.change((state, tx) => state.sign_out(edit tx, session))
}

pub fn handle_connection(edit connection: listener.Connection, tokens: config.Tokens) {
  // A client is only signed in under the name that its token belongs to.
  claim before station.Station.sign_in(name: name) {
    last auth_throttle.verify_token_text returned outcome and outcome == :valid(name)
  }

  claim before serve_session(session: session) {
    last station.Station.sign_in returned given and given == session
  }

  // It counts as opened before anything was read from it, however long its HELLO took.
  claim before Arrivals.next { listener.Connection.read_line never called }
  claim before station.Station.sign_in(arrival: arrival) { Arrivals.next returned arrival }

  // No token is checked during the wait at the start, so none passes, and none counts as wrong.
  claim before auth_throttle.verify_token_text { last Startup.is_over returned true }

  // A client whose token hasn't passed is only told why, in words that depend on nothing else.
  claim before listener.Connection.send(bytes: bytes) {
    if last auth_throttle.verify_token_text returned outcome {
      match outcome {
        :valid(_) => true
        :invalid => bytes == "BYE bad_token\n"
        :try_later => bytes == "BYE try_later\n"
      }
    } else if last Startup.is_over returned true {
      if listener.Connection.read_line returned _ {
        bytes == "BYE hello_first\n"
      } else {
        bytes == "BYE too_long\n"
      }
    } else {
      bytes == "BYE starting\n"
    }
  }

  // Left to the listener, a refused client would keep its place for as long as 8 seconds.
  claim if succeeds or fails :too_long { serve_session called or Net.close called }

  // The claims on `send` see all that's sent.
  claim never uses network except [
    listener.Connection.send,
    listener.Connection.flush,
    listener.Connection.read_line,
    listener.Connection.read_line_or,
    listener.Connection.skip_line,
    Net.read_some,
    Net.shutdown,
    Net.close,
    auth_throttle.verify_token_text,
  ]

  arrival = Arrivals.next()
  connection.mark_idle()
  line = connection.read_line(max_line_size) catch :too_long {
    return refuse(edit connection, :long_first_line)
  }

  token = protocol.parse_hello(line) else return refuse(edit connection, :not_hello)
  if not Startup.is_over() { return refuse(edit connection, :early_hello) }
  match auth_throttle.verify_token_text(connection.socket, token, tokens) {
    :valid(name) => {
      session = station.change((state, tx) => state.sign_in(edit tx, name, arrival))
        else return refuse(edit connection, :held_up_hello)
      signed_in = SignedIn { session }
      serve_session(edit connection, signed_in.session)
    }
    :invalid => refuse(edit connection, :wrong_token)
    :try_later => refuse(edit connection, :too_many_guesses)
  }
}

fn serve_session(edit connection: listener.Connection, session: Session) {
  // Each line is answered as this session's, at the time when the station gets it.
  claim before station.Station.answer(session: sender, request: request, now: now) {
    sender == session
      and last listener.Connection.read_line_or returned some(line)
      and request == protocol.parse_request(line)
      and last Clock.monotonic returned time
      and now == time
  }

  // A heartbeat is only answered if the server still had its port after reading it.
  claim before station.Station.answer(request: request) {
    if request is some(:command(:heartbeat(_))) {
      after listener.Connection.read_line_or returned some(_) {
        listener.is_stopping returned false
      }
    }
  }

  // No line is passed over.
  claim before take_outbox {
    after listener.Connection.read_line_or returned some(_) { station.Station.answer called }
  }

  // Nor does one make two changes. This doesn't count `answer`, as a change may redo its draft.
  claim before station.change {
    after station.change returned _ { listener.Connection.read_line_or returned some(_) }
  }

  // The client is sent each delivery that's taken for it, once and in order, and none after the
  // last.
  claim before take_outbox(taken_for) {
    taken_for == session
      and listener.Connection.send.calls.size == take_outbox.calls.size
      and every take_outbox returned delivery { not delivery.is_last }
  }

  claim before listener.Connection.send(bytes: bytes) {
    listener.Connection.send.calls.size + 1 == take_outbox.calls.size
      and last take_outbox returned delivery
      and bytes == delivery.text
  }

  claim if succeeds {
    listener.Connection.send.calls.size == take_outbox.calls.size
  }

  // A source that's off air may only listen. TCP keepalive drops a dead one.
  connection.idle_timeout = forever
  loop {
    delivery = take_outbox(session)
    connection.send(delivery.text)
    if delivery.is_last { return }

    connection.mark_idle()
    line = connection.read_line_or(
      max_line_size,
      station.output_key(session.name),
      () => shared_state.read(Shared, state => state.has_output(session)),
    ) else continue

    request = protocol.parse_request(line)

    // A shutdown frees the port first, so an OK now could keep a studio on air past the next run's
    // wait.
    if request is some(:command(:heartbeat(_))) and listener.is_stopping() {
      fail listener.EndReason.draining
    }

    station.change((state, tx) => state.answer(edit tx, session, request, Clock.monotonic()))
  }
}

fn take_outbox(session: Session) -> Delivery {
  claim last station.Station.take_outbox(session: taken_for) returned delivery
    and taken_for == session
    and result == delivery

  shared_state.change(Shared, (state, _) => state.take_outbox(session))
}
