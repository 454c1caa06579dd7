// The lines that clients send and receive.
import ./air { Command, Notice, Turn }

pub const max_line_size = 1024
pub const max_name_size = 64
pub const min_token_size = 16  // A shorter one could be guessed.
pub const max_token_size = max_line_size - "HELLO ".size

pub type Request = status | command(Command)

// The last line that a client is sent. ending.stet says which one it gets.
pub table Goodbye | line: Str {
  starting        | "BYE starting\n"
  hello_first     | "BYE hello_first\n"
  bad_token       | "BYE bad_token\n"
  try_later       | "BYE try_later\n"
  replaced        | "BYE replaced\n"
  too_long        | "BYE too_long\n"
  too_slow        | "BYE too_slow\n"
  idle            | "BYE idle\n"
  full            | "BYE full\n"
  shutdown        | "BYE shutdown\n"
}

// A name is sent as one word of a line.
pub fn is_name(text: Str) -> Bool {
  1 <= text.size <= max_name_size
    and text.bytes.all(byte => byte is 'a'..='z' | 'A'..='Z' | '0'..='9' | '-' | '_')
}

pub fn is_token_size(size: Int) -> Bool {
  claim result == (16 <= size <= 1018)

  min_token_size <= size <= max_token_size
}

// Returns the token from a connection's first line.
pub fn parse_hello(line: [u8]) -> Str? { (try line.utf8()).strip_prefix("HELLO ") }

pub fn parse_request(line: [u8]) -> Request? {
  match (try line.utf8()).words().list() {
    ["STATUS"] => :status
    ["HEARTBEAT", turn] => :command(:heartbeat(try parse_turn(turn)))
    ["TAKE", turn] => :command(:take_over(try parse_turn(turn)))
    ["SIGNOFF", turn] => :command(:sign_off(try parse_turn(turn)))
    ["OFFER", turn, name] => :command(:offer(try parse_turn(turn), name))
    ["ACCEPT", turn] => :command(:accept(try parse_turn(turn)))
    ["RELEASE", turn] => :command(:release(try parse_turn(turn)))
    ["CANCEL", turn] => :command(:cancel(try parse_turn(turn)))
    else => none
  }
}

fn parse_turn(word: Str) -> Turn? { Int.of(try word.to_u64()) }

// The notices as README.md words them, a line each.
pub spec fn wording(notices: [Notice]) -> [u8] {
  notices.flat_map(notice => words_of(notice) + "\n")
}

pub spec fn words_of(notice: Notice) -> [u8] {
  opaque
  match notice {
    :live(turn, source, cause) => "LIVE {turn} {source} {cause.name}"
    :offered(turn, to) => "OFFERED {turn} {to}"
    :accepted(turn, to) => "ACCEPTED {turn} {to}"
    :canceled(turn, reason) => "CANCELED {turn} {reason.name}"
    :up(source) => "UP {source}"
    :down(source) => "DOWN {source}"
    :dead_air(turn) => "DEADAIR {turn}"
  }
}

pub fn notice_line(notice: Notice) -> Text {
  claim result == words_of(notice)

  match notice {
    :live(turn, source, cause) => "LIVE {turn} {source} {cause.name}"
    :offered(turn, to) => "OFFERED {turn} {to}"
    :accepted(turn, to) => "ACCEPTED {turn} {to}"
    :canceled(turn, reason) => "CANCELED {turn} {reason.name}"
    :up(source) => "UP {source}"
    :down(source) => "DOWN {source}"
    :dead_air(turn) => "DEADAIR {turn}"
  }
}
