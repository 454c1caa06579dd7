// The lines that clients send and receive.

pub const max_line_size = 1024
const max_name_size = 64

// A name is sent as one word of a line.
pub fn is_name(text: Str) -> Bool {
  1 <= text.size <= max_name_size
    and text.bytes.all(byte => byte is 'a'..='z' | 'A'..='Z' | '0'..='9' | '-' | '_')
}

// Returns the token from a connection's first line.
pub fn parse_hello(line: [u8]) -> Str? { (try line.utf8()).strip_prefix("HELLO ") }
