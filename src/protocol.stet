// What the feeder and the mill say to each other, a line at a time. The feeder sends its job's
// `stock` line, waits for `ready`, and then sends commands.

pub const max_line_bytes = 1024

// One cut can take any time, so a mill that's working says so this often.
pub const heartbeat = 10s

// A machine that loses its power doesn't close its connections, so each side gives up on the other
// once it has waited this long for a line.
pub const patience = 30s

// How many commands the mill can hold that it hasn't finished.
pub type BufferSize = Int where 1 <= it <= 10_000

pub type Reply =
  | ready(BufferSize)
  | working
  | done(Size)   // how many of this connection's commands have finished
  | alarm(Text)  // The mill has stopped, and has dropped the rest of its buffer.

pub fn Reply.line(self) -> Text {
  match self {
    :ready(buffer_size) => "ready {buffer_size}\n"
    :working => "working\n"
    :done(count) => "done {count}\n"
    :alarm(message) => "alarm {message}\n"
  }
}

pub fn parse_reply(line: [u8]) -> Reply? {
  claim if result is some(:done(count)) {
    line.starts_with("done ") and parsed_int(line[5..]) == count
  }

  match (try line.utf8()).cut(' ') {
    ("ready", some(size)) => :ready(try BufferSize.of(try size.to_int()))
    ("working", none) => :working
    ("done", some(count)) => :done(try Size.of(try count.to_int()))
    ("alarm", some(message)) => :alarm(message)
    else => none
  }
}

test "a reply reads back as it was written" (reply: Reply) {
  expect parse_reply(reply.line().trim_suffix("\n")) == reply
}

expect parse_reply(each("ready 0", "done -1", "done", "ok 1")) is none
