// The feeder's end of the connection to the mill.
import net
import settings
import streams
import tasks
import ./command { Command }
import ./program { Program }
import ./protocol { BufferSize, Reply }
import ./stock { Stock }

pub type Link {
  connection: net.Conn,
  lines: streams.LineReader,
  pub readonly buffer_size: BufferSize,
}

pub type Trouble = refused(Text) | lost | garbled

pub fn Trouble.message(self) -> Text {
  match self {
    :refused(reason) => "the job was refused: {reason}"
    :lost => "the connection to the mill was lost"
    :garbled => "the mill's reply made no sense"
  }
}

pub fn connect(mill: settings.Peer, block: Stock) -> Link {
  claim never uses Net.write except [net.Conn.add]
  claim before net.Conn.add(_, bytes) { bytes == "{block.line()}\n" }

  connection = net.connect(mill.host, mill.port)
  var lines = streams.LineReader.new_fail_fast(protocol.max_line_bytes)
  connection.add("{block.line()}\n")
  if not tasks.limit_waits(protocol.patience, () => connection.next_line(edit lines)) {
    fail Trouble.lost
  }

  match protocol.parse_reply(lines.line()) {
    some(:ready(buffer_size)) => Link { connection, lines, buffer_size }
    some(:alarm(reason)) => fail Trouble.refused(reason)
    some(:working | :done(_)) | none => fail Trouble.garbled
  }
}

pub fn Link.send(self, job: Program, start: Size, end: Size) {
  // Just these commands are written, once each and in order.
  claim before net.Conn.add(_, bytes) {
    start <= end <= job.commands.size and bytes == batch_text(job.commands[start..end])
  }

  claim never uses network except [net.Conn.add]
  claim net.Conn.add.calls.size <= 1
  claim if succeeds { net.Conn.add returned _ }

  @connection.add(batch_text(job.commands[start..end])) catch _ { fail Trouble.lost }
}

fn batch_text(commands: [Command]) -> Text {
  claim result == commands.flat_map(next => "{next.line()}\n".bytes)

  var text = ""
  for next in commands { text.add("{next.line()}\n") }
  text
}

// Waits for a reply, and returns all that have arrived.
pub fn Link.receive(edit self) -> List<Reply> {
  claim never uses Net.write

  // No reply is made up. Splitting what arrives into lines is only tested.
  claim if succeeds {
    every reply in result {
      any protocol.parse_reply(_) returned parsed { parsed == reply }
    }
  }

  has_line = tasks.limit_waits(
    protocol.patience,
    () => @connection.next_line(edit @lines),
  ) catch _ {
    fail Trouble.lost
  }

  if not has_line { fail Trouble.lost }

  // The reader may hold more lines that came with the first. Giving it no new bytes gets those
  // without waiting for the mill.
  var replies = List<Reply>(), no_new_bytes = List<u8>()
  loop {
    replies.push(protocol.parse_reply(@lines.line()) else fail Trouble.garbled)
    has_more = @lines.next_from_buffer(edit no_new_bytes, false) catch _ { fail Trouble.garbled }
    if not has_more { return replies }
  }
}
