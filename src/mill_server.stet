// Puts the simulated mill on the network, for one feeder at a time.
import io
import net
import queue
import sockets
import streams
import system
import tasks
import ./command
import ./grid { Grid }
import ./mill { Alarm, Mill }
import ./piece_file { PieceFile }
import ./protocol { BufferSize, Reply }
import ./words

// How many times faster than a real mill it runs.
pub type Speed = Int where 1 <= it <= 1_000_000_000

pub data Options { buffer_size: BufferSize, speed: Speed }

// A mill with a file for its piece saves it at Ctrl-C, SIGTERM or SIGHUP, and fails if it can't.
pub fn serve(edit machine: Mill, listener: net.Conn, options: Options, take file: PieceFile?) {
  claim never uses files except [PieceFile.save]
  claim before PieceFile.save(saved_in, _) { (old file)?.path == saved_in.path }

  // The last save has the workpiece as the mill left it.
  claim if succeeds and old file is not none {
    last PieceFile.save(_, saved) returned _ and saved == machine.piece
  }

  var kept = take file else return serve_feeders(edit machine, listener, options, _ => {})

  // Further signals are left unread, so they can't cut the save short.
  sockets.receive_signals([:int, :term, :hup], signals => {
    tasks.cancel_when(
      () => serve_feeders(edit machine, listener, options, piece => {
        tasks.uncanceled(forever, () => kept.save(piece)) catch e {
          Log.line("the piece wasn't saved: {system.unquoted_line(e.unquoted())}")
        }
      }),
      () => { _ = signals.next() },
    )
    kept.save(machine.piece)
  })
}

fn serve_feeders(edit machine: Mill, listener: net.Conn, options: Options, when_idle: fn(Grid)) {
  // The workpiece is only in memory, so a failure that ended the mill would lose it.
  claim never fails

  Log.line("the mill is idle")
  while listener.next_client() is :ok(feeder) {
    machine.reset()
    tasks.cancel_when(() => run_session(edit machine, feeder, options), () => turn_away(listener))
    if tasks.is_canceled() { return }
    when_idle(machine.piece)
    Log.line("the mill is idle")
  }
}

fn turn_away(listener: net.Conn) {
  while listener.next_client() is :ok(latecomer) { hang_up(latecomer, "the mill is busy") }
}

// One task fills the buffer while another empties it, so the commands that have arrived still run
// after the feeder has died.
fn run_session(edit machine: Mill, feeder: net.Conn, options: Options) {
  queue.Queue<Text>.new(options.buffer_size).with_handle(buffer => {
    tasks.cancel_when(
      () => run_commands(edit machine, feeder, options, () => {
        if tasks.limit_waits(protocol.patience, () => queue.pop(buffer)) is :ok(line) {
          line
        } else {
          none
        }
      }),
      () => {
        // A line that's cut short is dropped, since `cut x 1` may have been `cut x 15`.
        receive_lines(feeder, line => queue.put(buffer, line)) catch _ {}
        queue.close(buffer)

        // If this task ended, `cancel_when` would cancel the other before the buffer had run. So
        // it waits to be canceled itself.
        _ = tasks.sleep(forever)
      },
    )
  }) catch alarm {
    Log.line("alarm: {system.unquoted_line(alarm.message)}")
    hang_up(feeder, alarm.message)
  }
}

fn receive_lines(feeder: net.Conn, put: fn(take Text) -> Bool) {
  var lines = streams.LineReader.new_fail_fast(protocol.max_line_bytes)
  while feeder.next_line(edit lines) and put(lines.line().utf8_lossy()) {}
}

fn run_commands(edit machine: Mill, feeder: net.Conn, options: Options, next_line: fn() -> Text?) {
  // The mill only says that it has done as many commands as it has run without an alarm.
  claim before send_reply(_, reply) {
    if reply is :done(count) { count == Mill.run.calls.size and Mill.run never failed }
  }

  greeting = next_line() else return
  loaded = machine.piece.stock.line()
  if greeting != loaded { fail Alarm { message: "the mill is loaded with `{loaded}`" } }
  send_reply(feeder, :ready(options.buffer_size))

  var finished = 0, time_owed = 0s
  while next_line() is some(line) {
    next = command.parse(words.split(line)) catch e { fail Alarm { message: e.message } }
    time_owed += machine.run(next) / options.speed

    // Short moves share one sleep, which can't be much less than a millisecond.
    if time_owed >= 1ms { work_for(replace(edit time_owed, 0s), feeder) }

    // A mill that's being ended drops its buffer, and the move that it's in stays unconfirmed.
    if not tasks.yield_now() { return }

    finished += 1
    print_command(next.line())
    send_reply(feeder, :done(finished))
  }
}

// With `Console.print`, a closed pipe would end the mill unsaved, and a full one would keep it from
// hearing a signal.
fn print_command(line: Str) {
  io.write_stdout("{line}\n") catch _ {
    if not tasks.is_canceled() {
      Log.line("ran, but couldn't print: {system.unquoted_line(line)}")
    }
  }
}

fn work_for(time: Duration, feeder: net.Conn) {
  var left = time
  while left > protocol.heartbeat and tasks.sleep(protocol.heartbeat) is :woke {
    left -= protocol.heartbeat
    send_reply(feeder, :working)
  }

  _ = tasks.sleep(left)
}

// The mill goes on with its buffer whether or not anyone hears this.
fn send_reply(feeder: net.Conn, reply: Reply) { _ = Net.write(feeder, reply.line()) }

// Closing with unread input would reset the connection, and the feeder could miss the alarm.
fn hang_up(feeder: net.Conn, reason: Str) {
  send_reply(feeder, :alarm(reason))
  Net.shutdown(feeder)
  tasks.limit_waits(2s, () => while feeder.next() is not none {}) catch _ {}
}
