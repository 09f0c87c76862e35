// Turns Ctrl-C, a shutdown or a closed terminal into an orderly stop.
import sockets
import tasks

shared port StopButton = Button { press, is_pressed }

type Button { was_pressed: Bool = false }

fn Button.press(edit self) { @was_pressed = true }
fn Button.is_pressed(self) -> Bool { @was_pressed }

// Runs `work`, which can ask whether a signal has come. A Ctrl-C after that cancels it.
pub fn watch<R: Owned, E>(work: fn(fn() -> Bool) -> R fails E) -> R {
  sockets.receive_signals([:int, :term, :hup], signals => {
    with StopButton = Button {} {
      tasks.cancel_when(() => work(() => StopButton.is_pressed()), () => listen(signals))
    }
  })
}

fn listen(signals: sockets.SignalQueue) {
  if signals.next() is none { return }
  StopButton.press()
  Log.line("rejoin: stopping once the mill has finished what it holds (Ctrl-C to quit now)")
  while signals.next() is some(:term | :hup) {}
}
