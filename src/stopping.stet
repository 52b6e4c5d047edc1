// Turns Ctrl-C and its like into a failure, so that work can tidy up as it does after any other.
import sockets
import unix { SignalKind }

pub type Stopped { signal: SignalKind }

const requests_to_stop: List<SignalKind> = [:int, :term, :hup, :quit, :xcpu]

// Runs `work`, which should often call the function that it's given. That fails if a signal has
// come. `sockets.until_signal` wouldn't do, since it lets a second Ctrl-C, or a slow disk, end the
// program before it has tidied up.
pub fn with_signals_held<E>(work: fn(fn() fails Stopped) fails E | Stopped) {
  sockets.receive_signals(requests_to_stop, signals => {
    work(() => stop_if_asked(signals)) catch failure {
      stop_if_asked(signals)  // A signal that's left unread would be dropped.
      fail failure
    }

    stop_if_asked(signals)
  })
}

fn stop_if_asked(signals: sockets.SignalQueue) {
  if signals.next(wait: 0s) is some(signal) { fail Stopped { signal } }
}

// Has the program end by the signal once main returns, as a shell expects. Returns its exit code.
pub fn Stopped.end_program(self) -> u8 {
  Signals.exit_with_signal(@signal)
  @signal.exit_code()
}
