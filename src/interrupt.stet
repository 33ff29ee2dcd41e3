// Turns a signal that would end the program into a cancel, so that a draft can be removed first.
import sockets { Signals }
import tasks
import unix { SignalKind }

// Runs `work`, and cancels it at Ctrl-C, a plain kill or a closed terminal. Once it has cleaned up,
// the program ends by that signal. The cancel can come a little after the signal, so `work` gets a
// function that says whether one is on its way.
//
// `sockets.until_signal` won't do, since a second Ctrl-C ends the program at once. That's what
// anyone tries when a slow disk holds up the first.
pub fn cancel_at_signal<R: Owned, E>(work: fn(fn() -> Bool) -> R fails E) -> R fails E {
  sockets.receive_signals(signals_to_catch(), signals => {
    var awaited: SignalKind? = none, pending: SignalKind? = none
    done = tasks.cancel_when_with(
      edit awaited,
      () => work(() => {
        pending = pending else signals.next(wait: 0s)
        pending is not none
      }),
      (edit signal) => { signal = signals.next() },
    ) catch e {
      end_by(awaited else pending else signals.next(wait: 0s))
      fail e
    }

    end_by(awaited else pending else signals.next(wait: 0s))
    done
  })
}

// A signal that the program was started to ignore, as by nohup or a script's `&`, stays ignored.
// `Signals.catch` leaves those out.
fn signals_to_catch() -> List<SignalKind> {
  all: List<SignalKind> = [:int, :term, :hup]
  :held(level, caught) = Signals.catch(all, false, 0) else return all
  end_by(Signals.release(level, false))
  caught
}

fn end_by(received: SignalKind?) {
  signal = received else return
  Signals.exit_with_signal(signal)
  tasks.quit(signal.exit_code())
}
