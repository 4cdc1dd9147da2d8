// Ctrl-Z. A copy that stopped at once would keep its locks and silence all the others, so the
// signal is only noted, and the copy suspends itself when it has stepped aside.
import sockets
import tasks
import unix

// Whether the latest signal asked this copy to suspend itself.
shared port Suspension = Request { note, is_requested }

type Request { is_pending: Bool = false }

fn Request.note(edit self, signal: unix.SignalKind) { @is_pending = signal is :tstp }

fn Request.is_requested(self) -> Bool { @is_pending }

default Suspension = Request {}

pub type JobControl { signals: read sockets.SignalQueue }

pub fn with_deferred_suspend<E>(work: fn(JobControl) -> u8 fails E) -> u8 {
  sockets.receive_signals([:tstp, :cont], signals => {
    // The queue drops a signal that it already holds, which loses their order. So a task reads
    // each one as it comes.
    tasks.cancel_when(() => work(JobControl { signals }), () => note_signals(signals, forever))
  })
}

fn note_signals(signals: sockets.SignalQueue, wait: Duration) {
  while signals.next(wait) is some(signal) { Suspension.note(signal) }
}

pub fn JobControl.wants_suspend(self) -> Bool {
  note_signals(@signals, 0s)
  Suspension.is_requested()
}

// Returns when the program is continued, or at once if it has been since the request.
pub fn JobControl.suspend(self) {
  claim never uses programs except [ProcessControl.signal]

  while @wants_suspend() {
    // A container's first process can't stop itself, so it only waits.
    pid = Process.pid()
    if pid > 1 and ProcessControl.signal(pid, :stop) is :failed(e) { fail e }
    if @wants_suspend() { _ = tasks.sleep(50ms) }
  }
}
