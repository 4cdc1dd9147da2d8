// Ctrl-Z. A copy that stopped at once would keep its locks and silence all the others, so the
// signal is only noted, and the copy suspends itself when it has stepped aside.
import sockets
import unix

pub type JobControl { signals: read sockets.SignalQueue, is_requested: Bool = false }

pub fn with_deferred_suspend<E>(work: fn(edit JobControl) -> u8 fails E) -> u8 {
  sockets.receive_signals([:tstp, :cont], signals => {
    var control = JobControl { signals }
    work(edit control)
  })
}

pub fn JobControl.wants_suspend(edit self) -> Bool {
  while @signals.next(wait: 0s) is some(signal) { @is_requested = signal is :tstp }
  @is_requested
}

// Returns when the program is continued, or at once if it has been since the request.
pub fn JobControl.suspend(edit self) {
  while @wants_suspend() {
    // A container's first process can't stop itself, so it only waits.
    pid = Process.pid()
    if pid > 1 and ProcessControl.signal(pid, :stop) is :failed(e) { fail e }
    @is_requested = @signals.next() is some(:tstp)
  }
}
