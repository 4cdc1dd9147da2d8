// Runs the user's speech program, and keeps two runs of it from overlapping.
import exec
import io
import net
import settings
import tasks
import ./store { Store }

// How long a speech program has to fall silent, between SIGTERM and SIGKILL.
const grace = 500ms

// How often a copy looks for a reason to start or stop speaking.
pub const poll_interval = 50ms

// The right to run the speech program. It's a lock on a file that every copy shares.
pub type Turn { lock: io.Lock }

pub type Ending = finished | cut_off

pub data Failed { reason: LogLine }

pub Failed is Shown {
  fn text(self) -> LogLine { "the speech program {@reason}" }
}

// Returns none if someone else is speaking for all of `wait`.
pub fn take_turn(store: Store, wait: Duration) -> Turn? {
  // A turn holds the store's speaking lock, for this copy alone.
  claim before io.lock(file, _, shared) { file.bytes == store.speaking_lock().bytes and not shared }
  claim if succeeds {
    match result {
      some(turn) => any io.lock returned held { identical(turn.lock, held) }
      none => io.lock failed io.Error { reason: :busy, .. }
    }
  }

  lock = io.lock(store.speaking_lock(), wait) catch io.Error { reason: :busy, .. } { return none }
  Turn { lock }
}

// Speaks one line, and keeps asking whether to cut it off. Returns once the speech program and all
// that it started have ended.
pub fn Turn.speak<E>(self, line: Str, must_stop: fn() -> Bool fails E) -> Ending {
  claim if succeeds { (result is :finished) == (last supervise returned :finished) } except [
    must_stop,
  ]
  claim before feed(_, fed) { fed == line } except [must_stop]

  if must_stop() { return :cut_off }
  child = @start_program()
  input = Exec.stream(child, :input) else panic("the input is a pipe")
  tasks.cancel_when(() => supervise(child, time_limit(line), must_stop), () => feed(input, line))
}

// This has a task of its own, since a line may not fit in the pipe.
fn feed(input: net.ConnId, line: Str) {
  // If the program has closed its input, its exit code says what went wrong.
  if Net.write(input, "{line}\n") is :sent | :closed { Net.close(input) }
  _ = tasks.sleep(forever)
}

fn supervise<E>(child: exec.Child, limit: Duration, must_stop: fn() -> Bool fails E) -> Ending {
  // A line is finished if its program exited with 0 by itself, and cut off if it had to be stopped.
  claim if succeeds {
    match result {
      :finished => exec.stop never called and last exec.wait_for_end returned :exited(0)
      :cut_off => exec.stop called
    }
  } except [must_stop]

  // However this ends, a program that's still running gets SIGTERM, and time to fall silent.
  claim (last exec.wait_for_end returned :exited(_) | :killed(_)) or exec.stop called except [
    must_stop,
  ]
  claim before exec.stop(_, signal, time) { signal is :term and time >= 500ms } except [must_stop]

  deadline = Clock.monotonic() + limit
  loop {
    match tasks.limit_waits(poll_interval, () => exec.wait_for_end(child)) {
      :exited(0) => return :finished
      :exited(code) => fail Failed { reason: "failed with exit code {code}" }
      :killed(signal) => fail Failed { reason: "was killed by signal {signal}" }
      :gone => panic("nothing else waits for the child")
      :timed_out => {}
    }

    is_stuck = Clock.monotonic() >= deadline
    is_cut = must_stop() catch e {
      // Dropping the child would kill it before it could tell a speech server to stop.
      _ = exec.stop(child, :term, grace)
      fail e
    }

    if is_stuck or is_cut {
      if Exec.has_ended(child) { continue }  // It ended by itself meanwhile.

      // A program may exit with 0 when it's told to stop, so its exit code means nothing now.
      _ = exec.stop(child, :term, grace)
      if is_stuck { fail Failed { reason: "got stuck" } }
      return :cut_off
    }
  }
}

// No voice is this slow, so a program that takes longer is stuck and would silence everything.
fn time_limit(line: Str) -> Duration { 1m + 1s * line.size }

// The user's choice is a file and not a variable, so that it also reaches a program that cron runs.
fn command() -> Command {
  script = settings.program("HOME/.config/voice/speak") else panic("HOME is set")
  exec.check_exists(script) catch :missing | :not_folder | :denied { return "espeak-ng --stdin" }
  script
}

// The child's process tree gets a copy of the lock. So it's held for as long as anything there can
// make a sound, even if this program is killed.
fn Turn.start_program(self) -> exec.Child {
  claim before exec.start(_, options) {
    any Exec.from_file(file, _) returned :ok(copied) {
      identical(file, @lock.file) and options.extra_fds.has(copied.id())
    }
  }

  lock = match Exec.from_file(@lock.file, 0) {
    :ok(shared_lock) => shared_lock
    :failed(e) => fail Failed { reason: "can't be given the lock: {e}" }
  }

  options = exec.Start {
    input: :pipe,
    error: :inherit,
    extra_fds: [lock.id()],
    group: :tree(0s),
    parent_death_signal: :term,
    ends_group: :after(grace),
    input_permit: exec.any_input(),  // It reads its input as words to speak.
  }

  match exec.start(command(), options) {
    :started(child) => child
    :not_runnable => fail Failed { reason: "is neither a binary nor a script that begins with #!" }
    :failed(:missing) => fail Failed {
      reason: "is missing: install espeak-ng, or write ~/.config/voice/speak",
    }
    :failed(e) => fail Failed { reason: "didn't start: {e}" }
  }
}
