// What the tests on a simulated machine share: a listener, a speech program and a few commands.
import io
import sockets
import tasks
import unix
import server/scenarios { HostProcess, process_with_pid, run_command, start_command, wait }

// One run of the speech program. `speaker` is the copy that started it, and `ended` is its last
// sound, so a cut came within a tick after that.
pub data Utterance {
  line: Text,
  speaker: HostProcess,
  began: Moment,
  ended: Moment,
  is_finished: Bool = false,
}

// The listener. Every test checks that he never hears two voices at once.
pub shared port Ear = Listener { begin, hear, finish, history, transcript }

pub type Listener { pub utterances: List<Utterance> = [] }

pub fn Listener.begin(edit self, line: Str, speaker: HostProcess, began: Moment) -> Int {
  @utterances.push(Utterance { line, speaker, began, ended: began })
  @utterances.size - 1
}

// An utterance may only make a sound until the next one begins.
pub fn Listener.hear(edit self, utterance: Int, now: Moment) {
  expect utterance == @utterances.size - 1
  @utterances[utterance].ended = now
}

pub fn Listener.finish(edit self, utterance: Int) { @utterances[utterance].is_finished = true }

pub fn Listener.history(self) -> List<Utterance> { @utterances }

pub fn Listener.transcript(self) -> List<Text> {
  @utterances.map(each => if each.is_finished { each.line } else { "{each.line} (cut)" })
}

// Takes a second over any line, apart from "Fail.", "Hang." and "Server.". It ignores SIGTERM
// if the line has "Stubborn" in it, and makes a sound at each tick.
pub fn speech_program(tick: Duration) -> u8 {
  input = io.read_stdin() catch _ { return 1 }
  line = input.utf8_lossy().trim_suffix("\n")
  if line == "Fail." { return 7 }
  if line == "Server." { return speak_through_server(line) }
  if not line.contains("Stubborn") { return utter(line, tick) }
  sockets.receive_signals([:term], _ => utter(line, tick))
}

// A speech server finishes the line, unless this program lives to pass on a SIGTERM.
fn speak_through_server(line: Str) -> u8 {
  speaker = process_with_pid(Process.identity().parent)
  sockets.receive_signals([:term], signals => {
    _ = Ear.begin(line, speaker, Clock.now())
    if signals.next(wait: 1s) is not none { _ = Ear.begin("Hush.", speaker, Clock.now()) }
    0
  })
}

fn utter(line: Str, tick: Duration) -> u8 {
  utterance = Ear.begin(line, process_with_pid(Process.identity().parent), Clock.now())
  if line == "Hang." { _ = tasks.sleep(24h) }
  for _ in 0..1s / tick {
    if tasks.sleep(tick) is not :woke { return 1 }
    Ear.hear(utterance, Clock.now())
  }

  Ear.finish(utterance)
  0
}

pub fn exit_codes(copies: [HostProcess]) -> List<Int> {
  copies.map(process => process.wait_for_exit(5m) else panic("a copy didn't end"))
}

// Starts a copy, and lets it run for a while.
pub fn start_and_wait(arguments: Str, time: Duration) -> HostProcess {
  process = start_command(arguments)
  wait(time)
  process
}

pub fn missed_list() -> List<Text> {
  result = run_command("missed --print")
  expect result.exit_code == 0
  result.stdout.lines().map(line => copy line)
}
