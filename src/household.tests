// What the tests on a simulated machine share: a listener, a speech program and a few commands.
import io
import sockets
import tasks
import server/scenarios { HostProcess, run_command, start_command, wait }

// One run of the speech program.
pub data Utterance { line: Text, began: Moment, is_finished: Bool = false }

// The listener. Every test checks that he never hears two voices at once.
pub shared port Ear = Listener { begin, hear, finish, history, transcript }

pub type Listener { pub utterances: List<Utterance> = [] }

pub fn Listener.begin(edit self, line: Str, began: Moment) -> Int {
  @utterances.push(Utterance { line, began })
  @utterances.size - 1
}

// An utterance may only make a sound until the next one begins.
pub fn Listener.hear(self, utterance: Int) { expect utterance == @utterances.size - 1 }

pub fn Listener.finish(edit self, utterance: Int) { @utterances[utterance].is_finished = true }

pub fn Listener.history(self) -> List<Utterance> { @utterances }

pub fn Listener.transcript(self) -> List<Text> {
  @utterances.map(each => if each.is_finished { each.line } else { "{each.line} (cut)" })
}

// Takes a second over any line, apart from the two that make it fail and hang. It ignores SIGTERM
// if the line has "Stubborn" in it.
pub fn speech_program() -> u8 {
  input = io.read_stdin() catch _ { return 1 }
  line = input.utf8_lossy().trim_suffix("\n")
  if line == "Fail." { return 7 }
  if not line.contains("Stubborn") { return utter(line) }
  sockets.receive_signals([:term], _ => utter(line))
}

fn utter(line: Str) -> u8 {
  utterance = Ear.begin(line, Clock.now())
  if line == "Hang." { _ = tasks.sleep(24h) }
  for _ in 0..10 {
    if tasks.sleep(100ms) is not :woke { return 1 }
    Ear.hear(utterance)
  }

  Ear.finish(utterance)
  0
}

pub fn exit_codes(copies: [HostProcess]) -> List<Int> {
  copies.map(process => process.wait_for_exit(5m) else panic("a copy didn't end"))
}

// Starts a copy, and lets it run for a while.
pub fn start_and_wait(arguments: Str, time: Duration) -> HostProcess {
  process = start_command(arguments)
  wait(time)
  process
}

pub fn missed_list() -> List<Text> {
  result = run_command("missed --print")
  expect result.exit_code == 0
  result.stdout.lines().map(line => copy line)
}
