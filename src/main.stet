// voice say [TEXT...]
//
// Lets several programs share one speech program, a sentence at a time.
import cli
import io
import settings
import system
import ./sentences
import ./speech

// Makes your programs take turns speaking.
type Voice =
  | say(text: List<Text>)  // speak the text, or standard input if there's none

Voice is cli.Cli

// A stray byte in a book or a mail's subject is no reason to leave the rest unsaid.
fn read_text(operands: [Text]) -> Text {
  bytes = if operands.is_empty() {
    io.read_stdin()
  } else {
    system.raw_name_bytes(operands.join(" "))
  }

  bytes.utf8_lossy()
}

// This ignores XDG_STATE_HOME, which a desktop may set and cron doesn't. Copies that chose
// different folders would talk over each other.
fn state_folder() -> Path {
  folder =
    settings.path("HOME/.local/state/voice") else fail settings.invalid("HOME", "it isn't set")
  io.make_private_folders(folder)
  folder
}

fn say(operands: [Text]) -> u8 {
  script = sentences.split(read_text(operands))
  if script.is_empty() { return io.report(2, "voice: there's nothing to say") }
  folder = state_folder()
  for sentence in script {
    turn = speech.take_turn("{folder}/speaking.lock", forever) else panic("the wait has no limit")
    turn.speak(sentence)
  }

  0
}

fn run(command: Voice) -> u8 {
  match command {
    :say(text) => say(text)
  }
}

fn main() -> u8 {
  command = cli.read<Voice>("voice") catch e { return cli.report(e) }
  run(command) catch e { io.report(1, "voice: {e}") }
}
