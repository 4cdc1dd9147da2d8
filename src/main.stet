// voice say [--urgency LEVEL] [--title TITLE] [--topic TOPIC] [--expires DURATION] [TEXT...]
// voice missed [--print] [--clear]
// voice resume [NUMBER]
// voice forget NUMBER
//
// Lets several programs share one speech program, a sentence at a time.
import cli
import io
import system
import ./board { Board, Message, Urgency }
import ./job_control { JobControl }
import ./reader
import ./sentences
import ./speech
import ./store { Store, Ticket, uptime }
import ./wording

// Speaking takes a Turn, so no other code can start the speech program without the lock.
claim never uses programs except [speech.Turn.speak, JobControl.suspend]

claim before speech.Turn.speak(used, _, _) {
  any speech.take_turn returned some(taken) { identical(used, taken) }
}

// The claims on use_turn cover every line that's spoken or counted as heard.
claim never uses speech.Turn.speak except [reader.use_turn]
claim never uses Board.finish_sentence except [reader.use_turn]

// A missed message only comes back if `voice resume` gave its number, or asked for the reading.
claim before Board.resume(_, id) {
  any cli.read<Voice> returned :resume(number) {
    number == id or (number is none and last Board.unfinished_reading returned some(id))
  }
}

// One is only removed if `voice forget` gave its number, or by `voice missed --clear`.
claim never uses Board.forget except [forget, tell_missed]

claim before Board.forget(_, id) {
  any cli.read<Voice> returned command {
    command == :forget(id) or (command is :missed(options) and options.clear)
  }
}

// The board is only saved under its lock, by a change that began by loading it. No such change
// loses a message in any other way than those above, as it could by replacing the whole board.
claim before Store.save(store, now) inside Store.change {
  any io.lock(file, _, shared) returned _ { file.bytes == store.board_lock().bytes and not shared }
    and last Store.load returned was
    and every id, message in was.messages {
      now.messages.has(id)
        or message.is_report
        or Board.finish_sentence(id: id) called
        or Board.resume(id: id) called
        or Board.forget(id: id) called
    }
}

// Nor does one put a missed message back in line, as it could by saving an older copy of the board.
claim before Store.save(_, now) inside Store.change {
  last Store.load returned was and every id, message in was.messages {
    message.status is :waiting or now.messages.get(id)?.status is not some(:waiting)
  }
}

claim never uses Board.submit except [Store.submit]
claim never uses Board.add except [Board.submit, Board.resume]
claim never uses Store.submit except [say, tell_missed]
claim never uses io.save except [Store.save, Store.issue_ticket]

// Makes your programs take turns speaking.
type Voice =
  | say(text: List<Text>, Say)  // speak the text, or standard input if there's none
  | missed(Missed)  // speak the missed list, newest first
  | resume(number: Int?)  // go on with a missed message, or else the latest unfinished reading
  | forget(number: Int)  // remove a message from the missed list

data Say {
  urgency: Urgency = :normal,  // a more urgent message goes first, and an urgent one cuts in
  title: Name?,  // what to call it after an interruption
  topic: Name?,  // supersede any unfinished message that has this topic
  expires: Duration?,  // give up if it hasn't been heard within this time, such as 90s or 10m
}

data Missed {
  print: Bool,  // print it instead
  clear: Bool,  // afterward, remove the messages that were told in full
}

type Name = Text where not it.is_blank(), "can't be blank"

Voice is cli.Cli

Say is cli.Cli {
  urgency as "-u --urgency"
  title as "-t --title TITLE"
  topic as "--topic TOPIC"
  expires as "-e --expires DURATION"
}

// A stray byte in a book or a mail's subject is no reason to leave the rest unsaid.
fn read_text(operands: [Text]) -> Text {
  bytes = if operands.is_empty() {
    io.read_stdin()
  } else {
    system.raw_name_bytes(operands.join(" "))
  }

  bytes.utf8_lossy()
}

// Returns none if nothing in the title can be spoken.
fn spoken_title(given: Name?) -> Text? {
  title = sentences.words(try given).join(" ")
  if title.is_empty() { none } else { title }
}

fn say(operands: [Text], options: Say) -> u8 {
  // A message is submitted whole and from its start, on the terms that its program gave.
  claim before Store.submit(_, message, script) {
    last sentences.split returned all
      and script == all
      and message.sentence_count == all.size
      and message.heard == 0
      and not message.is_report
      and message.status is :waiting
      and not message.is_paused
      and not message.is_resumed
      and message.urgency == options.urgency
      and message.topic == options.topic
      and match options.expires {
        some(time) => last uptime returned now and message.expires_at == now + time
        none => message.expires_at is none
      }
  }

  // A title takes the place of the message's first words, so it has to say something.
  claim before Store.submit(_, message, _) {
    if message.title is some(name) { not name.is_empty() }
  }

  script = sentences.split(read_text(operands))
  if script.is_empty() { return io.report(2, "voice: there's nothing to say") }
  message = Message {
    title: spoken_title(options.title),
    urgency: options.urgency,
    topic: options.topic,
    expires_at: options.expires.map(time => uptime() + time),
    submitted: Clock.now(),
    sentence_count: script.size,
  }

  with_store((store, control) => deliver(store, store.submit(message, script), control))
}

fn tell_missed(store: Store, options: Missed, control: JobControl) -> u8 {
  // A message is only cleared if the report quoted it, and he was then given all of that report.
  claim before Board.forget(_, id) {
    last wording.report(told, _) returned lines
      and told.any(entry => entry.id == id and wording.is_quoted(entry))
      and if options.print {
        io.write_stdout("{lines.join("\n")}\n") returned _
      } else {
        last deliver returned 0
      }
  }

  // The report that he's given is the one that was made of those entries.
  claim before deliver(_, ticket, _) {
    last wording.report returned lines and ticket.script == lines
  }

  entries = store.missed()
  script = wording.report(entries, Clock.now())
  if options.print {
    io.write_stdout("{script.join("\n")}\n")
  } else {
    report = Message {
      title: "what you missed",
      urgency: :normal,
      submitted: Clock.now(),
      is_report: true,
      sentence_count: script.size,
    }

    exit_code = deliver(store, store.submit(report, script), control)
    if exit_code != 0 { return exit_code }
  }

  // Only what he has just been told in full goes, and not his place in a book.
  if options.clear {
    store.change(
      (edit latest) => for entry in entries {
        if wording.is_quoted(entry) { _ = latest.forget(entry.id) }
      }
    )
  }

  0
}

fn forget(store: Store, number: Int) -> u8 {
  if store.change((edit latest) => latest.forget(number)) { return 0 }
  io.report(1, "voice: the missed list has no number {number}")
}

fn deliver(store: Store, ticket: Ticket, control: JobControl) -> u8 {
  claim if succeeds { (result == 0) == (reader.read_aloud returned :heard) }

  match reader.read_aloud(store, ticket, control) {
    :heard => 0
    :missed(reason) => io.report(3, "voice: the message {system.unquoted_line(reason.phrase)}")
    :removed => io.report(3, "voice: the message was missed, and has since left the missed list")
  }
}

// Ctrl-Z is held back for as long as this copy may have one of the store's locks.
fn with_store<E>(work: fn(Store, JobControl) -> u8 fails E) -> u8 {
  job_control.with_deferred_suspend(control => work(Store.open(), control))
}

fn run(command: Voice) -> u8 {
  match command {
    :say(text, options) => say(text, options)
    :missed(options) => with_store((store, control) => tell_missed(store, options, control))
    :resume(number) => with_store((store, control) => deliver(store, store.resume(number), control))
    :forget(number) => with_store((store, _control) => forget(store, number))
  }
}

fn main() -> u8 {
  command = cli.read<Voice>("voice") catch e { return cli.report(e) }
  run(command) catch e { io.report(1, "voice: {e}") }
}
