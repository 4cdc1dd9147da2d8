// The folder through which the copies coordinate.
//
//   board          the Board. It's replaced whole, so reading it needs no lock
//   board.lock     held while the board is changed
//   speaking.lock  held while the speech program runs, and taken before board.lock
//   texts/ID       a message's sentences, one on each line, locked by the copy that submitted it
//
// The system releases a lock however its process ends, so a copy that dies has nothing to clean up.
import bytes
import error
import io
import settings
import unix
import ./board { Board, Id, Message, Reason, Uptime }

pub type Store { folder: Path }

// A message that this copy submitted. Once this is dropped, the message counts as stopped.
pub type Ticket {
  pub readonly id: Id,
  pub readonly script: List<Text>,
  submitted: Moment,
  lock: io.Lock,
}

// Ids start again if someone removes the board, so an id alone doesn't show whose a message is.
fn Ticket.check_against(self, board: Board) {
  if board.messages.get(@id) is some(message) and message.submitted != @submitted {
    fail error.other("the board was removed, and this message with it")
  }
}

// An entry of the missed list. It has no script if its saved text can't be read.
pub data Missed { id: Id, message: Message, reason: Reason, script: List<Text>? }

pub fn uptime() -> Uptime { Process.read_clock(:since_boot) / 1000 * 1us }

// This ignores XDG_STATE_HOME, which a desktop may set and cron doesn't. Copies that chose
// different folders would talk over each other.
pub fn Store.open() -> Store {
  claim if succeeds {
    last settings.path("HOME/.local/state/voice") returned some(home)
      and result.folder.bytes == home.bytes
  }

  folder =
    settings.path("HOME/.local/state/voice") else fail settings.invalid("HOME", "it isn't set")
  io.make_private_folders(folder)
  io.make_private_folders("{folder}/texts")
  Store { folder }
}

pub fn Store.speaking_lock(self) -> Path { "{@folder}/speaking.lock" }

pub fn Store.board_lock(self) -> Path { "{@folder}/board.lock" }

fn Store.text_file(self, id: Id) -> Path { "{@folder}/texts/{id}" }

pub fn Store.submit(self, message: Message, script: [Text]) -> Ticket {
  claim before Board.submit(_, given) { given == message }
  claim if succeeds { result.script == script }
  claim if succeeds { last Board.submit returned id and result.id == id }

  @change((edit board) => @issue_ticket(board.submit(message), message.submitted, script))
}

// Takes over a missed message, or the latest unfinished reading if there's no id.
pub fn Store.resume(self, wanted: Id?) -> Ticket {
  // The ticket has the resumed message's new id, and the text that was read under its old one.
  claim if succeeds {
    last Board.resume(_, old_id) returned some(result.id)
      and last Store.read_script(_, old_id, _) returned script
      and result.script == script
  }

  @change((edit board) => {
    id = wanted
      else board.unfinished_reading()
      else fail error.other("there's no reading to resume")
    new_id = board.resume(id) else fail error.other("the missed list has no number {id}")
    message = board.messages[new_id]
    @issue_ticket(new_id, message.submitted, @read_script(id, message))
  })
}

// The text is saved and locked before the board that names it is, so no copy sees it unowned.
fn Store.issue_ticket(self, id: Id, submitted: Moment, script: [Text]) -> Ticket {
  io.save(@text_file(id), script.join("\n"))
  Ticket { id, script, submitted, lock: io.lock(@text_file(id)) }
}

// Returns the missed list, newest first.
pub fn Store.missed(self) -> List<Missed> {
  @change((edit board) => {
    var entries = List<Missed>()
    for id, message in board.messages {
      if message.status is :missed(reason) {
        // Whatever is wrong with one text, he still has to be told about it and all the others.
        script: List<Text>? = @read_script(id, message) catch _ { none }
        entries.push(Missed { id, message, reason, script })
      }
    }

    entries.sorted_by(entry => -entry.id)
  })
}

fn Store.read_script(self, id: Id, message: Message) -> List<Text> {
  file = @text_file(id)
  script = io.read_text(file).lines().map(line => copy line)
  if script.size != message.sentence_count { fail error.other("{file.display()} is damaged") }
  script
}

// Returns the board as it stands. Every copy calls this many times a second, so it only takes the
// lock if a message has expired, or the one that's next in line has lost its copy.
pub fn Store.look(self, ticket: Ticket) -> Board {
  // This is what gets a sentence cut off when its message expires.
  claim if succeeds {
    last uptime returned time
      and every _, message in result.messages { not message.is_overdue(time) }
  }

  board = @load()
  ticket.check_against(board)
  now = uptime()
  is_stale = board.messages.any((_, message) => message.is_overdue(now))
    or (board.next_speaker() is some(id) and not @has_owner(id))
  if is_stale { @change_for(ticket, (edit fresh) => copy fresh) } else { board }
}

// Makes a change on behalf of a message that this copy has already submitted.
pub fn Store.change_for<R: Owned, E>(
  self,
  ticket: Ticket,
  apply: fn(edit Board) -> R fails E,
) -> R {
  @change((edit board) => {
    ticket.check_against(board)
    apply(edit board)
  })
}

// Brings the board up to date, applies a change and saves the result, while other changes wait.
pub fn Store.change<R: Owned, E>(self, apply: fn(edit Board) -> R fails E) -> R {
  // A change that has been saved isn't reported as failed.
  claim if fails { (Store.save never returned _) } except [apply]

  _lock = io.lock(@board_lock())
  was = @load()
  var board = copy was
  for id, message in was.messages {
    invariant every other, loaded in was.messages {
      loaded.is_report or (board.messages.get(other) is some(kept) and not kept.is_report)
    }

    invariant every other, loaded in was.messages {
      loaded.status is :waiting or board.messages.get(other)?.status is not some(:waiting)
    }

    if message.status is :waiting and not @has_owner(id) { board.miss(id, :stopped) }
  }

  board.expire(uptime())
  answer = apply(edit board)
  if board != was { @save(board) }
  if was.messages.any((id, _) => not board.messages.has(id)) { @remove_unused_texts(board) }
  answer
}

fn Store.save(self, board: Board) { io.save("{@folder}/board", bytes.encode(board)) }

fn Store.load(self) -> Board {
  file: Path = "{@folder}/board"
  saved = io.read(file) catch io.Error { reason: :missing, .. } { return Board.new() }
  bytes.try_decode<Board>(saved)
    else fail error.other("{file.display()} is damaged: remove it to start with no messages")
}

// The lock is shared, so that two copies that ask at once don't take each other for the owner. A
// text that's lost or unreadable has none, since failing here would silence every other message.
fn Store.has_owner(self, id: Id) -> Bool {
  file = io.open(@text_file(id)) catch io.Error { reason: :missing | :denied, .. } { return false }
  file.lock(0s, shared: true) catch io.Error { reason: :busy, .. } { return true }
  false
}

// This also removes whatever a crash has left behind. Whatever can't be removed is left for the
// next time, since the change has been saved and mustn't be reported as failed.
fn Store.remove_unused_texts(self, board: Board) {
  names = io.list_names("{@folder}/texts") catch _ { return }
  for name in names {
    if name.to_int() is some(id) and board.messages.has(id) { continue }
    io.remove("{@folder}/texts/{name}", durable: false) catch _ {}
  }
}
