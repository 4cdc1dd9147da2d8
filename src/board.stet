// The board that all copies share: which messages are waiting, and how far each has got. This
// module decides who speaks next, and knows nothing about files or processes.
import bytes { Bytes }

// A later message has a higher id, and no id is used twice.
pub type Id = Int

// The time since the machine started. It goes on during sleep, and doesn't jump when the date is
// set. No message waits through a restart, since its copy doesn't survive one.
pub type Uptime = Duration

pub table Urgency | rank: Int {
  low             | 0
  normal          | 1
  urgent          | 2
}

claim Urgency.low.rank < Urgency.normal.rank < Urgency.urgent.rank

// Why a message wasn't heard to its end.
pub table Reason | phrase: Str {
  expired        | "expired"
  superseded     | "was replaced by newer news"
  stopped        | "was stopped"
  speech_failed  | "couldn't be spoken"
}

pub type Status = waiting | missed(Reason)

// What a copy is to speak in one turn.
pub type Cue = reminder | sentence(index: Size)

// `heard` counts the sentences that were spoken to their end, so it's also the next one's index.
pub data Message {
  title: Text? = none,
  urgency: Urgency,
  topic: Text? = none,
  expires_at: Uptime? = none,
  submitted: Moment,
  is_report: Bool = false,  // It's the missed list, being read aloud.
  sentence_count: Size,
  heard: Size = 0,
  status: Status = :waiting,
  has_begun: Bool = false,
  is_paused: Bool = false,
  is_resumed: Bool = false,       // He asked for it, so newer news doesn't take it out of line.
  may_be_outdated: Bool = false,  // It's a resumed one that had an expiry, or has had newer news.
} where heard < sentence_count

fn Message.is_in_line(self) -> Bool {
  claim result == (@status is not :missed(_) and not @is_paused)

  @status is :waiting and not @is_paused
}

pub fn Message.is_overdue(self, now: Uptime) -> Bool {
  claim result == (@status is not :missed(_) and @expires_at is some(expiry) and expiry <= now)

  @status is :waiting and @expires_at is some(expiry) and now >= expiry
}

pub type Board { pub readonly messages: Map<Id, Message>, next_id: Id, last_speaker: Id? = none }
  claim every id, _ in @messages { id < @next_id }
  claim if @last_speaker is some(id) { id < @next_id }

  // A missed message never comes back by itself, and only newer news can change its reason.
  claim every method {
    every id, was in old @messages {
      if was.status is :missed(_) and @messages.get(id) is some(now) {
        now.status == was.status or now.status is :missed(:superseded)
      }
    }
  }

  claim every method except [submit] {
    every id, was in old @messages {
      if was.status is :missed(_) and @messages.get(id) is some(now) { now.status == was.status }
    }
  }

  // Only finishing a sentence moves a message's place.
  claim every method except [finish_sentence] {
    every id, was in old @messages {
      if @messages.get(id) is some(now) { now.heard == was.heard }
    }
  }

  // Nothing but a message's own turn can cancel the reminder that it's due.
  claim every method except [begin_line] {
    @last_speaker == old @last_speaker or @last_speaker is none
  }

  // A message stays on the board until it's heard, or the listener asks to resume or forget it.
  claim every method except [finish_sentence, resume, forget] {
    every id, was in old @messages { was.is_report or @messages.has(id) }
  }

pub Board is Bytes { is_saved = true }

pub fn Board.new() -> Board { Board { messages: Map(), next_id: 1 } }

spec fn after_news(was: Message, topic: Text?) -> Message {
  if was.status is :missed(:expired) or was.topic is none or was.topic != topic {
    was
  } else if was.is_resumed and was.status is :waiting {
    Message { ..was, may_be_outdated: true }
  } else {
    Message { ..was, status: :missed(:superseded) }
  }
}

// Adds a message, which supersedes any with the same topic that hasn't expired. That includes one
// that was stopped, or `unfinished_reading` could offer it as if it were still news.
pub fn Board.submit(edit self, take message: Message) -> Id {
  claim every id, _ in old @messages { id < result }
  claim @messages.get(result) == old message
  claim every id: Id {
    id == result
      or @messages.get(id)
        == (old @messages).get(id).map(was => after_news(was, (old message).topic))
  }

  // Old news isn't left where `resume` with no number would find it.
  claim if @unfinished_reading() is some(offered) and offered != result {
    @messages[offered].topic is none or @messages[offered].topic != (old message).topic
  }

  for _, edit earlier in @messages {
    invariant every id: Id {
      @messages.get(id) == (old @messages).get(id).map(was => {
        if _rest.has(id) { was } else { after_news(was, message.topic) }
      })
    }

    if earlier.status is :missed(:expired) { continue }
    if earlier.topic is some(topic) and message.topic == topic {
      if earlier.is_resumed and earlier.status is :waiting {
        earlier.may_be_outdated = true
      } else {
        earlier.status = :missed(:superseded)
      }
    }
  }

  @add(message)
}

fn Board.add(edit self, take message: Message) -> Id {
  id = @next_id
  @next_id += 1
  @messages[id] = message
  id
}

// Puts the messages whose time has run out in the missed list.
pub fn Board.expire(edit self, now: Uptime) {
  claim every id: Id {
    @messages.get(id) == (old @messages).get(id).map(was => {
      if was.status is :waiting and was.expires_at is some(expiry) and expiry <= now {
        Message { ..was, status: :missed(:expired) }
      } else {
        was
      }
    })
  }

  for _, edit message in @messages {
    if message.is_overdue(now) { message.status = :missed(:expired) }
  }
}

// Returns the most urgent of the messages in line, and the earliest if there are several.
pub fn Board.next_speaker(self) -> Id? {
  claim (result is none) == every _, message in @messages { not message.is_in_line() }
  claim if result is some(chosen) {
    @messages.get(chosen) is some(first) and first.is_in_line() and every id, other in @messages {
      not other.is_in_line()
        or other.urgency.rank < first.urgency.rank
        or (other.urgency == first.urgency and chosen <= id)
    }
  }

  @messages.entry_list()
    .filter(entry => entry.value.is_in_line())
    .min_by(entry => (-entry.value.urgency.rank, entry.key))?.key
}

// Returns what a message is to speak now, or none if it isn't that message's turn.
pub fn Board.begin_line(edit self, id: Id, now: Uptime) -> Cue? {
  claim (result is not none)
    == old (@next_speaker() == id and @messages.get(id) is some(own) and not own.is_overdue(now))
  claim if result is none { identical(self, old self) }

  // No outdated news is begun.
  claim if result is not none {
    @messages.get(id) is some(begun)
      and begun.status is not :missed(_)
      and (begun.expires_at is none or (begun.expires_at is some(expiry) and now < expiry))
  }

  // It goes on from its first unfinished sentence, after a reminder if it was interrupted.
  claim if result is some(cue) {
    (old @messages).get(id) is some(was) and match cue {
      :reminder => was.has_begun and old @last_speaker != id
      :sentence(index) => index == was.heard and (not was.has_begun or old @last_speaker == id)
    }
  }

  claim if result is not none {
    @last_speaker == id
      and @messages.get(id)
        == (old @messages).get(id).map(was => Message { ..was, has_begun: true })
  }

  claim every other: Id {
    other == id or @messages.get(other) == (old @messages).get(other)
  }

  if @next_speaker() != id { return none }
  edit message = @messages[id]
  if message.is_overdue(now) { return none }
  was_interrupted = message.has_begun and @last_speaker != id
  message.has_begun = true
  @last_speaker = id
  if was_interrupted { :reminder } else { :sentence(message.heard) }
}

// Says whether a message that's being spoken has to stop in the middle of its sentence.
pub fn Board.must_stop(self, id: Id) -> Bool {
  claim result
    == not (@messages.get(id) is some(own)
      and own.is_in_line()
      and (own.urgency is :urgent
        or every _, other in @messages { not other.is_in_line() or other.urgency is not :urgent }))

  message = @messages.get(id) else return true
  if not message.is_in_line() { return true }
  first = @next_speaker() else panic("this message is in line")
  @messages[first].urgency is :urgent and message.urgency is not :urgent
}

// Takes a message out of line while its copy is suspended, or puts it back. It can still expire or
// be superseded meanwhile.
pub fn Board.set_paused(edit self, id: Id, is_paused: Bool) {
  claim @messages.get(id) == (old @messages).get(id).map(was => Message { ..was, is_paused })
  claim if @messages.has(id) { @last_speaker != id }
  claim every other: Id {
    other == id or @messages.get(other) == (old @messages).get(other)
  }

  edit message = @messages.get(id) else return
  message.is_paused = is_paused

  // A pause is an interruption too.
  @owe_reminder(id)
}

// Has a message that has begun start its next turn with a reminder.
pub fn Board.owe_reminder(edit self, id: Id) {
  claim @last_speaker == if old @last_speaker == id { none } else { old @last_speaker }
  claim identical(@messages, old @messages)

  if @last_speaker == id { @last_speaker = none }
}

// Notes that a message's next sentence was spoken to its end. After its last, it leaves the board.
pub fn Board.finish_sentence(edit self, id: Id) {
  claim @messages.get(id) == match (old @messages).get(id) {
    some(was) if was.heard + 1 < was.sentence_count => some(Message { ..was, heard: was.heard + 1 })
    else => none
  }

  claim every other: Id {
    other == id or @messages.get(other) == (old @messages).get(other)
  }

  edit message = @messages.get(id) else return
  if message.heard + 1 < message.sentence_count {
    message.heard += 1
  } else {
    @messages.swap_remove(id)
  }
}

// Puts a waiting message in the missed list. One that's there already keeps its first reason. A
// report is dropped instead, since all that it had to say is still in the list.
pub fn Board.miss(edit self, id: Id, reason: Reason) {
  claim @messages.get(id) == match (old @messages).get(id) {
    some(was) if was.is_report => none
    some(was) if was.status is :waiting => some(Message { ..was, status: :missed(reason) })
    else => (old @messages).get(id)
  }

  claim every other: Id {
    other == id or @messages.get(other) == (old @messages).get(other)
  }

  edit message = @messages.get(id) else return
  if message.is_report {
    @messages.swap_remove(id)
  } else if message.status is :waiting {
    message.status = :missed(reason)
  }
}

spec fn is_unfinished_reading(message: Message) -> Bool {
  message.urgency is :low
    and message.expires_at is none
    and not message.may_be_outdated
    and message.status is :missed(:stopped) | :missed(:speech_failed)
}

// Returns the latest low-urgency message that was left unfinished and can't be out of date.
pub fn Board.unfinished_reading(self) -> Id? {
  claim (result is none) == every _, message in @messages { not is_unfinished_reading(message) }
  claim if result is some(chosen) {
    @messages.get(chosen) is some(reading)
      and is_unfinished_reading(reading)
      and every id, other in @messages { id <= chosen or not is_unfinished_reading(other) }
  }

  @messages.entry_list()
    .filter(entry => {
      entry.value.urgency is :low
        and entry.value.expires_at is none
        and not entry.value.may_be_outdated
        and entry.value.status is :missed(:stopped) | :missed(:speech_failed)
    })
    .max_by(entry => entry.key)?.key
}

// Puts a missed message back in line under a new id, since its first copy may not have exited yet.
// The listener asked for it, so it no longer expires, and it doesn't supersede newer news.
pub fn Board.resume(edit self, id: Id) -> Id? {
  claim (result is not none) == ((old @messages).get(id) is some(was) and was.status is :missed(_))
  claim if result is some(new_id) {
    (old @messages).get(id) is some(was)
      and @messages.get(new_id) is some(again)
      and again.is_in_line()
      and again.has_begun
      and again.heard == was.heard
      and again.sentence_count == was.sentence_count
      and not (old @messages).has(new_id)
      and not @messages.has(id)
  }

  // It's the same message at the end of the line, less its expiry.
  claim if result is some(new_id) {
    (old @messages).get(id) is some(was)
      and @messages.get(new_id) is some(again)
      and again.urgency == was.urgency
      and again.title == was.title
      and again.submitted == was.submitted
      and again.is_report == was.is_report
      and again.expires_at is none
      and again.is_resumed
      and every earlier, _ in old @messages { earlier < new_id }
  }

  // Resuming doesn't turn old news into a reading. If it's stopped again, newer news still finds
  // it, and it's only offered without its number if it could have been before.
  claim if result is some(new_id) {
    (old @messages).get(id) is some(was)
      and @messages.get(new_id) is some(again)
      and again.topic == was.topic
      and is_unfinished_reading(Message { ..again, status: :missed(:stopped) })
        == is_unfinished_reading(was)
  }

  // It isn't the last speaker, so it starts with a reminder.
  claim if result is some(new_id) { @last_speaker != new_id }

  claim every other: Id {
    (result is some(new_id) and (other == id or other == new_id))
      or @messages.get(other) == (old @messages).get(other)
  }

  was = try @messages.get(id)
  if was.status is not :missed(_) { return none }
  again = Message {
    ..was,
    expires_at: none,
    status: :waiting,
    has_begun: true,
    is_paused: false,
    is_resumed: true,
    may_be_outdated: was.may_be_outdated
      or was.expires_at is not none
      or was.status is :missed(:expired) | :missed(:superseded),
  }

  @messages.swap_remove(id)
  @add(again)
}

// Removes a message from the missed list. Returns false if it isn't there.
pub fn Board.forget(edit self, id: Id) -> Bool {
  claim result == ((old @messages).get(id) is some(was) and was.status is :missed(_))
  claim every other: Id {
    @messages.get(other) == if result and other == id { none } else { (old @messages).get(other) }
  }

  message = @messages.get(id) else return false
  if message.status is not :missed(_) { return false }
  @messages.swap_remove(id)
  true
}
