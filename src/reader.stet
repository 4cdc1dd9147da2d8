// Reads this copy's own message aloud, a sentence for each turn that the board gives it.
import tasks
import ./board { Board, Cue, Message, Reason }
import ./job_control { JobControl }
import ./speech { poll_interval }
import ./store { Store, Ticket, uptime }
import ./wording

// `removed` means that it was missed, and had left the list again before this copy noticed.
pub type Outcome = heard | missed(Reason) | removed

// Returns once the message has been heard to its end, or is in the missed list.
pub fn read_aloud(store: Store, ticket: Ticket, edit control: JobControl) -> Outcome {
  loop {
    seen = store.look()
    message = seen.messages.get(ticket.id) else return :removed
    if message.status is :missed(reason) { return :missed(reason) }

    if control.wants_suspend() {
      store.change((edit latest) => latest.set_paused(ticket.id, true))
      control.suspend()
      store.change((edit latest) => latest.set_paused(ticket.id, false))
    } else if seen.next_speaker() != ticket.id {
      _ = tasks.sleep(poll_interval)
    } else if speech.take_turn(store.speaking_lock(), poll_interval) is some(turn) {
      is_done = use_turn(store, ticket, message, turn, edit control) catch speech.Failed(failure) {
        store.change((edit latest) => latest.miss(ticket.id, :speech_failed))
        fail failure
      }

      if is_done { return :heard }
    }
  }
}

// Speaks one line. Returns true if that completes the message.
fn use_turn(
  store: Store,
  ticket: Ticket,
  message: Message,
  turn: speech.Turn,
  edit control: JobControl,
) -> Bool {
  claim before Board.begin_line(_, id, now) { id == ticket.id and last uptime returned now }

  // Only the sentence that the board asked for is spoken, and it only counts if it wasn't cut off.
  claim before speech.Turn.speak(_, spoken, _) {
    last Store.change<Cue?>(_, _) returned some(given)
      and (given is :reminder or (given is :sentence(at) and spoken == ticket.script[at]))
  }

  claim before Board.finish_sentence(_, id) {
    id == ticket.id and last speech.Turn.speak returned :finished
  }

  claim Board.finish_sentence.calls.size <= 1

  // The board may have changed while this copy waited for the turn.
  cue = store.change((edit latest) => latest.begin_line(ticket.id, uptime())) else return false
  line = match cue {
    :reminder => wording.reminder(message, ticket.script)
    :sentence(index) => ticket.script[index]
  }

  ending = turn.speak(line, () => control.wants_suspend() or store.look().must_stop(ticket.id))

  // Whatever cut in may never get its turn, and then nothing else would bring the reminder back.
  if (ending, cue) is (:cut_off, :reminder) {
    store.change((edit latest) => latest.owe_reminder(ticket.id))
  }

  (:finished, :sentence(index)) = (ending, cue) else return false
  store.change((edit latest) => latest.finish_sentence(ticket.id))
  index + 1 == ticket.script.size
}
