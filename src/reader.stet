// Reads this copy's own message aloud, a sentence for each turn that the board gives it.
import tasks
import ./board { Board, Cue, Message, Reason }
import ./job_control { JobControl }
import ./speech { poll_interval }
import ./store { Store, Ticket, uptime }
import ./wording

// `removed` means that it was missed, and had left the list again before this copy noticed.
pub type Outcome = heard | missed(Reason) | removed

// Returns once the message has been heard to its end, or is in the missed list.
pub fn read_aloud(store: Store, ticket: Ticket, control: JobControl) -> Outcome {
  claim if succeeds { (result is :heard) == (last use_turn returned true) }
  claim before use_turn(ticket: spoken, message: about) {
    spoken.id == ticket.id
      and last Store.look returned seen
      and seen.messages.get(ticket.id) == about
  }

  // It only gives up on a message that the board no longer has waiting.
  claim if succeeds and result is not :heard {
    last Store.look returned seen and seen.messages.get(ticket.id)?.status is not some(:waiting)
  }

  // These two refuse a board on which the ticket's id is another message's.
  claim never uses Store.load except [Store.look, Store.change_for]

  loop {
    seen = store.look(ticket)
    message = seen.messages.get(ticket.id) else return :removed
    if message.status is :missed(reason) { return :missed(reason) }

    if control.wants_suspend() {
      store.change_for(ticket, (edit latest) => latest.set_paused(ticket.id, true))
      control.suspend()
      store.change_for(ticket, (edit latest) => latest.set_paused(ticket.id, false))
    } else if seen.next_speaker() != ticket.id {
      _ = tasks.sleep(poll_interval)
    } else if speech.take_turn(store, poll_interval) is some(turn) {
      is_done = use_turn(store, ticket, message, turn, control) catch speech.Failed(failure) {
        store.change_for(ticket, (edit latest) => latest.miss(ticket.id, :speech_failed))
        fail failure
      }

      if is_done { return :heard }
    }
  }
}

spec fn was_reminder() -> Bool { last Board.begin_line returned some(:reminder) }

spec fn was_spoken_as(ending: speech.Ending) -> Bool {
  last speech.Turn.speak returned ended and ended == ending
}

// Speaks one line. Returns true if that completes the message.
fn use_turn(
  store: Store,
  ticket: Ticket,
  message: Message,
  turn: speech.Turn,
  control: JobControl,
) -> Bool {
  claim before Board.begin_line(_, id, now) { id == ticket.id and last uptime returned now }
  claim Board.begin_line.calls.size <= 1 and speech.Turn.speak.calls.size <= 1

  // What's spoken is what the board asked for, and it isn't left out.
  claim before speech.Turn.speak(_, spoken, _) {
    last Board.begin_line returned some(given) and match given {
      :reminder => spoken == wording.reminder(message, ticket.script)
      :sentence(at) => spoken == ticket.script[at]
    }
  }

  claim if succeeds {
    after Board.begin_line returned some(_) { speech.Turn.speak called }
  }

  // A sentence is counted exactly when it was spoken to its end, and a reminder never is.
  claim before Board.finish_sentence(_, id) {
    id == ticket.id
      and last Board.begin_line returned some(:sentence(_))
      and last speech.Turn.speak returned :finished
  }

  claim if succeeds {
    Board.finish_sentence.calls.size
      == if was_spoken_as(:finished) and not was_reminder() { 1 } else { 0 }
  }

  claim Board.finish_sentence.calls.size <= 1

  // A reminder that was cut off is owed again.
  claim if succeeds {
    not (was_reminder() and was_spoken_as(:cut_off)) or Board.owe_reminder(id: ticket.id) called
  }

  // The message is complete exactly when its last sentence has been spoken to its end.
  claim if succeeds {
    result
      == (was_spoken_as(:finished)
        and last Board.begin_line returned some(:sentence(at))
        and at == ticket.script.size - 1)
  }

  // The board may have changed while this copy waited for the turn.
  cue = store.change_for(ticket, (edit latest) => latest.begin_line(ticket.id, uptime()))
    else return false
  line = match cue {
    :reminder => wording.reminder(message, ticket.script)
    :sentence(index) => ticket.script[index]
  }

  ending = turn.speak(line, () => {
    // The line is cut off at Ctrl-Z, or else exactly when a fresh board says that it has to be.
    claim before Board.must_stop(asked, id) {
      id == ticket.id and last Store.look returned seen and identical(asked, seen)
    }

    claim if succeeds {
      result == (JobControl.wants_suspend returned true or Board.must_stop returned true)
    }

    claim if succeeds and not result { JobControl.wants_suspend called and Board.must_stop called }

    control.wants_suspend() or store.look(ticket).must_stop(ticket.id)
  })

  // Whatever cut in may never get its turn, and then nothing else would bring the reminder back.
  if (ending, cue) is (:cut_off, :reminder) {
    store.change_for(ticket, (edit latest) => latest.owe_reminder(ticket.id))
  }

  (:finished, :sentence(index)) = (ending, cue) else return false
  store.change_for(ticket, (edit latest) => latest.finish_sentence(ticket.id))
  index + 1 == ticket.script.size
}
