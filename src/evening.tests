// Plays a generated evening, and judges it only by what the listener hears and by the missed list.
import server/scenarios { HostProcess }
import ./board { Urgency }
import ./household { Ear, exit_codes, missed_list, start_and_wait }

pub type Tenths = Int where 1 <= it <= 30

// A program submits two sentences. The next does so `gap` later, and this one may be killed then.
pub data Submission {
  urgency: Urgency,
  is_mail: Bool,
  lifetime: Tenths?,
  gap: Tenths,
  is_killed: Bool,
}

pub type Evening = List<Submission> where it.size <= 6

fn Submission.arguments(self, number: Int) -> Text {
  topic = if @is_mail { "--topic mail" } else { "" }
  expiry = if @lifetime is some(tenths) { "--expires {tenths * 100}ms" } else { "" }
  "say -u {@urgency.name} -t M{number} {topic} {expiry} M{number} one. M{number} two."
}

pub fn play(evening: Evening) {
  var copies = List<HostProcess>(), starts = List<Moment>()
  for number, submission in evening {
    starts.push(Clock.now())
    copies.push(start_and_wait(submission.arguments(number), submission.gap * 100ms))
    if submission.is_killed { copies[number].signal(:kill) }
  }

  codes = exit_codes(copies)
  missed = missed_list()
  history = Ear.history()
  for number, submission in evening {
    script: List<Text> = ["M{number} one.", "M{number} two."]
    reminder = "Back to M{number}."
    var heard = 0, latest: Int? = none
    for position, utterance in history {
      if not utterance.line.contains("M{number}") { continue }

      // Nothing is skipped or said twice, and there's a reminder just when it was interrupted.
      was_interrupted = latest is some(before) and before != position - 1
      expect utterance.line == if was_interrupted { reminder } else { script[heard] }
      if utterance.is_finished and not was_interrupted { heard += 1 }
      latest = position

      // Nothing outdated is begun.
      if submission.lifetime is some(tenths) {
        expect utterance.began <= starts[number] + tenths * 100ms
      }

      for later in number + 1..evening.size {
        if submission.is_mail and evening[later].is_mail { expect utterance.began <= starts[later] }
      }
    }

    // It was heard or it's in the missed list, and it's only missed for a reason.
    if heard < 2 { expect missed.has(script[1]) and codes[number] != 0 }
    if codes[number] == 0 { expect not missed.has(script[1]) }
    if not submission.is_killed and not submission.is_mail and submission.lifetime is none {
      expect codes[number] == 0
    }
  }
}
