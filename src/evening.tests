// Plays a generated evening, and judges it only by what the listener hears and by the missed list.
import server/scenarios { HostProcess, start_command, wait }
import ./board { Urgency }
import ./household { Ear, Utterance, exit_codes, missed_list }

// How often the speech program has to make a sound, for the checks on timing.
pub const fine_tick = 25ms

// The simulated machine runs each tick a fraction of a millisecond late.
const longest_tick = fine_tick + 1ms

// How soon a cut has to come, by NOTES.md.
const max_cut_delay = 50ms

// Each save takes the simulated disk a few milliseconds, so the board hears of things this late.
const max_board_delay = 40ms

// One copy may take as long as a cut to step aside, and the next as long again to notice.
const max_silence = 2 * max_cut_delay + longest_tick

pub type Tenths = Int where 1 <= it <= 30

// Picks one of the copies that have been started, counting back from the latest.
pub type Pick = Int where 0 <= it <= 5

// Each of these apart from a kill is followed by a wait.
pub type Event = kill(Pick) | suspend(Pick, Tenths) | wake(Pick, Tenths)

pub type Events = List<Event> where it.size <= 4

// A program submits two sentences. The events begin `gap` later, and the next program follows them.
pub data Submission {
  urgency: Urgency,
  is_mail: Bool,
  lifetime: Tenths?,
  gap: Tenths,
  events: Events,
}

pub type Evening = List<Submission> where it.size <= 6

// One copy of the program: what it has to say, and what has been done to it.
data Run {
  process: HostProcess,
  started: Moment,
  title: Text,
  script: List<Text>,
  urgency: Urgency,
  is_mail: Bool = false,
  expires: Moment? = none,
  superseded: Moment? = none,
  killed: Moment? = none,
  pauses: List<Span> = [],
  suspended_since: Moment? = none,
}

data Span { from: Moment, to: Moment }

fn Span.overlap(self, other: Span) -> Duration { min(@to, other.to) - max(@from, other.from) }

fn Utterance.span(self) -> Span { Span { from: @began, to: @ended } }

fn Run.reminder(self) -> Text { "Back to {@title}." }

// Returns the sentences of this run that he heard to their end.
fn Run.heard(self) -> List<Utterance> {
  Ear.history().filter(said => {
    said.speaker == @process and said.is_finished and said.line != @reminder()
  })
}

fn Run.is_heard(self) -> Bool { @heard().size == @script.size }

// Returns when it stopped wanting the voice for good, if it has.
fn Run.ended(self) -> Moment? {
  completed = if @is_heard() { @heard().last()?.ended } else { none }
  [completed, @expires, @superseded, @killed]
    .filter_map(time => time)
    .filter(time => time <= Clock.now())
    .min()
}

// Returns the times when it was in line, either speaking or waiting to.
fn Run.stints(self) -> List<Span> {
  ended = @ended() else Clock.now()
  var stints = List<Span>(), from = @started
  for pause in @pauses {
    if pause.from >= ended { break }
    stints.push(Span { from, to: pause.from })
    from = pause.to
  }

  if from <= ended { stints.push(Span { from, to: ended }) }
  stints
}

type Home { runs: List<Run> = [] }

fn Home.submit(edit self, submission: Submission) {
  now = Clock.now()
  title = "M{@runs.size}"
  script: List<Text> = ["{title} one.", "{title} two."]
  topic = if submission.is_mail { "--topic mail" } else { "" }
  expiry = if submission.lifetime is some(tenths) { "--expires {tenths * 100}ms" } else { "" }
  for edit earlier in @runs {
    if submission.is_mail and earlier.is_mail { earlier.superseded = earlier.superseded else now }
  }

  options = "-u {submission.urgency.name} -t {title} {topic} {expiry}"
  @runs.push(Run {
    process: start_command("say {options} {script.join(" ")}"),
    started: now,
    title,
    script,
    urgency: submission.urgency,
    is_mail: submission.is_mail,
    expires: submission.lifetime.map(tenths => now + tenths * 100ms),
  })
}

fn Run.kill(edit self) {
  @process.signal(:kill)
  @killed = @killed else Clock.now()
}

fn Run.suspend(edit self) {
  @process.signal(:tstp)
  @suspended_since = @suspended_since else Clock.now()
}

fn Run.wake(edit self) {
  @process.signal(:cont)
  if @suspended_since.take() is some(from) { @pauses.push(Span { from, to: Clock.now() }) }
}

fn Home.position_of(self, pick: Pick) -> Int { @runs.size - 1 - pick % @runs.size }

fn Home.act(edit self, event: Event) {
  match event {
    :kill(pick) => @runs[@position_of(pick)].kill()
    :suspend(pick, gap) => {
      @runs[@position_of(pick)].suspend()
      wait(gap * 100ms)
    }
    :wake(pick, gap) => {
      @runs[@position_of(pick)].wake()
      wait(gap * 100ms)
    }
  }
}

// A copy that's suspended while the voice is free may have been given a turn and made no sound.
// That counts as an interruption, though he can't hear it.
fn Home.may_hide_a_turn(self, span: Span) -> Bool {
  @runs.flat_map(run => run.pauses).any(pause => {
    span.from <= pause.from <= span.to
      and not Ear.history().any(said => said.began < pause.from < said.ended)
  })
}

// Rules 3 and 4. Nothing is skipped or said twice, and there's a reminder just when it was
// interrupted.
fn Home.check_lines(self, run: Run) {
  var heard = 0, latest: Int? = none
  history = Ear.history()
  for position, said in history {
    if said.speaker != run.process { continue }
    was_interrupted = latest is some(before)
      and (before != position - 1
        or (history[before].line == run.reminder() and not history[before].is_finished)
        or run.pauses.any(pause => history[before].began < pause.to <= said.began))

    if said.line == run.reminder() {
      since = latest.map(before => history[before].ended) else run.started
      expect was_interrupted or @may_hide_a_turn(Span { from: since, to: said.began })
    } else {
      expect not was_interrupted and said.line == run.script[heard]
      if said.is_finished { heard += 1 }
    }

    latest = position
  }
}

// Rule 5, and the order of turns. A line only begins while its message is in line with none ahead
// of it. It's cut off once the message has left the line, and otherwise only by an urgent one.
fn Home.check_turn(self, said: Utterance) {
  position = @runs.find_where(run => run.process == said.speaker) else panic("a run spoke it")
  own = @runs[position]
  stint = own.stints().last_where(span => span.from <= said.began) else panic("it had started")

  // Newer news only counts once it's saved.
  left = stint.to + if own.superseded == stint.to { max_board_delay } else { 0s }
  expect said.began <= left and said.ended <= left + max_cut_delay

  var may_be_cut = stint.to <= said.ended + longest_tick
  for other_position, other in @runs {
    is_ahead = other.urgency.rank > own.urgency.rank
      or (other.urgency == own.urgency and other_position < position)
    if not is_ahead { continue }
    for span in other.stints() {
      expect not (span.from + max_board_delay < said.began < span.to)
      if other.urgency is :urgent and own.urgency is not :urgent {
        // Rule 2. The urgent message doesn't wait for the end of this line.
        expect span.overlap(said.span()) <= max_board_delay + max_cut_delay
        may_be_cut = may_be_cut or span.overlap(said.span()) >= -longest_tick
      }
    }
  }

  expect said.is_finished or may_be_cut
}

// Rule 7, and the rest of rule 2. The voice is never idle for long while a message is in line.
fn Home.check_silences(self) {
  var silences = List<Span>(), since = Moment.epoch()
  for said in Ear.history() {
    silences.push(Span { from: since, to: said.began })
    since = said.ended
  }

  silences.push(Span { from: since, to: Clock.now() })
  for stint in @runs.flat_map(run => run.stints()) {
    for silence in silences { expect stint.overlap(silence) <= max_silence }
  }
}

// Rule 6. The list has just the messages that are over and weren't heard, each of them whole.
fn Home.check_missed_list(self) {
  missed = @runs.filter(run => run.ended() is not none and not run.is_heard()).reversed()
  list = missed_list()
  expect list.size == 1 + 3 * missed.size
  for position, run in missed {
    entry = list[1 + 3 * position..].first_items(3)
    expect entry[0].starts_with("{run.title}, from ") and entry[1..] == run.script
  }
}

pub fn play(evening: Evening) {
  var home = Home {}
  for submission in evening {
    home.submit(submission)
    wait(submission.gap * 100ms)
    for event in submission.events { home.act(event) }
  }

  for edit run in home.runs { run.wake() }
  codes = exit_codes(home.runs.map(run => run.process))
  for position, run in home.runs {
    home.check_lines(run)

    // A message is only missed for a reason, and its program is told so.
    expect run.ended() is not none
    if not run.is_heard() { expect codes[position] != 0 }
    if run.killed is none {
      expect codes[position] == if run.is_heard() { 0 } else { 3 }
    }
  }

  for said in Ear.history() { home.check_turn(said) }
  home.check_silences()
  home.check_missed_list()
}
