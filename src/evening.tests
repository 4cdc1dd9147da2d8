// Plays a generated evening, and judges it only by what the listener hears and by the missed list.
import server/scenarios { HostProcess, run_command, start_command, wait }
import ./board { Urgency }
import ./household { Ear, Utterance, exit_codes, missed_list }

// How often the speech program has to make a sound, for the checks on timing.
pub const fine_tick = 25ms

// The simulated machine runs each tick a fraction of a millisecond late.
const longest_tick = fine_tick + 1ms

// How soon a cut has to come, by NOTES.md.
const max_cut_delay = 50ms

// Each save takes the simulated disk a few milliseconds, so the board hears of things this late.
const max_board_delay = 40ms

// One copy may take as long as a cut to step aside, and the next as long again to notice.
const max_silence = 2 * max_cut_delay + longest_tick

pub type Tenths = Int where 1 <= it <= 30

// Picks one of the copies that have been started, counting back from the latest.
pub type Pick = Int where 0 <= it <= 5

// Each of these apart from a kill is followed by a wait.
pub type Event =
  | kill(Pick)
  | suspend(Pick, Tenths)
  | wake(Pick, Tenths)
  | resume(Pick?, Tenths)
  | forget(Pick, Tenths)
  | ask(clears: Bool, Tenths)  // He asks to hear the missed list.

pub type Events = List<Event> where it.size <= 4

// A program submits two sentences. The events begin `gap` later, and the next program follows them.
pub data Submission {
  urgency: Urgency,
  is_mail: Bool,
  lifetime: Tenths?,
  gap: Tenths,
  events: Events,
}

pub type Evening = List<Submission> where it.size <= 6

// One copy of the program: what it has to say, and what has been done to it. Its message's number
// is one more than its position among the runs.
data Run {
  process: HostProcess,
  started: Moment,
  title: Text,
  script: List<Text>,  // For a resumed message, this is only what was left.
  urgency: Urgency,
  kind: Kind = :said,
  is_removed: Bool = false,  // He has forgotten it, or resumed it as another run.
  is_mail: Bool = false,
  is_old_news: Bool = false,  // It was given an expiry, or newer mail has come.
  expires: Moment? = none,
  superseded: Moment? = none,
  killed: Moment? = none,
  pauses: List<Span> = [],
  suspended_since: Moment? = none,
}

// A report has the positions of the runs that it's to clear.
type Kind = said | resumed | report(clears: List<Int>)

data Span { from: Moment, to: Moment }

fn Span.overlap(self, other: Span) -> Duration { min(@to, other.to) - max(@from, other.from) }

fn Utterance.span(self) -> Span { Span { from: @began, to: @ended } }

fn Run.reminder(self) -> Text { "Back to {@title}." }

// Returns the sentences of this run that he heard to their end.
fn Run.heard(self) -> List<Utterance> {
  Ear.history().filter(said => {
    said.speaker == @process and said.is_finished and said.line != @reminder()
  })
}

fn Run.is_heard(self) -> Bool { @heard().size == @script.size }

// A kill that comes just after a sentence may keep it from being counted, as NOTES.md allows.
fn Run.is_in_doubt(self) -> Bool {
  @killed is some(killed)
    and @heard().last() is some(said)
    and killed - said.ended <= max_board_delay
}

// Returns when it stopped wanting the voice for good, if it has.
fn Run.ended(self) -> Moment? {
  completed = if @is_heard() { @heard().last()?.ended } else { none }
  [completed, @expires, @superseded, @killed]
    .filter_map(time => time)
    .filter(time => time <= Clock.now())
    .min()
}

// Returns the times when it was in line, either speaking or waiting to.
fn Run.stints(self) -> List<Span> {
  ended = @ended() else Clock.now()
  var stints = List<Span>(), from = @started
  for pause in @pauses {
    if pause.from >= ended { break }
    stints.push(Span { from, to: pause.from })
    from = pause.to
  }

  if from <= ended { stints.push(Span { from, to: ended }) }
  stints
}

type Home { runs: List<Run> = [] }

fn whole_script(title: Str) -> List<Text> { ["{title} one.", "{title} two."] }

fn Home.submit(edit self, submission: Submission) {
  now = Clock.now()
  title = "M{@runs.size}"
  script = whole_script(title)
  topic = if submission.is_mail { "--topic mail" } else { "" }
  expiry = if submission.lifetime is some(tenths) { "--expires {tenths * 100}ms" } else { "" }
  for edit earlier in @runs {
    if not (submission.is_mail and earlier.is_mail) { continue }
    earlier.is_old_news = true
    if earlier.kind is :said { earlier.superseded = earlier.superseded else now }
  }

  options = "-u {submission.urgency.name} -t {title} {topic} {expiry}"
  @runs.push(Run {
    process: start_command("say {options} {script.join(" ")}"),
    started: now,
    title,
    script,
    urgency: submission.urgency,
    is_mail: submission.is_mail,
    is_old_news: submission.lifetime is not none,
    expires: submission.lifetime.map(tenths => now + tenths * 100ms),
  })
}

fn Run.kill(edit self) {
  @process.signal(:kill)
  @killed = @killed else Clock.now()
}

fn Run.suspend(edit self) {
  @process.signal(:tstp)
  @suspended_since = @suspended_since else Clock.now()
}

fn Run.wake(edit self) {
  @process.signal(:cont)
  if @suspended_since.take() is some(from) { @pauses.push(Span { from, to: Clock.now() }) }
}

fn Home.position_of(self, pick: Pick) -> Int { @runs.size - 1 - pick % @runs.size }

// Waits until the missed list isn't about to change, so that a command has only one right answer.
fn Home.settle(self) {
  while @runs.any(run => run.is_changing_the_list()) { wait(100ms) }
}

fn Run.is_changing_the_list(self) -> Bool {
  is_ending_a_report = @kind is :report(_) and Ear.history().any(said => {
    said.speaker == @process and said.line == @script.last() and is_near(said.ended)
  })

  // After a minute, the list gives the message another age.
  is_ending_a_report or [@expires, @superseded, @started + 1m].any(time => is_near(time))
}

fn is_near(time: Moment?) -> Bool { time is some(at) and -100ms < at - Clock.now() < 100ms }

// Rule 5. Only the message that he asks for comes back, and no expiry or newer mail ends it.
fn Home.resume(edit self, pick: Pick?) {
  @settle()
  if @runs.any(run => run.is_in_doubt()) { return }  // There's no telling where it would go on.
  missed = @check_missed_list()
  wanted = pick.map(picked => @position_of(picked))
  command = if wanted is some(picked) { "resume {picked + 1}" } else { "resume" }
  found = missed.first_where(position => {
    run = @runs[position]
    is_reading = run.urgency is :low and not run.is_old_news
    if wanted is none { is_reading } else { position == wanted }
  })

  position = found else {
    expect run_command(command).exit_code == 1
    return
  }

  @runs[position].is_removed = true
  was = @runs[position]
  @runs.push(Run {
    process: start_command(command),
    started: Clock.now(),
    title: was.title,
    script: was.script[was.heard().size..],
    urgency: was.urgency,
    kind: :resumed,
    is_mail: was.is_mail,
    is_old_news: was.is_old_news,
  })
}

fn Home.forget(edit self, position: Int) {
  @settle()
  is_missed = @check_missed_list().has(position)
  expect run_command("forget {position + 1}").exit_code == if is_missed { 0 } else { 1 }
  if is_missed { @runs[position].is_removed = true }
}

// The spoken list has to be the printed one, and to take its turn like any other message.
fn Home.ask(edit self, clears: Bool) {
  @settle()
  missed = @check_missed_list()
  script = missed_list()
  @runs.push(Run {
    process: start_command(if clears { "missed --clear" } else { "missed" }),
    started: Clock.now(),
    title: "what you missed",
    script,
    urgency: :normal,
    kind: :report(if clears { missed } else { [] }),
  })
}

fn Home.act(edit self, event: Event) {
  match event {
    :kill(pick) => @runs[@position_of(pick)].kill()
    :suspend(pick, _) => @runs[@position_of(pick)].suspend()
    :wake(pick, _) => @runs[@position_of(pick)].wake()
    :resume(pick, _) => @resume(pick)
    :forget(pick, _) => @forget(@position_of(pick))
    :ask(clears, _) => @ask(clears)
  }

  if event is :suspend(_, gap) | :wake(_, gap) | :resume(_, gap) | :forget(_, gap) | :ask(_, gap) {
    wait(gap * 100ms)
  }
}

// If the voice comes free before a copy has noticed its Ctrl-Z, it may be given a turn and make no
// sound. That counts as an interruption, though he can't hear it.
fn Home.may_hide_a_turn(self, span: Span) -> Bool {
  @runs.flat_map(run => run.pauses).any(pause => {
    noticed = pause.from + max_cut_delay
    span.from <= noticed
      and pause.from <= span.to
      and not Ear.history().any(said => said.began < pause.from and noticed < said.ended)
  })
}

// Rules 3 and 4. Nothing is skipped or said twice, and there's a reminder just when it was
// interrupted.
fn Home.check_lines(self, run: Run) {
  var heard = 0, latest: Int? = none
  history = Ear.history()
  for position, said in history {
    if said.speaker != run.process { continue }
    was_interrupted = if latest is some(before) {
      before != position - 1
        or (history[before].line == run.reminder() and not history[before].is_finished)
        or run.pauses.any(pause => history[before].began < pause.to <= said.began)
    } else {
      run.kind is :resumed
    }

    if said.line == run.reminder() {
      since = latest.map(before => history[before].ended) else run.started
      expect was_interrupted or @may_hide_a_turn(Span { from: since, to: said.began })
    } else {
      expect not was_interrupted and said.line == run.script[heard]
      if said.is_finished { heard += 1 }
    }

    latest = position
  }
}

// Rule 5, and the order of turns. A line only begins while its message is in line with none ahead
// of it. It's cut off once the message has left the line, and otherwise only by an urgent one.
fn Home.check_turn(self, said: Utterance) {
  position = @runs.find_where(run => run.process == said.speaker) else panic("a run spoke it")
  own = @runs[position]
  stint = own.stints().last_where(span => span.from <= said.began) else panic("it had started")

  // Newer news only counts once it's saved.
  left = stint.to + if own.superseded == stint.to { max_board_delay } else { 0s }
  expect said.began <= left and said.ended <= left + max_cut_delay

  var may_be_cut = stint.to <= said.ended + longest_tick
  for other_position, other in @runs {
    is_ahead = other.urgency.rank > own.urgency.rank
      or (other.urgency == own.urgency and other_position < position)
    if not is_ahead { continue }
    for span in other.stints() {
      expect not (span.from + max_board_delay < said.began < span.to)
      if other.urgency is :urgent and own.urgency is not :urgent {
        // Rule 2. The urgent message doesn't wait for the end of this line.
        expect span.overlap(said.span()) <= max_board_delay + max_cut_delay
        may_be_cut = may_be_cut or span.overlap(said.span()) >= -longest_tick
      }
    }
  }

  expect said.is_finished or may_be_cut
}

// Rule 7, and the rest of rule 2. The voice is never idle for long while a message is in line.
fn Home.check_silences(self) {
  var silences = List<Span>(), since = Moment.epoch()
  for said in Ear.history() {
    silences.push(Span { from: since, to: said.began })
    since = said.ended
  }

  silences.push(Span { from: since, to: Clock.now() })
  for stint in @runs.flat_map(run => run.stints()) {
    for silence in silences { expect stint.overlap(silence) <= max_silence }
  }
}

// Returns whether a run has to be in the missed list, or none if a kill has left that in doubt.
fn Home.is_missed(self, position: Int) -> Bool? {
  run = @runs[position]
  if run.kind is :report(_) or run.is_removed or run.ended() is none { return false }
  if run.is_heard() {
    return if run.is_in_doubt() { none } else { false }
  }

  clearing = @runs.filter(other => {
    other.kind is :report(clears) and clears.has(position) and other.is_heard()
  })

  if clearing.is_empty() { return true }
  if clearing.all(report => report.is_in_doubt()) { none } else { false }
}

// Rule 6. The list has just the messages that he neither heard nor removed, each of them whole.
// Returns their runs' positions, newest first.
fn Home.check_missed_list(self) -> List<Int> {
  list = missed_list()
  var missed = List<Int>(), at = 1
  for position, run in reverse @runs {
    entry = list[at..].first_items(3)
    is_listed = entry is [heading, _, _] and heading.starts_with("{run.title}, from ")
    if not (@is_missed(position) else is_listed) { continue }
    expect is_listed and entry[1..] == whole_script(run.title)
    missed.push(position)
    at += 3
  }

  expect at == list.size
  missed
}

pub fn play(evening: Evening) {
  var home = Home {}
  for submission in evening {
    home.submit(submission)
    wait(submission.gap * 100ms)
    for event in submission.events { home.act(event) }
  }

  for edit run in home.runs { run.wake() }
  codes = exit_codes(home.runs.map(run => run.process))
  for position, run in home.runs {
    home.check_lines(run)

    // A message is only missed for a reason, and its program is told so.
    expect run.ended() is not none
    if not run.is_heard() { expect codes[position] != 0 }
    if run.killed is none {
      expect codes[position] == if run.is_heard() { 0 } else { 3 }
    }
  }

  for said in Ear.history() { home.check_turn(said) }
  home.check_silences()
  _ = home.check_missed_list()
}
