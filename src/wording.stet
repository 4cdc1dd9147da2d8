// What the program says in its own words.
import unicode
import ./board { Message }
import ./sentences
import ./store { Missed }

// The missed list only names a message that's longer than this, which takes about 40 s to speak.
const max_quoted_chars = 600

// Returns the line that comes before an interrupted message goes on.
pub fn reminder(message: Message, script: [Text]) -> Text {
  if message.title is some(title) { return "Back to {title}." }
  "Back to the message that begins: {opening(script)}."
}

// Returns the lines that tell the listener what he missed.
pub fn report(entries: [Missed], now: Moment) -> List<Text> {
  // What `is_quoted` lets him clear is in the report, to its last sentence.
  claim every entry in entries {
    if is_quoted(entry) {
      entry.script is some(script) and script.all(line => result.has(line))
    }
  }

  if entries.is_empty() { return ["You haven't missed anything."] }
  var lines: List<Text> = ["You missed {entries.size.with_noun("message", "messages")}."]
  for entry in entries {
    message = entry.message

    // This comes first, so that old news isn't taken for new.
    name = message.title else "A message"
    lines.push("{name}, from {age(now - message.submitted)}, {entry.reason.phrase}.")
    lines.append(contents(entry))
  }

  lines
}

// Returns an entry's text, or else what he can do about it.
fn contents(entry: Missed) -> List<Text> {
  script =
    entry.script else return ["Its text can't be read.", "To remove it, forget number {entry.id}."]
  if is_quoted(entry) { return script }

  var lines = List<Text>()
  if entry.message.title is none { lines.push("It begins: {opening(script)}.") }
  left = entry.message.sentence_count - entry.message.heard
  lines.push("It has {left.with_noun("sentence", "sentences")} left.")
  lines.push("To hear the rest, resume number {entry.id}.")
  lines
}

// Says whether the report has all of an entry's text.
pub fn is_quoted(entry: Missed) -> Bool {
  entry.script is some(script) and script.sum(sentence => sentence.char_count()) <= max_quoted_chars
}

fn opening(script: [Text]) -> Text {
  words = sentences.words(script[0]).first_items(6).join(" ")

  // Some languages have no spaces, so the words alone may not keep it short.
  unicode.first_graphemes(words, 60).trim_suffix(".")
}

fn age(time: Duration) -> Text {
  if time < 0s { return "earlier" }  // The date has been set back.
  if time < 1m { return "a moment ago" }
  if time < 1h { return "{(time / 1m).with_noun("minute", "minutes")} ago" }
  if time < 48h { return "{(time / 1h).with_noun("hour", "hours")} ago" }
  "{time / 24h} days ago"
}
