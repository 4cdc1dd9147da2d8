// What the program says in its own words.
import unicode
import ./board { Message }
import ./sentences

// Returns the line that comes before an interrupted message goes on.
pub fn reminder(message: Message, script: [Text]) -> Text { "Back to {name(message, script)}." }

// A message with no title goes by its opening words.
fn name(message: Message, script: [Text]) -> Text {
  if message.title is some(title) { return title }
  words = sentences.words(script[0]).first_items(6).join(" ")

  // Some languages have no spaces, so the words alone may not keep it short.
  opening = unicode.first_graphemes(words, 60)
  "the message that begins: {opening.trim_suffix(".")}"
}
