// Splits a text into the sentences that are spoken one at a time.
import unicode

// A full stop after one of these doesn't end a sentence. Missing a real end only makes one sentence
// longer, while a false end lets another message in between "Mr." and his name.
const abbreviations: List<Text> = [
  "Capt.", "Col.", "Dr.", "Gen.", "Lt.", "Messrs.", "Mr.", "Mrs.", "Ms.", "Mt.", "Prof.", "Rev.",
  "Sgt.", "St.", "vs.",
]

// Returns the words of a text. Control characters count as spaces, since a terminal or a speech
// program may take them as commands.
pub fn words(text: Str) -> List<Str> {
  unicode
    .split_where(text, c => c.is_space() or c.is_unsafe_to_print() or c == '\u{feff}')
    .filter(word => not word.is_blank())
}

// Returns the sentences in order. Each is one line that isn't blank.
pub fn split(text: Str) -> List<Text> {
  var sentences = List<Text>()
  for paragraph in paragraphs(text) {
    var sentence = "", previous = ""
    for piece in split_at_stops(paragraph) {
      if not sentence.is_empty() and is_boundary(previous, piece) {
        sentences.push(sentence.trim_end())
        sentence.clear()
      }

      sentence.add(piece)
      previous = piece
    }

    sentences.push(sentence)
  }

  sentences
}

// Books are often wrapped at a fixed width, so only a blank line ends a paragraph.
fn paragraphs(text: Str) -> List<Text> {
  text.lines()
    .map(line => words(line).join(" "))
    .split_where(line => line.is_empty())
    .filter(lines => not lines.is_empty())
    .map(lines => lines.join(" "))
}

// Splits a paragraph wherever a sentence may end, which is after a stop and any closing quotes or
// brackets. A narrow stop has to be followed by a space, unlike the one in "3.50".
fn split_at_stops(paragraph: Str) -> List<Str> {
  var pieces = List<Str>(), start = 0, is_after_stop = false, may_split = false
  for (offset, c) in unicode.char_indices(paragraph) {
    if unicode.is_default_ignorable(c) { continue }
    if c is '.' | '!' | '?' | '…' | '؟' | '।' {
      (is_after_stop, may_split) = (true, false)
    } else if c is '。' | '！' | '？' {
      (is_after_stop, may_split) = (true, true)
    } else if c == ' ' {
      (is_after_stop, may_split) = (false, may_split or is_after_stop)
    } else if not (is_after_stop and is_closing(c)) {
      if may_split {
        pieces.push(paragraph[start..offset])
        start = offset
      }

      (is_after_stop, may_split) = (false, false)
    }
  }

  pieces.push(paragraph[start..])
  pieces
}

// Plain-text books mark italics with underscores.
fn is_closing(c: Char) -> Bool {
  c is '"' | '\'' | '”' | '’' | '»' | ')' | ']' | '_' | '」' | '』' | '）'
}

// Decides whether a stop really ends a sentence.
fn is_boundary(before: Str, after: Str) -> Bool {
  last_word = words(before).last() else return false
  first_char = after.chars.first() else return false
  not ends_in_abbreviation(last_word) and not unicode.is_lower(first_char)
}

// One may be joined to what's before it, as in "came—Mr." or "J.R.R.", but "DON'T." has no initial.
fn ends_in_abbreviation(word: Str) -> Bool {
  bare = unicode.trim_where(word, c => c != '.' and not unicode.is_letter(c))
  stem = bare.strip_suffix(".") else return false
  parts = unicode.split_where(stem, c => c is not '\'' | '’' and not unicode.is_letter(c))
  last_part = parts.last() else return false
  name = "{unicode.trim_where(last_part, c => not unicode.is_letter(c))}."
  abbreviations.has(name) or is_initial(name)
}

fn is_initial(word: Str) -> Bool {
  word.char_list() is [letter, '.'] and unicode.is_upper(letter) and letter != 'I'
}
