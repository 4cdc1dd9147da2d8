expect split("The tide rose. Did it? It did!") == ["The tide rose.", "Did it?", "It did!"]
expect split("潮が満ちた。船が出た。") == ["潮が満ちた。", "船が出た。"]

expect split("He left… “Why?” (Nobody knew.) _Odd._ Yes.")
  == ["He left…", "“Why?”", "(Nobody knew.)", "_Odd._", "Yes."]

expect split(" \n\t\n").is_empty()

test "a wrapped line doesn't end a sentence, and a blank one does" {
  expect split("CHAPTER ONE\r\n \r\nThe old\r\nsea dog came.  He sang.\r\n")
    == ["CHAPTER ONE", "The old sea dog came.", "He sang."]
}

test "titles, initials, numbers and quoted speech stay in their sentence" {
  expect split("Dr. Livesey met R. L. Stevenson. So did I. It cost 3.50 in all.")
    == ["Dr. Livesey met R. L. Stevenson.", "So did I.", "It cost 3.50 in all."]
  expect split(`"Stop!" he cried. "Mr. Hands is here."`)
    == [`"Stop!" he cried.`, `"Mr. Hands is here."`]
}

test "a title after a dash and initials without spaces stay in their sentence" {
  expect split("He came—Mr. Hands. So did--Dr. Livesey. J.R.R. Tolkien DIDN'T. No.")
    == ["He came—Mr. Hands.", "So did--Dr. Livesey.", "J.R.R. Tolkien DIDN'T.", "No."]
}

test "no punctuation before a title or an initial parts it from its name" {
  mark = each(" ", "—", "–", "-", "--", "/", ",", ":", ".", "…", "(", "[", "\"", "“", "_")
  text = "Ask him{mark}{each("", "'", "‘")}{each("Mr.", "Messrs.", "J.", "É.", "J.R.")} Hands."
  expect split("{text} Go.") == [text, "Go."]
}

test "control characters and a byte-order mark aren't passed on" {
  expect split("\u{feff}New\u{1b}mail\u{0}came.") == ["New mail came."]
}

table Piece | text: Str {
  capital   | "Jim"
  lowercase | "sang"
  title     | "Mr."
  initial   | "J."
  stop      | "."
  cry       | "!"
  wide_stop | "。"
  quote     | "\""
  space     | " "
  newline   | "\n"
}

fn without_spaces(text: Str) -> Text { text.replace(" ", "").replace("\n", "") }

test "nothing but spacing is lost, added or moved" (pieces: List<Piece>) {
  text = pieces.map(piece => piece.text).join("")
  expect without_spaces(split(text).join("")) == without_spaces(text)
}

test "each sentence is one line that isn't blank" (text: Text) {
  expect split(text).all(sentence => not sentence.is_blank() and not sentence.has('\n'))
}

test "zero-width characters don't make a sentence" {
  expect split("\u{200d}").is_empty()
  expect split("。\u{200d}") == ["。\u{200d}"]
  expect split("Hi.\u{200b}\n\n\u{200b}") == ["Hi.\u{200b}"]
}
