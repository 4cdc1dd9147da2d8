const untitled = Message { urgency: :low, sentence_count: 1 }

expect reminder(Message { ..untitled, title: "Kidnapped" }, ["One."]) == "Back to Kidnapped."

test "a message with no title gets a short reminder too" {
  expect reminder(untitled, ["It rains."]) == "Back to the message that begins: It rains."
  expect reminder(untitled, ["I will begin the story of my adventures."])
    == "Back to the message that begins: I will begin the story of."
  expect reminder(untitled, ["潮".repeat(500)])
    == "Back to the message that begins: {"潮".repeat(60)}."
}
