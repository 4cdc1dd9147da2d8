const untitled = Message { urgency: :low, submitted: Moment.epoch(), sentence_count: 1 }

expect reminder(Message { ..untitled, title: "Kidnapped" }, ["One."]) == "Back to Kidnapped."

test "a message with no title gets a short reminder too" {
  expect reminder(untitled, ["It rains."]) == "Back to the message that begins: It rains."
  expect reminder(untitled, ["I will begin the story of my adventures."])
    == "Back to the message that begins: I will begin the story of."
  expect reminder(untitled, ["潮".repeat(500)])
    == "Back to the message that begins: {"潮".repeat(60)}."
}

expect [-1s, 59s, 1m, 59m, 1h, 47h, 48h].map(time => age(time)) == [
  "earlier", "a moment ago", "1 minute ago", "59 minutes ago", "1 hour ago", "47 hours ago",
  "2 days ago",
]

test "the report quotes a short message whole, and only names a long one" {
  short = Missed {
    id: 2,
    message: Message { ..untitled, title: "Mail", sentence_count: 2, heard: 1 },
    reason: :superseded,
    script: ["One letter.", "From Ann."],
  }

  long = Missed {
    id: 1,
    message: Message { ..untitled, sentence_count: 100, heard: 40 },
    reason: :stopped,
    script: List.filled(100, "The tide rose."),
  }

  expect report([short, long], Moment.epoch() + 10m) == [
    "You missed 2 messages.",
    "Mail, from 10 minutes ago, was replaced by newer news.",
    "One letter.",
    "From Ann.",
    "A message, from 10 minutes ago, was stopped.",
    "It begins: The tide rose.",
    "It has 60 sentences left.",
    "To hear the rest, resume number 1.",
  ]
}
