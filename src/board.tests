fn message(urgency: Urgency, sentence_count: Size = 1) -> Message {
  Message { urgency, submitted: Moment.epoch(), sentence_count }
}

test "the most urgent message goes first, and equal ones go in the order that they came" {
  var board = Board.new()
  book = board.submit(message(:low))
  mail = board.submit(message(:normal))
  news = board.submit(message(:normal))
  eggs = board.submit(message(:urgent))
  for id in [eggs, mail, news, book] {
    expect board.next_speaker() == id
    board.finish_sentence(id)
  }

  expect board.next_speaker() is none and board.messages.is_empty()
}

test "a missed message gives way, and keeps its place and its first reason" {
  var board = Board.new()
  book = board.submit(message(:low, 3))
  board.finish_sentence(book)
  board.miss(book, :speech_failed)
  board.miss(book, :stopped)
  expect board.next_speaker() is none
  expect board.messages[book].heard == 1 and board.messages[book].status == :missed(:speech_failed)
}

test "a message expires at its very moment, even if the board hasn't been brought up to date" {
  var board = Board.new()
  eggs = board.submit(Message { ..message(:urgent), expires_at: 5s })
  expect board.begin_line(eggs, 5s - 1us) == :sentence(0)
  expect board.begin_line(eggs, 5s) is none
  board.expire(5s)
  expect board.messages[eggs].status == :missed(:expired)
}
