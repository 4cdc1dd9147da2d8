# Notes

## Open questions about the spec
- Should a message that expires or is superseded in the middle of a sentence finish that sentence? It's cut off, since "never spoken" is the safer reading.
- How long do messages "remain in the missed list"? Until he asks to remove them. Hearing the list doesn't empty it.
- Should a message be spoken even if it can't be saved, as on a full disk? It isn't, since it could then be lost without a trace. Its copy exits with 1. So a full disk silences the timer and the spoken missed list, and can fail `missed --print` too. The alternative is to speak urgent messages unsaved.
- Does newer news supersede a message that was already stopped, or couldn't be spoken? It does, or `resume` with no number could read out old news. So if books share a topic, starting one means that an earlier one can only be resumed by its number.
- May the others wake a frozen copy? They don't, so one that's stopped by SIGSTOP, SIGTTIN or SIGTTOU can hold up even the timer until it's continued or killed. SIGTTIN comes when a book reader in the background reads the keyboard. The alternative is to continue that copy just long enough for it to step aside, which overrides whoever stopped it.
- Should `resume` with no number prefer a reading that he had begun? It takes the latest, so after a power cut that may be a low-urgency notice that was waiting behind his book.
- Should it pass over a reading whose text is lost? It fails until that one is forgotten, so that he isn't given the wrong book.
- Should the missed list go ahead of other normal messages? It doesn't, so it waits for the whole of a book that was submitted without `--urgency low`.
- Should errors be spoken? They're only printed, so a `resume` with nothing to resume is silent.

## Rules that must always hold
1. I never hear two messages at once, even if a program is killed while it's speaking.
2. An urgent message doesn't wait for a less urgent one, not even for the end of its sentence.
3. An interrupted reading goes on from the start of its unfinished sentence, and nothing is skipped.
4. When a reading comes back after another message, I'm told what it is.
5. I never hear an expired or superseded announcement unless I ask for it.
6. Whatever I didn't hear to its end is in the missed list, until I remove it.
7. A program that dies, or that I suspend with Ctrl-Z, doesn't silence the others.

## Other rules
- A cut begins within about 50 ms. A speech program that ignores SIGTERM is killed half a second later.
- An urgent message never cuts into another urgent one.
- A reminder also follows a pause or a `resume`, and one that's cut off is given again. A message with no title, or with nothing speakable in its title, goes by its first six words.
- After a crash, the last sentence may be heard twice.
- A blank line ends a sentence, and a single line break doesn't. Nor does the full stop of an initial or of a common English title such as "Mr.", or any stop that a lowercase letter follows.
- Control characters count as spaces, and bytes that aren't UTF-8 become U+FFFD, or spaces in a title.
- Expiry counts from when the whole text has been read. It includes time that the machine sleeps, and ignores changes to the date. A message that's submitted already expired still supersedes its topic.
- A speech program that fails sends its message to the missed list, with no retry. So does one that takes over a minute plus a second for each byte of the sentence.
- The missed list is spoken at normal urgency, and gives each message's age and reason before its text. It quotes a message of up to 600 characters from its start. A longer one is only named, and `--clear` keeps it.
- A missed message whose saved text can't be read is still listed, with its number in place of its text. `resume` refuses it and `--clear` keeps it, so only `forget` removes it. A waiting message that loses its text counts as stopped.
- Removing the board drops every message. A copy that's still running then ends, with 1 if a new message already has its number, and otherwise with 3.
- `resume` with no number picks the latest low-urgency message that was never given an expiry, has had no newer news on its topic, and was stopped or couldn't be spoken.
- A resumed message keeps its urgency, and joins the end of the line under a new number. It supersedes nothing, and neither its expiry nor newer news takes it out of line.
- Rule 1 relies on a helper process, stet-exec. If that gets SIGKILL too, a player that the speech program started may be heard under the next message, unless it was passed descriptor 3.
- Under `stty tostop`, a speech program that writes to the terminal is stopped, and counts as stuck.
