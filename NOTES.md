# Notes

## Open questions about the spec
- Should a message that expires or is superseded in the middle of a sentence finish that sentence? It's cut off, since "never spoken" is the safer reading.
- How long do messages "remain in the missed list"? Until he asks to remove them. Hearing the list doesn't empty it.

## Rules that must always hold
1. I never hear two messages at once, even if a program is killed while it's speaking.
2. An urgent message doesn't wait for a less urgent one, not even for the end of its sentence.
3. An interrupted reading goes on from the start of its unfinished sentence, and nothing is skipped.
4. When a reading comes back after another message, I'm told what it is.
5. I never hear an expired or superseded announcement unless I ask for it.
6. Whatever I didn't hear to its end is in the missed list, until I remove it.
7. A program that dies or is suspended doesn't silence the others.
