// These tests run several copies of the real main on a simulated machine.
import sim
import tasks
import server/scenarios {
  CommandResult, HostProcess, main_host, move_clock, power_loss, read_file, remove_file,
  run_command, start_command, wait, write_file,
}
import ./evening { Evening, fine_tick, play }
import ./household { Ear, Listener, exit_codes, missed_list, speech_program, start_and_wait }

with Ear = Listener {}

fn at_home(tick: Duration = 100ms, scene: fn()) {
  scenarios.run(
    main,
    autostart: false,
    settings: ["HOME=/home/al"],
    other_programs: _ => speech_program(tick),
    scene,
  )
}

test "the text comes from the arguments or from standard input" with scenarios {
  at_home(() => {
    expect run_command("say Tea is ready. Come down.") == CommandResult {}
    expect run_command("say", input: [0x43, 0x61, 0x66, 0xe9]) == CommandResult {}
    expect run_command("say", input: " \n")
      == CommandResult { exit_code: 2, stderr: "voice: there's nothing to say\n" }
    expect Ear.transcript() == ["Tea is ready.", "Come down.", "Caf\u{fffd}"]
  })
}

test "copies that start together speak one at a time" with scenarios {
  at_home(() => {
    copies = [start_command("say Book."), start_command("say Mail."), start_command("say Eggs.")]
    expect exit_codes(copies) == [0, 0, 0]
    expect Ear.transcript().sorted() == ["Book.", "Eggs.", "Mail."]
  })
}

test "a speech program that fails or hangs is reported, and doesn't hold up the rest"
    with scenarios {
  at_home(() => {
    expect run_command("say Fail. Next.") == CommandResult {
      exit_code: 1,
      stderr: "voice: the speech program failed with exit code 7\n",
    }

    stuck = start_command("say Hang.")
    wait(1s)
    expect exit_codes([stuck, start_command("say Mail.")]) == [1, 0]
    expect stuck.stderr() == "voice: the speech program got stuck\n"
    expect Ear.transcript() == ["Hang. (cut)", "Mail."]
  })
}

test "a more urgent message goes in between two sentences, and an equal one waits" with scenarios {
  at_home(() => {
    book = start_and_wait("say -u low -t Kim One. Two.", 300ms)
    poem = start_and_wait("say -u low Poem.", 100ms)
    mail = start_and_wait("say Mail. From Ann.", 100ms)
    news = start_command("say News.")
    expect exit_codes([book, poem, mail, news]) == [0, 0, 0, 0]
    expect Ear.transcript()
      == ["One.", "Mail.", "From Ann.", "News.", "Back to Kim.", "Two.", "Poem."]
  })
}

test "copies that die, speaking or waiting, don't hold up the rest" with scenarios {
  at_home(() => {
    speaking = start_and_wait("say One. Two.", 300ms)
    waiting = start_and_wait("say Mail.", 100ms)
    news = start_and_wait("say News.", 100ms)
    waiting.signal(:kill)
    speaking.signal(:int)
    expect news.wait_for_exit(1500ms) == 0
    expect Ear.transcript() == ["One. (cut)", "News."]
  })
}

test "a damaged board is reported, and isn't overwritten" with scenarios {
  at_home(() => {
    write_file("/home/al/.local/state/voice/board", "junk")
    for _ in 0..2 {
      result = run_command("say Mail.")
      expect result.exit_code == 1 and result.stderr.contains("is damaged")
    }
  })
}

test "a copy that fails in mid-sentence lets its speech program fall silent" with scenarios {
  at_home(() => {
    book = start_and_wait("say Server.", 300ms)
    write_file("/home/al/.local/state/voice/board", "junk")
    expect exit_codes([book]) == [1]
    expect Ear.history().map(said => said.line) == ["Server.", "Hush."]
  })
}

test "a copy that outlives the board doesn't speak in another message's place" with scenarios {
  at_home(() => {
    bus = start_and_wait("say -e 1s Bus.", 300ms)
    bus.signal(:tstp)
    wait(2s)
    remove_file("/home/al/.local/state/voice/board")
    book = start_and_wait("say -t Kim One. Two.", 300ms)
    book.signal(:tstp)
    wait(300ms)
    bus.signal(:cont)
    codes = exit_codes([bus])
    book.signal(:cont)
    expect exit_codes([book]) == [0]
    expect Ear.transcript() == ["Bus. (cut)", "One. (cut)", "Back to Kim.", "One.", "Two."]
    expect codes == [1]
  })
}

test "whatever a copy was doing when the board was removed, it leaves the new one alone"
    with scenarios {
  at_home(() => {
    stale = start_and_wait("say -u low Old. Older. Oldest.", 300ms)
    is_waiting = each(false, true)
    if is_waiting { _ = start_and_wait("say -u urgent Eggs.", 300ms) }

    // Either signal keeps it from noticing, until another message has its number.
    stale.signal(each(:tstp, :stop))
    wait(2s)
    remove_file("/home/al/.local/state/voice/board")
    earlier_lines = Ear.history().size
    book = start_and_wait("say -t Kim One. Two.", each(300ms, 1300ms))
    is_paused = each(false, true)
    if is_paused { book.signal(:tstp) }
    wait(200ms)
    stale.signal(:cont)
    codes = exit_codes([stale])
    book.signal(:cont)
    expect exit_codes([book]) == [0]
    heard = Ear.history()[earlier_lines..].filter(said => said.is_finished).map(said => said.line)
    expect heard.filter(line => not is_paused or line != "Back to Kim.") == ["One.", "Two."]
    expect codes == [1]
  })
}

test "an urgent message cuts in, and the sentence that it cut starts again" with scenarios {
  at_home(() => {
    book = start_and_wait("say -u low -t Kim One. Two. Three.", 1500ms)
    eggs = start_and_wait("say -u urgent Eggs.", 200ms)
    expect Ear.transcript() == ["One.", "Two. (cut)", "Eggs. (cut)"]
    expect exit_codes([book, eggs]) == [0, 0]
    expect Ear.transcript() == ["One.", "Two. (cut)", "Eggs.", "Back to Kim.", "Two.", "Three."]
  })
}

test "an urgent message doesn't cut into another" with scenarios {
  at_home(() => {
    eggs = start_and_wait("say -u urgent Eggs. Now.", 300ms)
    expect exit_codes([eggs, start_command("say -u urgent Door.")]) == [0, 0]
    expect Ear.transcript() == ["Eggs.", "Now.", "Door."]
  })
}

test "a title with nothing to speak gives way to the message's first words" with scenarios {
  at_home(() => {
    mail = start_and_wait("say -t \u{200e} A letter.", 300ms)
    expect exit_codes([mail, start_command("say -u urgent Eggs.")]) == [0, 0]
    expect Ear.transcript()[2] == "Back to the message that begins: A letter."
  })
}

test "a reminder that's cut off or followed by another message is given again" with scenarios {
  at_home(() => {
    book = start_and_wait("say -u low -t Kim One.", 500ms)
    expect run_command("say -u urgent Eggs.").exit_code == 0
    wait(500ms)
    expect run_command("say -u urgent Door.").exit_code == 0
    wait(500ms)
    expect exit_codes([book, start_command("say Mail.")]) == [0, 0]
    expect Ear.transcript() == [
      "One. (cut)", "Eggs.", "Back to Kim. (cut)", "Door.", "Back to Kim.", "Mail.", "Back to Kim.",
      "One.",
    ]
  })
}

test "a reminder that's cut off is given again, even if nothing else is heard" with scenarios {
  at_home(() => {
    book = start_and_wait("say -u low -t Stubborn One.", 500ms)
    expect run_command("say -u urgent Eggs.").exit_code == 0
    wait(200ms)

    // This cuts in, but expires before the speech program has fallen silent.
    expect exit_codes([book, start_command("say -u urgent -e 300ms Door.")]) == [0, 3]
    expect Ear.transcript()
      == ["One. (cut)", "Eggs.", "Back to Stubborn. (cut)", "Back to Stubborn.", "One."]
  })
}

test "a message that expires is never begun, and is cut off if it has begun" with scenarios {
  at_home(() => {
    door = start_and_wait("say -u urgent Door. Now.", 100ms)
    expect run_command("say --expires 1s Mail.")
      == CommandResult { exit_code: 3, stderr: "voice: the message expired\n" }
    expect exit_codes([door]) == [0]
    expect run_command("say --expires 1500ms Bus. Soon. Run.").exit_code == 3
    expect run_command("say --expires 0s Late.").exit_code == 3
    expect run_command("say --expires 1000000h Early.").exit_code == 0
    expect Ear.transcript() == ["Door.", "Now.", "Bus.", "Soon. (cut)", "Early."]
  })
}

test "setting the date neither expires a message nor prolongs it" with scenarios {
  at_home(() => {
    bus = start_and_wait("say --expires 1500ms Bus. Soon.", 100ms)
    move_clock(each(24h, -24h))
    expect exit_codes([bus]) == [3]
    expect Ear.transcript() == ["Bus.", "Soon. (cut)"]
  })
}

test "a message supersedes the unfinished ones with its topic, and no others" with scenarios {
  at_home(() => {
    one = start_and_wait("say --topic mail One letter.", 300ms)
    rain = start_and_wait("say --topic weather Rain.", 100ms)
    two = start_and_wait("say --topic mail Two letters.", 100ms)
    three = start_command("say --topic mail Three letters.")
    expect exit_codes([one, rain, two, three]) == [3, 0, 3, 0]
    expect two.stderr() == "voice: the message was replaced by newer news\n"
    expect Ear.transcript() == ["One letter. (cut)", "Rain.", "Three letters."]
  })
}

test "whatever wasn't heard is in the missed list, with the reason" with scenarios {
  at_home(() => {
    expect missed_list() == ["You haven't missed anything."]
    expect run_command("say -t Timer -e 0s Eggs.").exit_code == 3
    wait(5m)
    expect run_command("say Fail.").exit_code == 1
    start_and_wait("say Rain.", 300ms).signal(:term)
    _ = start_and_wait("say --topic mail One letter.", 300ms)
    expect run_command("say --topic mail Two letters.").exit_code == 0
    expect missed_list() == [
      "You missed 4 messages.",
      "A message, from a moment ago, was replaced by newer news.",
      "One letter.",
      "A message, from a moment ago, was stopped.",
      "Rain.",
      "A message, from a moment ago, couldn't be spoken.",
      "Fail.",
      "Timer, from 5 minutes ago, expired.",
      "Eggs.",
    ]
  })
}

type Damage = removed | emptied | lengthened | not_utf8 | denied

fn damage_text(number: Int, damage: Damage) {
  file = "/home/al/.local/state/voice/texts/{number}"
  match damage {
    :removed => remove_file(file)
    :emptied => write_file(file, "")
    :lengthened => write_file(file, "One.\nTwo.\nThree.")
    :not_utf8 => write_file(file, [0xff])
    :denied => main_host().edit_disk(disk => disk.denied.push(file))
  }
}

test "a text that can't be read hides no other, and is listed until it's forgotten" with scenarios {
  at_home(() => {
    expect run_command("say -t Timer -e 0s Eggs.").exit_code == 3
    expect run_command("say -t Mail -e 0s A letter.").exit_code == 3
    expect run_command("say -t Weather -e 0s Rain.").exit_code == 3
    damage_text(2, each(Damage.all))
    mail: List<Text> = [
      "Mail, from a moment ago, expired.",
      "Its text can't be read.",
      "To remove it, forget number 2.",
    ]

    list = ["You missed 3 messages.", "Weather, from a moment ago, expired.", "Rain."]
      + mail
      + ["Timer, from a moment ago, expired.", "Eggs."]
    expect missed_list() == list

    // The text may be readable again later, so neither of these takes it off the list.
    expect run_command("resume 2").exit_code == 1
    expect run_command("missed --clear") == CommandResult {}
    expect Ear.transcript() == list
    expect missed_list() == ["You missed 1 message."] + mail

    expect run_command("forget 2") == CommandResult {}
    expect missed_list() == ["You haven't missed anything."]
  })
}

test "a dead copy whose text can't be read doesn't silence the others" with scenarios {
  at_home(() => {
    start_and_wait("say -t Kim One.", 300ms).signal(:kill)
    damage_text(1, each(Damage.all))
    expect run_command("say Mail.") == CommandResult {}
    expect Ear.transcript() == ["One. (cut)", "Mail."]
    expect missed_list().has("Kim, from a moment ago, was stopped.")
  })
}

test "a message that was heard counts as heard, even if its text can't be tidied away"
    with scenarios {
  at_home(() => {
    Fs.list.answer_next(:failed(:denied))
    expect run_command("say Mail.") == CommandResult {}
    expect Ear.transcript() == ["Mail."]
    expect read_file("/home/al/.local/state/voice/texts/1") == "Mail."
  })
}

test "the missed list takes its turn like any message, and stays as it was" with scenarios {
  at_home(() => {
    expect run_command("say -t Timer -e 0s Eggs.").exit_code == 3
    list = missed_list()
    start_and_wait("missed", 300ms).signal(:int)
    asking = start_and_wait("missed", 1500ms)
    expect exit_codes([asking, start_command("say -u urgent Door.")]) == [0, 0]
    expect Ear.transcript() == [
      "You missed 1 message. (cut)",
      "You missed 1 message.",
      "Timer, from a moment ago, expired. (cut)",
      "Door.",
      "Back to what you missed.",
      "Timer, from a moment ago, expired.",
      "Eggs.",
    ]
    expect missed_list() == list
  })
}

test "a reading resumes at its unfinished sentence after a kill or a power cut" with scenarios {
  at_home(() => {
    book = start_and_wait("say -u low -t Kim One. Two. Three.", 1500ms)
    if each(true, false) { power_loss() } else { book.signal(:kill) }
    expect run_command("resume") == CommandResult {}
    expect Ear.transcript() == ["One.", "Two. (cut)", "Back to Kim.", "Two.", "Three."]
    expect missed_list() == ["You haven't missed anything."]
  })
}

test "old news is only resumed by its number, and doesn't supersede what's newer" with scenarios {
  at_home(() => {
    _ = start_and_wait("say -u low -t Weather --topic weather Rain.", 300ms)
    start_and_wait("say -u low --topic weather --expires 1s Hail.", 300ms).signal(:kill)
    expect run_command("resume")
      == CommandResult { exit_code: 1, stderr: "voice: there's no reading to resume\n" }
    sun = start_and_wait("say -u low --topic weather Sun.", 300ms)
    expect run_command("resume 3")
      == CommandResult { exit_code: 1, stderr: "voice: the missed list has no number 3\n" }
    expect exit_codes([sun, start_command("resume 1")]) == [0, 0]
    expect Ear.transcript() == ["Rain. (cut)", "Hail. (cut)", "Sun.", "Back to Weather.", "Rain."]
  })
}

test "news that was stopped is superseded too, and isn't taken for his reading" with scenarios {
  at_home(() => {
    start_and_wait("say -u low -t Kim --topic book One.", 300ms).signal(:kill)
    start_and_wait("say -u low -t Weather --topic weather Rain.", 300ms).signal(:kill)
    expect run_command("say -u low -t Weather --topic weather Fail.").exit_code == 1
    expect run_command("say -u low --topic weather Sun.") == CommandResult {}
    expect run_command("resume") == CommandResult {}
    expect Ear.transcript() == ["One. (cut)", "Rain. (cut)", "Sun.", "Back to Kim.", "One."]
    expect missed_list() == [
      "You missed 2 messages.",
      "Weather, from a moment ago, was replaced by newer news.",
      "Fail.",
      "Weather, from a moment ago, was replaced by newer news.",
      "Rain.",
    ]
  })
}

test "news that was resumed and stopped again is still superseded" with scenarios {
  at_home(() => {
    start_and_wait("say -u low -t Kim One.", 300ms).signal(:int)
    start_and_wait("say -u low -t Weather --topic weather Rain.", 300ms).signal(:int)
    start_and_wait("resume", 300ms).signal(:int)
    expect run_command("say --topic weather Sun.") == CommandResult {}
    expect run_command("resume") == CommandResult {}
    expect Ear.transcript()[3..] == ["Sun.", "Back to Kim.", "One."]
    expect missed_list().has("Weather, from a moment ago, was replaced by newer news.")
  })
}

test "old news that he asked for once and stopped isn't taken for his reading" with scenarios {
  at_home(() => {
    start_and_wait("say -u low -t Kim One.", 300ms).signal(:int)
    _ = start_and_wait("say -u low {each("--expires 200ms", "--topic weather")} Rain.", 300ms)
    expect run_command("say --topic weather Sun.") == CommandResult {}
    start_and_wait("resume 2", 300ms).signal(:int)
    expect run_command("resume") == CommandResult {}
    expect Ear.transcript()[4..] == ["Back to Kim.", "One."]
  })
}

test "newer news doesn't cut off what he asked for, but it then needs its number" with scenarios {
  at_home(() => {
    start_and_wait("say -u low -t Weather --topic weather Rain. Hail.", 300ms).signal(:int)
    asked = start_and_wait("resume", 1300ms)
    expect run_command("say --topic weather Sun.") == CommandResult {}
    asked.signal(:int)
    expect Ear.transcript()[..4] == ["Rain. (cut)", "Back to Weather.", "Rain.", "Sun."]
    expect run_command("resume")
      == CommandResult { exit_code: 1, stderr: "voice: there's no reading to resume\n" }
  })
}

test "of two copies that resume the same reading, one reads it" with scenarios {
  at_home(() => {
    start_and_wait("say -u low -t Kim One.", 300ms).signal(:kill)
    expect exit_codes([start_command("resume"), start_command("resume")]).sorted() == [0, 1]
    expect Ear.transcript() == ["One. (cut)", "Back to Kim.", "One."]
  })
}

test "clearing removes only what he has just heard in full" with scenarios {
  at_home(() => {
    start_and_wait("say -u low -t Kim {"The tide rose. ".repeat(100)}", 300ms).signal(:int)
    expect run_command("say -t Timer -e 0s Eggs.").exit_code == 3
    before = missed_list()
    start_and_wait("missed --clear", 2500ms).signal(:int)
    expect missed_list() == before

    asking = start_and_wait("missed --clear", 500ms)
    expect run_command("say -t Mail -e 0s A letter.").exit_code == 3
    expect exit_codes([asking]) == [0]
    expect missed_list() == [
      "You missed 2 messages.",
      "Mail, from a moment ago, expired.",
      "A letter.",
      "Kim, from a moment ago, was stopped.",
      "It has 100 sentences left.",
      "To hear the rest, resume number 1.",
    ]
  })
}

test "a message can be forgotten by its number, once it's missed" with scenarios {
  at_home(() => {
    book = start_and_wait("say One. Two.", 300ms)
    expect run_command("forget 1")
      == CommandResult { exit_code: 1, stderr: "voice: the missed list has no number 1\n" }
    book.signal(:int)
    expect run_command("forget 1") == CommandResult {}
    expect missed_list() == ["You haven't missed anything."]
    expect read_file("/home/al/.local/state/voice/texts/1") is none
  })
}

test "a suspended copy falls silent, lets the others speak, and then goes on" with scenarios {
  at_home(() => {
    book = start_and_wait("say -t Kim One. Two.", 1500ms)
    book.signal(:tstp)
    expect run_command("say -u low Mail.").exit_code == 0
    wait(10s)
    expect Ear.transcript() == ["One.", "Two. (cut)", "Mail."]
    book.signal(:cont)
    expect exit_codes([book]) == [0]
    expect Ear.transcript() == ["One.", "Two. (cut)", "Mail.", "Back to Kim.", "Two."]
  })
}

test "pausing and going on twice in quick succession leaves the book going" with scenarios {
  at_home(() => {
    book = start_and_wait("say -t Kim Stubborn.", 100ms)
    for _ in 0..2 {
      book.signal(:tstp)
      wait(120ms)
      book.signal(:cont)
      wait(120ms)
    }

    expect book.wait_for_exit(10s) == 0
  })
}

test "the last of any run of Ctrl-Z and continue decides, however quick they are" with scenarios {
  sim.set_max_delay(0ms)
  at_home(() => {
    book = start_and_wait("say -t Kim {each("One.", "Stubborn.")} Two.", 100ms)
    presses = each(1..=5)
    gap = each(5ms, 120ms)
    for press in 0..presses {
      book.signal(if press % 2 == 0 { :tstp } else { :cont })
      wait(gap)
    }

    if presses % 2 == 1 {
      expect book.wait_for_exit(10s) is none
      book.signal(:cont)
    }

    expect book.wait_for_exit(10s) == 0
  })
}

test "a message that expired while its copy was suspended isn't spoken" with scenarios {
  at_home(() => {
    bus = start_and_wait("say -e 5s Bus.", 300ms)
    bus.signal(:tstp)
    wait(10s)
    is_forgotten = each(false, true)
    if is_forgotten { expect run_command("forget 1").exit_code == 0 }
    bus.signal(:cont)
    expect exit_codes([bus]) == [3]
    expect Ear.transcript() == ["Bus. (cut)"]
  })
}

test "a sentence that ends just as an urgent message comes isn't repeated" with scenarios {
  sim.set_max_delay(0ms)
  at_home(() => {
    book = start_and_wait("say -u low One. Two.", 2s)
    expect exit_codes([book, start_command("say -u urgent Eggs.")]) == [0, 0]
    expect Ear.transcript() == ["One.", "Two.", "Eggs."]
  })
}

test "the rules hold however the programs come and go" (evening: Evening) with scenarios {
  set_time_limit(120s)

  // Only the disk then takes any time, so the judge knows when each message was in line.
  sim.set_max_delay(0ms)
  at_home(tick: fine_tick, () => play(evening))
}

test "whatever fails, no sentence is skipped and the voice is free afterward" with scenarios {
  set_time_limit(120s)
  at_home(() => {
    expect run_command("say -t Timer -e 0s Eggs.").exit_code == 3
    result = simulate(() => run_command("say -u low -t Kim One. Two."))
    expect run_command("say Mail.") == CommandResult {}
    expect missed_list().has("Eggs.")
    _ = run_command("resume")

    // A sentence is repeated if the failure came just after its end. If the failure came before the
    // book was taken in, none of it is heard, and its program is told so.
    var book = Ear.transcript().filter(line => line == "One." or line == "Two.")
    book.dedup()
    expect book == ["One.", "Two."] or (book.is_empty() and result.exit_code != 0)
  })
}

test "however three copies are scheduled, each is heard once" with scenarios {
  set_time_limit(120s)
  at_home(() => {
    codes = simulate(only: [], () => tasks.map(Urgency.all, urgency => {
      run_command("say -u {urgency.name} -t It {urgency.name}").exit_code
    }))

    expect codes == [0, 0, 0]
    for urgency in Urgency.all {
      expect Ear.transcript().count(line => line == urgency.name) == 1
    }
  })
}
