# Reviews

## 2027-01-09, after dimmers that round
**No bug found.** Every odd answer that I saw is one that README.md or NOTES.md already allows. Those that could
hurt someone are listed below.

### What I tried
All of it went through the released C library, from callers that aren't committed.
- The ticket's eight cases, and the sample daemon's evening, night and some odd lines.
- About 128 million random steps with a modeled lamp and nobody at the switch, beside a twin with an exact dimmer.
  The dimmers had 20 to 254 steps and rounded down, up or to the nearest, within tolerances of 1 to 5. Echoes were
  delayed but in order, settled switches repeated their levels, and half the runs lost commands. No light ever
  became manual. With levels well apart and nothing lost, the twins always agreed. I traced nine of the other
  runs where they didn't. Each came down to a late echo of an earlier off, or to a lit lamp that reported 0, much
  as in gaps 4 and 6.
- A home with no rooms, a plan that's freed after use, every limit at its largest, and times at and past both ends.
- Homes of 30 to 100,000 rooms. An event took 0.4 µs with 30 rooms, and 8 µs with 1,000. In the clock's first
  minute, motion took 0.6 ms with 1,000 and 9 s with 100,000. No real home would notice.

### Gaps for the owner to decide
Worst first. Each was seen, in the ticket's room with its tolerance of 2. Times are minutes and seconds.
Commands are echoed unless it says otherwise.

1. **A dimmer that answers off with 1 is sent off without end.** Motion at 0:00, and from 10:00 the switch answers
   each off with 1, a second later. It was sent 3,600 more offs in the next hour, whatever `resends` says. The
   ticket would count 1 as off's echo, and send nothing. This and gap 2 are NOTES.md's first open question.
2. **A low setting in an empty room is fought.** With no motion, dial from off to 2 at 1:00, and again at 1:05.
   Off is sent at once, both times. With a tolerance of 5 that goes for a glow of 5 at night. The ticket says that
   such a move goes unnoticed, and SPEC.md that the lights don't fight the switch.
3. **A lamp that I switched off can come back on while I sleep.** Night begins at 0:00, and I set 60 at 1:00. It
   goes out at 11:00, a stir at 11:03 brings it back, and I press off at 11:07. That's taken for an echo, so
   turning over at 21:20 sends 60, though the night level is 0. Pressing off from a hand-set 2 does the same, at 2.
4. **A repeated echo of off can leave me in the dark.** Off is sent at 10:00 and echoed, I wave at 10:02, that
   command is lost, and the echo repeats at 10:03. Nothing is resent, and the status shows 80 until 25:02. If the
   lamp did come on and the repeat came last, it goes out with no warning. The director can cause the repeat
   itself: if the warning's echo arrives after the room empties, it sends a second off, and both echo.
5. **A stray report makes a light manual, with nobody at the switch.** It then gets no warning, and ignores daylight.
   - The warning is sent at 9:30, and the switch repeats 79 at 9:31, before it takes effect: manual at 79.
   - I wave at 9:32, and the warning's echo repeats at 9:41: manual at 19 until 24:41.
   - I wave at 9:33, the warning's echo repeats at 9:35 after the wave's, and the switch repeats 79 at 12:00:
     manual at 80.
6. **A lit lamp that reports 0 can be left burning.** The ticket's own dimmer answers 1 with 0. With a warning
   level of 1, off is lost at 10:00, and the switch repeats 0 at 10:05. Nothing is resent, so the lamp glows in
   the empty room. Likewise, where two levels are within the tolerance, one's echo can end the other's resends.
   README.md advises against such low levels, but the plan is accepted.
7. **A press near a level that was just sent isn't manual.** I wave at 9:33, and dial to 21 at 9:36. The status
   shows an automatic 80, so daylight or the next warning overrides my choice.
8. **Two that the owner has already made rules.** A lamp set to 10 goes out at 11:00, night begins at 11:02, and
   motion at 11:10 sends 80. And at night, with a night level of 0, motion that beats a late tick puts out a
   hand-set lamp.

## 2027-01-09, a second look: doors, several rooms, restarts and the C interface
**No bug found.** The review above kept mostly to one room and its dimmer, so this one looked elsewhere.

### What I tried
All of it went through the released C library, from callers that aren't committed.
- 60 million random steps in 40,000 homes of 1 to 7 rooms and up to 11 doors, on four threads, a third of them with
  late ticks. Each home had two twins, which always agreed with it. One had its rooms and doors renumbered, each
  inside door described from its other side, its clock shifted, and junk in the fields that an event doesn't read.
  The other also got early ticks, repeated door and night reports, and refused events. No shut room emptied early,
  and no room outlasted its safety timeout. A shorter run under the sanitizers was clean.
- About 30 stories in the sample home, with two people, lost and crossing reports, daylight, learning and restarts.
- `presence_TRY` with 2,500 memory limits, which ran out both in making a director and in handling an event. Each
  call returned or said that it had run out. Ten million events fitted in 20 KB. The header also works from C++.
- Busy homes laid out as a row and around one hall. An event averaged under 1 µs with 30 rooms, and 30 to 42 with
  1,000, as README.md says.
- The sample daemon across midnight, with CRLF, a zero byte, no last newline, and its own output as its input.

### More gaps for the owner to decide
Worst first. Each was seen in the sample home, and follows from rules in README.md or NOTES.md. Times are minutes
and seconds, the three doors with sensors start closed, and commands are echoed after a second.

1. **Someone else's movement ends my manual setting in two minutes, and then I get 80.** I press the lounge off for
   a film at 1:20, and stir at 5:00. Someone comes in by the front door at 5:30, and the hall sees them at 5:32.
   That's taken for my leaving, so my next stir, at 8:00, sends 80. Nothing is learned, so it can happen each time.
   - A lamp that I set to 5 goes out with no warning, two minutes after a companion walks into the hall. My wave
     sends 80.
   - I nap by day in the dark, shut bedroom, with the light pressed off. Someone opens the door at 30:00, the hall
     sees them at 30:01, and they close it. Turning over at 33:00 sends 80, for two hours.
2. **A report that crosses an off leaves me in the dark, and waving doesn't help.** The study, with its door open,
   is sent off at 11:00. I had just pressed 60, and that report arrives at 11:00.2, ahead of off's echo. The switch's
   last word is 0, but the status shows a manual 60. Motion at 11:05 and 15:00 sends nothing, and only prolongs it.
   A switch that repeats its level at that moment does the same. README.md names this race only for resends.
3. **A sensor that's still active after I've left holds the room for two hours.** README.md asks for motion to be
   reported while a sensor stays active. I close the study door behind me at 1:10, the hall sees me at 1:11, and the
   study's sensor repeats at 1:12. Its lamp burns for two hours. If I pressed off as I left, the room stays dark when
   I walk back in 110 minutes later. A lost report of the door opening also leaves the lamp on for two hours, though
   the door then reports closed again and the hall sees me.
4. **A restart changes what the lights do, even if the daemon reports all that README.md lists.**
   - A lit lamp becomes manual, and nobody is shut in any longer. A still reader's lamp goes out after ten minutes,
     with no warning. A lamp that was at its warning level stays at 20, however I wave.
   - A manual off is forgotten, so the next stir sends 80.
   - The order matters, and README.md gives none. If the hall's switch is reported before the front door, its lamp
     goes out after two minutes and not three. If a sleeper stirs a second before night is told, the bedroom gets 80
     and keeps it for two hours after each stir.
   - Daylight isn't in that list, so motion lights a sunny room until its next reading.
5. **Passers-by count as waving, and a room that I've left burns for all that it learned.** With someone crossing the
   hall at random, every three minutes on average, it learned about 9 minutes, and at times its whole 27. After five
   waves in the study, its lamp burned for 68 minutes after I was seen to leave, where its exit timeout is 2.
6. **The sample daemon refuses the times after midnight.** After `23:59:00 motion hall`, it refuses
   `0:01:00 motion hall`, and says only that the line was refused. `24:01:00` works, but nothing says so.
