# Room Presence Light Director
A library for a smart home's C daemon. The daemon keeps the radios and the clock, and reports motion,
doors, daylight, switch levels and when it's night. The library works out which rooms are still occupied,
and returns brightness changes and the time of its next check.

## Try it
    stet release presence.stet --lib c -o out
    cc -O2 -iquote out hosts/c/daemon.c out/presence_rt.c out/libpresence.a -pthread -o out/daemon
    out/daemon < hosts/c/evening.txt

That plays an evening through a small daemon, and prints commands such as `18:00:02 hall 80%`.
hosts/c/night.txt plays a night. The sample daemon's hours run on past 24, so a minute after midnight is
`24:01:00`. Start from [daemon.c](hosts/c/daemon.c) and its floor plan, [home.h](hosts/c/home.h).
out/presence.h describes each field.

## Calling it
Make a director with `presence_Director_new(rooms, doors)`, and then pass it each event:
```c
presence_RawEvent event = {.kind = presence_event_motion, .room = STUDY};
presence_DecisionOrBadEvent answer = presence_Director_handle_raw(&director, now_ms, &event);
if (answer.kind == presence_DecisionOrBadEvent_ok) {
  for (size_t i = 0; i < answer.ok.changes.size; i++) send_command(now_ms, answer.ok.changes.data[i]);
  next_check = answer.ok.next_check_ms;  // Send a `tick` then, unless another event comes first.
  presence_drop_Decision(&answer.ok);
}
```
`presence_Director_status` describes a room, and `presence_drop_Director` frees the director. The daemon has to:
- Use a clock that never goes back, and call a director from one thread at a time.
- Report each door's state and each switch's level at startup. A door counts as open until it's reported
  closed, and a light as off, so one that was on across a restart burns on until it's reported.
- After a restart, report doors, night and daylight before switches and motion. A restart loses manual
  settings, who's shut in, night and learning, and a lamp that's reported lit becomes manual.
- Report motion each time that it's detected, and now and then while a sensor stays active. A sensor that
  repeats its motion after the door has shut behind someone holds the room for its safety timeout.
- Send the changes in order, and pass on every level that a switch reports, echo or not. Report only
  the level that a fade ends at, in the same percent that was sent, give or take the room's tolerance.
- Report a lit lamp as at least 1, and one that's off as 0, or a repeat may look like a press.

## How it decides
| What's known of a room | Presence | It empties after |
|-|-|-|
| Motion was seen after all its doors closed, and none has opened since | `shut_in` | its safety timeout |
| Someone was seen, and could have left | `likely` | its quiet timeout |
| An outside door opened or closed. Or, within a minute of motion, a press or a door opening here, someone appeared in an empty room next door, by a door that was open | `leaving` | its exit timeout |

- Nobody can tell who moved. So while a light is manual, and its last press was more than a minute ago, nothing
  makes its room `leaving`, though opening a door still ends `shut_in`. The limit is that a lamp that was set
  earlier burns for the quiet timeout after everyone has left.
- An occupied room is lit while it's dark, and dimmed for the last part of its timeout as a warning.
- Waving the light back on makes that room's quiet timeout half as long again, up to its safety timeout,
  and adds as much to its exit timeout. Each warning that nobody answers takes away an eighth of what
  was learned. It's kept only in memory.
- A reported level is an echo if it was commanded within the room's echo window. Any other change of level
  is a manual setting, and the light is sent no other level until the room empties.
- A command can land just after a press, and undo it. So if a manual light reports a command's first echo, of
  another level, and has been sent nothing since its last press, it's sent the manual level at once. That
  command has its own echo window and resends.
- A light that's reported on in an empty room is sent off again, if the report was taken for an echo, and
  doesn't just repeat a glow, as "Dimmers that round" says.
- A command that the switch doesn't answer is sent again just after its echo window, up to the room's
  `resends` times, from 0 to 255. A press stops that, and so does a report that may be one.

A lost command can't be told from a lost echo, nor an echo from a press, so there are limits:
- If an echo is lost, a later press of its level may be taken for it, and undone.
- A switch that repeats its old level before a resend gets through still looks like a press.
- A resend can undo a press whose report hasn't arrived, or that was taken for an earlier command's first echo.
- The lamp stays wrong if every try is lost, or if a delayed or repeated echo of an earlier command ends the
  wait, as one of the same level does.

## Dimmers that round
A dimmer with 254 steps may answer 80 with 79. A room's `tolerance` says how far off a report may be, from 0 to
5 percentage points. It's 0 if it's left out, and 2 in the sample home.

- A report counts as the nearest known level within the tolerance. The known levels are the one that the light
  is set to, and each that it was sent within the echo window. A tie goes to the level that the light is set
  to, and otherwise to the lower.
- But a report of 0 may count as a lit level, or a report of on as off, only if that level was sent within the
  echo window. Unless it could be an echo, switching off or on is always a press.
- It's then handled as a report of that level, and the status goes on showing the level that was set.
- Any other report is taken at its own level, and one above 100 is refused.
- A report of on that counts as off still shows that the lamp glows. So it doesn't cost a warning, and doesn't
  answer an off, which is resent as the plan says. The first of a row also calls for another off once the room
  is empty, unless one has been sent since. After that the lamp is left alone, even if it glows.
- A light that's pressed off from a lit level within the tolerance of off is still sent off when its room
  empties, in case it glows.

The limit is that a small move of the dial goes unnoticed, such as from 80 to 79. So does a move between off and
a level within the tolerance of it, while it could be an echo. Very low levels have two more limits:
- If a lamp that was set to 2 is waved back at night, and pressed off within that command's echo window, the
  press counts as an echo of 2. So a later wave brings the lamp back again.
- If a warning level of 3 can still echo when the room empties, and the dimmer answers off with 2, each answer
  counts as 3 and gets a new off. That goes on until the echo window of 3 ends.

## Night
The daemon keeps the schedule, and sends each room `presence_event_night_began` and
`presence_event_night_ended`. The sample daemon reads them as `0:06:00 night hall` and `7:00:00 day hall`.
Every room starts in day, so after a restart at night, tell each again. A status's `is_night` is as last told.

| In a room's plan | Stands in for | Limits |
|-|-|-|
| `night_level` | `on_level` | From 0 to the on level. With 0, walking in lights nothing |
| `night_warning_level` | `warning_level` | Above 0 and below the night level. Ignored with no warning, or a night level of 0 |

- Neither event changes a light. A room goes over to night levels once its light is manual, or is off and
  it's too late to wave. So a light that's on when night begins carries on as by day.
- It goes back at its first motion or press by day, so morning lights nobody who's lying still.
- On night levels, nothing is learned or forgotten. Presence, timeouts, daylight, the switch, echoes and
  resends work as by day, and any level can still be set by hand.
- If a manual light goes out with the room, a wave on night levels brings it back at its own level, as a
  manual setting, whatever the night level or the daylight. Other motion gets only the automatic light.
  So does that wave, if the light may have been pressed off when the room emptied, as the warning judges that.

[NOTES.md](NOTES.md) has the finer rules.

## What's proved
These hold for every plan and every series of events. [rules.stet](rules.stet) has the exact words, as
what one call may do. [proved.stet](proved.stet) proves the main rules again over a series of calls, from
what a daemon can see.

**Presence**
- A room where motion was seen after all its doors closed stays occupied until one of them opens or its
  safety timeout ends.
- A room is empty at the first call that comes a safety timeout or more after its last motion or press.
- Who could have left a room, each timeout's length, and what's learned and forgotten are as "How it
  decides", "Night" and NOTES.md say.

**The switch**
- A manual setting stands until the room empties, and then it ends. Until then its light is sent no other
  level. It's sent its own only when a first echo shows that the press was undone, or a wave on night levels
  brings it back, and for those commands' resends.
- After motion in a room whose light was set over a minute ago, the setting lasts for at least the quiet timeout,
  whatever happens at the doors or in other rooms, unless the switch is pressed again.
- A report counts as the level that "Dimmers that round" says. With a tolerance of 0, that's always its own.
- An echo is never a press, so it never begins or changes a manual setting, and is no sign of anyone. An echo
  is any report within the tolerance of a level that was sent within the echo window.
- A report that counts as the level that the light is already set to isn't a press either, unless the switch
  is coming back to that level from another, as NOTES.md says.
- Every other report is a press, and sets the light by hand to the level that it counts as.
- A report of off from a light that's set to on, or the reverse, is a press of just that level, unless it's an echo.

**Lights**
- An automatic light is off in daylight. In the dark, an occupied room's is at its on level until the warning,
  and then at its warning level. On night levels, the night's two stand in for those.
- The warning leaves a light alone if it's already dimmer, or may have been pressed off. That's when its
  switch last reported 0, and the report counted as off but wasn't the first echo of an off command.
- Motion ends a warning, and no event makes a room empty too soon for a whole one.
- In an empty room, the latest level to be sent or reported is 0. That leaves out reports of on that count as
  off, after the first of a row.

**Night**
- A room goes over to night levels, and back, when "Night" and NOTES.md say.
- At night, a light that's set to off is never sent more than its night level, unless a wave is bringing it
  back at the level that it had. A manual light that went out by day may come back at the on level instead.
- If a manual light may have been pressed off when its room emptied, a wave gets only the automatic light.
- Night beginning or ending sends the commands that a tick would, and leaves every room's presence, light,
  manual setting, learning and time of emptying as a tick would.
- Until night first begins in a room, its light is sent only the day's levels, or its own while it's manual.

**Commands and checks**
- A new command is sent exactly when an automatic light's level changes, a wave brings back a manual light,
  a first echo shows that a press was undone, or an empty room's light may still be on. A call returns at most
  one for each room, in the plan's order.
- While a command waits for its echo, it's resent at the first call after each window, as often as the plan
  says and no more. NOTES.md says which reports end the wait.
- While a room stays empty and no lit level can still echo, a switch that doesn't report 0 is sent at most two
  commands and their resends.
- The next check is exactly the earliest time at which a room's warning begins, it empties or a resend is
  due, and there's none when every room is empty and nothing is left to resend. A tick that comes before
  it sends nothing and changes no status.

**Bad input**
- A plan is refused exactly when it breaks a limit in [plan.stet](plan.stet), and the refusal names a
  part that does.
- An event is refused exactly when its kind, time, room, door or level is bad, the reason names one that is,
  and nothing changes. An unknown kind is named before any other fault.
- The library's code never panics, and every call returns.

### Where the proofs stop
- They're about reports and commands, and not about people and lamps. A resend may be lost too, and a lamp
  that reports 0 may still be lit.
- They protect only what counts as a press. A real press that looks like an echo, or that moves between lit
  levels no further than the tolerance, isn't one, so a later command may undo it. And an old level that's
  reported outside its window does count as one.
- That the commands always come to an end, given only ticks and one timely echo of each, is only tested. While a
  lit level can still echo in an empty room, each report that counts as that level gets a new off.
- A warning is only whole if the daemon sends each tick on time, and before any other event of that
  millisecond. A late call finds that a room has emptied, which also ends its manual setting. If that
  call brings motion, it isn't a wave for the manual light, which hasn't gone out yet.
- They don't cover the generated C interface, or C's own duties, such as passing valid pointers. Running
  out of memory aborts the process. Inside `presence_TRY` the daemon survives that, but has to make a new
  director.

## What's only tested
The C interface, that it returns whatever bytes a plan or an event holds, which fields each kind of event
reads, and the sample daemon. Besides examples, the tests live random days over a radio that
delays, repeats, reorders and loses echoes, and random evenings with a modeled lamp: some at its switch,
and some over a radio that loses commands, where the lamp has to catch up. Both radios are also tried with
dimmers that round. On other evenings presses cross slow commands, and the lamp has to end up at the level
that the status shows. Random nights are compared with a plain model, and in others a lamp that's switched
off has to stay off. From random states, with dimmers that round even off, the commands have to end.

On average, an event takes under a microsecond in a home of 30 rooms, and 30 to 50 with 1,000.
