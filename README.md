# Room Presence Light Director
Lights that follow a motion sensor tend to go out on anyone who is reading quietly. This library uses a home's
floor plan to work out who could have left each room, and directs the lights without fighting a person who has
used the wall switch.

It's written in Stet, for a smart home's daemon in C. The daemon keeps the radios and the clock, and reports
motion, doors, daylight, switch levels and when it's night. For each event, the library returns the commands to
send to the lights, and the time of its next check.

## Try it
These commands build the library and a sample daemon, which reads its events from standard input.
```sh
stet release presence.stet --lib c -o out
cc -O2 -iquote out hosts/c/daemon.c out/presence_rt.c out/libpresence.a -pthread -o out/daemon
out/daemon <<END
18:00:00 motion lounge
18:00:01 switch lounge 80
18:09:31 switch lounge 20
18:09:40 motion lounge
18:09:41 switch lounge 80
18:20:00 switch lounge 45
18:35:01 switch lounge 0
END
```
The daemon prints the commands that it would send:
```text
18:00:00 lounge 80%
18:09:30 lounge 20%
18:09:40 lounge 80%
18:35:00 lounge 0%
```
Someone sits down in the lounge, and the switch confirms each command a second later. The light dims before its
ten minutes are up, so they move, and the room learns to wait for fifteen. At 18:20 they set it to 45 by hand,
and it's left there until the room empties. hosts/c/evening.txt and hosts/c/night.txt are longer stories.

## Calling it from C
Describe your rooms and doors as [home.h](hosts/c/home.h) does, make a director from them, and pass it each
event. If you save this program in the project's folder and build it like the daemon, it prints
`room 1 to 80%`.
```c
#include <stdio.h>
#include "hosts/c/home.h"

int main(void) {
  presence_DirectorOrBadPlan made = new_director();  // This calls presence_Director_new.
  if (made.kind != presence_DirectorOrBadPlan_ok) return 1;

  int64_t now_ms = 0;
  presence_RawEvent event = {.kind = presence_event_motion, .room = STUDY};
  presence_DecisionOrBadEvent answer = presence_Director_handle_raw(&made.ok, now_ms, &event);
  if (answer.kind == presence_DecisionOrBadEvent_ok) {
    for (size_t i = 0; i < answer.ok.changes.size; i++) {
      printf("room %d to %d%%\n", (int)answer.ok.changes.data[i].room, answer.ok.changes.data[i].level);
    }
    presence_drop_Decision(&answer.ok);
  }
  presence_drop_Director(&made.ok);
}
```
[daemon.c](hosts/c/daemon.c) is a fuller one to copy. out/presence.h describes each field of a plan, and
`presence_Director_status`, which says what's known of a room. Your daemon has these duties:
- Use a clock that never goes back, and call a director from one thread at a time.
- Send the changes in order. Pass a *tick* event at the answer's `next_check_ms`, unless another event comes first.
- Report how everything stands at startup and after a restart: doors, night and daylight before switches and
  motion. Until then it's day, each door counts as open, and each light as off, so one that was left on burns on.
- Report motion each time that it's detected, and now and then while a sensor stays active.
- Pass on every level that a switch reports, from 0 to 100 as in the commands. For a fade, pass on only the last.
  Report a lit lamp as at least 1, and one that's off as 0, or a repeat may look like a press.

## How it decides
This is the outline, and [NOTES.md](NOTES.md) has the finer rules.

| What's known of a room | Its presence | It empties after |
|-|-|-|
| Motion was seen after all its doors closed, and none has opened since. | `shut_in` | its safety timeout |
| Someone was seen, and could have left. | `likely` | its quiet timeout |
| An outside door opened or closed. Or someone appeared in an empty room next door, by a door that was open, within a minute of motion, a press or a door opening here. | `leaving` | its exit timeout |

**The light.** An occupied room is lit while it's dark, and dimmed for the last part of its timeout as a *warning*.
A *wave* is the first motion after a timeout has dimmed the light or put it out, up to 30 seconds after the room's
time is up. It brings the light back, and teaches the room to wait longer.

**The switch.** A switch reports its level without saying why it changed. So a report of a level that was sent
within the room's *echo window* is taken for an *echo* of that command, and the first such report is its *first
echo*. Any other change is a *press*, which makes the light *manual*. It's then sent no other level until the room
empties, when it goes out with no warning. Once the press is a minute old, nothing makes the room `leaving`,
though an opening door still ends `shut_in`.

**The radio.** A command that the switch doesn't answer is resent after each echo window, up to the room's
`resends` times. If a command's first echo shows that it has landed on top of a press, the pressed level is sent.

**Dimmers that round.** A dimmer may answer 80 with 79. So a report that's within the room's `tolerance` of the
light's level, or of one that can still echo, counts as that level. A report of on that counts as off is a *glow*.

**Night.** The daemon tells each room when night begins and ends, and neither changes a light. Once the light is
manual, or is off and it's too late to wave, the room goes over to its *night levels*, which stand in for its on
and warning levels until its first motion or press by day. With a night level of 0, walking in lights nothing.
On night levels, a wave brings back a manual light that went out with the room, as it was set.

## Limits
**It can't see people.**
- A sensor that repeats its motion after the door has shut behind you holds the room for its safety timeout.
- A lamp that was set by hand over a minute earlier burns for the quiet timeout after everyone has left.

**It can't tell an echo from a press, or a lost echo from a lost command.**
- A press of a level that was just sent isn't manual, so a later command may undo it, at once in an empty room.
  If that level's echo was lost, the press is taken for the first echo, so a lamp that was pressed off may be lit
  for the warning.
- An old level that's reported after its window, or before a resend gets through, looks like a press. A late echo
  of the warning can hold the light at that level for the whole visit.
- A resend can undo a press whose report hasn't arrived, or that was taken for an earlier command's first echo.
- The lamp stays wrong if every try is lost, or if a delayed or repeated echo of an earlier command stops the
  resends, as one of the same level does.

**Rounding hides small changes.**
- A move of the dial within the tolerance goes unnoticed, such as from 80 to 79. So does a move between off and a
  very low level, while it could be an echo. If a lamp at 2 is waved back at night and pressed off within the echo
  window, a later wave brings it back again.
- If a warning level of 3 can still echo when the room empties, and the dimmer answers off with 2, each answer
  counts as 3 and gets a new off, until that window ends.
- A lamp that keeps glowing is left alone after one more off and its resends.

**It relies on the daemon.**
- A restart loses manual settings, who's shut in, night and learning, and a lamp that's reported lit becomes manual.
- A warning is only whole if each tick comes on time, and before any other event of that millisecond. A late call
  may find that a room has emptied, which ends its manual setting. If it brings motion, that isn't a wave for the
  manual light, so with a night level of 0 it puts the lamp out.
- Running out of memory aborts the process. Inside `presence_TRY` the daemon survives that, but has to make a new
  director.
- The sample daemon's hours run on past 24, so a minute after midnight is `24:01:00`, and `0:01:00` is refused.

## What's proved
These hold for every plan and every series of events. [rules.stet](rules.stet) says exactly what one call may
do, and [proved.stet](proved.stet) proves the main rules again over a series of calls, from what a daemon can see.

- A room where motion was seen after all its doors closed stays occupied until one of them opens or its safety
  timeout ends. Any room is empty at the first call that's a safety timeout or more after its last motion or press.
- A manual setting stands until the room empties, and its light is sent no other level. After motion in a room
  whose light was set over a minute ago, nothing but another press ends it before the quiet timeout.
- An echo is never a press, even if it's rounded within the tolerance. Switching a light off or on is always a
  press, unless it could be an echo.
- An automatic light is off in daylight. In the dark it's on until the warning, and then dimmed, unless it's
  already dimmer or may have been pressed off. Motion ends a warning, and no event leaves too little time for one.
- In an empty room, the latest level to be sent or reported is 0, leaving out a glow that follows another. While
  the room stays empty and no lit level can echo, a switch that doesn't report 0 is sent at most two commands and
  their resends.
- An unanswered command is resent as often as the plan says, and no more.
- At night, a light that's set to off is never sent more than its night level, unless a wave is bringing it back.
  Night beginning or ending does no more to a light than a tick would, and until it first begins, a light is only
  sent the day's levels or its own.
- The next check is the earliest time at which a warning begins, a room empties or a resend is due. A tick that
  comes before it sends nothing and changes no status.
- Presence, timeouts, learning, night levels, what a report counts as and when a command is sent all follow "How
  it decides" and NOTES.md. A call returns at most one command for each room, in the plan's order.
- A plan is refused exactly when it breaks a limit in [plan.stet](plan.stet), and an event exactly when its kind,
  time, room, door or level is bad. The refusal names a real fault, an unknown kind first, and changes nothing.
- The library's code never panics, and every call returns.

The proofs are about reports and commands, and not about people and lamps. They protect only what counts as a
press, and a lamp that reports 0 may still be lit. They don't cover the generated C interface, or C's own duties,
such as passing valid pointers.

## What's only tested
- The commands always come to an end, if nothing happens but ticks and one timely echo of each.
- A modeled lamp ends up at the right level over radios that lose or delay commands, and one that's switched off
  at night stays off. Random days are also checked over a radio that repeats, reorders, rounds and loses echoes,
  and random nights against a plain model.
- The C interface returns whatever bytes a plan or an event holds, and each kind of event reads only its own fields.
- The sample daemon and the two examples above print what they should.

On average, an event takes under a microsecond in a home of 30 rooms, and 30 to 50 with 1,000.

To check a change, run `stet prove --thorough` and then `stet test --thorough --scripts`. In tests/, each file
has the examples for one topic, random/ has the random tests, and support/ has the daemon, radios and homes that
they share.
