# Notes

## Rules that must always hold
1. If I was seen moving after all the room's doors closed, the room stays occupied until a door
   opens or its safety timeout ends.
2. What I set at the wall switch stands until the room empties. While it stands, my light is sent no
   level but mine, and a resend never overrides what I'm known to have set by hand.
3. An echo of the director's own command, or of its resend, is never taken for my choice, even if my
   dimmer rounded it within the tolerance.
4. An automatic light that's on dims for the whole warning before a timeout puts it out, and a wave
   brings it back.
5. No light is left burning: an empty room's light is turned off, and a room empties within its
   safety timeout of the last sign of anyone. A lamp that keeps answering off with a glow is left
   alone after one more off and its resends.
6. A daemon that sleeps until the next check misses nothing.
7. A bad plan or event is refused and changes nothing. It never crashes the daemon.
8. A command that my switch never answers is repeated as often as the plan says, and no more.
9. At night, a light that's set to off is never sent more than its night level, unless my wave is bringing
   back the light that I had.
10. Night beginning or ending never by itself changes a light, a manual setting, or when a room empties.
11. Where night never begins, the night levels make no difference to any answer.
12. With a tolerance of 0, every report is taken at its own level, and no rule on rounding changes any answer.
13. A report of off from a light that's set to on, or the reverse, is my choice unless it could be an echo.
14. If nothing happens but ticks, and each command gets one timely echo within the tolerance, the commands
    come to an end.

## Other rules
- Events in the same millisecond count in the order that they're handled.
- A door never lights an empty room, and never puts off the time at which a room empties.
- A room with no doors in the plan counts as one whose doors are all closed.
- A doorway with no sensor is a door that's always open, so a room that has one is never held for its
  safety timeout.
- A door report that repeats the door's state means nothing.
- The warning is the last part of a timeout, and isn't added to it. A check that comes late shortens it.
- A wave is the first motion after a timeout dims the light or puts it out, up to 30 seconds after the
  room's time is up, unless one of the room's doors opened or its switch was pressed in between.
- A room forgets some of its learning when it empties while it's waiting for a wave. That includes a
  manual light that goes out with no warning, but not a light that was off all along. Nothing is
  forgotten if the call that finds its time up also brings motion or a press there.
- A manual setting gets no warning. Its light goes out with the room, and a wave brings it back at the
  automatic level, except on night levels. A light that was pressed off has nothing to wave back.
- Daylight turns an automatic light on or off at once, with no warning, but never on during one.
- The radios can't tell a press from a report, so there's no separate press event, and the echo wins inside
  its window. A press of exactly a level that was sent within the window isn't manual, and in an empty room
  it's undone, until motion is seen there or the window ends. After the window, an overtaken command's echo
  is a press, and can hold the light at its warning level for the whole visit.
- The first report of off since off was last sent, inside the window, is the echo. If a second is the switch's
  last word, the light isn't dimmed, since that could turn it on. So a repeated echo can cost a warning, or
  make the switch's next report of on a press. If the echo was lost, a light that was pressed off glows for
  the warning.
- A report of the level that the light is already set to is a press only if the switch is coming back to it:
  its last report was of another level, neither report is a command's first echo, and the window has ended.
  So pressing off before entering a dark room doesn't keep it dark.
- A press shows that someone is in the room, as motion does, but it doesn't shut anyone in, since a
  switch may be outside its room's door.
- A sign of leaving that's ignored for a manual light isn't remembered, and a room that's already leaving stays
  so when the press turns a minute old. A wave that brings back a manual light isn't a press.
- A light's latest command waits for its echo. The wait ends when the switch reports that level, a press,
  or something that may be one: another level that isn't a command's first echo. A first echo is a level's
  first report since it was last sent, inside its window. An earlier command's doesn't end the wait.
  Nor does a report of on end the wait for off, if it counts as off.
- The command that puts back an undone press changes no presence, timeout or learning. There's at most one
  for each press, and none for a light that a wave brought back, which has been sent its level already.
- If a level is sent twice before either echo comes, only one echo is a first. So a press between the two
  echoes isn't put back.
- A command that's still waiting 1 ms after its echo window ends is resent. Each resend has a whole window
  of its own, from when it's really sent.
- Any other command for the light replaces the waiting one, and has its own full count. That includes the
  off that answers a report of on in an empty room, and the command that puts back an undone press.
- A call takes its event first, and then resends what's still due, once, however late it comes.
- A resend changes no presence, timeout or learning, and doesn't start or end the wait for a wave.
- A resend doesn't make a second echo due. So if a command's echo comes after its window, the resend's echo is
  a second report of that level. If another command has replaced it, that report ends the new command's wait,
  and if it's of off it can cost a warning. It isn't manual.
- A resent off answers an earlier report of on, so that report costs no further off when the room empties.
- A door that leads to an unknown kind of place is a bad door, like any other.
- Night begins and ends for one room at a time, and every room starts in day. Neither event is a sign of
  anyone, and a repeat means nothing. Like any call, each also does what a tick would.
- A room goes over to night levels at the first moment of night when its light is manual, or is set to off
  and no motion could count as a wave. Until then, everything is as by day. Going over needs no check.
- A room goes back at its first motion or press by day, which is handled wholly as by day, so it may be a wave
  that teaches the room. If night begins again before that, the room is still on night levels.
- On night levels, the night level and the night warning level stand in for the day's two, and nothing is
  learned or forgotten. What's already learned still lengthens the timeouts.
- On night levels, a wave brings back a manual light that went out with the room, at its level and as a manual
  setting, whatever the night level or the daylight. That command has its echo window and its resends.
- A press of off that was taken for an echo doesn't end a manual level, but if it's the switch's last word when
  the room empties, a wave gets only the automatic light. One that was taken for off's first echo doesn't count.
- A room whose time was up before it went over forgets as by day, however late the call that finds it empty.
- A manual light that went out just before night began is waved back at the on level, since the room can't go
  over while motion could be a wave. Rule 9 allows that.
- Motion that comes after a room's time is up, but before the tick, isn't a wave for a manual light, which hasn't
  gone out. It gets only the automatic light, so with a night level of 0 it puts the lamp out.
- The rules above mean the level that a report counts as, which README.md gives.
- A press that counts as a known level is treated as a report of that level, so rule 2 doesn't cover a move of
  the dial that's within the tolerance. That includes pressing off from a level that's so low, within the echo
  window of that level's command, so a wave on night levels can still bring that lamp back.
- The off for a lamp that was pressed off from so low a level isn't sent if it has been sent off since.
- A rounded echo is never a press, even if it counts as a manual level that the switch is coming back to. So it
  doesn't restart the timeout, as an exact report of that level would.
- A row of reports of on that count as off ends only with another report from that switch, and not with a command.
- Such a report doesn't use up the first echo of off, which only a report of 0 does. Until then, each can show
  that off has undone a press.
