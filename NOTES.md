# Notes
README.md explains the words that are used here, and gives the main rules and the limits.

## Rules that must always hold
1. If I was seen moving after all the room's doors closed, the room stays occupied until a door
   opens or its safety timeout ends.
2. What I set at the wall switch stands until the room empties. While it stands, my light is sent no
   level but mine, and a resend never overrides what I'm known to have set by hand.
3. An echo of the director's own command, or of its resend, is never taken for my choice, even if my
   dimmer rounded it within the tolerance.
4. An automatic light that's on dims for the whole warning before a timeout puts it out, and a wave
   brings it back.
5. No light is left burning: an empty room's light is turned off, and a room empties within its
   safety timeout of the last sign of anyone. A lamp that keeps answering off with a glow is left
   alone after one more off and its resends.
6. A daemon that sleeps until the next check misses nothing.
7. A bad plan or event is refused and changes nothing. It never crashes the daemon.
8. A command that my switch never answers is repeated as often as the plan says, and no more.
9. At night, a light that's set to off is never sent more than its night level, unless my wave is bringing
   back the light that I had.
10. Night beginning or ending never by itself changes a light, a manual setting, or when a room empties.
11. Where night never begins, the night levels make no difference to any answer.
12. With a tolerance of 0, every report is taken at its own level, and no rule on rounding changes any answer.
13. A report of off from a light that's set to on, or the reverse, is my choice unless it could be an echo.
14. If nothing happens but ticks, and each command gets one timely echo within the tolerance, the commands
    come to an end.

## Other rules

### Presence
- Events in the same millisecond count in the order that they're handled.
- A door never lights an empty room or puts off its emptying, and a report that repeats its state means nothing.
  A room with no doors counts as shut, and one with a doorway that has no sensor never does.
- A press shows that someone is in the room, as motion does. It doesn't shut anyone in, since a switch may be
  outside its room's door. A wave that brings back a manual light isn't a press.
- A sign of leaving that's ignored for a manual light isn't remembered, and a room that's already `leaving` stays
  so when the press turns a minute old.

### Warnings, waves and learning
- Daylight turns an automatic light on or off at once, with no warning, but never on during one. The warning also
  leaves a light alone if it's already dimmer, or may have been pressed off.
- Motion isn't a wave if one of the room's doors has opened, or its switch has been pressed, since the light was
  lowered. Nor is it if the light was off already. By day, a wave brings a manual light back as an automatic one.
- A wave makes the room's quiet timeout half as long again, up to its safety timeout, and adds as much to its exit
  timeout. A room that empties while it's waiting for a wave forgets an eighth of what it has learned, even if
  its light was manual, unless the same call brings motion or a press there.

### Reports
- A report counts as the nearest known level within the tolerance, or else as its own, and the other rules mean
  that level. The known levels are those sent within the echo window, and the light's own unless just one of it
  and the report is off. A tie goes to the light's own level, and otherwise to the lower.
- A report of the light's own level is a press only if the switch is coming back to it: its last report was a
  possible press, this level hasn't been sent since it was last reported, and no level within the tolerance of
  the report can still echo. So pressing off before entering a dark room doesn't keep it dark.
- An echo of another level than the light's is a *possible press* if it isn't a first echo. It changes no setting,
  and is remembered until the next report or command. If it's a report of 0 that counts as off, the light *may
  have been pressed off*. So a repeated echo can cost a warning, or make the switch's next report a press.
- A level has only one first echo since it was last sent, however often it was sent. So a press between the
  echoes of two such commands isn't put back, and if a command's echo is late, its resend's may be a possible press.
- A glow doesn't answer an off, use up its first echo or cost a warning, though it can show that off has undone a
  press. Of several glows in a row, only the first shows that the lamp may be on. Only another report ends a row.

### Commands
- An empty room is sent off if its lamp may be on: if since it was last sent off or pressed off, it has been set or
  reported on. A lamp that was pressed off from a lit level within the tolerance may be on too, until it's sent off.
- An undone press is put back only if the light has been sent nothing since that press, so at most once.
- A light's latest command waits until the switch reports that level, a press or a possible press. If it's still
  waiting 1 ms after its echo window, it's resent, with a whole new window from when that's really done. Any
  other command replaces the waiting one, and has its own full count.
- Every call also does what a tick would. It takes its event before it resends what's still due, and resends
  once, however late it comes.
- Neither a resend nor putting back a press changes presence, a timeout, learning or the wait for a wave.

### Night
- Neither night's beginning nor its end is a sign of anyone, and a repeat means nothing.
- A room goes over to night levels at the first moment of night when its light is manual, or is set to off and no
  motion could count as a wave. That needs no check. Until then everything is as by day: a room whose time was
  up forgets, however late the call, and a manual light that went out just before night is waved back at the
  on level.
- A room goes back at its first motion or press by day, which is handled wholly as by day, so it may be a wave
  that teaches the room. If night begins again before that, the room is still on night levels.
- On night levels, nothing is learned or forgotten, though what's already learned still lengthens the timeouts.
- A wave on night levels brings back a manual light whatever the night level or the daylight, but not if it may
  have been pressed off when the room emptied. That wave, like any other motion, gets only the automatic light.
