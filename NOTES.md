# Notes

## Open questions about the spec
- **How late can an echo be?** A report of a level can't be told from a press that chose the same
  level. The daemon gives an echo window, and inside it the echo wins, since the spec says "never".
  So a press of exactly a level that was commanded within the window isn't manual. The director still
  turns off a light that was reported on: when the room empties, or at once if it's already empty. So
  such a press in an empty room is undone, until motion is seen there or the window ends.
- **Is a second report of off, inside the window, a press or a repeated echo?** The first is taken for the
  echo. If a second is the switch's last word, the light isn't dimmed, since that could turn it on. So a
  repeated echo can cost a warning, and if the echo was lost, a light that was pressed off glows for one.
- **Is a report of the level that the light is already set to a manual choice?** Only if the switch is
  coming back to it. Otherwise it may be a very late echo, or a switch that repeats its state.
- **Is a doorway with no sensor a door?** Here it's a door that's always open, so a room that has
  one is never held for its safety timeout.
- **Is a manual setting dimmed as a warning?** Not here, since it "stands until the room empties".
  So a light that was set by hand goes out with no warning.

## Rules that must always hold
1. If I was seen moving after all the room's doors closed, the room stays occupied until a door
   opens or its safety timeout ends.
2. What I set at the wall switch stands until the room empties.
3. An echo of the director's own command is never taken for my choice.
4. An automatic light that's on dims for the whole warning before a timeout puts it out, and a wave
   brings it back.
5. No light is left burning: an empty room's light is turned off, and a room empties within its
   safety timeout of the last sign of anyone.
6. A daemon that sleeps until the next check misses nothing.
7. A bad plan or event is refused and changes nothing. It never crashes the daemon.

## Other rules
- Events in the same millisecond count in the order that they're handled.
- A door never lights an empty room, and never puts off the time at which a room empties.
- A room with no doors in the plan counts as one whose doors are all closed.
- A door report that repeats the door's state means nothing.
- The warning is the last part of a timeout, and isn't added to it. A check that comes late shortens it.
- A wave is the first motion after a timeout dims the light or puts it out, up to 30 seconds after the
  room's time is up, unless one of the room's doors opened or its switch was pressed in between.
- A room forgets some of its learning when it empties while it's waiting for a wave. That includes a
  manual light that goes out with no warning, but not a light that was off all along. Nothing is
  forgotten if the call that finds its time up also brings motion or a press there.
- Daylight turns an automatic light on or off at once, with no warning.
- A report of the level that the light is already set to is a press if the switch is coming back to it:
  its last report was of another level, neither report is a command's first echo, and the window has ended.
- A press shows that someone is in the room, as motion does, but it doesn't shut anyone in, since a
  switch may be outside its room's door.
