# Reviews

## 2027-01-09, of 84be9f3, after "Skip waits"

One small bug. I saw no wrong grade, lost take or panic.

### What was tried

All of it was on the built page in Chromium, with real key, mouse and touch events and stepped frames.

- The ticket's case 1 tick by tick, the guides of case 7, and the fit of the stage and the meters in
  eight small windows.
- Six random takes and pickups in each scene, with dips and early cuts. Each was played with the
  switch off and on. The ticks played, the microphone, the meters and the alarm matched a separate
  model, and so did each edit's choice of takes and what it showed.
- Sixty whole takes of one scene. A frame took no longer at the end, and the heap was 44 MB.
- 1,200 random keys, clicks, seeks and changes of scene, keys behind the help, two fingers and a pen.
- Full storage, which gets a notice, and a saved best that's cut short, which is ignored.
- slow/listen.mjs, which passes. Nobody has yet judged the sound by ear.

### Bug

**The tape reaches only every tenth tick, so a short dip can't be sought and looked at.**
- Input: on The Terrace, roll with the boom at (300, 70, -2). At about tick 259, aim at (300, 128)
  for 28 ticks, go back, and cut. That gave one dip, over ticks 291–297, listed as "Boom in shot at
  0:04, 0.1 s". Pause the playback, and drag along the tape over the red mark, or use the arrow keys.
- Right answer: the picture shows the microphone in the frame, with "Boom in shot". README.md says
  "While it's paused, any moment can be seen", and the ticket says that the player "can seek to any
  moment and see it".
- What it did: both ways went between ticks 290 and 300, which are clean, and never showed the dip.
  Playing does show it, for a tenth of a second. The random
  takes had such a dip too, at tick 1827 alone.

### For the owner to decide

These follow from choices in README.md or from how a browser works, but could trouble a player.

1. **No countdown on The Terrace has a ring,** from any of its eight lines, since the ring waits until
   1.5 seconds before its line. The ticket says that "throughout a countdown" the ring and the other
   guides are for the line that's rolled from. Should it show for the whole countdown?
2. **A dip in a wait is a flash.** With the switch on, the button of the dip above plays ticks 246–269,
   291–297 and then 333 on. So the dip gets a tenth of a second between two jumps, and its run-up is
   lost. Should it keep 15 ticks on each side, as a line does?
3. **The Left key can't rewind past a wait while playing with the switch on.** In case 1's take, from
   tick 390, it got back to 333 in six presses, and 14 more got no further. Pausing first gets round it.
4. **Clicking the switch takes the keys from the stage.** In a take, the arrows then don't move the
   boom, and Space flips the switch in place of the microphone. In playback, Space flips it in place
   of pausing. The key S doesn't move the focus.
5. **A rehearsal still starts by pointing at the wrong actor.** From The Evening Ferry's line 3, the
   ring and the meters are on Rosa for the first second. The ticket mended that only for countdowns.
6. **A graze isn't a dip.** At rest at (350, 121.2, -2), the microphone is 3 mm inside The Terrace's
   first frame, and the take isn't spoiled. That favors the player, but the edit could show it.
