# Reviews

## 2027-01-09, of 84be9f3, after "Skip waits"

One small bug. I saw no wrong grade, lost take or panic.

### What was tried

All of it was on the built page in Chromium, with real key, mouse and touch events and stepped frames.

- The ticket's case 1 tick by tick, the guides of case 7, and the fit of the stage and the meters in
  eight small windows.
- Six random takes and pickups in each scene, with dips and early cuts. Each was played with the
  switch off and on. The ticks played, the microphone, the meters and the alarm matched a separate
  model, and so did each edit's choice of takes and what it showed.
- Sixty whole takes of one scene. A frame took no longer at the end, and the heap was 44 MB.
- 1,200 random keys, clicks, seeks and changes of scene, keys behind the help, two fingers and a pen.
- Full storage, which gets a notice, and a saved best that's cut short, which is ignored.
- slow/listen.mjs, which passes. Nobody has yet judged the sound by ear.

### Bug

**The tape reaches only every tenth tick, so a short dip can't be sought and looked at.**
- Input: on The Terrace, roll with the boom at (300, 70, -2). At about tick 259, aim at (300, 128)
  for 28 ticks, go back, and cut. That gave one dip, over ticks 291–297, listed as "Boom in shot at
  0:04, 0.1 s". Pause the playback, and drag along the tape over the red mark, or use the arrow keys.
- Right answer: the picture shows the microphone in the frame, with "Boom in shot". README.md says
  "While it's paused, any moment can be seen", and the ticket says that the player "can seek to any
  moment and see it".
- What it did: both ways went between ticks 290 and 300, which are clean, and never showed the dip.
  Playing does show it, for a tenth of a second. The random
  takes had such a dip too, at tick 1827 alone.

### For the owner to decide

These follow from choices in README.md or from how a browser works, but could trouble a player.

1. **No countdown on The Terrace has a ring,** from any of its eight lines, since the ring waits until
   1.5 seconds before its line. The ticket says that "throughout a countdown" the ring and the other
   guides are for the line that's rolled from. Should it show for the whole countdown?
2. **A dip in a wait is a flash.** With the switch on, the button of the dip above plays ticks 246–269,
   291–297 and then 333 on. So the dip gets a tenth of a second between two jumps, and its run-up is
   lost. Should it keep 15 ticks on each side, as a line does?
3. **The Left key can't rewind past a wait while playing with the switch on.** In case 1's take, from
   tick 390, it got back to 333 in six presses, and 14 more got no further. Pausing first gets round it.
4. **Clicking the switch takes the keys from the stage.** In a take, the arrows then don't move the
   boom, and Space flips the switch in place of the microphone. In playback, Space flips it in place
   of pausing. The key S doesn't move the focus.
5. **A rehearsal still starts by pointing at the wrong actor.** From The Evening Ferry's line 3, the
   ring and the meters are on Rosa for the first second. The ticket mended that only for countdowns.
6. **A graze isn't a dip.** At rest at (350, 121.2, -2), the microphone is 3 mm inside The Terrace's
   first frame, and the take isn't spoiled. That favors the player, but the edit could show it.

## 2027-01-09, of 285be8a, a second look

Three small bugs, two of them on phones. I saw no wrong grade, lost take or panic. The code hasn't
changed since the review above, so its bug is still open.

### What was tried

All of it was on the released site in Chromium. Phones and touches were emulated, with no real device.

- The sound in real time, near and far, at six sample rates from 8 to 192 kHz. It was also heard
  after 150 changes of scene, on a tenth of the processor, and with a slow or failing download.
- A whole take on screens of 5 to 240 Hz, which scored the same on all eight.
- A take of wild swings in each scene, with the alarm compared at each tick to the pole and the
  shadow as they're drawn. There was no false alarm, and the deepest graze let through was 4.5 mm.
- Going between three scenes that each had takes, a pickup and an edit, with each of those chosen.
- Cuts on each side of a passage's end and the scene's end, and seeking outside a take or a pickup.
- Leaving in a take and coming Back, reloading just after a take, two real tabs, blocked storage,
  and saving over a damaged best.
- Plain http, other keyboards, two thumbs, and where the page is scrolled to on phones and laptops.

### Bugs

**1. On a touch screen, the Twist, Flip and Cut buttons do nothing while a finger holds the boom.**
- Input: at 844 by 390, roll a take. Drag the boom with one thumb and keep it down. With the other,
  tap "Twist right", "Twist left", "Flip" or "Cut", which are beside the stage.
- Right answer: the microphone twists or flips, or the take is cut. README.md gives the buttons as
  the only way to twist by touch, and the player has to aim while following a moving actor.
- What it did: nothing, for all four. The microphone stayed at the same angle, and the take rolled
  on. The same tap on "Twist right" worked once the first thumb was lifted.

**2. On a sideways phone, a dip's button plays the dip off the screen.**
- Input: at 844 by 390, roll on The Terrace. Two seconds in, drag the boom 70 cm down and back, and
  cut. Scroll just far enough to reach "Boom 0:02", and tap it.
- Right answer: the picture comes into view and shows the dip, as it comes into view for a take's
  button. SPEC.md says that playback presents every dip, and this button is for seeing one.
- What it did: the page stayed where it was, with the top two thirds of the picture off the screen.
  "Boom in shot" lit up over the actors' legs, and the microphone wasn't seen. The same part is cut
  off at 667 by 375, and with the button in the middle of the screen, none of the picture shows.

**3. A moment offline at the first press silences the game until a reload, and the browser is blamed.**
- Input: let the page load, go offline, and press H. Come back online a second later. Wait, rehearse
  again, and then roll in another scene. A passing 503 from the server does the same.
- Right answer: the sound comes back, or the page says that it didn't load and that a reload will
  help. README.md says that the sound needs only https or localhost.
- What it did: it stayed silent in both scenes, and said "This browser can't make the sound, so go by
  the meters." The same browser had sound after a reload, which loses any takes.

### For the owner to decide

1. **The script doesn't follow the take.** At 1366 by 650, rolling from The Evening Ferry's line 9 by
   its key leaves lines 1 to 8 in view. So the highlight and the new grade are hidden, though How to
   play says to cut "once the line is graded". At 1280 by 720, lines 9 and 10 don't fit either.
2. **Cutting after the last line forfeits a clean take.** On The Terrace, the lines are over at tick
   1897, but a cut at 1900 or 2098 saves no best. How to play warns of this only for pickups.
3. **Some keys depend on the keyboard.** With a Russian layout, the R key doesn't roll. The number
   pad's 3 doesn't roll from line 3.
4. **Over plain http, the stage jumps at the first roll,** as the notice about the sound appears. It
   moves down 38 pixels at 1024 by 768, and 50 at 390 by 800. That's before "Action!".
5. **Changing thumbs flips the microphone and drops the boom.** If the second lands before the first
   lifts, it flips, and then can't drag until it's lifted and put down again.
6. **Clicking "Sound is on" in a take stops the arrows from moving the boom,** as the switch does above.
