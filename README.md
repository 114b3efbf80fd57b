# Just Out of Shot

Just Out of Shot is a game in a web page. You hold the microphone boom on a love scene, and try to
catch every line while keeping the pole and its shadow out of the picture. There are three scenes,
and each has three stars to earn. All of the sound is synthesized as you play, so wear headphones.

It's written in Stet, whose pages are experimental. Only Chromium has been tried, with phones and
touches emulated, and nobody has judged the sound by ear.

## Your first take

You need Stet and Node 22.15 or later. Run this, and open http://127.0.0.1:8080.

    stet run --watch

1. Keep the pointer off the stage, and press R. A slate counts down from three, and then Anton and
   Vera play The Terrace for 35 seconds. Each line gets its grade as it ends.
2. After "Cut!", the take plays back through the camera, with the sound that you caught. The boom
   never moved, so the verdict is "Clean, but unusable". The first line is "Muddy 45", the other
   seven are lost, and on a first visit it says "Take 1 · sound 13 out of 100 · best 13".
3. Press H to rehearse, which shows the actors' marks and the camera's moves, and try the boom.
4. Roll again. Stay close to whoever is speaking, point at their mouth, keep out of the white frame,
   and don't hurry. If one line goes wrong, roll from that line, and then watch "The edit".

| To | Mouse | Touch | Keys |
|-|-|-|-|
| Swing the boom | Move | Drag | Arrows |
| Flip the microphone to the other side | Click | A second finger | Space or F |
| Twist it a notch | Scroll | Buttons | A and D |
| Rehearse or roll from the first line | Buttons above the stage | The same | H and R |
| Roll from any line | Its button in the script | The same | 1 to 9, and 0 for line 10 |
| Rehearse from any line | Its button in the script | The same | Shift and its number |
| Cut, or mute | Buttons | Buttons | Esc and M |
| Seek in playback | Click or drag on the tape | Tap or drag | Left and Right, on the tape |
| Skip the waits in playback | The switch by the tape | The same | S |

## The rules that must always hold

The rules use these words.

- A *tick* is a sixtieth of a second.
- A *dip* is an unbroken stay of the pole or its shadow in the camera's frame. The microphone counts
  as part of the pole.
- A line's *passage* runs from the end of the previous line to its own end. The first starts with
  the scene, and the last ends with it.
- A take is *whole* if it runs from the scene's start to its end, and *clean* if it isn't spoiled.
- A *pickup* is a take that's rolled from any passage after the first.
- A take *covers* a passage if it recorded all of it with no dip, even if it was spoiled elsewhere
  or cut short. The *edit* joins a scene's passages, and is *finished* once all are covered.

The proofs cover the rules, given where the boom is at each tick. How the boom swings is only tested.
So is the page: what it passes to the rules, and what it draws, plays and saves. No rule rests on a
check at run time.

### A take is spoiled only if the pole or its shadow enters the frame

- It's proved that a take is spoiled exactly when one of the two is measured as in the frame at some
  tick, even if an actor hides the shadow. Bad sound or an early cut can't spoil a take, and nothing
  from a rehearsal or a countdown gets into one.
- It's proved that the list of dips has every spoiled tick and no other, and has each dip once. A
  dip is listed as Boom if the pole was in at any moment, and otherwise as Shadow.
- The measuring is only tested: the pole's shape, and where the frame, the lamp and the shadow are.
  The pole and its shadow are measured a little thinner than they're drawn, so they can graze 4 to
  8 mm into the frame without making a dip, in a take or in the edit. Page tests compare the alarm
  with the drawing, live, in playback and under a lamp that moves.
- It's only tested that during a take the stage never moves under the pointer or a finger, unless
  the player scrolls.

### What is heard depends on the microphone's real distance and direction from each speaker

The actors and the boom share one upright plane, so the distance in the picture is the real one.

- It's proved that a voice is at full level just when it's within reach, which is 44 cm for a
  whisper, 56 for a murmur and 80 for a call. Beyond that, it halves as the distance doubles. It's
  bright when the microphone points at the face, and dull when it points a right angle away. Coming
  closer, aiming better or rumbling less never makes it less clear.
- It's proved that the synthesizer's level and tone are worked out from where the microphone is at
  that tick, and in playback from where it was. The rules ask for sound in a rehearsal, a countdown,
  a take and a playback that isn't paused. They ask for silence where the edit has a passage
  missing, and at any other time.
- Measuring the distance and the angles is only tested, as are the rumble of a hurried move and the
  sound itself. The tests measure each actor's loudness and spectrum, and check that every line
  sounds at the ticks that it's graded on.

### Every scripted line gets exactly one grade

- It's proved that every take, pickup and edit has one grade for each line, in order, even if it was
  spoiled or cut short. A line's score is its own speaker's average clarity, where a tick that
  wasn't recorded counts as silence. A line is crisp from a score of 85, clear from 68, muddy from
  45, and otherwise lost. A recorded line that isn't crisp is given the fault that cost it the most.
  One from before a pickup began is Lost 0, "not in this take".
- It's proved that during a take the lines are stamped in the script's order, each once it and those
  before it are over, and that the take's report gives each line the same grade.
- It's proved that only a whole, clean take or a finished edit gets stars, which are those of its
  worst line: three for crisp, two for clear, one for muddy and none for lost. Only such a take or
  edit becomes a scene's best, and just when it has more stars than the best so far, or as many and
  a higher score. No other scene's best changes, and shooting never takes a star away.
- The grades of single words are only tested. So is the saving of a best under the right scene, with
  edits kept apart from takes. A simple robot plays each scene, to show that three stars can be had.

### Playback presents what was caught, including every dip

- It's proved that a take is kept as soon as it stops rolling, under the scene's next number, and
  stays unchanged until a reload. Any take can be chosen, except while shooting.
- It's proved that playback goes through a take from where it began, tick by tick, just as it was
  recorded, apart from any waits that are skipped. A slow screen can't draw every tick, but playback
  always stops for a frame at the start of each dip, with "Skip waits" on or off.
- It's only tested that the page draws that frame through the camera, that playback sounds as the
  take did, even after a pause, and that a scene keeps its takes while another scene is chosen.

### Skipping the waits loses no part of a line or a dip, and changes no take

- It's proved that with "Skip waits" on, playback plays each line and 15 ticks on each side, as far
  as it has them. Only a line that the take has some of counts, and a take with none plays whole.
  In the edit every line counts, even a missing one. The other ticks are the *waits*. A dip in a
  wait plays just its own ticks, with no lead-in, and the rest is skipped. What's left plays in
  order, at its own speed. With the switch off, nothing is skipped.
- It's proved that flipping the switch moves nothing but a playback that's running. It changes no
  take that's been shot, and so no grade, verdict or edit. While shooting, it doesn't change what
  the next tick records.
- It's only tested that a whole take comes out the same with the switch on or off, that the bests
  stay as they are, and that the sound jumps with the picture.

### The edit never shows a dip, and shooting more never makes it worse

- It's proved that each passage comes from the covering take with the highest score for its line,
  the earliest on a tie, and that the line has its grade from that take. A passage is missing only
  if no take covers it, and its line is then Lost 0, "no clean take".
- It's proved that at each tick the edit has just what that take caught at that tick, with no dip,
  or else nothing if the passage is missing.
- It's proved that more takes never lower a line's score in the edit, or cost it a passage.
- It's only tested that the page draws that tick, or a "Scene missing" card, and shows each line's
  take, words and waveform.

## The remaining rules

Some of these have claims too, but count them all as only tested.

### Rehearsing and shooting

- A rehearsal starts a second before its passage. A countdown shows the three seconds before its
  passage, and a take that's cut during it isn't counted.
- A take runs until it's cut or the scene ends, even if it's spoiled, and then plays back. It waits
  while its tab is hidden.
- A pickup is headed "Pickup" unless it's spoiled, and shows no overall score.
- All through a countdown, the ring, the meters, the script's highlight and the microphone's cone
  are for the line that's rolled from. The ring never appears until a second and a half before its
  line, so the early part of a countdown, or all of it, has none.

### Playing back

- A scene that has a take has an edit. The list has the edit and then the takes, latest first, by
  number and with their verdicts. An unfinished edit says how many passages are covered, as in "6 of
  8 lines", and a finished one has a score as a clean take does.
- Choosing a take plays it with its own grades and dips. Choosing one, or the edit, ends a
  rehearsal. A rehearsal or a canceled countdown leads back to the one that was chosen.
- "Skip waits" starts off, can be flipped at any time, and holds for all scenes until a reload. The
  tape and the clock always show the scene's own time. When only a wait is left, playback jumps to
  the end and stops, and Play starts it again.
- A click or a drag on the tape goes to the tick under the pointer. With the focus on the tape, the
  arrow keys move by one tick while playback is paused, and by ten while it plays. A dip that's
  narrower than a pixel needs the keys or its button.
- While playback is paused, every tick can be reached and seen. With "Skip waits" on, playing from a
  wait or seeking into one while playing skips the rest of it at once. So a dip's button leaves out
  as much of its run-up as is a wait.

### What's saved

- The browser keeps only the stars and the score of each scene's best take and best edit. The stars
  on a scene's tab are those of its best take.
- An edit is saved as soon as it's finished, even if it isn't watched. While a scene has no takes,
  as after a reload, its best edit is shown in the list's place.
- Two tabs keep each other's bests, and an open tab saves its own again if the other's save drops
  them.

### The sound

- The sound needs https or localhost. Without that, the page says so and plays in silence.
- If the sound fails to download, the page says so. Rehearsing, rolling, playing, or choosing a
  take, the edit or a dip tries again, for as long as it fails. The sound then joins in step with
  the picture, unless it's turned off.
- Either notice takes the title's place, so that the stage doesn't move.
- At a skipped wait or a join in the edit, the sound takes a few hundredths of a second to glide to
  its new levels and rumble, or into silence. The echo is dropped at a skipped wait, and rings on
  across a join.
- The rumble is 3 dB quieter for each doubling of the device's sample rate.

### Touch, and what stays in view

- A tap on a button, a tab or the switch acts once, whether or not another finger is on the screen,
  and a finger that holds the boom keeps it. A swipe that starts on one presses nothing.
- A pen acts as a mouse, so each touch flips the microphone.
- On a phone that's held sideways, the whole stage and the meters fit the screen during a take.
- The button of a take, a line or a dip brings the whole picture into view. The Play button scrolls
  nothing, so that it stays under the finger.
- The script follows a rehearsal, a countdown and a take, where it's beside the stage and not below
  it. When one starts, and whenever the highlight moves, that line and the one before it come wholly
  into view with their grades. After the last line, that line stays in view. When a take ends, its
  verdict comes into view, and playback scrolls the column no further.

## Where things are in the code

| Where | What's there |
|-|-|
| site/src/rules/ | The boom, the frame, the hearing, the grades and the edit, with their claims |
| site/src/rules/session.stet | The work on one scene, with its parts in session/. Its playback uses reel.stet for what's skipped, and playhead.stet for where it has got to |
| site/src/scenes/ | Each scene's script and moves |
| site/src/sound/ | The voices and the mixer, which run on the audio thread |
| site/src/picture/ | The SVG drawings of the studio, the sets and the people |
| site/src/views/ | The rest of the page |
| site/src/game.stet | The page's state, and what each press does. Beside it, hands, taps and commands take the input, headphones plays the sound, and progress saves the bests |
| test/ | Scripts that check the built page in Chromium: its sound on a stepped clock, its notices and a pen |
| slow/listen.mjs | A script that listens in real time for a minute or so, which the gate doesn't run |

The other tests are beside the code that they check. Those of the page share site/src/helpers.tests,
and those of the rules and the sound share site/src/rules/fixtures.tests.

    stet prove && stet test --scripts   # proves the claims and runs the tests, which need Chromium
    stet build && slow/listen.mjs       # listens to the built page
    stet release                        # writes the site to site/dist

The page uses Stet's look, icons, tabs, dialog and shortcuts. It leaves out extra/data_table, because
the script is a list that's read in order and the takes are a row of buttons, with nothing to sort or
filter. The takes aren't tabs or a menu, because none is chosen during a rehearsal, and their
verdicts have to stay in view. It leaves out toasts, because a notice has to stay beside the stage
and not cover it.
