# Just Out of Shot

A game in a web page. You hold the microphone boom on a love scene, and try to catch every line
while keeping the pole and its shadow out of the picture. There are three scenes. All of the sound
is synthesized as you play, so wear headphones.

1. **Rehearse** to see the actors' marks and the camera's moves, and to try the boom.
2. **Roll** a take. Stay close to whoever is speaking, point at their mouth, and don't hurry.
3. **Watch the playback** through the camera, with the sound that you caught and every dip.
4. **Shoot a pickup** from any line that went wrong, and **watch the edit** of your best passages.

| To | Mouse | Touch | Keys |
|-|-|-|-|
| Swing the boom | Move | Drag | Arrows |
| Flip the microphone to the other side | Click | A second finger | Space or F |
| Twist it a notch | Scroll | Buttons | A and D |
| Rehearse, roll, cut, mute | Buttons | Buttons | H, R, Esc, M |
| Roll from a line | Its button in the script | The same | 1 to 9, and 0 for line 10 |
| Rehearse from a line | Its button in the script | The same | Shift and its number |
| Seek in playback | Click or drag on the tape | Tap or drag | Left and Right, on the tape |
| Skip the waits in playback | The switch by the tape | The same | S |

It's written in Stet, whose pages are experimental. It has only been tried in Chromium. The sound
needs https or localhost, and without that the page says so and plays in silence.

    stet run --watch                    # serves it at http://127.0.0.1:8080
    stet prove && stet test --scripts   # the tests need Node 22.15 or later, and Chromium
    stet build && slow/listen.mjs       # listens to the built page in real time, for a minute or so
    stet release                        # writes the site to site/dist

## Takes, pickups and the edit

- **Kept takes.** Each scene keeps all its takes until a reload, listed by number with their
  verdicts. A new take plays back when it ends, and choosing one plays it back with its own grades
  and dips. None can be chosen while shooting.
- **Passages.** A line's passage runs from the end of the previous line to its own end. The first
  starts with the scene, and the last ends with it. The player can rehearse or roll from any passage.
- **Pickups.** A take that's rolled from after the first line is a pickup. Its countdown shows the
  three seconds before its passage, which aren't recorded or judged. It gets the next number, runs
  until it's cut or the scene ends, and plays back from where it began. Earlier lines are Lost 0,
  "not in this take". A dip spoils it, and otherwise it's headed "Pickup". It has no stars or overall
  score, and is never a best take.
- **The countdown's guides.** All through a countdown, the ring, the meters, the script's highlight
  and the microphone's cone are for the line that's rolled from.
- **The edit.** Each scene that has a take has an edit. A take covers a passage if it recorded all of
  it, with no dip in it, even if it was spoiled elsewhere or cut short. Each passage has the picture
  and sound of the covering take with the highest score for its line, the earliest on a tie. One
  that nothing covers is Lost 0, "no clean take", and plays as a silent "Scene missing" card.
- **A finished edit** has every passage covered, and gets stars and a score as a clean take does.
  Until then it says how many are, as in "6 of 8 lines". Each scene's best is saved apart from its
  best take, and compared the same way. The stars on a scene's tab need one whole, clean take.
- **Dips.** Each unbroken stay in the frame is listed once, as Boom if the pole was in at any moment,
  and otherwise as Shadow.
- **On a phone that's held sideways,** the whole stage and the meters fit the screen during a take.

## Skipping the waits

- **The switch** starts off, can be flipped at any time, and holds for all scenes until a reload. It
  affects only playback, and never changes a take, a grade, a verdict, a best or the edit's takes.
- **What's played.** With it on, a take, a pickup or the edit plays each line and 15 ticks on each
  side, as far as it has them, and every dip. Only a line that the take has some of counts, and a
  take with none plays whole. In the edit every line counts, even one that plays as the card. A
  dip in a wait plays just its own ticks, with no lead-in, and the rest of that wait is skipped.
- **The jumps.** The sound jumps with the picture, and the tape and the clock show the scene's own
  time. When only a wait is left, playback jumps to the end and stops, and Play starts it again.
- **Seeking.** While it's paused, any moment can be seen. Playing from inside a wait skips the rest
  of that wait.

## The controls, and what stays in view

- **Taps.** A tap on a button, a tab or the switch acts once, whether or not another finger is on the
  screen, and a finger that holds the boom keeps it. A swipe that starts on one presses nothing.
- **If the sound fails to download,** the page says so. Rehearsing, rolling, playing, or choosing a
  take, the edit or a dip tries again, for as long as it fails. The sound then joins in step with
  the picture, unless it's turned off. That notice, and the one for a browser that can't make the
  sound, take the title's place, so that the stage doesn't move.
- **The picture** comes wholly into view for a dip's button, as for a take's or a line's. The Play
  button scrolls nothing, so that it stays under the finger.
- **The script** follows a rehearsal, a countdown and a take, where it's beside the stage. When one
  starts, and whenever the highlight moves, that line and the one before it come wholly into view
  with their grades. After the last line, that line stays in view. When a take ends, its verdict
  comes into view, and playback scrolls the column no further. Below the stage, it doesn't follow.
- **The tape.** A click or a drag goes to the tick under the pointer. With the focus on it, the arrow
  keys move by one tick while playback is paused, and by ten while it plays. So every tick can be
  reached and seen, but a dip that's narrower than a pixel needs the keys or its button.
- **The stage** never moves under the pointer or a finger during a take, unless the player scrolls.

All of this is only tested, in Chromium, with phones and touches emulated.

## The rules that it keeps

A tick is a sixtieth of a second, and a dip is a stay of the pole or its shadow in the frame.

The proofs cover the rules, given where the boom is at each tick. How the boom swings is only tested.
So is the page: what it passes to the rules, and what it draws, plays and saves. No rule rests on a
check at run time.

**A take is spoiled only if the pole or its shadow enters the camera's frame.** The microphone
counts as part of the pole.
- Proved: a take is spoiled exactly when, at some tick, one of the two is measured as in the frame.
  They're measured a little thinner than they're drawn, so a graze of up to 8 mm may not count, in a
  take or in the edit. Bad sound or an early cut can't spoil a take, and nothing from a rehearsal or
  the countdown gets into one.
- Proved: the list of dips has every spoiled tick and no other, and an unbroken stay in the frame
  is listed once. It's blamed on the pole if that was in at any moment, and otherwise on the shadow.
- Only tested: the shape of the pole, where the frame, the lamp and the shadow are at each tick, and
  the size of a graze. Page tests compare the alarm with the pole, the shadow and the frame as
  they're drawn, live and in playback, and under a lamp that moves. They also check, in several
  windows, that the stage doesn't move under the pointer, and that it fits a sideways phone along
  with the meters.

**What is heard depends on the microphone's real distance and direction from each speaker.** The
actors and the boom share one upright plane, so the distance in the picture is the real one.
- Proved: a voice is at full level just when it's within reach, and beyond that it halves as the
  distance doubles. It's bright when the microphone points at the face, and dull when it points a
  right angle away. Coming closer, aiming better or rumbling less never makes it less clear.
- Proved: the synthesizer's level and tone are worked out from where the microphone is at that tick,
  and in playback from where it was. The rules ask for sound in a rehearsal, a countdown, a take and
  a playback that isn't paused. They ask for silence on a "Scene missing" card and at any other time.
- Only tested: measuring the distance and the angles, that hurrying makes a rumble, and the sound
  itself. The tests measure each actor's loudness and spectrum, near and far, and that every line
  sounds at the ticks that it's graded on. test/loudspeakers.mjs listens to the built page in
  Chromium, on a stepped clock, for each scene's own voices, for playback, for the edit, for skipped
  waits, for muting and after a failed download. slow/listen.mjs listens in real time, and the gate
  doesn't run it. Nobody has judged the sound by ear yet. The rumble is 3 dB quieter for each
  doubling of the device's sample rate.

**Every scripted line gets exactly one grade.**
- Proved: a take's report has one grade for each line, in order, even if the take was spoiled or cut
  short. A line's score is its own speaker's average clarity, where a tick that wasn't recorded
  counts as silence. The score sets the grade, as under "Choices where the brief is silent". A grade
  that's stamped during a take is the one that the report gives that line. A recorded line that isn't
  crisp is given the fault that cost it the most.
- Proved: a pickup and the edit also have one grade for each line. A line from before a pickup began
  is Lost 0, "not in this take". In the edit, a line has its grade from the take that's used for it,
  or else is Lost 0, "no clean take".
- Proved: a whole, clean take or a finished edit gets just the stars that its worst line earns, and
  nothing else gets any. Only such a take or edit becomes a scene's best, and just when it has more
  stars than the best so far, or as many and a higher score. No other scene's best changes, and
  shooting never takes a star away.
- Only tested: the grades of single words, that a pickup shows no score, and that the page saves a
  best under the right scene and keeps edits apart from takes. Two tabs keep each other's bests, and
  an open tab saves its own again if the other's save drops them. A simple robot also plays each
  scene, to show that three stars can be had.

**Playback presents what was caught, including every dip.**
- Proved: a take is kept as soon as it stops rolling, under the next number, and stays unchanged
  until a reload. Any take can be chosen, except while shooting.
- Proved: playback goes through a take from its start, tick by tick, just as it was recorded, apart
  from any waits that are being skipped. A slow screen can't draw every tick, but playback always
  stops for a frame at the start of each dip, with "Skip waits" on or off.
- Only tested: that the page draws that frame, through the camera, that playback sounds as the take
  did, even after a pause, and that a scene keeps its takes while another scene is chosen.

**Skipping the waits loses no part of a line or a dip, and changes no take.**
- Proved: playback skips just the ticks that "What's played" leaves out, and none with the switch
  off. No line is spoken at a skipped tick, and a take has neither the pole nor its shadow in the
  frame there. The rest play in order, at their own speed, each with what was caught at that tick.
- Proved: flipping the switch moves nothing but a playback that's running. It changes no take that's
  been shot, and so no grade, verdict or edit. While shooting, it doesn't change what the next tick
  records.
- Only tested: that a whole take comes out the same with the switch on or off, that the bests stay as
  they are, that the switch holds across scenes, and that the sound jumps with the picture. At a jump
  the last line's echo is dropped, and the levels and the rumble take a few hundredths of a second to
  glide to those that were caught.

**The edit never shows a dip, and shooting more never makes it worse.**
- Proved: each passage comes from the covering take with the highest score for its line, the
  earliest on a tie, and is missing only if no take covers it. The edit is finished just when none
  is missing.
- Proved: at each tick the edit has just what that take caught at that tick, with neither the pole
  nor its shadow in the frame, or else nothing if the passage is missing.
- Proved: more takes never lower a line's score in the edit, or cost it a passage.
- Only tested: that the page draws that tick or the card, and shows each line's take, words and
  waveform. The synthesizer takes a few hundredths of a second to glide from one take's level to the
  next, or into the card's silence, and its echo rings on across a join.

## Choices where the brief is silent

- A line is crisp from a score of 85, clear from 68, muddy from 45, and otherwise lost. Those earn
  three stars, two, one and none.
- A voice's reach is 56 cm for a murmur, 44 for a whisper and 80 for a call. Within it, closer is no
  louder.
- A shadow that's inside the frame spoils a take even if an actor hides it.
- A graze doesn't count. The pole can reach 4 to 8 mm into the frame without spoiling the take or
  being listed.
- A pen acts as a mouse, so each touch flips the microphone.
- A spoiled take runs on until it's cut. One that's cut short earns no stars, and one that's cut
  during the countdown isn't counted.
- Lines are stamped during a take in the script's order, each once it and those before it are over.
- The list has the edit and then the takes, latest first. Choosing one ends a rehearsal, and a
  rehearsal or a canceled countdown leads back to the one that was chosen.
- A rehearsal starts a second before its passage. The Rehearse and Roll buttons above the stage, and
  H and R, always start from the first line.
- The ring appears a second and a half before its line, in a countdown as at any other time. So the
  early part of a countdown, or all of it, has no ring.
- With "Skip waits" on, seeking into a wait during playback skips the rest of it at once. So a dip's
  button leaves out as much of its run-up as is a wait.
- An edit is saved as a best as soon as it's finished, even if it isn't watched. While a scene has no
  takes, as after a reload, its best edit is shown in the list's place.
- Takes last until a reload. Only the stars and score of each scene's best take and best edit are
  kept in the browser.
- A take waits while its tab is hidden.

## The code

| In site/src | |
|-|-|
| rules/ | The boom, the frame, the hearing, the grades, the edit and the session, with their claims |
| scenes/ | Each scene's script and moves |
| sound/ | The voices and the mixer, which run on the audio thread |
| picture/ | The SVG drawings of the studio, the sets and the people |
| views/ | The rest of the page |
| game, hands, taps, commands, headphones, progress | The state, the input, the sound's output and the saving |

The page uses Stet's look, icons, tabs, dialog and shortcuts. It leaves out extra/data_table, because
the script is a list that's read in order and the takes are a row of buttons, with nothing to sort or
filter. The takes aren't tabs or a menu, because none is chosen during a rehearsal, and their
verdicts have to stay in view. It leaves out toasts, because a notice has to stay beside the stage
and not cover it.
