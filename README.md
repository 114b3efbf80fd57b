# Just Out of Shot

A game in a web page. You hold the microphone boom on a love scene, and try to catch every line
while keeping the pole and its shadow out of the picture. There are three scenes. All of the sound
is synthesized as you play, so wear headphones.

1. **Rehearse** to see the actors' marks and the camera's moves, and to try the boom.
2. **Roll** a take. Stay close to whoever is speaking, point at their mouth, and don't hurry.
3. **Watch the playback** through the camera, with the sound that you caught and every dip.

| To | Mouse | Touch | Keys |
|-|-|-|-|
| Swing the boom | Move | Drag | Arrows |
| Flip the microphone to the other side | Click | A second finger | Space or F |
| Twist it a notch | Scroll | Buttons | A and D |
| Rehearse, roll, cut, mute | Buttons | Buttons | H, R, Esc, M |

It's written in Stet, whose pages are experimental. It has only been tried in Chromium. The sound
needs https or localhost, and without that the page says so and plays in silence.

    stet run --watch                # serves it at http://127.0.0.1:8080
    stet prove && stet test         # the tests need Node 22.15 or later, and Chromium
    stet build && slow/listen.mjs   # listens to the built page for a minute or so
    stet release                    # writes the site to site/dist

## The rules that it keeps

**A take is spoiled only if the pole or its shadow enters the camera's frame.** The microphone
counts as part of the pole.
- Proved: a take is spoiled exactly when, at some tick, one of the two covers a point of the frame.
  Each is measured as a row of discs, in whole millimeters. Bad sound or an early cut can't spoil a
  take, and nothing from a rehearsal or the countdown gets into one. The list of dips has every
  spoiled tick and no other.
- Only tested: the shape of the pole, where its shadow falls, and that the discs match the drawing.
  They're 4 mm thinner all round, so a graze goes to the player.

**What is heard depends on the microphone's real distance and direction from each speaker.** The
actors and the boom share one upright plane, so the distance in the picture is the real one.
- Proved: a voice is at full level just when it's within reach, and has lost at least half by twice
  that. It's bright when the microphone points at the face, and dull when it points a right angle
  away. Coming closer, aiming better or rumbling less never makes it less clear. The level and tone
  that are worked out for the synthesizer come from where the microphone is at that tick, and in
  playback from where it was.
- Only tested: measuring the distance and the angles, that hurrying makes a rumble, and the sound
  itself. The tests measure the synthesizer's loudness and spectrum, and slow/listen.mjs checks that
  a real browser plays it, and plays it back as loud. Nobody has judged it by ear yet.

**Every scripted line gets exactly one grade.**
- Proved: a take's report has one grade for each line, in order, even if the take was spoiled or cut
  short. A line's score is its average clarity, where a tick that wasn't recorded counts as silence.
  A whole, clean take gets just the stars that its worst line earns. Only such a take is kept as a
  best, and a later take never takes a star away.
- Only tested: the scores at which the grades change, the fault that's named, and all that the page
  shows. A simple robot also plays each scene, to show that three stars can be had.

## Choices where the brief is silent

- A line is crisp from a score of 85, clear from 68, muddy from 45, and otherwise lost. Those earn
  three stars, two, one and none.
- A voice's reach is 56 cm for a murmur, 44 for a whisper and 80 for a call. Closer is no louder.
- A spoiled take runs on until it's cut. One that's cut short earns no stars, and one that's cut
  during the countdown isn't counted.
- Only the last take can be played back, until the next rehearsal, take or scene. The best stars
  and score of each scene are kept in the browser.
- A take waits while its tab is hidden.

## The code

| In site/src | |
|-|-|
| rules/ | The boom, the frame, the hearing, the grades and the session, with their claims |
| scenes/ | Each scene's script and moves |
| sound/ | The voices and the mixer, which run on the audio thread |
| picture/ | The SVG drawings of the studio, the sets and the people |
| views/ | The rest of the page |
| game, hands, headphones, commands, progress | The state, the input, the sound's output and the saving |

The page uses Stet's look, icons, tabs, dialog and shortcuts. It leaves out extra/data_table, because
the script is a list that's read in order, with nothing to sort or filter. It leaves out toasts,
because a notice has to stay beside the stage and not cover it.
