// Turns a written line into the syllables that an actor murmurs. They aren't words, but they have
// the words' rhythm, their vowels and their tune.

// How a syllable begins: straight on its vowel, as "m" does, as "t" does, or as "s" does.
pub type Onset = open | hum | tap | hiss

// The two lowest resonances of each vowel, in hertz, in a large throat.
pub table Vowel | low: F64 | high: F64 {
  ah            | 730.0    | 1150.0
  eh            | 540.0    | 1780.0
  ee            | 300.0    | 2200.0
  oh            | 500.0    | 860.0
  oo            | 320.0    | 900.0
  uh            | 600.0    | 1250.0
}

// Times are in seconds from the start of the scene. `pitch` is in semitones from the speaker's own,
// and moves by `glide` before the syllable ends.
pub data Syllable {
  onset: Onset,
  vowel: Vowel,
  start: F64,
  length: F64,
  pitch: F64,
  glide: F64,
  force: F64,
}

pub data Word { text: Text, start: F64, end: F64 }
pub data Speech { words: List<Word>, syllables: List<Syllable>, end: F64 }

pub fn speak(text: Str, start: F64) -> Speech {
  var speech = Speech { words: [], syllables: [], end: start }, time = start
  words = text.split(' ').list()
  for index, word in words {
    // A voice sinks as its breath runs out.
    pitch = 1.5 - 3.5 * F64(index) / F64(words.size)
    syllables = say_word(word, time, pitch)
    speech.end = time + syllables.sum(syllable => syllable.length)
    speech.words.push(Word { text: word, start: time, end: speech.end })
    speech.syllables.extend(syllables)
    time = speech.end + Ending.of(word).pause
  }

  speech
}

// What punctuation does to the syllable before it, and how long a breath it leaves.
table Ending | stretch: F64 | glide: F64 | pause: F64 {
  plain      | 1.0          | -0.6       | 0.015
  comma      | 1.4          | 1.2        | 0.2
  stop       | 1.6          | -3.5       | 0.34
  question   | 1.7          | 6.0        | 0.34
}

fn Ending.of(word: Str) -> Ending {
  match word.bytes.last() {
    some(',') => :comma
    some('.') | some('!') => :stop
    some('?') => :question
    else => :plain
  }
}

fn say_word(word: Str, start: F64, pitch: F64) -> List<Syllable> {
  letters = word.lower_ascii().bytes.filter(letter => letter is 'a'..='z')
  sounds = sounds_of(letters)
  var syllables = List<Syllable>(), time = start
  for index, (onset, vowel) in sounds {
    is_stressed = index == 0 and letters.size > 3
    ending = if index == sounds.size - 1 { Ending.of(word) } else { Ending.plain }
    length = ending.stretch * if is_stressed { 0.24 } else { 0.18 }
    syllables.push(Syllable {
      onset,
      vowel,
      start: time,
      length,
      pitch: pitch + if is_stressed { 2.2 } else { 0.0 },
      glide: ending.glide,
      force: if is_stressed { 1.0 } else { 0.78 },
    })

    time += length
  }

  syllables
}

// One sound for each run of vowels. Every word gets at least one.
fn sounds_of(letters: [u8]) -> List<(Onset, Vowel)> {
  var sounds = List<(Onset, Vowel)>()
  for at in 0..letters.size {
    if not is_vowel(letters, at) or (at > 0 and is_vowel(letters, at - 1)) { continue }
    is_silent_e = letters[at] == 'e' and at == letters.size - 1 and not sounds.is_empty()
    if is_silent_e { continue }
    onset = if at == 0 {
      Onset.open
    } else {
      onset_of(letters[if sounds.is_empty() { 0 } else { at - 1 }])
    }

    sounds.push((onset, vowel_of(letters[at], letters.get(at + 1) else ' ')))
  }

  if sounds.is_empty() { sounds.push((:hum, :uh)) }
  sounds
}

fn is_vowel(letters: [u8], at: Size) -> Bool {
  letters[at] is 'a' | 'e' | 'i' | 'o' | 'u' or (letters[at] == 'y' and at > 0)
}

table onset_of(letter: u8) -> Onset {
  's' or 'z' or 'f' or 'h' or 'j' or 'x' => :hiss
  'p' or 't' or 'k' or 'c' or 'q'        => :tap
  else                                   => :hum
}

table vowel_of(letter: u8, next: u8) -> Vowel {
  'o'        | 'o' or 'u' => :oo
  'e'        | 'e' or 'a' => :ee
  'a'        | _          => :ah
  'e'        | _          => :eh
  'i' or 'y' | _          => :ee
  'o'        | _          => :oh
  _          | _          => :uh
}

// How far through the syllable a time is, from 0 to 1.
pub fn Syllable.progress(self, time: F64) -> F64 { (time - @start) / @length }

pub fn Speech.syllable_at(self, time: F64) -> Syllable? {
  @syllables.first_where(syllable => syllable.start <= time < syllable.start + syllable.length)
}
