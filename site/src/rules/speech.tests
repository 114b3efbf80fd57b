test "a line keeps its consonants and vowels, and drops a silent e" {
  speech = speak("Come, see the plywood moon.", 2.0)
  expect speech.syllables.map(it => it.onset) == [:tap, :hiss, :tap, :tap, :hum, :hum]
  expect speech.syllables.map(it => it.vowel) == [:oh, :ee, :eh, :ee, :oo, :oo]
  expect speech.words.map(word => word.text) == ["Come,", "see", "the", "plywood", "moon."]
}

test "a question rises at its end, and a statement falls" {
  expect (speak("You love me?", 0.0).syllables.last()?.glide else 0.0) > 3.0
  expect (speak("You love me.", 0.0).syllables.last()?.glide else 0.0) < -3.0
}

test "there's a breath after a full stop" {
  speech = speak("No. Yes.", 1.0)
  expect speech.syllable_at(0.9) is none and speech.syllable_at(1.4) is none
  expect speech.syllable_at(1.1)?.vowel == :oh and speech.syllable_at(1.7)?.vowel == :eh
}

test "any text gives syllables that follow one another inside the line" (text: Text) {
  speech = speak(text, 3.0)
  var time = 3.0
  for syllable in speech.syllables {
    expect syllable.start >= time - 1e-9 and syllable.length > 0.1
    time = syllable.start + syllable.length
  }

  expect not speech.syllables.is_empty() and speech.end.is_near(time, 1e-6)
}
