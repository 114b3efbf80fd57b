import ../scenes/terrace

test "there's a mark for each stop, but none for a shuffle" {
  expect terrace.scene().cast.map(marks_of) == [[258.0, 322.0, 436.0], [412.0, 510.0]]
}

test "a walk is announced shortly before it starts, and until it ends" {
  vera = terrace.scene().cast[1]
  expect [5.0, 10.0, 11.0, 16.0, 17.0].map(time => destination(vera, time)?.x)
    == [none, none, 510.0, 510.0, none]
}
