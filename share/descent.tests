test "the cradle starts at the top floor, and takes the same time at each" {
  strip = Strip { side: :north, number: 1 }
  descent = Descent { strip, start: 480, floors: 10, minutes_per_floor: 6 }
  expect descent.pass(10) == Span { start: 480, end: 486 }
  expect descent.pass(4) == Span { start: 516, end: 522 }
  expect descent.pass(1) == Span { start: 534, end: 540 } and descent.end() == 540
  expect [479, 480, 485, 486, 539, 540].map(minute => descent.floor_at(minute) else 0)
    == [0, 10, 10, 9, 1, 0]
}
