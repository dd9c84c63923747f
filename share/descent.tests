const n1 = Strip { side: :north, number: 1 }

fn stage(top: Floor, bottom: Floor, start: Minute) -> Stage {
  Stage { strip: n1, top, bottom, start, minutes_per_floor: 6 }
}

test "the cradle starts at the top floor, and takes the same time at each" {
  descent = Descent { strip: n1, stages: [stage(10, 1, 480)] }
  expect descent.pass(10) == Span { start: 480, end: 486 }
  expect descent.pass(4) == Span { start: 516, end: 522 }
  expect descent.pass(1) == Span { start: 534, end: 540 } and descent.end() == 540
  expect [479, 480, 485, 486, 539, 540].map(minute => descent.floor_at(minute) else 0)
    == [0, 10, 10, 9, 1, 0]
}

test "between two stages the cradle is at no floor" {
  descent = Descent { strip: n1, stages: [stage(10, 8, 480), stage(7, 1, 600)] }
  expect descent.pass(8) == Span { start: 492, end: 498 }
  expect descent.pass(7) == Span { start: 600, end: 606 } and descent.end() == 642
  expect [497, 498, 599, 600].map(minute => descent.floor_at(minute) else 0) == [8, 0, 0, 7]
}

data Unchecked is Json { strip: Strip, stages: List<Stage> }

fn is_read(stages: List<Stage>) -> Bool {
  json.try_decode<Descent>(json.encode(Unchecked { strip: n1, stages })) is not none
}

test "a descent can't be sent that skips or repeats a floor, overlaps itself or changes strip" {
  upper = stage(10, 8, 480)
  expect is_read([upper, stage(7, 1, 498)])
  expect not is_read([]) and not is_read([upper])
  elsewhere = Stage { ..stage(7, 1, 498), strip: Strip { ..n1, number: 2 } }
  lower = each(stage(6, 1, 498), stage(8, 1, 498), stage(7, 2, 498), stage(7, 1, 497), elsewhere)
  expect not is_read([upper, lower])
}

test "a descent that an earlier release saved is read as one stage" {
  saved = DescentV1 { strip: n1, start: 480, floors: 10, minutes_per_floor: 6 }
  expect saved.as_one_stage() == Descent { strip: n1, stages: [stage(10, 1, 480)] }
}
