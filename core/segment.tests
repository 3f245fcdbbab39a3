import ../tests/helpers { minute, minutes }

fn hour(start: Int) -> Period { Period { start: minute(start), end: minute(start + 60) } }

fn complete_visit(from: Int, to: Int) -> Segment {
  Segment { kind: :complete, since: minute(from), seen_until: minute(to), until: minute(to) }
}

test "a visit is counted where it began, and averaged where it last had time" {
  parts = [0, 60, 120].filter_map(start => complete_visit(50, 130).totals_in(hour(start)))
  expect parts.map(part => part.time()) == [10, 60, 10].map(minutes)
  expect parts.map(part => part.visit_count()) == [1, 0, 0]
  expect parts.map(part => part.longest_stay()) == [10, 70, 80].map(minutes)
  expect parts.map(part => part.mean_visit()) == [none, none, some(minutes(80))]
}

test "a visit that ends on a boundary is only in the next period if it has no length" {
  expect complete_visit(50, 60).totals_in(hour(0))?.mean_visit() == minutes(10)
  expect complete_visit(50, 60).totals_in(hour(60)) is none
  expect complete_visit(60, 60).totals_in(hour(0)) is none
  expect complete_visit(60, 60).totals_in(hour(60))?.mean_visit() == minutes(0)
}

test "a visit's parts add up to the whole, in any order" {
  var whole = StateTotals {}, pool = StateTotals {}
  whole.add_visit(:complete, minutes(80))
  for start in each([0, 60, 120], [120, 0, 60]) {
    pool.add(try complete_visit(50, 130).totals_in(hour(start)))
  }

  expect pool == whole
}

test "a silence is cut at the boundaries" {
  segment = Segment {
    kind: :partial,
    since: minute(40),
    seen_until: minute(95),
    until: minute(180),
  }

  expect [0, 60, 120, 180].map(start => segment.silence_in(hour(start)))
    == [0, 25, 60, 0].map(minutes)
}
