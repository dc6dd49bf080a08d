fn stretch(from: Int, to: Int) -> Stretch {
  Stretch { id: "{from}", pacemaker: "kip", span: Span { from, to }, fee: 0 }
}

test "an empty rep is one gap" {
  expect Lineup(1_609).gaps(1_609) == [Span { from: 0, to: 1_609 }]
}

test "stretches may touch, and the gaps are what's left" {
  var lineup = Lineup(1_609)
  lineup.add(stretch(800, 1_200))
  lineup.add(stretch(400, 800))
  expect lineup.gaps(1_609) == [Span { from: 0, to: 400 }, Span { from: 1_200, to: 1_609 }]
  expect lineup.gaps(1_600) == [Span { from: 0, to: 400 }, Span { from: 1_200, to: 1_600 }]
  expect lineup.gaps(each(400, 800, 1_200)) == [Span { from: 0, to: 400 }]
  lineup.add(stretch(1_200, 1_609))
  lineup.add(stretch(0, 400))
  expect lineup.gaps(1_609).is_empty()
}

type Mark = Int where 0 <= it <= 12

test "a lineup agrees with a list of each meter's leader" (tries: List<(Mark, Mark)>) {
  var lineup = Lineup(10), is_led = List.filled(10, false)
  for (from, length) in tries {
    to = from + length / 3 + 1
    is_free = to <= 10 and not is_led[from..to].has(true)
    expect lineup.has_room(Span { from, to }) == is_free
    if is_free {
      lineup.add(stretch(from, to))
      for meter in from..to { is_led[meter] = true }
    }

    for end in 0..=10 {
      expect lineup.claimed_before(end) == is_led[..end].count(led => led)
      for meter, led in is_led {
        expect lineup.gaps(end).any(gap => gap.from <= meter < gap.to) == (meter < end and not led)
      }
    }
  }
}
