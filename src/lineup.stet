// Who leads which part of one rep.
import server/store
import ./plan { Meters, Point, Span }
import ./split { Split }
import ./stretch { Stretch }

pub type Lineup { pub readonly meters: Meters, pub readonly stretches: List<Stretch> = [] }
  // The stretches are inside the rep and in running order, and no meter has two leaders.
  claim every stretch in @stretches { stretch.span.to <= @meters }
  claim every i in 1..@stretches.size { @stretches[i - 1].span.to <= @stretches[i].span.from }

  // This limits how long a delay can be.
  claim every stretch in @stretches { stretch.is_no_slower_than_believable() }

pub Lineup is store.Row, Equal

pub fn Lineup.new(meters: Meters) -> Lineup { Lineup { meters } }

pub fn Lineup.has_room(self, span: Span) -> Bool {
  span.to <= @meters
    and @stretches.all(other => other.span.to <= span.from or span.to <= other.span.from)
}

pub fn Lineup.add(edit self, take stretch: Stretch) {
  require @has_room(stretch.span) and stretch.is_no_slower_than_believable()
  claim @meters == old @meters
  claim @stretches.size == old @stretches.size + 1
  claim every other: Stretch {
    @stretches.has(other) == (other == old stretch or (old @stretches).has(other))
  }

  at = @stretches.find_where(other => other.span.to > stretch.span.from) else @stretches.size
  @stretches.insert(at, stretch)
}

pub fn Lineup.remove(edit self, stretch: Stretch) {
  claim @meters == old @meters
  claim every other: Stretch {
    @stretches.has(other) == ((old @stretches).has(other) and other != stretch)
  }

  if @stretches.find(stretch) is some(at) { _ = @stretches.remove(at) }
}

pub fn Lineup.report(edit self, stretch: Stretch, split: Split) {
  require Stretch { ..stretch, split }.is_no_slower_than_believable()
  claim @meters == old @meters
  claim every other: Stretch {
    @stretches.has(other)
      == (other == Stretch { ..stretch, split }
        or ((old @stretches).has(other) and other != stretch))
  }

  at = @stretches.find(stretch) else panic("it's in the lineup")
  @stretches[at].split = split
}

// The lineup for a rep of this length. A stretch that goes past its end is left out whole.
pub fn Lineup.resized_to(self, meters: Meters) -> Lineup {
  claim result.meters == meters
  claim every stretch: Stretch {
    result.stretches.has(stretch) == (@stretches.has(stretch) and stretch.span.to <= meters)
  }

  Lineup { meters, stretches: @stretches.filter(stretch => stretch.span.to <= meters) }
}

// The type's claim is only about neighbors, so that it's quick to test when a row is read.
pub proof fn no_meter_has_two_leaders(lineup: Lineup) {
  claim every later in 0..lineup.stretches.size {
    every earlier in 0..later {
      lineup.stretches[earlier].span.to <= lineup.stretches[later].span.from
    }
  }
}

// Part of a rep, which is uncovered if it has no stretch.
pub data Piece { span: Span, stretch: Stretch? = none }

// The whole rep in running order: each claimed stretch, and the gaps around them.
pub fn Lineup.pieces(self) -> List<Piece> {
  claim result.sum(piece => piece.span.to - piece.span.from) == @meters
  claim result.size > 0 and result[0].span.from == 0 and result[result.size - 1].span.to == @meters
  claim every i in 1..result.size { result[i - 1].span.to == result[i].span.from }
  claim result.filter_map(piece => piece.stretch) == @stretches
  claim every piece in result {
    if piece.stretch is some(stretch) { stretch.span == piece.span }
  }

  claim result
      .filter(piece => piece.stretch is not none)
      .sum(piece => piece.span.to - piece.span.from)
    == @claimed_meters()
  claim every piece in result { piece.span.to <= @meters }
  claim every meter in 0..@meters { has_gap_at(result, meter) == not @has_leader_at(meter) }

  claim result == pieces_of(@stretches, @meters)

  proof no_meter_has_two_leaders(self)
  var pieces = List<Piece>(), reached = 0
  for at, stretch in @stretches {
    invariant reached == if at == 0 { 0 } else { @stretches[at - 1].span.to }
    invariant pieces.sum(piece => piece.span.to - piece.span.from) == reached
    invariant pieces.is_empty() == (at == 0)
    invariant if at > 0 {
      pieces[0].span.from == 0 and pieces[pieces.size - 1].span.to == reached
    }

    invariant every i in 1..pieces.size { pieces[i - 1].span.to == pieces[i].span.from }
    invariant pieces.filter_map(piece => piece.stretch) == @stretches[..at]
    invariant pieces
        .filter(piece => piece.stretch is not none)
        .sum(piece => piece.span.to - piece.span.from)
      == @stretches[..at].sum(done => done.span.to - done.span.from)
    invariant every piece in pieces { piece.span.to <= reached }
    invariant pieces == pieces_of(@stretches[..at], reached)
    invariant every meter in 0..@meters {
      has_gap_at(pieces, meter) == (meter < reached and not @has_leader_at(meter))
    }

    if reached < stretch.span.from {
      pieces.push(Piece { span: Span { from: reached, to: stretch.span.from } })
    }

    pieces.push(Piece { span: stretch.span, stretch })
    reached = stretch.span.to
  }

  if reached < @meters {
    pieces.push(Piece { span: Span { from: reached, to: @meters } })
  }

  pieces
}

// The pieces up to `end`, which is at or after the end of the last stretch.
pub spec fn pieces_of(stretches: [Stretch], end: Point) -> [Piece] {
  last = stretches.last() else return gap_between(0, end)
  pieces_of(stretches[..stretches.size - 1], last.span.from)
    + [Piece { span: last.span, stretch: last }]
    + gap_between(last.span.to, end)
}

spec fn gap_between(from: Point, to: Point) -> [Piece] {
  if from < to { [Piece { span: Span { from, to } }] } else { [] }
}

spec fn has_gap_at(pieces: [Piece], meter: Int) -> Bool {
  any piece in pieces { piece.stretch is none and piece.span.covers(meter) }
}

pub spec fn Lineup.claimed_meters(self) -> Int {
  @stretches.sum(stretch => stretch.span.to - stretch.span.from)
}

// A stretch that goes past `end` counts as far as that.
pub fn Lineup.claimed_before(self, end: Point) -> Int {
  @stretches.sum(stretch => stretch.span.meters_before(end))
}

pub spec fn Lineup.has_leader_at(self, meter: Int) -> Bool {
  any stretch in @stretches { stretch.span.covers(meter) }
}

// What has no leader before `end`, cutting a gap there if need be.
pub fn Lineup.gaps(self, end: Point) -> List<Span> {
  require end <= @meters
  claim result.sum(gap => gap.to - gap.from) == end - @claimed_before(end)
  claim every gap in result { gap.to <= end }
  claim every meter in 0..end {
    (any gap in result { gap.covers(meter) }) == not @has_leader_at(meter)
  }

  proof no_meter_has_two_leaders(self)
  proof gaps_add_up(@stretches, @meters, end)
  @pieces()
    .filter(piece => piece.stretch is none and piece.span.from < end)
    .map(piece => Span { from: piece.span.from, to: min(piece.span.to, end) })
}

proof fn gaps_add_up(stretches: [Stretch], reached: Point, end: Point) {
  require every i in 1..stretches.size { stretches[i - 1].span.to <= stretches[i].span.from }
  require if stretches.last() is some(last) { last.span.to <= reached }
  claim pieces_of(stretches, reached)
        .filter(piece => piece.stretch is none and piece.span.from < end)
        .sum(piece => min(piece.span.to, end) - piece.span.from)
      + stretches.sum(stretch => stretch.span.meters_before(end))
    == min(reached, end)

  if stretches.last() is some(last) {
    gaps_add_up(stretches[..stretches.size - 1], last.span.from, end)
  }
}
