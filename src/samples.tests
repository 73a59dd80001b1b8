// Linkages and doodles that the other modules' tests share.
import random
import ./batch { Batch }
import ./body { Bob, Body, Room }
import ./design { Design }
import ./fit { Candidate, Placement }
import ./linkage { Dimensions, Linkage, longest_rod, shortest_rod, widest_leg }
import ./numbers { number_count }
import ./stride { Point, mark_count }

// Its foot hangs well below the other joints.
pub const walker: Linkage = Dimensions {
  frame: 600,
  crank: 200,
  coupler: 500,
  rocker: 550,
  foot_along: -500,
  foot_across: -600,
  knee_side: :left,
}

// The walker, with its frame a quarter turn clockwise.
pub const upright_walker = Design {
  linkage: walker,
  turn: :clockwise,
  placement: Placement { center: Point { x: 0.0, y: 0.0 }, tilt: Point { x: 0.0, y: -1.0 } },
  miss: 1.25,
  body: Body {},
}

// Favors the ends of the range, where rounding and layout are most likely to go wrong.
fn any_length(edit rng: random.Rng, low: Int, high: Int) -> Int {
  match rng.below(8) {
    0 => low
    1 => high
    else => rng.between(low, high)
  }
}

pub fn any_linkage(edit rng: random.Rng) -> Linkage {
  loop {
    dimensions = Dimensions {
      frame: any_length(edit rng, shortest_rod, longest_rod),
      crank: any_length(edit rng, shortest_rod, longest_rod),
      coupler: any_length(edit rng, shortest_rod, longest_rod),
      rocker: any_length(edit rng, shortest_rod, longest_rod),
      foot_along: any_length(edit rng, -longest_rod, longest_rod),
      foot_across: any_length(edit rng, -widest_leg, widest_leg),
      knee_side: if rng.chance(0.5) { :left } else { :right },
    }

    if Linkage.of(dimensions) is some(linkage) { return linkage }
  }
}

// Many of these jam in wide wood.
pub fn any_small_linkage(edit rng: random.Rng) -> Linkage {
  loop {
    dimensions = Dimensions {
      ..walker,
      frame: rng.between(190, 300),
      crank: rng.between(100, 150),
      coupler: rng.between(180, 240),
      rocker: rng.between(100, 300),
    }

    if Linkage.of(dimensions) is some(linkage) { return linkage }
  }
}

pub fn any_candidate(edit rng: random.Rng) -> Candidate {
  Candidate {
    linkage: any_linkage(edit rng),
    turn: if rng.chance(0.5) { :clockwise } else { :counterclockwise },
    start: rng.below(mark_count),
  }
}

// They all have the same knee side and turn, as a batch's do.
pub fn any_candidates(edit rng: random.Rng, count: Size) -> List<Candidate> {
  kind = any_candidate(edit rng)
  List.filled_by(count, _ => Candidate {
    linkage: Dimensions { ..any_linkage(edit rng), knee_side: kind.linkage.knee_side },
    turn: kind.turn,
    start: rng.below(mark_count),
  })
}

pub fn batch_of(candidates: [Candidate]) -> Batch {
  require 0 < candidates.size <= batch.capacity

  (knee_side, turn) = (candidates[0].linkage.knee_side, candidates[0].turn)
  var rows = [batch.zeros; number_count]
  for lane, candidate in candidates {
    if candidate.linkage.knee_side != knee_side or candidate.turn != turn {
      panic("a batch has one kind of candidate")
    }

    Dimensions { frame, crank, coupler, rocker, foot_along, foot_across, .. } = candidate.linkage
    for i, number in [frame, crank, coupler, rocker, foot_along, foot_across, candidate.start] {
      rows[i][lane] = i32(number)
    }
  }

  Batch(knee_side, turn, rows, candidates.size)
}

// A flat push along the ground, and an arch back.
pub const arch = "0 0\n2 2\n5 3\n8 2\n10 0\n"

pub fn any_doodle(edit rng: random.Rng) -> Text {
  var doodle = "0 0\n100 {rng.below(100)}\n"
  for _ in 0..rng.between(1, 8) { doodle.add("{rng.below(100)} {rng.below(100)}\n") }
  doodle
}

// It has one limit or more, which some random candidates meet and others don't.
pub fn any_body(edit rng: random.Rng) -> Body {
  room = Room { width: rng.between(150, 300), height: rng.between(150, 300) }
  both = Body { room, legs: rng.between(2, 6), bob: Bob { tenths: rng.between(10, 200) } }
  limited = match rng.below(5) {
    0 => Body { room }
    1 => Body { ..both, room: none }
    2 => return Body { wood: rng.between(15, 20) }
    3 => Body { legs: both.legs }
    else => both
  }

  if rng.chance(0.5) { limited } else { Body { ..limited, wood: rng.between(10, 20) } }
}
