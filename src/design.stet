// The chosen linkage, standing over the stride. Everything that's shown or printed comes from here.
import ./body { Body }
import ./fit { Placement, Scored, Turn }
import ./fit_model as model
import ./limits { Verdict }
import ./linkage { Linkage }
import ./measures { Measures }
import ./motion { Pose }
import ./stride { Point, Stride }

// Paths are drawn at more angles than the search tries, so that what happens between those shows.
const drawn_angles = 256

pub data Design { linkage: Linkage, turn: Turn, placement: Placement, miss: F32, body: Body }

pub fn Design.new(winner: Scored, stride: Stride, body: Body) -> Design {
  claim result.linkage == winner.candidate.linkage and result.turn == winner.candidate.turn
  claim identical(result.miss, winner.score) and result.body == body

  // It stands just where it was scored.
  claim identical(result.placement.center, model.center(winner.candidate.linkage))
  claim identical(result.placement.tilt, model.tilt(winner.candidate, stride))

  plain = fit.measure(winner.candidate, stride)
  if plain.miss.bits() != winner.score.bits() {
    panic("the winner's SIMD score differs from the plain version's")
  }

  Design {
    linkage: winner.candidate.linkage,
    turn: winner.candidate.turn,
    placement: plain.placement,
    miss: plain.miss,
    body,
  }
}

// The joints in the stride's coordinates, with the crank `turns` counterclockwise from the frame.
pub fn Design.pose(self, turns: F64) -> Pose {
  level = motion.pose(@linkage, motion.crank_direction(turns))
  Pose {
    axle: @placement.place(level.axle),
    pivot: @placement.place(level.pivot),
    pin: @placement.place(level.pin),
    knee: @placement.place(level.knee),
    foot: @placement.place(level.foot),
  }
}

pub fn Design.full_turn(self) -> List<Pose> {
  List.filled_by(drawn_angles, step => @pose(F64(step) / F64(drawn_angles)))
}

// Where this linkage's foot is at even steps through one turn of its crank.
pub spec fn Design.is_foot_path(self, path: [Point]) -> Bool {
  path.size == drawn_angles and every step in 0..drawn_angles {
    direction = motion.crank_direction(F64(step) / F64(drawn_angles))
    identical(path[step], @placement.place(motion.pose(@linkage, direction).foot))
  }
}

pub fn Design.foot_path(self) -> List<Point> {
  claim @is_foot_path(result)

  @full_turn().map(pose => pose.foot)
}

pub fn Design.measures(self) -> Measures {
  Measures(@linkage, @placement.tilt, @body.legs, @body.wood_width())
}

pub fn Design.verdict(self) -> Verdict { Verdict(@body, @linkage, @placement.tilt) }
