import math { tau }
import random
import ./built { Toy }
import ./samples { any_linkage, any_small_linkage }

fn rods(frame: Rod, crank: Rod, coupler: Rod, rocker: Rod) -> Dimensions {
  Dimensions { frame, crank, coupler, rocker, foot_along: 0, foot_across: 300, knee_side: :left }
}

test "a crank and rocker turns, and one that jams, flips or can't meet doesn't" {
  expect rods(600, 200, 500, 500).turns_freely()
  expect not rods(600, 200, 300, 300).turns_freely()  // The rods can't reach.
  expect not rods(600, 200, 400, 400).turns_freely()  // The knee straightens, and could flip.
  expect not rods(600, 200, 600, 200).turns_freely()  // So could a parallelogram's.
  expect not rods(600, 600, 700, 700).turns_freely()  // The pin runs over the pivot.
}

test "a tenth of a millimeter decides whether the knee is too straight" {
  expect rods(600, 170, 400, 400).turns_freely()
  expect not rods(600, 171, 400, 400).turns_freely()
}

// The angle at the knee in degrees, at each half degree of the crank. It's NaN if the rods can't
// meet.
fn knee_angles(dimensions: Dimensions) -> List<F64> {
  (crank, coupler, rocker) =
    (F64(dimensions.crank), F64(dimensions.coupler), F64(dimensions.rocker))
  List.filled_by(720, step => {
    angle = tau * F64(step) / 720.0
    reach = (F64(dimensions.frame) - crank * angle.cos()).hypot(crank * angle.sin())
    cosine = (coupler * coupler + rocker * rocker - reach * reach) / (2.0 * coupler * rocker)
    cosine.acos().to_degrees()
  })
}

type Gap = Int where 1 <= it <= 1200
type ShortRod = Int where 100 <= it <= 400

test "the rule agrees with turning the crank in small steps" (
  gap: Gap,
  crank: ShortRod,
  coupler: Rod,
  rocker: Rod,
) {
  dimensions = rods(crank + gap, crank, coupler, rocker)
  angles = knee_angles(dimensions)
  if dimensions.turns_freely() {
    expect angles.all(angle => 31.0 < angle < 149.0)
  } else {
    expect not angles.all(angle => 31.01 < angle < 148.99)
  }
}

test "in wide wood, a dowel that's just 0.5 mm from a part doesn't clear it" {
  // The crank's end comes up to the pivot's dowel.
  expect not rods(225, 100, 225, 120).clears_dowels(20)
  expect rods(226, 100, 226, 120).clears_dowels(20)
  expect rods(225, 100, 225, 120).clears_dowels(19)
  expect not rods(200, 100, 200, 120).clears_dowels(15)
  expect rods(201, 100, 201, 120).clears_dowels(15)

  // The pin is 12.5 mm from the middle of the rocker, which is 30 mm from each end.
  expect not rods(425, 100, 325, 600).clears_dowels(20)
  expect rods(426, 100, 325, 600).clears_dowels(20)
  expect rods(425, 100, 325, 600).clears_dowels(19)
}

test "in the usual wood, a dowel only has to miss the part" {
  expect not rods(190, 100, 190, 120).clears_dowels(14)
  expect rods(191, 100, 191, 120).clears_dowels(14)
}

test "dowels have room just when they do on the toy that's built" (seed: u32, wood: Wood) {
  var rng = random.new(seed)
  for linkage in [any_linkage(edit rng), any_small_linkage(edit rng)] {
    gap = Toy { rods: linkage, tilt_degrees: 0.0, wood }.dowel_gap()
    expect linkage.clears_dowels(wood) == (gap > 1e-9 + if wood > 14 { 0.5 } else { 0.0 })
    expect wood > 14 or gap > 0.0
  }
}

fn leg_works(foot_along: Along, foot_across: Across) -> Bool {
  Dimensions { ..rods(600, 200, 500, 500), foot_along, foot_across }.has_workable_leg()
}

test leg_works {
  60, 80    => true
  60, 79    => false  // too near the pin
  500, -100 => true
  500, -99  => false  // too near the knee
  -1100, 0  => true
  -1101, 0  => false  // too long for the sheet
}

test nearest_root {
  25 => 5
  30 => 5  // 5.48
  31 => 6  // 5.57
}
