// The crank angles that a toy is measured at.
//
// The joints are taken to move steadily from one sampled angle to the next. Each linkage gets
// enough angles that they never stray far from that, and a margin makes up for the rest.
part of measures

// In millimeters. The margin is added at each end of a measure, and leaves 0.002 for rounding, so a
// measure is never understated. Where two feet cross, straying can add to the bob too. So a measure
// is overstated by at most two margins, two roundings and one stray, which make 0.02.
const most_stray = 0.004
const margin = 0.006

// Each count of angles is a multiple of this, which the lanes and any number of legs divide.
const fewest_angles = 240

// No rod is shorter than the crank, so `most_acceleration` is under 3,500, which needs 2,080
// angles.
const most_angles = 9 * fewest_angles

const turns: List<List<Direction>> = List.filled_by(most_angles / fewest_angles, i => {
  count = (i + 1) * fewest_angles
  List.filled_by(count, step => crank_direction(F64(step) / F64(count)))
})

inline fn directions_for(linkage: Linkage) -> [Direction] {
  turns[angles_needed(linkage) / fewest_angles - 1][..]
}

// A point whose acceleration is at most A strays no more than A * h * h / 8 from a steady course
// between two angles that are h apart.
fn angles_needed(linkage: Linkage) -> Int {
  rounded_up(tau * (most_acceleration(linkage) / (8.0 * most_stray)).sqrt()).round_up(fewest_angles)
}

// Of the knee's angle, by `linkage.knee_stays_bent`.
const least_sine = 0.515

// A limit for the knee and the foot, in millimeters per radian squared.
//
// As vectors, crank + coupler = frame + rocker. Differentiating that, and taking the parts along
// the rocker and along the coupler, limits how fast each of them turns. Differentiating it again,
// and taking the part along the rocker, limits how fast the coupler's rate changes.
fn most_acceleration(linkage: Linkage) -> F64 {
  (crank, coupler, rocker) = (F64(linkage.crank), F64(linkage.coupler), F64(linkage.rocker))
  leg_rate = crank / (coupler * least_sine)
  rocker_rate = crank / (rocker * least_sine)
  inward = leg_rate * leg_rate
  sideways = leg_rate * (1.0 + (leg_rate + rocker_rate) / least_sine)
  arm = max(coupler, F64(linkage.pin_to_foot_squared()).sqrt())
  (crank + arm * (inward * inward + sideways * sideways).sqrt()) / 10.0
}
