// The family of linkages: a crank and a rocker on a frame, joined by a leg that carries the foot.
//
//               knee
//               /  \
//        coupler    rocker          The leg is one rigid piece, with a hole
//           /          \            for the pin, the knee and the foot.
//         pin           \
//          |             \
//        crank            \
//          |               \
//        axle --- frame --- pivot
//
// Lengths are whole tenths of a millimeter, which is what the templates print. So nothing is
// rounded between the search and the paper, and whether a linkage turns is decided exactly.
part proofs/linkage

import ./wood { Wood, is_wide, wood_radius }

pub const shortest_rod = 100  // Closer holes would leave too little wood between them.
pub const longest_rod = 1600  // This and the next let all the parts fit on one sheet.
pub const widest_leg = 1100

// The pin passes through the rocker's layer, and the pivot through the crank's. With the knee well
// bent, the pin is over half a coupler from the rocker, which leaves 7 mm for wood and 2 for a
// dowel. Wood that's over 14 mm wide needs more, which is up to `clears_dowels`.
pub const shortest_coupler = 180

const dowel_radius = 20

// In wide wood a dowel has to clear by more than this, since nobody drills exactly.
const drilling_allowance = 5

pub type Rod = Int where shortest_rod <= it <= longest_rod
pub type Along = Int where -longest_rod <= it <= longest_rod
pub type Across = Int where -widest_leg <= it <= widest_leg

// Where the knee is, looking from the pin to the pivot.
pub type Side = left | right

pub data Dimensions {
  frame: Rod,
  crank: Rod,
  coupler: Rod,
  rocker: Rod,
  foot_along: Along,    // from the pin toward the knee
  foot_across: Across,  // to the left of that line
  knee_side: Side,
}

// Only a Linkage is ever simulated or printed. In SIMD lanes its lengths are bare numbers, and it's
// the claim on `batch.Batch` that says they make one.
pub type Linkage = Dimensions where it.turns_freely() and it.has_workable_leg()

// Whether the knee is well bent when the pin is `reach` from the pivot. By the law of cosines, this
// keeps the cosine of its angle within 6/7, and so the angle between 31 and 149 degrees. Nearer to
// straight than that, a wooden joint binds, or flips through the play in its holes.
fn Dimensions.bends_well(self, reach: Int) -> Bool {
  require -2 * longest_rod <= reach <= 2 * longest_rod

  excess = @coupler * @coupler + @rocker * @rocker - reach * reach
  7 * excess.abs() <= 12 * @coupler * @rocker
}

// The knee opens as the pin moves away from the pivot, so its two extremes cover the whole turn.
pub fn Dimensions.turns_freely(self) -> Bool {
  @crank < @frame and @bends_well(@frame - @crank) and @bends_well(@frame + @crank)
}

// Whether the leg fits on the sheet, holds the pin clear of the rocker, and has the foot's hole
// clear of the other two.
pub fn Dimensions.has_workable_leg(self) -> Bool {
  max(@coupler, @foot_along) - min(0, @foot_along) <= longest_rod
    and @coupler >= shortest_coupler
    and @pin_to_foot_squared() >= shortest_rod * shortest_rod
    and @knee_to_foot_squared() >= shortest_rod * shortest_rod
}

// Whether the pin's dowel misses the rocker, and the crank misses the pivot's dowel, with room to
// spare if the wood is wide. Both come nearest when the crank points at the pivot.
pub fn Dimensions.clears_dowels(self, wood: Wood) -> Bool {
  spare = if is_wide(wood) { drilling_allowance } else { 0 }
  (needed, reach) = (wood_radius(wood) + dowel_radius + spare, @frame - @crank)
  if reach <= needed { return false }

  // By the law of cosines, the pin is then `along / scale` from the pivot toward the knee. Past
  // either end, it's nearest to the pivot or the knee, and both of those are far enough.
  (along, scale) = (@rocker * @rocker + reach * reach - @coupler * @coupler, 2 * @rocker)
  is_beside_rocker = 0 < along < scale * @rocker
  not is_beside_rocker or along * along < scale * scale * (reach * reach - needed * needed)
}

pub fn Dimensions.pin_to_foot_squared(self) -> Int {
  @foot_along * @foot_along + @foot_across * @foot_across
}

pub fn Dimensions.knee_to_foot_squared(self) -> Int {
  (@foot_along - @coupler) * (@foot_along - @coupler) + @foot_across * @foot_across
}

// The foot's two distances are the only ones that aren't whole, and are printed to the nearest
// tenth.
pub fn Dimensions.pin_to_foot(self) -> Int { nearest_root(@pin_to_foot_squared()) }

pub fn Dimensions.knee_to_foot(self) -> Int { nearest_root(@knee_to_foot_squared()) }

fn nearest_root(squared: Int) -> Int {
  require 0 <= squared <= 1 << 32

  ((4 * squared).isqrt() + 1) / 2
}

// The claims below put the axle at (0, 0), the pivot at (frame, 0) and the pin at (x / n, y / n),
// and multiply every length by n to keep it whole. The pin may be anywhere on or inside the crank's
// circle, so they don't depend on which angles the search samples.

spec fn square(x: Int) -> Int { x * x }

spec fn is_in_sweep(linkage: Dimensions, x: Int, y: Int, n: Int) -> Bool {
  n > 0 and square(x) + square(y) <= square(linkage.crank * n)
}

spec fn reach_squared(linkage: Dimensions, x: Int, y: Int, n: Int) -> Int {
  square(linkage.frame * n - x) + square(y)
}

// The coupler's circle and the rocker's cross at two separate points, one on each side of the line
// from the pin to the pivot. So the linkage closes, and the knee can't pass from one to the other.
pub proof fn closes_without_flipping(linkage: Linkage, x: Int, y: Int, n: Int) {
  require is_in_sweep(linkage, x, y, n)

  claim reach_squared(linkage, x, y, n) < square((linkage.coupler + linkage.rocker) * n)
  claim reach_squared(linkage, x, y, n) > square((linkage.coupler - linkage.rocker) * n)

  knee_stays_bent(linkage, x, y, n)
}

// The cosine of the knee's angle stays within 6/7, so it's over 30 degrees from straight or folded.
pub proof fn knee_stays_bent(linkage: Linkage, x: Int, y: Int, n: Int) {
  require is_in_sweep(linkage, x, y, n)

  spec coupler = linkage.coupler * n
  spec rocker = linkage.rocker * n
  claim 7 * (square(coupler) + square(rocker) - reach_squared(linkage, x, y, n)).abs()
    <= 6 * (2 * coupler * rocker)

  reach_has_limits(linkage.frame * n, linkage.crank * n, x, y)
  bends_well_at_any_scale(linkage.coupler, linkage.rocker, linkage.frame - linkage.crank, n)
  bends_well_at_any_scale(linkage.coupler, linkage.rocker, linkage.frame + linkage.crank, n)
}

// By Stewart's theorem, the square of the pin's distance from the point that's a / m of the way
// from the pivot to the knee, times m squared.
spec fn gap_squared(coupler: Int, rocker: Int, squared_reach: Int, a: Int, m: Int) -> Int {
  squared_reach * (m - a) * m + square(coupler) * a * m - square(rocker) * a * (m - a)
}

// No point of the crank comes within half the wood and half a dowel of the pivot, and no point of
// the rocker comes that near the pin. In wood over 14 mm wide, there's more than 0.5 mm to spare.
pub proof fn dowels_miss_parts(
  linkage: Linkage,
  wood: Wood,
  x: Int,
  y: Int,
  n: Int,
  a: Int,
  m: Int,
) {
  require linkage.clears_dowels(wood), is_in_sweep(linkage, x, y, n), 0 <= a <= m, m > 0

  spec needed = 5 * wood + 20 + if wood > 14 { 5 } else { 0 }
  spec squared_reach = reach_squared(linkage, x, y, n)
  claim squared_reach > square(needed * n)
  claim gap_squared(linkage.coupler * n, linkage.rocker * n, squared_reach, a, m)
    > square(needed * n * m)

  spec nearest = linkage.frame - linkage.crank
  reach_has_limits(linkage.frame * n, linkage.crank * n, x, y)
  square_grows(needed, nearest, n)
  misses_rocker(linkage.coupler, linkage.rocker, nearest, needed, a, m)
  gap_grows_with_reach(linkage.coupler, linkage.rocker, nearest, needed, squared_reach, n, a, m)
}

// So the search needn't look at the dowels unless the wood is wider than usual.
pub proof fn usual_wood_never_jams(linkage: Linkage, wood: Wood) {
  claim if wood <= 14 { linkage.clears_dowels(wood) }

  if wood <= 14 {
    bent_knee_leaves_room(
      linkage.coupler,
      linkage.rocker,
      linkage.frame - linkage.crank,
      5 * wood + 20,
    )
  }
}
