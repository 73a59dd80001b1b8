// Lemmas on how the knee bends and how near the pin comes to the rocker, when the pin is `reach`
// from the pivot.
part of linkage

// The pin is nearest to the pivot, and farthest from it, when the crank lies along the frame.
proof fn reach_has_limits(frame: Int, crank: Int, x: Int, y: Int) {
  require 0 < crank < frame, square(x) + square(y) <= square(crank)

  claim square(frame - crank) <= square(frame - x) + square(y) <= square(frame + crank)
}

proof fn bends_well_at_any_scale(coupler: Int, rocker: Int, reach: Int, n: Int) {
  require 7 * (square(coupler) + square(rocker) - square(reach)).abs() <= 12 * coupler * rocker

  claim 7 * (square(coupler * n) + square(rocker * n) - square(reach * n)).abs()
    <= 12 * (coupler * n) * (rocker * n)

  // Scaling multiplies the margin at each end of the knee's range by n squared.
  spec excess = square(coupler) + square(rocker) - square(reach)
  prove square(n) * (12 * coupler * rocker - 7 * excess) >= 0
  prove square(n) * (12 * coupler * rocker + 7 * excess) >= 0
}

// How far the pin is from the pivot toward the knee, times twice the rocker.
spec fn along(coupler: Int, rocker: Int, reach: Int) -> Int {
  square(rocker) + square(reach) - square(coupler)
}

// The pin is more than `needed` from the line through the rocker.
spec fn is_off_line(coupler: Int, rocker: Int, reach: Int, needed: Int) -> Bool {
  square(along(coupler, rocker, reach)) < 4 * square(rocker) * (square(reach) - square(needed))
}

proof fn square_grows(less: Int, more: Int, n: Int) {
  require 0 <= less < more, n > 0

  claim square(less * n) < square(more * n)
}

proof fn square_is_bounded(x: Int, limit: Int) {
  require x.abs() <= limit

  claim square(x) <= square(limit)
}

proof fn misses_rocker(coupler: Int, rocker: Int, reach: Int, needed: Int, a: Int, m: Int) {
  require 0 <= needed < min(reach, coupler), rocker > 0, 0 <= a <= m, m > 0
  require not (0 < along(coupler, rocker, reach) < 2 * square(rocker))
    or is_off_line(coupler, rocker, reach, needed)

  spec gap = gap_squared(coupler, rocker, square(reach), a, m)
  claim gap > square(needed * m)

  spec toward = along(coupler, rocker, reach)
  if toward <= 0 {
    // The pivot is the nearest point.
    prove gap == square(reach * m) + square(rocker * a) - toward * a * m
  } else if toward >= 2 * square(rocker) {
    // The knee is.
    prove gap == square(coupler * m) + (m - a) * (toward * m - square(rocker) * (m + a))
    square_grows(needed, coupler, m)
  } else {
    // One between them is, and completing the square finds it.
    spec spare = 4 * square(rocker) * (square(reach) - square(needed)) - square(toward)
    prove 4 * square(rocker) * (gap - square(needed * m))
      == square(2 * square(rocker) * a - toward * m) + square(m) * spare
    factor_is_positive(
      4 * square(rocker),
      gap - square(needed * m),
      2 * square(rocker) * a - toward * m,
      m,
      spare,
    )
  }
}

proof fn factor_is_positive(scale: Int, factor: Int, x: Int, m: Int, spare: Int) {
  require scale > 0, m > 0, spare > 0, scale * factor == square(x) + square(m) * spare

  claim factor > 0
}

proof fn gap_grows_with_reach(
  coupler: Int,
  rocker: Int,
  nearest: Int,
  needed: Int,
  squared_reach: Int,
  n: Int,
  a: Int,
  m: Int,
) {
  require n > 0, 0 <= a <= m, squared_reach >= square(nearest * n)
  require gap_squared(coupler, rocker, square(nearest), a, m) > square(needed * m)

  claim gap_squared(coupler * n, rocker * n, squared_reach, a, m) > square(needed * n * m)

  prove (squared_reach - square(nearest * n)) * (m - a) * m >= 0
  prove square(n) * (gap_squared(coupler, rocker, square(nearest), a, m) - square(needed * m)) > 0
}

// The sine of the knee's angle is over a half, so the pin is over half a coupler from the rocker.
proof fn bent_knee_leaves_room(coupler: Int, rocker: Int, reach: Int, needed: Int) {
  spec excess = square(coupler) + square(rocker) - square(reach)

  require 7 * excess.abs() <= 12 * coupler * rocker
  require 0 <= 2 * needed <= coupler, coupler > 0, rocker > 0, reach > 0

  claim is_off_line(coupler, rocker, reach, needed) and reach > needed

  square_is_bounded(7 * excess, 12 * coupler * rocker)
  square_is_bounded(2 * needed * rocker, coupler * rocker)
  prove 4 * square(rocker * reach) - square(along(coupler, rocker, reach))
    == 4 * square(coupler * rocker) - square(excess)
}
