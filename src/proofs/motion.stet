// Carries the rule on a Linkage's exact lengths over to the rounded floats of its poses.
part of motion

// The knee's cosine is within 0.86, which leaves a little over 6/7 for rounding.
spec fn is_bent(near: F32, far: F32, reach_squared: F32) -> Bool {
  17.9 <= near <= 160.1
    and 9.9 <= far <= 160.1
    and 40.0 <= reach_squared <= 110_000.0
    and (near * near + far * far - reach_squared).abs() <= 1.72 * near * far
}

spec fn is_crossing(step: Point, reach: Point, near: F32, far: F32) -> Bool {
  is_within(step, 161.0)
    and (step.length_squared() - near * near).abs() <= 0.002 * near
    and ((step - reach).length_squared() - far * far).abs() <= 0.7
}

// Where the crossing is, in shares of the reach.
spec fn are_shares(along: F32, across: F32, near: F32, far: F32, reach_squared: F32) -> Bool {
  along.abs() <= 2.01
    and across.abs() <= 2.01
    and (reach_squared * (along * along + across * across) - near * near).abs() <= 0.0003 * near
    and (2.0 * reach_squared * along - (reach_squared + near * near - far * far)).abs() <= 0.08
}

proof fn rule_in_floats(near: Int, far: Int, reach: Int, both: Int) {
  require 0 <= near <= 11_000_000, 0 <= far <= 11_000_000, 0 <= reach <= 11_000_000
  require 0 <= both <= 11_000_000, 7 * (near + far - reach).abs() <= 12 * both

  claim 7.0 * (F64(near) + F64(far) - F64(reach)).abs() <= 12.0 * F64(both) + 0.001
}

spec fn is_bent_at(near: F32, far: F32, reach: F32) -> Bool {
  (F64(near) * F64(near) + F64(far) * F64(far) - F64(reach) * F64(reach)).abs()
    <= 1.7143 * (F64(near) * F64(far)) + 0.15
}

proof fn rule_in_millimeters(near: Int, far: Int, reach: Int) {
  require 180 <= near <= 1600, 100 <= far <= 1600, 0 < reach <= 3200
  require 7 * (near * near + far * far - reach * reach).abs() <= 12 * near * far

  claim is_bent_at(millimeters(near), millimeters(far), millimeters(reach))

  rule_in_floats(near * near, far * far, reach * reach, near * far)
}

proof fn reach_has_limits(
  frame: F32,
  crank: F32,
  nearest: F32,
  farthest: F32,
  direction: Direction,
) {
  require 9.9 <= crank <= 160.1,
    9.9 <= frame <= 160.1,
    0.0 <= nearest <= 321.0,
    0.0 <= farthest <= 321.0
  require (F64(nearest) - (F64(frame) - F64(crank))).abs() <= 0.0001
  require (F64(farthest) - (F64(frame) + F64(crank))).abs() <= 0.0001

  spec reach = vec2(frame - direction.x * crank, -(direction.y * crank))
  claim F64(reach.length_squared()) >= F64(nearest) * F64(nearest) - 0.2
  claim F64(reach.length_squared()) <= F64(farthest) * F64(farthest) + 0.3

  prove -1.0 <= direction.x <= 1.0 and -1.0 <= direction.y <= 1.0
  prove reach.length_squared() <= (frame + crank) * (frame + crank) + 0.15
}

proof fn bent_between(near: F32, far: F32, nearest: F32, farthest: F32, reach_squared: F32) {
  require 17.9 <= near <= 160.1,
    9.9 <= far <= 160.1,
    0.0 <= nearest <= 321.0,
    0.0 <= farthest <= 321.0
  require is_bent_at(near, far, nearest), is_bent_at(near, far, farthest)
  require F64(reach_squared) >= F64(nearest) * F64(nearest) - 0.2
  require F64(reach_squared) <= F64(farthest) * F64(farthest) + 0.3

  claim is_bent(near, far, reach_squared)
}

proof fn reach_bends_knee(linkage: Linkage, direction: Direction) {
  spec pin = direction * millimeters(linkage.crank)
  spec reach = vec2(millimeters(linkage.frame) - pin.x, -pin.y)
  claim is_within(reach, 321.0)
  claim is_bent(millimeters(linkage.coupler), millimeters(linkage.rocker), reach.length_squared())

  spec (nearest, farthest) = (linkage.frame - linkage.crank, linkage.frame + linkage.crank)
  rule_in_millimeters(linkage.coupler, linkage.rocker, nearest)
  rule_in_millimeters(linkage.coupler, linkage.rocker, farthest)
  reach_has_limits(
    millimeters(linkage.frame),
    millimeters(linkage.crank),
    millimeters(nearest),
    millimeters(farthest),
    direction,
  )
  bent_between(
    millimeters(linkage.coupler),
    millimeters(linkage.rocker),
    millimeters(nearest),
    millimeters(farthest),
    reach.length_squared(),
  )
}

// The reach is over half the coupler, since the knee is never folded.
proof fn reach_is_long(near: F32, far: F32, reach_squared: F32) {
  require is_bent(near, far, reach_squared)

  claim near * near <= 3.9 * reach_squared

  prove (far - 0.86 * near) * (far - 0.86 * near) >= 0.0
}

proof fn root_is_real(near: F32, far: F32, reach_squared: F32) {
  require is_bent(near, far, reach_squared)

  spec inverse = 1.0 / reach_squared
  spec along = 0.5 + 0.5 * (near * near - far * far) * inverse
  spec root = (near * near * inverse - along * along).sqrt()
  claim near * near * inverse - along * along >= 0.0001
  claim root >= 0.0 and are_shares(along, root, near, far, reach_squared)
  claim reach_squared * root >= 0.505 * near * far

  reach_is_long(near, far, reach_squared)
  prove near * near * inverse <= 4.0
  prove near * near * inverse - along * along >= 0.0001
  prove along.abs() <= 2.01
  prove 0.0 <= root <= 2.01
  prove (2.0 * reach_squared * along - (reach_squared + near * near - far * far)).abs() <= 0.08
  prove (reach_squared * (along * along + root * root) - near * near).abs() <= 0.0003 * near
  prove reach_squared * root >= 0.505 * near * far
}

proof fn other_side(along: F32, root: F32, near: F32, far: F32, reach_squared: F32) {
  require is_bent(near, far, reach_squared), are_shares(along, root, near, far, reach_squared)
  require reach_squared * root >= 0.505 * near * far

  claim are_shares(along, -root, near, far, reach_squared)
  claim reach_squared * -root <= -0.504 * near * far

  prove identical(-root * -root, root * root)
}

proof fn shares_reach_crossing(reach: Point, along: F32, across: F32, near: F32, far: F32) {
  require is_within(reach, 321.0), is_bent(near, far, reach.length_squared())
  require are_shares(along, across, near, far, reach.length_squared())

  spec step = reach * along + reach.perpendicular() * across
  claim is_crossing(step, reach, near, far)
  claim if reach.length_squared() * across >= 0.505 * near * far {
    reach.cross(step) >= 0.502 * near * far
  }

  claim if reach.length_squared() * across <= -0.504 * near * far {
    reach.cross(step) <= -0.502 * near * far
  }

  prove (step.length_squared() - near * near).abs() <= 0.002 * near
  prove ((step - reach).length_squared() - far * far).abs() <= 0.7
  prove (reach.cross(step) - reach.length_squared() * across).abs() <= 0.2
  prove near * far >= 177.0
}

proof fn knee_closes(pin: Point, pivot: Point, leg: Point, near: F32, far: F32) {
  require is_within(pin, 161.0), is_within(pivot, 161.0), 17.9 <= near <= 160.1, 9.9 <= far <= 160.1

  spec reach = vec2(pivot.x - pin.x, -pin.y)

  require pivot.y == 0.0, is_crossing(leg, reach, near, far)

  spec knee = pin + leg
  claim ((knee - pin).length_squared() - near * near).abs() <= 0.8
  claim ((knee - pivot).length_squared() - far * far).abs() <= 0.85
  claim ((pivot - pin).cross(knee - pin) - reach.cross(leg)).abs() <= 0.2
}

proof fn foot_is_carried(pin: Point, leg: Point, near: F32, along: F32, across: F32) {
  require is_within(pin, 161.0), is_within(leg, 161.0), 17.9 <= near <= 160.1
  require along.abs() <= 160.1, across.abs() <= 160.1
  require (leg.length_squared() - near * near).abs() <= 0.002 * near

  spec knee = pin + leg
  spec foot = pin + leg * (along / near) + leg.perpendicular() * (across / near)
  claim is_within(foot, 3200.0)
  claim (step_between(pin, knee).dot(step_between(pin, foot)) - F64(near * along)).abs() <= 0.89
  claim (step_between(pin, knee).cross(step_between(pin, foot)) - F64(near * across)).abs() <= 0.89

  share_of_leg(leg.length_squared(), near, along)
  share_of_leg(leg.length_squared(), near, across)
  foot_by_shares(pin, leg, along / near, across / near)
}

proof fn share_of_leg(leg_squared: F32, near: F32, length: F32) {
  require 17.9 <= near <= 160.1, length.abs() <= 160.1, 0.0 <= leg_squared <= 26_000.0
  require (leg_squared - near * near).abs() <= 0.002 * near

  claim (length / near).abs() <= 9.0
  claim (leg_squared * (length / near) - near * length).abs() <= 0.35
}

proof fn foot_by_shares(pin: Point, leg: Point, along: F32, across: F32) {
  require is_within(pin, 161.0), is_within(leg, 161.0), along.abs() <= 9.0, across.abs() <= 9.0

  spec knee = pin + leg
  spec foot = pin + leg * along + leg.perpendicular() * across
  claim is_within(foot, 3200.0)
  claim (
    step_between(pin, knee).dot(step_between(pin, foot)) - F64(leg.length_squared() * along)
  ).abs() <= 0.53
  claim (
    step_between(pin, knee).cross(step_between(pin, foot)) - F64(leg.length_squared() * across)
  ).abs() <= 0.53

  spec exact = leg.to_f64() * F64(along) + leg.to_f64().perpendicular() * F64(across)
  products_are_near(step_between(pin, knee), step_between(pin, foot), leg.to_f64(), exact)
  prove (leg.to_f64().dot(exact) - F64(leg.length_squared() * along)).abs() <= 0.12
  prove (leg.to_f64().cross(exact) - F64(leg.length_squared() * across)).abs() <= 0.12
}

proof fn products_are_near(a: Vec2<F64>, b: Vec2<F64>, exact_a: Vec2<F64>, exact_b: Vec2<F64>) {
  require exact_a.x.abs() <= 161.0,
    exact_a.y.abs() <= 161.0,
    exact_b.x.abs() <= 2900.0,
    exact_b.y.abs() <= 2900.0
  require a.x.abs() <= 162.0, a.y.abs() <= 162.0, b.x.abs() <= 2901.0, b.y.abs() <= 2901.0
  require (a.x - exact_a.x).abs() <= 0.000025, (a.y - exact_a.y).abs() <= 0.000025
  require (b.x - exact_b.x).abs() <= 0.0007, (b.y - exact_b.y).abs() <= 0.0007

  claim (a.dot(b) - exact_a.dot(exact_b)).abs() <= 0.4
  claim (a.cross(b) - exact_a.cross(exact_b)).abs() <= 0.4
}
