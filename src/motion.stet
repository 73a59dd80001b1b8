// Where a linkage's joints are as its crank turns. The axle is at (0, 0), with the pivot to its
// right.
import math { tau }
import vectors { vec2 }
import ./linkage { Linkage }
import ./stride { Point }

pub const angle_count = 64

// The crank's direction at each angle that the search tries, going counterclockwise.
pub const crank_directions: List<Point> =
  List.filled_by(angle_count, step => crank_direction(F64(step) / F64(angle_count)))

pub data Pose { axle: Point, pivot: Point, pin: Point, knee: Point, foot: Point }

pub fn crank_direction(turns: F64) -> Point {
  vec2((tau * turns).cos(), (tau * turns).sin()).to_f32()
}

pub inline fn millimeters(tenths: Int) -> F32 { F32(tenths) / 10.0 }

pub fn pose(linkage: Linkage, direction: Point) -> Pose {
  coupler = millimeters(linkage.coupler)
  pivot = vec2(millimeters(linkage.frame), 0.0)
  pin = direction * millimeters(linkage.crank)
  leg = to_crossing(pivot - pin, coupler, millimeters(linkage.rocker), linkage.knee_side.sign)
  foot = pin
    + leg * (millimeters(linkage.foot_along) / coupler)
    + leg.perpendicular() * (millimeters(linkage.foot_across) / coupler)

  Pose { axle: vec2(0.0, 0.0), pivot, pin, knee: pin + leg, foot }
}

// Returns the step from the center of one circle to where it crosses another, whose center is
// `reach` away. Of the two crossings, a `side` of 1 picks the left one, and -1 the right.
fn to_crossing(reach: Point, near_radius: F32, far_radius: F32, side: F32) -> Point {
  inverse = 1.0 / reach.length_squared()
  along = 0.5 + 0.5 * (near_radius * near_radius - far_radius * far_radius) * inverse
  across = side * (near_radius * near_radius * inverse - along * along).sqrt()
  reach * along + reach.perpendicular() * across
}
