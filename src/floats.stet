// For hot loops, these are quicker than `min` and `max`, which look for NaNs.

pub inline fn smaller(a: F32, b: F32) -> F32 {
  if a < b { a } else { b }
}

pub inline fn larger(a: F32, b: F32) -> F32 {
  if a > b { a } else { b }
}
