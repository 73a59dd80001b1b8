// What the toymaker has said about the toy's body.

// How many copies of the linkage stand side by side, with their cranks evenly spaced.
pub type Legs = Int where 2 <= it <= 6

pub data Body { legs: Legs? = none }
