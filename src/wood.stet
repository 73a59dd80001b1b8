// The strips of wood that the parts are cut from.

// Its width, in millimeters.
pub type Wood = Int where 10 <= it <= 20

// For a toymaker who doesn't give one.
pub const usual_wood: Wood = 14

// How far the wood reaches around each hole's center, in tenths of a millimeter.
pub inline fn wood_radius(wood: Wood) -> Int { 5 * wood }
