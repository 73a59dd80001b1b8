// The strips of wood that the parts are cut from.

// Its width, in millimeters.
pub type Wood = Int where 10 <= it <= 20

// For a toymaker who doesn't give one.
pub const usual_wood: Wood = 14

// Some linkages would jam in wide wood, and its parts need more of the sheet.
pub inline fn is_wide(wood: Wood) -> Bool { wood > usual_wood }

// How far the wood reaches around each hole's center, in tenths of a millimeter.
pub inline fn wood_radius(wood: Wood) -> Int { 5 * wood }
