// The numbers that the solver works in.
//
// Water comes in whole *units*. One unit covers one cell to a depth of a micrometer, so a count of
// units is both a depth and a volume. A coarser unit would stop thin sheets of rain from running
// off.

pub const units_per_mm = 1000
pub const units_per_meter = 1_000_000

// The units of water in one cell.
pub type Depth = i32 where it >= 0

// A forecast stops if water gets deeper than this, which is 1,000 m. A step can at most double the
// greatest depth, so the step after any allowed state still fits in 32 bits.
pub const max_depth = 1_000_000_000

// What a cell can hold after such a step.
pub type Held = i32 where 0 <= it <= 2 * max_depth

// No ground or water level is further from the datum than this many millimeters.
pub const max_height = 10_000_000

// The height of a cell that's outside the city. No water can reach it.
pub const wall = 20_000_000

// Millimeters above the map's datum.
pub type Height = i32 where -max_height <= it <= wall
