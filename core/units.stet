// Every quantity is a whole number of a small unit. The upper limits, a meter and a liter, are far
// beyond any pipetting robot, and keep the driver's arithmetic from overflowing.

pub const max_microns = 1_000_000
pub const max_nanoliters = 1_000_000_000

pub type Microns = Int where 0 <= it <= max_microns
pub type Nanoliters = Int where 0 <= it <= max_nanoliters
pub type Percent = Int where 0 <= it <= 100

// How far the pressure in the tip is below the room's, in pascals. Any two readings differ by less.
pub type Suction = Int where -(1 << 32) <= it <= 1 << 32
