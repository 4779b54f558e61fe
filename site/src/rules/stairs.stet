// The staircase's measurements. Lengths are whole hundredths of a pixel, and x is 0 at the middle,
// so that a mirror image is exact.

pub const pixel = 100

pub const wall = 188 * pixel
pub const step_height = 58 * pixel
pub const coin_radius = 5 * pixel

// Step 0 is the top landing and the last is the concourse. The crowd stands on those between.
pub const concourse = 10
pub const first_slow_step = concourse - 3

pub type Step = Int where 0 <= it <= concourse

// Going outward from the middle of the concourse, there's the drain, a hat, and then a drum.
pub const drain_edge = 24 * pixel
pub const hat_edge = 128 * pixel
