// The game's figures as the claims state them. Most have a twin among the code's constants, and are
// written out again on purpose. A claim that used the code's constant would follow it to any value,
// but one that uses these fails if that constant slips. So only claims may use them.
import ./ticks { per_second }

pub const nights_per_season = 5
pub const ticks_per_night = 120 * per_second
pub const plants_at_first_dusk = 24
pub const screen_columns = 79

// A deer can't tell apart two times that are within 0.3 seconds.
pub const slack = 3 * per_second / 10

// It ignores a rhythm that keeps time to 0.2 seconds.
pub const steady_waver = 2 * per_second / 10

// A clack that's five seconds from its prediction surprises it fully.
pub const utter_miss = 5 * per_second

// The edge of the woods is this far from a tube's stone.
pub const woods_paces = 26

pub const most_deer_per_bed = 2
pub const bolts_per_bed = 2
