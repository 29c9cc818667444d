// The hoops that the performers draft and spin.

pub const hoop_count = 14

// A hoop's place on the rack, which the player sees as a letter.
pub type HoopId = Int where 0 <= it < hoop_count
pub type Applause = Int where 1 <= it <= hoop_count

// The longest gap, in beats, that a hoop survives between one push and the next.
pub type Limit = Int where 2 <= it <= 9

pub data Hoop { id: HoopId, applause: Applause, limit: Limit }
