// Times and score positions are exact decimals, so that "the same beat" never depends on rounding.

pub type Seconds = Decimal(6)
pub type Beats = Decimal(3)

// These ranges only keep sums from overflowing. A time may be a Unix timestamp.
pub type Time = Seconds where -10_000_000_000 <= it <= 10_000_000_000
pub type Delay = Seconds where 0 <= it <= 10_000_000_000
pub type Position = Beats where -1_000_000_000 <= it <= 1_000_000_000

// An index into the list of players.
pub type Player = Size

// An index into the list of all the recordings' takes.
pub type TakeNumber = Size

pub fn nearest_ms(seconds: Seconds) -> Int { (seconds.units + 500).floor_div(1000) }
