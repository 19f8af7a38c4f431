// The numbers of the protocol. All are exact decimals, with ranges far beyond any real course's.

// The gates measure in thousandths of a second.
pub type Seconds = Decimal(3)

// A reading of the laptop's clock, which may count from any moment, even from 1970.
pub type Stamp = Seconds where 0 <= it <= 100_000_000_000

// From one reading of the clock to the next. Adding it to the last moment that's in time for
// something gives the first that's too late.
pub const clock_step: Seconds = 0.001

// A short length of time, such as a pulse's.
pub type Span = Seconds where 0 <= it <= 3600

// Runs are timed and penalized in hundredths.
pub type Hundredths = Decimal(2)
pub type RunTime = Hundredths where 0 <= it <= 3600
pub type Points = Hundredths where 0 <= it <= 1000

pub const max_count = 1000
pub type Count = Int where 0 <= it <= max_count

// A dog's start number.
pub type Dog = distinct Int where 0 <= it <= 999_999

pub fn in_seconds(time: RunTime) -> Span { Seconds.units(time.units * 10) }
