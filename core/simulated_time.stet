// The range of simulated time, which starts at 0.

// The last time that a Duration can hold. Nothing starts then, so an alarm for it never goes off.
pub const end_of_time = Duration.from_seconds(Int.max_value())

// That's also the longest that anything can take.
pub const most_micros = end_of_time.micros()

// A length of time in microseconds.
pub type Micros = Int where 0 <= it <= most_micros
