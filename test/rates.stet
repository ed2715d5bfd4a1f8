// What the tests and the scripts share. In most of them, a demand is a rate.

pub fn fastest(rates: [Int]) -> Int { rates.max() else panic("there's always a demand") }

// Makes the faster key the more urgent.
pub fn by_rate(rate: Int) -> Int { rate }

// A time that's far enough from the distant past for a test to go backward.
pub fn at(elapsed: Duration) -> MonotonicTime { MonotonicTime.distant_past() + 24h + elapsed }
