// How often the test fails on any build, whether or not it has the bug.

// A percentage with four decimals is a whole number of failures in a million runs.
pub type PerMillion = Int where 0 <= it <= 500_000

pub data Background { per_million: PerMillion }

pub const no_background = Background { per_million: 0 }

pub fn Background.is_zero(self) -> Bool { @per_million == 0 }

pub fn Background.chance(self) -> F64 { F64(@per_million) / 1e6 }
