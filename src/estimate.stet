// Distances as floats can give them, and the one rule for when two of them count as equal.

// The root mean square of the differences between two stretches.
pub type Distance = F64 where it >= 0.0

// A distance that rounding may have moved by up to `slack`, so on paper it's between low and high.
pub data Estimate { value: Distance, slack: Distance = 0.0 } where value - slack <= value + slack

pub fn Estimate.low(self) -> F64 { @value - @slack }

pub fn Estimate.high(self) -> F64 { @value + @slack }

// It's smaller by more than rounding could explain. If neither of two is, they count as equal.
pub fn Estimate.is_below(self, other: Estimate) -> Bool { @high() < other.low() }
