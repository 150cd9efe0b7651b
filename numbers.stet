// What's asked of a distance, a span, a fading, an exposure and a multiplier alike.

pub inline fn is_positive_and_finite(number: F32) -> Bool { 0.0 < number <= F32.max_value() }
