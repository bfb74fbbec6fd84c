// Lengths of time that both a visit and the library's hours are measured in.

pub type Span = Duration where it >= 0s

pub const warning_time = 5m
