// Every length on paper is a whole number of micrometres.

pub const mm = 1000
pub const cm = 10_000
pub const inch = 25_400
