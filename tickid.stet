// Typed, time-sortable identifiers that fit in 64 bits.

pub module
