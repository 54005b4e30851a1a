// The levels, in the order that they're played.
import ./acts/one
import ./acts/three
import ./acts/two
import ./level { Level }

pub const levels: List<Level> = one.levels + two.levels + three.levels
