// The levels, in the order that they're played.
import ./acts/one
import ./acts/three
import ./acts/two
import ./level { Script }

pub const scripts: List<Script> = one.scripts + two.scripts + three.scripts
