// Signed sums of oriented edges, triangles and higher cells over any vertex type, with boundaries,
// flows and a test of whether a loop encloses a hole.

pub module

import ./src/cell_set
import ./src/chain
import ./src/fraction
import ./src/measurement

// An exact fraction of any size, which is the type of every weight, reading and total.
pub type Fraction = fraction.Fraction

// A weighted sum of oriented cells. V can be any type that can be the key of a Map.
pub type Chain<V: Key + Copy + Owned> = chain.Chain<V>
pub type Term<V> = chain.Term<V>

// A number on each oriented cell, which can be totaled along a chain.
pub type Measurement<V: Key + Copy + Owned> = measurement.Measurement<V>

// The cells that a patch may use, and what comes of trying to fill a border with them.
pub type CellSet<V: Key + Copy + Owned> = cell_set.CellSet<V>
pub type Filling<V: Key + Copy + Owned> = cell_set.Filling<V>

// The holes of a set of available cells in one dimension, and what comes of splitting a border by
// them.
pub type Holes<V: Key + Copy + Owned> = cell_set.Holes<V>
pub type Hole<V: Key + Copy + Owned> = cell_set.Hole<V>
pub type Splitting<V: Key + Copy + Owned> = cell_set.Splitting<V>
