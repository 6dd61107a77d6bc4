// Fixed-point numbers with 64 integer bits and 64 fraction bits.

pub module
