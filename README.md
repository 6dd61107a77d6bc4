# sixtyfour
A Stet package for fixed-point numbers with 64 integer bits and 64 fraction bits.
