# caltable

Threads a chain of straight segments through measured tolerance intervals, and prints a short
whole-number lookup table for an instrument.
