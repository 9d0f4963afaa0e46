// Multiplies and totals exact quantities through a graph of shared parts.

pub module

must only panic explicitly

import ./fraction
import ./quantity

// An exact amount that's zero or more: a whole number, a decimal or a fraction, of any size.
pub type Quantity = quantity.Quantity

// The numerator and the denominator that a Quantity is made from.
pub type Count = quantity.Count
pub type Divisor = quantity.Divisor

// Only claims use this.
pub type Fraction = fraction.Fraction
