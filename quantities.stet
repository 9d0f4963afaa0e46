// Multiplies and totals exact quantities through a graph of shared parts.

pub module

must only panic explicitly

import ./bill
import ./edges
import ./fraction
import ./quantity

// An exact amount that's zero or more: a whole number, a decimal or a fraction, of any size.
pub type Quantity = quantity.Quantity

// The numerator and the denominator that a Quantity is made from.
pub type Count = quantity.Count
pub type Divisor = quantity.Divisor

// Which parts go into which. A Part is whatever you name parts by, such as a Text or an id.
pub type Bill<Part: Key + Copy + Owned> = bill.Bill<Part>

// One unit of the parent needs this quantity of the child.
pub type Edge<Part> = edges.Edge<Part>

// The failure for a part that contains itself.
pub type Loop<Part> = edges.Loop<Part>

// Only claims use this.
pub type Fraction = fraction.Fraction
