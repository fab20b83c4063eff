// Helpers for the tests of the rules.
import ./chart { Point, Step }

pub fn at(tax: Step, festivals: Step) -> Point { Point { tax, festivals } }
