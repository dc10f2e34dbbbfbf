// A travel time run, as it's saved.
import ../share/measurements { Measurement }
import ./loans { Signature }

// This is for each permit, and counts its struck runs too.
pub const max_runs = 500

pub data Run { measured: Measurement, logged: Signature, struck: Signature? = none }
