// A travel time run, as it's saved.
import ../share/measurements { Measurement }
import ./loans { Signature }

pub data Run { measured: Measurement, logged: Signature, struck: Signature? = none }
