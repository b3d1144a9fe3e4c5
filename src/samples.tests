// Values that several modules' tests share.
import ./thermal { Transformer }

// A fan-cooled transformer, whose hot spot settles 80 K over the air at its rated load.
pub const transformer = Transformer {
  rated_kva: 1000.0,
  oil_rise: 45.0,
  winding_rise: 35.0,
  loss_ratio: 8.0,
  oil_exponent: 0.8,
  winding_exponent: 1.3,
  oil_minutes: 150.0,
  winding_minutes: 7.0,
  k11: 0.5,
  k21: 2.0,
  k22: 2.0,
  paper: :kraft,
}
