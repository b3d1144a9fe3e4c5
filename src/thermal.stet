// How a transformer heats up and ages, by the equations of IEC 60076-7, the loading guide for
// oil-immersed transformers. Temperatures are in °C, and rises in kelvin.
import json { Json }
import ./ranges { AtLeastOne, Positive }
import ./rounding { is_under }

// The winding's insulation: plain kraft paper, or thermally upgraded paper.
pub type Paper = kraft | upgraded

// The rises are those that the transformer settles at under its rated load.
pub data Transformer {
  rated_kva: Positive,
  oil_rise: Positive,      // of the top oil over the air
  winding_rise: Positive,  // of the winding's hot spot over the top oil
  loss_ratio: Positive,    // load losses at the rated load, over no-load losses
  oil_exponent: Positive,
  winding_exponent: Positive,
  oil_minutes: Positive,      // time constant
  winding_minutes: Positive,  // time constant
  k11: Positive,
  k21: AtLeastOne,
  k22: Positive,
  paper: Paper,
}

pub Transformer is Json

// The hot spot's rise over the oil has two parts. The winding heats quickly, and the oil's flow
// only slowly picks up to cool it, so a sudden load makes the rise overshoot.
pub data Heat { oil: F64, winding_heating: F64, flow_cooling: F64 }

// The temperature of the winding's hot spot.
pub fn Heat.winding(self) -> F64 { @oil + @winding_heating - @flow_cooling }

// Returns the heat that the transformer reaches if the load and the air never change.
pub fn Transformer.settled(self, kva: F64, air: F64) -> Heat {
  load = kva / @rated_kva
  losses = (1.0 + @loss_ratio * load * load) / (1.0 + @loss_ratio)
  winding_rise = @winding_rise * load.pow(@winding_exponent)
  Heat {
    oil: air + @oil_rise * losses.pow(@oil_exponent),
    winding_heating: @k21 * winding_rise,
    flow_cooling: (@k21 - 1.0) * winding_rise,
  }
}

// Returns the heat after one minute at this load and air temperature.
pub fn Transformer.step(self, heat: Heat, kva: F64, air: F64) -> Heat {
  goal = @settled(kva, air)
  Heat {
    oil: approach(heat.oil, goal.oil, @k11 * @oil_minutes),
    winding_heating: approach(heat.winding_heating, goal.winding_heating, @k22 * @winding_minutes),
    flow_cooling: approach(heat.flow_cooling, goal.flow_cooling, @oil_minutes / @k22),
  }
}

// This is the exact solution over one minute. The guide's own difference equations oscillate when a
// time constant is shorter than the step.
fn approach(value: F64, goal: F64, time_constant: F64) -> F64 {
  goal + (value - goal) * (-1.0 / time_constant).exp()
}

// Returns how many minutes of its life the paper uses in one minute with its hot spot at `winding`.
pub fn Paper.aging_rate(self, winding: F64) -> F64 {
  match self {
    :kraft => ((winding - 98.0) / 6.0).exp2()
    :upgraded => (15_000.0 / (110.0 + 273.0) - 15_000.0 / (winding + 273.0)).exp()
  }
}

pub data Limit { winding: F64, oil: F64? = none }

pub fn Limit.allows(self, heat: Heat) -> Bool {
  claim result
    == (is_under(heat.winding(), @winding)
      and if @oil is some(oil) { is_under(heat.oil, oil) } else { true })

  // A temperature that's at or over its limit never counts as under it.
  claim if result {
    heat.winding() < @winding and if @oil is some(oil) { heat.oil < oil }
  }

  if @oil is some(oil) and not is_under(heat.oil, oil) { return false }
  is_under(heat.winding(), @winding)
}
