// One condition at one temperature. Each copy is tried in every corner.
import ../design/design { Design }
import ../solvers/climate { Climate }
import ../solvers/network { Network }

pub data Corner {
  circuit: Frozen<Design>,  // the condition, as a design of its own
  setting: Climate,
}

// Says that this is the corner for these positions among the design's variants and temperatures.
pub spec fn Corner.is_for(
  self,
  whole: Design,
  wiring: Network,
  variant: Int,
  temperature: Int,
) -> Bool {
  @circuit.is_variant_of(whole, variant)
    and whole.temperatures.get(temperature) is some(celsius)
    and @setting.is_for(@circuit, wiring, celsius)
}
