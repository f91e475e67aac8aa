// How steeply a node's voltage can depend on each part, in any copy.
part of bounds

// A part that's off by the fraction x has the effect x / (1 + bend * x). Against that effect, a
// voltage is far closer to a straight line than it is against x. Returns each part's bend.
pub fn Bounds.bends(self) -> List<F64> {
  List.filled_by(@branches.size, part => match @circuit.parts[part].kind {
    :resistor => @branches[part].bend()
    :diode(_) => bias.bend(@branches[part].stray)
    :voltage_source | :current_source => 0.0
  })
}

// For each part, the slope of the node's voltage against the part's effect.
//
// A slope is the disturbance that a change makes at the part, times the transfer from there to the
// node. By reciprocity, all the transfers follow from one ampere that's fed to the node.
pub fn Bounds.slopes(self, node: Size) -> List<Span>? {
  gains = @gains(@swings.map(swing => swing.forward))
  transfers = @coupled.transfers.map(moved => moved[node])
  echo = try @coupled.ripple((part, received) => gains[part] * (transfers[part].abs() + received))

  var slopes = @leverages()
  for part, edit slope in slopes {
    slope = slope.times(Span.around(transfers[part], echo.received[part]))
  }

  slopes
}

// For each part, the disturbance that it makes for each unit of its effect.
fn Bounds.leverages(self) -> List<Span> {
  var leverages = List.filled_by(@branches.size, index => {
    (part, conductance) = (@circuit.parts[index], @branches[index].conductance)
    if part.kind is not :resistor { return Span.around(part.value, 0.0) }
    Span.around(-conductance * part.volts_across(@nominal), conductance * @solved.received[index])
  })

  for index, one in @diodes {
    leverages[one.junction.part] = one.leverage(@swings[index].forward)
  }

  leverages
}
