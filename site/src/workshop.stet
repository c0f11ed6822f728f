// The run that's being built.
import ./runs { Run }

pub var wall = Run.grand_tour.layout()
