// A deer that has yet to come tonight.
import ./deer { Deer, Kind }
import ./layout { Tube }

// It comes at `tick`, and was drawn for the bed by `tube`.
pub data Arrival { tick: Size, kind: Kind, tube: Tube, earlier_intervals: List<Size> }

pub fn Arrival.visitor(self) -> Deer { Deer.new(@kind, @tube, @earlier_intervals) }
