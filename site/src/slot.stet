// How a show compares with its slot, which is the time that the band has been given on stage.
import ../../share/clock { as_clock }

pub data SlotFit { is_over: Bool, text: Text }

pub fn against_slot(running_time: Int, minutes: Int) -> SlotFit {
  spare = minutes * 60 - running_time
  is_over = spare < 0
  side = if is_over { "over" } else { "left of" }
  SlotFit { is_over, text: "{as_clock(spare.abs())} {side} the {minutes}-minute slot" }
}
