// What the person is looking at. None of this is saved.
import ./comparison { Outcome }
import ./workbench

var chosen_outcome: Outcome? = none

// A rewording can leave the chosen outcome with no events, and then nothing is picked out.
pub live outcome: Outcome? = if @chosen_outcome is some(chosen)
    and workbench.compared.count(chosen) > 0 {
  chosen
} else {
  none
}

pub fn toggle_outcome(clicked: Outcome) {
  @chosen_outcome = if @outcome == clicked { none } else { clicked }
}
