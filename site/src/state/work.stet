// The scenario that's being edited, and what follows from it.
import ../examples { Example }
import ../layout
import ../rehearsal { Rehearsal }

pub var scenario = Example.timeout.scenario()
pub live results = Rehearsal(@scenario)
pub live span = layout.span_of(@scenario, @results)
