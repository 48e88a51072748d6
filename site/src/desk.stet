// What the mason has set, and what follows from it.
import ./model/comparison { Comparison, Scenario }

pub var scenario = Scenario {}

pub live compared = Comparison(@scenario)
