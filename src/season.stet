// How a season of nights ends.
import ./night { Night }

pub type Outcome = won | lost

// How the season ended with this night, if it has.
pub fn outcome(tonight: Night) -> Outcome? {
  claim (result == :lost) == (tonight.surviving_plants() == 0)
  claim (result == :won)
    == (tonight.number == 5 and tonight.now == night.dawn and tonight.surviving_plants() > 0)

  if tonight.surviving_plants() == 0 { return :lost }
  if tonight.is_over() and tonight.number == night.per_season { :won } else { none }
}
