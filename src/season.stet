// How a season of nights ends, and which of two seasons is better.
import ./night { Night }
import ./promised

pub type Outcome = won | lost

// How the season ended with this night, if it has.
pub fn outcome(tonight: Night) -> Outcome? {
  claim (result == :lost) == (tonight.surviving_plants() == 0)
  claim (result == :won)
    == (tonight.number == promised.nights_per_season
      and tonight.now == night.dawn
      and tonight.surviving_plants() > 0)

  if tonight.surviving_plants() == 0 { return :lost }
  if tonight.is_over() and tonight.number == night.per_season { :won } else { none }
}

// What one dawn counted.
pub data Count { survivors: Size, at_dusk: Size }

pub fn count(tonight: Night) -> Count {
  Count { survivors: tonight.surviving_plants(), at_dusk: tonight.plants_at_dusk }
}

// How a whole season went. `plants` is the count at its last dawn.
pub data Score { nights_survived: Size, plants: Size }

pub fn score(last_night: Night) -> Score {
  plants = last_night.surviving_plants()
  Score {
    nights_survived: if plants > 0 { last_night.number } else { last_night.number - 1 },
    plants,
  }
}

pub fn better(first: Score, second: Score) -> Score {
  claim result == first or result == second
  claim every other in [first, second] {
    result.nights_survived > other.nights_survived
      or (result.nights_survived == other.nights_survived and result.plants >= other.plants)
  }

  is_beaten = (second.nights_survived, second.plants) > (first.nights_survived, first.plants)
  if is_beaten { second } else { first }
}
