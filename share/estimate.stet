// How long a side expects to question a witness.
import json { Json }

// The limit is every minute of 100 sitting days.
pub type Minutes = Int where 0 <= it <= 144_000, "Enter from 0 to 144,000 minutes."

pub data Estimate { shortest: Minutes, longest: Minutes } where shortest <= longest

pub Estimate is Json

// One side's estimates, by witness id.
pub type Estimates = Map<Text, Estimate>

// How much longer a side will be with a part-heard witness.
pub data Answer { fewest: Minutes, most: Minutes }
  where fewest <= most, "The fewest minutes can't be more than the most."
