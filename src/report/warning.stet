// The report's last line, which warns of the plans whose hosts may not be the best.
import ../exhaustive
import ../plan { Plan }
import ../rules

// Says which of these plans may not have the best hosts. It's empty if they all do.
pub fn warning(plans: [Plan]) -> Text {
  claim result.is_empty() == (unsure_range(plans) is none)
  claim if unsure_range(plans) is some((fewest, most)) {
    result.starts_with("\nBetter hosts may exist for " + range_of_stops(fewest, most))
  }

  (fewest, most) = unsure_range(plans) else return ""
  "\nBetter hosts may exist for {range_of_stops(fewest, most)}, "
    + "since there are over {exhaustive.max_choices.with_commas()} ways to choose them.\n"
}

// Returns the fewest and the most stops among the plans that have too many ways to choose.
fn unsure_range(plans: [Plan]) -> (Size, Size)? {
  claim every priced in plans {
    rules.has_few_choices(priced.city, priced.stops.size)
      or (result is some((fewest, most)) and fewest <= priced.stops.size <= most)
  }

  claim if result is some((fewest, most)) {
    every count in [fewest, most] {
      any priced in plans {
        priced.stops.size == count and not rules.has_few_choices(priced.city, count)
      }
    }
  }

  unsure = plans.filter(priced => exhaustive.has_too_many_choices(priced))
  counts = unsure.map(priced => Size(priced.stops.size))
  (try counts.min(), try counts.max())
}

fn range_of_stops(fewest: Size, most: Size) -> Text {
  if fewest == most {
    most.with_noun("stop")
  } else {
    "{fewest.with_commas()} to {most.with_noun("stop")}"
  }
}
