// Puts the report's parts in order. An outcome's plans are in row order, so no part has to sort.
import ./outcomes { Outcome }
import ./report/comparison { cost_of_minimums }
import ./report/extra_stops { are_successive, gains }
import ./report/plan_tables { describe }
import ./report/warning { warning }

// The first outcome is the one that was asked for, and the rest are priced if `extra` is above 0.
pub fn whole(found: [Outcome], extra: Int) -> Text {
  proved require found.size > 0, are_successive(found.map(outcome => outcome.chosen))
  spec start = describe(found[0].chosen) + cost_of_minimums(found[0].chosen, found[0].without)
  spec end = warning(found.map(outcome => outcome.chosen))
  claim if extra == 0 { result == start + end }
  claim if extra > 0 {
    result == start + "\n" + gains(found.map(outcome => outcome.chosen)) + end
  }

  asked = found[0]
  plans = found.map(outcome => outcome.chosen)
  var text = describe(asked.chosen) + cost_of_minimums(asked.chosen, asked.without)
  if extra > 0 { text += "\n" + gains(plans) }
  text + warning(plans)
}
