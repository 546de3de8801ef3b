// Searches for one length that all the equal cards can have.
//
// The lengths that work needn't be next to one another, since each moves the other cards in and out
// of the captions, and there are too many to try them all. But it's quick to see how well the cards
// could do if each took its own length from a range, and no one length in it can do better.

// The fewest and the most frames that something can last.
pub data Lengths { least: Int, most: Int }

pub fn Lengths.only(frames: Int) -> Lengths { Lengths { least: frames, most: frames } }

pub data Best { frames: Int, cost: Int }

// No length in the range costs less than `bound`.
data Lead { range: Lengths, bound: Int }

fn is_better(one: Lead, other: Lead) -> Bool {
  (one.bound, one.range.least) < (other.bound, other.range.least)
}

// The shortest of the lengths that cost least. A cost is none if nothing in its range works, and
// mustn't rise as the range is widened.
pub fn Lengths.cheapest(self, cost_of: fn(Lengths) -> Int?) -> Best? {
  if @least == @most { return Best { frames: @least, cost: try cost_of(self) } }
  var leads = Heap<Lead>()
  leads.push(Lead { range: self, bound: Int.min_value() }, is_better)
  while leads.pop(is_better) is some(lead) {
    Lengths { least, most } = lead.range
    bound = cost_of(lead.range) else continue
    if least == most and bound == lead.bound { return Best { frames: least, cost: bound } }

    // The answer is usually the very shortest, or not many times that.
    middle = if least == @least { least } else { min((least + most) / 2, 2 * least) }
    leads.push(Lead { range: Lengths { least, most: middle }, bound }, is_better)
    if middle < most {
      leads.push(Lead { range: Lengths { least: middle + 1, most }, bound }, is_better)
    }
  }

  none
}

// The number that's nearest `goal` and passes. `known` passes, as do all between any two that do.
pub fn nearest_passing(known: Int, goal: Int, passes: fn(Int) -> Bool) -> Int {
  var good = known, bad = if goal < known { goal - 1 } else { goal + 1 }
  while (bad - good).abs() > 1 {
    middle = (good + bad) / 2
    if passes(middle) { good = middle } else { bad = middle }
  }

  good
}

test "it finds what trying every length would" (first: u8?, rest: List<u8?>) {
  costs = ([first] + rest).map(cost => cost.map(it => Int(it)))

  // Any range of several lengths looks hopeful, even if none of them works.
  found = Lengths { least: 1, most: costs.size }.cheapest(range => {
    least = costs[range.least - 1..range.most].filter_map(it => it).min()
    if range.least == range.most {
      least
    } else {
      some((least else 255) - (range.most - range.least))
    }
  })

  lowest = costs.filter_map(it => it).min()
  expect found?.cost == lowest
  if found is some(best) { expect costs.find(lowest) == best.frames - 1 }
}
