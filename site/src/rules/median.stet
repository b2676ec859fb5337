// The middle one of some lengths, such as depths or mismatches.
import ./units { Meters }

// Of two in the middle, this is the larger.
pub fn median(lengths: [Meters]) -> Meters {
  claim is_median_of(lengths, result)
  claim lengths.has(result)

  lengths.sorted()[lengths.size / 2]
}

// No more than half of the lengths are smaller, and no more than half are larger.
pub spec fn is_median_of(lengths: [Meters], middle: Meters) -> Bool {
  lengths.count(length => length < middle) <= lengths.size / 2
    and lengths.count(length => length > middle) <= lengths.size / 2
}
