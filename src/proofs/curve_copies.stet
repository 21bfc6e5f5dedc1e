// Every bed holds its curve, and beds are copied, so a copy mustn't grow with the table.
import ../curve { Curve }

// Nothing calls this. It's here only for its claim, which is about built code, and so can't be made
// on a `proof fn`.
pub fn copying_shares_the_table(curve: Curve) -> Curve {
  claim never allocates

  copy curve
}
