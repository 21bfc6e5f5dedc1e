// Shares a limited weight, such as a day's capacity or a target, between cuts.
import ./weight { Weight }

pub type Load {
  pub readonly limit: Weight,
  smallest_cut: Weight,
  pub readonly offers: List<Weight> = [],  // The most that each cut could take.
  pub readonly left: Weight,               // What's left of the limit if each takes that much.
  unreserved: Weight,                      // What's left of it if each takes only the smallest cut.
}
  claim @offers.sum(offer => min(offer, @smallest_cut)) + @unreserved == @limit

pub fn Load.new(limit: Weight, smallest_cut: Weight) -> Load {
  Load { limit, smallest_cut, left: limit, unreserved: limit }
}

// Another cut can come in while anything is left, if the others can make way for it.
pub fn Load.has_room(self) -> Bool { @left > 0 and @unreserved >= @smallest_cut }

pub fn Load.add(edit self, offer: Weight) {
  proved require @has_room()

  @offers.push(offer)
  @left = max(@left - offer, 0)
  @unreserved -= min(offer, @smallest_cut)
}

// Returns what each cut takes. The later ones give up what's over the limit, each down to the
// smallest cut.
pub fn Load.shares(self) -> List<Weight> {
  claim result.size == @offers.size and result.sum() <= @limit
  claim every at, share in result { min(@offers[at], @smallest_cut) <= share <= @offers[at] }

  var shares = List<Weight>(), unreserved = @unreserved
  for done, offer in @offers {
    invariant shares.sum() + unreserved
      == @offers[..done].sum(each => min(each, @smallest_cut)) + @unreserved

    reserved = min(offer, @smallest_cut)
    extra = min(offer - reserved, unreserved)
    shares.push(reserved + extra)
    unreserved -= extra
  }

  shares
}
