// Shows that comparing each spell with the one before it finds any day that's shared.
part of crew

proof fn an_overlap_shares_a_day(spells: [Spell], i: Int) {
  require 1 <= i < spells.size
  require spells[i - 1].from <= spells[i].from <= spells[i - 1].through
  require spells[i].from <= spells[i].through
  claim not are_apart(spells)
}

proof fn spells_in_order_are_apart(spells: [Spell]) {
  require are_in_order(spells)
  claim are_apart(spells)
}
