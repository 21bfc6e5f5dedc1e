// What a safe plan can never do to a shore, stated without the words that define `is_safe`.
import time { days_between }
import ../cuts { Cut, cuts_of, fits_shore }
import ../projection { standing }
import ../safety { is_in_recovery, is_safe }
import ../shore { Bed, Shore }

pub proof fn the_floor_is_left_standing(shore: Shore, cuts: [Cut], bed: Bed, cut: Cut) {
  require is_safe(shore, cuts), shore.beds.has(bed), cuts.has(cut), cut.bed == bed.name
  claim standing(bed, shore.surveyed_on, cuts_of(cuts, bed.name), cut.date.day_number()) - cut.kg
    >= bed.floor
}

pub proof fn neighbors_get_their_rest(
  shore: Shore,
  cuts: [Cut],
  a: Bed,
  b: Bed,
  first: Cut,
  next: Cut,
) {
  require is_safe(shore, cuts), shore.beds.has(a), shore.beds.has(b)
  require a.neighbors.has(b.name) or b.neighbors.has(a.name)
  require cuts.has(first), first.bed == a.name, cuts.has(next), next.bed == b.name
  claim next.date < first.date or days_between(first.date, next.date) > a.recovery_days
}

pub proof fn a_bed_gets_its_own_rest(shore: Shore, cuts: [Cut], bed: Bed, first: Size, next: Size) {
  require is_safe(shore, cuts), shore.beds.has(bed)

  spec own = cuts_of(cuts, bed.name)
  claim if first < own.size and next < own.size and first != next {
    days_between(own[first].date, own[next].date).abs() > bed.recovery_days
  }
}

pub proof fn earlier_cuts_still_count(shore: Shore, cuts: [Cut], a: Bed, b: Bed, next: Cut) {
  require is_safe(shore, cuts), shore.beds.has(a), shore.beds.has(b)
  require a == b or a.neighbors.has(b.name) or b.neighbors.has(a.name)
  require cuts.has(next), next.bed == b.name, next.date >= shore.surveyed_on
  claim if a.last_cut is some(last) { days_between(last, next.date) > a.recovery_days }

  prove if a.last_cut is some(last) { not is_in_recovery(a, last, next.date) }
}

pub proof fn made_cuts_get_their_rest(shore: Shore, cuts: [Cut], a: Bed, b: Bed, next: Cut) {
  require fits_shore(shore, cuts), is_safe(shore, cuts), shore.beds.has(a), shore.beds.has(b)
  require a == b or a.neighbors.has(b.name) or b.neighbors.has(a.name)
  require cuts.has(next), next.bed == b.name
  claim every made in a.made { days_between(made.date, next.date) > a.recovery_days }

  prove every made in a.made { made.date < next.date }
  prove every made in a.made { not is_in_recovery(a, made.date, next.date) }
}
