// The beds of a shore as they were surveyed, the cuts made since, and which beds are neighbors.
import graph { Graph }
import time { Date }
import ./curve { Curve }
import ./cuts { Cut }
import ./weight { Weight }

pub data Bed {
  name: Text,
  neighbors: List<Text>,
  biomass: Weight,  // On the day of the survey, after `last_cut` and before `made`.
  floor: Weight,
  recovery_days: Size,
  last_cut: Date? = none,
  curve: Curve,
  // Its cuts since the survey, in any order. They're facts, and aren't judged.
  made: List<Cut> = [],
}

pub spec fn are_neighbors(a: Bed, b: Bed) -> Bool {
  a.neighbors.has(b.name) or b.neighbors.has(a.name)
}

pub type Shore {
  pub readonly surveyed_on: Date,
  pub readonly beds: List<Bed>,

  // For each bed, the positions in `beds` of those that it lists and of those that list it.
  pub readonly adjacent: List<List<Size>>,
  positions: Map<Text, Size>,
}
  claim @beds.size > 0 and has_unique_names(@beds)
  claim every bed in @beds {
    if bed.last_cut is some(cut) { cut <= @surveyed_on }
  }
  claim made_cuts_fit(@surveyed_on, @beds)
  claim lists_only_other_beds(@beds)
  claim is_adjacency_of(@beds, @adjacent)
  claim is_index_of(@beds, @positions)

pub spec fn has_unique_names(beds: [Bed]) -> Bool {
  every a in 0..beds.size {
    every b in 0..a { beds[a].name != beds[b].name }
  }
}

pub spec fn lists_only_other_beds(beds: [Bed]) -> Bool {
  every bed in beds {
    every name in bed.neighbors {
      name != bed.name and any other in beds { other.name == name }
    }
  }
}

pub spec fn made_cuts_fit(surveyed_on: Date, beds: [Bed]) -> Bool {
  every bed in beds {
    every cut in bed.made { cut.bed == bed.name and cut.date >= surveyed_on }
  }
}

pub spec fn is_adjacency_of(beds: [Bed], adjacent: [List<Size>]) -> Bool {
  adjacent.size == beds.size and every a in 0..beds.size {
    (every b in adjacent[a] { b < beds.size and b != a })
      and every b in 0..beds.size { adjacent[a].has(b) == are_neighbors(beds[a], beds[b]) }
  }
}

spec fn is_index_of(beds: [Bed], positions: Map<Text, Size>) -> Bool {
  (every at, bed in beds { positions.get(bed.name) == at })
    and every name, at in positions { at < beds.size and beds[at].name == name }
}

pub type ShoreError =
  | no_beds
  | repeated_name(bed: Text)
  | unknown_neighbor(bed: Text, neighbor: Text)
  | own_neighbor(bed: Text)
  | cut_after_survey(bed: Text)
  | stray_made_cut(bed: Text)

pub ShoreError is Shown {
  fn text(self) -> Text {
    match self {
      :no_beds => "there are no beds"
      :repeated_name(bed) => "two beds are named {bed}"
      :unknown_neighbor(bed, neighbor) => "{bed} lists {neighbor} as a neighbor, which isn't a bed"
      :own_neighbor(bed) => "{bed} lists itself as a neighbor"
      :cut_after_survey(bed) => "the last cut of {bed} is later than the survey"
      :stray_made_cut(bed) => "a made cut of {bed} names another bed, or is earlier than the survey"
    }
  }
}

pub fn Shore.new(surveyed_on: Date, take beds: List<Bed>) -> Shore fails ShoreError {
  claim never panics
  claim succeeds
    == ((old beds).size > 0
      and has_unique_names(old beds)
      and lists_only_other_beds(old beds)
      and made_cuts_fit(surveyed_on, old beds)
      and every bed in old beds {
        if bed.last_cut is some(cut) { cut <= surveyed_on }
      })

  claim if succeeds {
    result.surveyed_on == surveyed_on and result.beds == old beds
  }

  // A shortfall on a shore with no beds would have no limit to explain it.
  if beds.is_empty() { fail ShoreError.no_beds }
  if beds.first_where(bed => bed.last_cut is some(cut) and cut > surveyed_on) is some(bed) {
    fail ShoreError.cut_after_survey(bed.name)
  }

  for bed in beds {
    if bed.made.any(cut => cut.bed != bed.name or cut.date < surveyed_on) {
      fail ShoreError.stray_made_cut(bed.name)
    }
  }

  positions = positions_by_name(beds)
  adjacent = adjacency(beds, positions)
  Shore { surveyed_on, beds, adjacent, positions }
}

// Returns the position in `beds` of the bed with this name.
pub fn Shore.find(self, name: Str) -> Size? {
  claim (result is not none) == any bed in @beds { bed.name == name }
  claim if result is some(at) { at < @beds.size and @beds[at].name == name }

  @positions.get(name)
}

pub spec fn is_after_made_cuts(shore: Shore, date: Date) -> Bool {
  every bed in shore.beds {
    every cut in bed.made { cut.date < date }
  }
}

// Returns the day of the latest made cut, after which a plan may begin.
pub fn Shore.latest_made_cut(self) -> Date? {
  claim every bed in @beds {
    every cut in bed.made { result is some(latest) and cut.date <= latest }
  }

  claim if result is some(latest) {
    any bed in @beds {
      any cut in bed.made { cut.date == latest }
    }
  }

  var latest: Date? = none
  for bed in @beds {
    for cut in bed.made { latest = later_of(latest, cut.date) }
  }

  latest
}

pub fn later_of(so_far: Date?, date: Date) -> Date {
  if so_far is some(found) and found > date { found } else { date }
}

// Splits the shore into the smallest stretches that have no neighbors in each other.
internal fn Shore.stretches(self) -> List<Shore> {
  claim every stretch in result { stretch.surveyed_on == @surveyed_on }

  links = Graph.filled_by(@beds.size, (edit graph, at) => graph.add_all(@adjacent[at]))
  links.connected_components().to_lists().map(members => {
    Shore(@surveyed_on, members.map(at => @beds[at])) catch _ {
      panic("a stretch has all of its beds' neighbors")
    }
  })
}

fn positions_by_name(beds: [Bed]) -> Map<Text, Size> {
  claim succeeds == has_unique_names(beds)
  claim if succeeds { is_index_of(beds, result) }

  var positions = Map<Text, Size>()
  for at, bed in beds {
    if positions.has(bed.name) { fail ShoreError.repeated_name(bed.name) }
    positions[bed.name] = at
  }

  positions
}

fn adjacency(beds: [Bed], positions: Map<Text, Size>) -> List<List<Size>> {
  proved require is_index_of(beds, positions)
  claim succeeds == lists_only_other_beds(beds)
  claim if succeeds { has_unique_names(beds) and is_adjacency_of(beds, result) }

  var adjacent = List.filled(beds.size, List<Size>())
  for at, bed in beds {
    // Every link that the earlier beds list is in place, both ways.
    invariant is_linked_so_far(beds, adjacent, at, 0)

    for done, name in bed.neighbors {
      invariant is_linked_so_far(beds, adjacent, at, done)

      // A wrong name is refused, since the bed that was meant would go unprotected.
      other = positions.get(name) else fail ShoreError.unknown_neighbor(bed.name, name)
      if other == at { fail ShoreError.own_neighbor(bed.name) }
      prove every b in 0..beds.size {
        lists(beds, at, done + 1, at, b) == (lists(beds, at, done, at, b) or b == other)
      }

      adjacent[at].push_unique(other)
      adjacent[other].push_unique(at)
    }
  }

  adjacent
}

// These two go by the beds before `at`, and by the first `done` neighbors of that one.
spec fn is_linked_so_far(beds: [Bed], adjacent: [List<Size>], at: Int, done: Int) -> Bool {
  adjacent.size == beds.size and every a in 0..beds.size {
    (every b in adjacent[a] { b < beds.size and b != a }) and every b in 0..beds.size {
      adjacent[a].has(b) == (lists(beds, at, done, a, b) or lists(beds, at, done, b, a))
    }
  }
}

spec fn lists(beds: [Bed], at: Int, done: Int, a: Int, b: Int) -> Bool {
  (a < at and beds[a].neighbors.has(beds[b].name))
    or (a == at and beds[a].neighbors[..done].has(beds[b].name))
}
