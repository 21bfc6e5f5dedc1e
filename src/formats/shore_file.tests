import ../curve { TimeOfYear }
import ../samples { bed, day, steady }
import ../weight { Growth }

const shore_json = """
  \{
    "surveyed_on": "2027-03-01",
    "curves": \{"wrack": \{"biomass": [0, 1000], "seasons": [\{"on": "01-01", "growth": [1, 1]}]}},
    "beds": [
      \{"name": "a", "neighbors": ["b"], "biomass": 500, "floor": 400, "recovery_days": 10,
       "curve": "wrack", "last_cut": "2027-02-27"},
      \{"name": "b", "neighbors": [], "biomass": 12.5, "floor": 400, "recovery_days": 10,
       "curve": "wrack"}
    ]
  }
  """

fn mistake(from: Str, to: Str) -> Text {
  _ = read_shore(shore_json.replace(from, to)) catch e { return e.message }
  "none"
}

data DrawnBed {
  biomass: Weight,
  floor: Weight,
  recovery_days: Size,
  last_cut: Date?,
  lists_next: Bool,
  is_kelp: Bool,
}

test "a shore is read with its curves and earlier cuts" {
  shore = read_shore(shore_json)
  expect shore.surveyed_on == day(0)
  expect shore.beds
    == [Bed { ..bed("a", ["b"]), last_cut: day(-2) }, Bed { ..bed("b"), biomass: 12.5 }]
}

// Every proof is about the shore that was read, so a figure that's misread would get past them all.
test "each bed is read with its own figures, neighbors and curve" (
  drawn: [DrawnBed; 3],
  on: TimeOfYear,
  growth: [Growth; 2],
) {
  kelp = Curve([2.5, 70], [Season { on, growth: copy growth[..] }])
  beds = List.filled_by(3, at => Bed {
    name: "b{at}",
    neighbors: if drawn[at].lists_next { ["b{(at + 1) % 3}"] } else { [] },
    biomass: drawn[at].biomass,
    floor: drawn[at].floor,
    recovery_days: drawn[at].recovery_days,
    last_cut: drawn[at].last_cut,
    curve: if drawn[at].is_kelp { kelp } else { steady(1) },
  })

  entries = beds.map(each => {
    neighbors = each.neighbors.map(name => "\"{name}\"").join(", ")
    last_cut = if each.last_cut is some(date) { "\"{date}\"" } else { "null" }
    curve = if each.curve == kelp { "kelp" } else { "wrack" }
    """
      \{"name": "{each.name}", "neighbors": [{neighbors}], "biomass": {each.biomass},
       "floor": {each.floor}, "recovery_days": {each.recovery_days}, "last_cut": {last_cut},
       "curve": "{curve}"}
      """
  })

  text = """
    \{
      "surveyed_on": "9999-12-31",
      "curves": \{
        "wrack": \{"biomass": [0, 1000], "seasons": [\{"on": "01-01", "growth": [1, 1]}]},
        "kelp": \{"biomass": [2.5, 70],
                 "seasons": [\{"on": "{on}", "growth": [{growth[0]}, {growth[1]}]}]}
      },
      "beds": [{entries.join(", ")}]
    }
    """

  expect read_shore(text).beds == beds
}

test "a season may fall on the leap day" { expect mistake("01-01", "02-29") == "none" }

test "a figure that's given twice is refused, since either could be the one that's meant" {
  expect mistake(`"2027-02-27"`, `"2027-02-27", "last_cut": null`)
    == `"beds[0].last_cut": appears twice`
}

test "a mistake in a shore is refused, and pointed out" {
  expect mistake("last_cut", "lastcut").contains("lastcut isn't allowed here")
  expect mistake(`"neighbors": [], `, "") == `"beds[1].neighbors": is needed`
  expect mistake("12.5", "-1") == `"beds[1].biomass": must be 0 to 1000000000000`
  expect mistake("12.5", "12.0005").contains("at most 3 digits after the point")
  expect mistake(`days": 10`, `days": -1`).contains(`recovery_days": must be at least 0`)
  expect mistake("01-01", "02-30").contains("must be a month and a day")
  expect mistake("[1, 1]", "[1]").starts_with("curve wrack: each season needs one growth figure")
  expect mistake(`"curve": "wrack"`, `"curve": "kelp"`)
    == "a uses the curve kelp, which isn't given"
  expect mistake(`["b"]`, `["c"]`) == "a lists c as a neighbor, which isn't a bed"
}
