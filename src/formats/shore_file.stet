// Reads a shore from JSON.
import json { Json }
import time { Date }
import ../curve { Curve, Season }
import ../shore { Bed, Shore }
import ../weight { Weight }
import ./mistakes { FormatError }

data ShoreFile is Json { surveyed_on: Date, curves: Map<Text, CurveEntry>, beds: List<BedEntry> }
data CurveEntry { biomass: List<Weight>, seasons: List<Season> }

data BedEntry {
  name: Text,
  neighbors: List<Text>,
  biomass: Weight,
  floor: Weight,
  recovery_days: Size,
  last_cut: Date?,
  curve: Text,
}

pub fn read_shore(text: Str) -> Shore {
  // A misspelled `last_cut` has to be refused, or that bed's neighbors would be opened too soon.
  file = json.decode_strict<ShoreFile>(text) catch e { fail FormatError { message: "{e}" } }

  var curves = Map<Text, Curve>()
  for name, entry in file.curves {
    curves[name] = Curve(entry.biomass, entry.seasons) catch e {
      fail FormatError { message: "curve {name}: {e.message}" }
    }
  }

  beds = file.beds.map(entry => entry.to_bed(curves))
  Shore(file.surveyed_on, beds) catch e { fail FormatError { message: e.text() } }
}

fn BedEntry.to_bed(self, curves: Map<Text, Curve>) -> Bed {
  curve = curves.get(@curve)
    else fail FormatError { message: "{@name} uses the curve {@curve}, which isn't given" }

  Bed {
    name: @name,
    neighbors: @neighbors,
    biomass: @biomass,
    floor: @floor,
    recovery_days: @recovery_days,
    last_cut: @last_cut,
    curve,
  }
}
