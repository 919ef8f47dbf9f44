// The streets, and how each fared in a forecast.
import json { Json }
import ./city { City, Point }
import ./grid { Cell }
import ./invalid { read_json }
import ./surface { Surface }
import ./units { Depth }

data StreetEntry is Json { name: Text, line: List<Point> }

pub data Street { name: Text, lines: List<List<Point>> = [], cells: List<Cell> = [] }

// `closes_at` is the second at which its first cell became impassable.
pub data Fate { peak: Depth, closes_at: i32? }

// Entries with the same name are stretches of one street.
pub fn read(bytes: [u8], city: City) -> List<Street> {
  var by_name = Map<Text, Street>()
  for entry in read_json<List<StreetEntry>>(bytes) {
    edit street = by_name.get_or_insert(entry.name, Street { name: entry.name })
    street.cells.append(city.cells_along(entry.name, entry.line))
    street.lines.push(entry.line)
  }

  by_name.values()
}

pub fn Street.fate(self, surface: Surface) -> Fate {
  // It closes no later than any of its cells, and not before the first of them.
  claim every cell in @cells {
    if surface.flood_time(cell) is some(time) {
      result.closes_at is some(closing) and closing <= time
    }
  }

  claim result.closes_at is none
    or any cell in @cells { surface.flood_time(cell) == result.closes_at }

  Fate {
    peak: @cells.map(cell => surface.peak(cell)).max() else panic("a street has a cell"),
    closes_at: @cells.filter_map(cell => surface.flood_time(cell)).min(),
  }
}
