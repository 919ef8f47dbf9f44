// The JSON files that a user writes, as README.md describes them, for tests to fill in. They share
// nothing with the types that read those files, so a field that's renamed there fails a test.
import json { Json }

pub type Point = (F64, F64)
pub type Line = List<Point>
pub type Series = List<(Int, F64)>

pub data StormJson is Json {
  minutes: Int,
  roughness: F64? = none,
  rain_mm_per_hour: Series? = none,
  drains_mm_per_hour: F64? = none,
  rivers: List<RiverJson> = [],
  tides: List<TideJson> = [],
}

pub data RiverJson { name: Text = "River", line: Line, m3_per_second: Series }
pub data TideJson { name: Text = "Sea", line: Line, level_m: Series }

pub data PlanJson is Json { pumps: List<PumpJson> = [], gates: List<GateJson> = [] }

pub data PumpJson {
  name: Text = "P",
  intake: Point,
  outlet: Point? = none,
  m3_per_second: F64,
  on_level_m: F64 = 0.2,
  off_level_m: F64 = 0.1,
}

pub data GateJson {
  name: Text = "G",
  line: Line,
  crest_m: F64,
  closed_minutes: List<(Int, Int)>? = none,
  closed_by_level: TriggerJson? = none,
}

pub data TriggerJson { gauge: Point, close_level_m: F64, open_level_m: F64 }

pub data StreetJson is Json { name: Text, line: Line, deck_m: F64? = none }
pub data PlaceJson is Json { name: Text, point: Point, base: Bool? = none }

pub fn tide(take line: Line, take level_m: Series) -> TideJson { TideJson { line, level_m } }

pub fn river(take line: Line, take m3_per_second: Series) -> RiverJson {
  RiverJson { line, m3_per_second }
}

pub fn street(name: Str, take line: Line) -> StreetJson { StreetJson { name, line } }

pub fn place(name: Str, point: Point) -> PlaceJson { PlaceJson { name, point } }

pub fn base(name: Str, point: Point) -> PlaceJson { PlaceJson { name, point, base: true } }
