// flood GROUND STORM [PLAN...]
//
// Reads the user's files, runs the storm under each plan, and prints the report. The module
// `results` does the saving.
import cli
import cores
import io
import system
import ./city { City }
import ./clock { Start }
import ./forecast { Forecasts, Scenario, Sharing }
import ./invalid { Invalid }
import ./places { Places }
import ./plan { Plan }
import ./raster { Kind, Raster, Reader }
import ./report { Summary }
import ./results { Folders, InUse }
import ./storm { Storm }
import ./streets
import ./tiling { Threads }
import ./units { units_per_meter }
import ./watch { Watchlist }
import ./water { TooDeep }

// Forecasts street flooding in a storm, under each plan for pumps and gates.
data Options {
  ground: cli.File,               // ground heights in meters, as an Esri ASCII grid
  storm: cli.File,                // rain, rivers and tides, as JSON
  plans: List<cli.File>,          // pumps and gates, as JSON
  streets: cli.File?,             // the streets to watch, as JSON
  places: cli.File?,              // places on those streets, and the bases of help, as JSON
  water: cli.File?,               // starting depths in meters, on the same grid as the ground
  out: cli.File?,                 // save each plan's maps and tables in this folder
  start: Start?,                  // give times by the clock, with the storm starting at this one
  flood_depth: FloodDepth = 0.3,  // the depth that closes a street
  threads: Threads?,              // how many threads to draw territories for (default: all cores)
  redraw_every: Spells = 1,       // redraw the territories after this many spells of 10 s
}

type FloodDepth = F64 where 0.001 <= it <= 1000.0, "must be from 0.001 to 1000 m"
type Spells = Int where it > 0

Options is cli.Cli {
  ground as "GROUND"
  storm as "STORM"
  plans as "PLAN"
  out as "-o --out FOLDER"
  start as "--start HH:MM"
  flood_depth as "--impassable METERS"
}

fn Options.inputs(self) -> List<cli.File> {
  @plans + [@ground, @storm] + [@streets, @places, @water].filter_map(file => file)
}

fn main() -> u8 {
  options = cli.read<Options>("flood") catch e { return cli.report(e) }
  run(options) catch failure {
    match failure {
      Invalid(e) => report_error(2, e.message)
      InUse(e) => report_error(3, "{e.folder} is in use by another run or plan")

      // An input that can't be read is Invalid, so this comes from printing or saving.
      io.Error(e) => report_error(3, "the output is incomplete: {e.unquoted()}")
    }
  }
}

fn report_error(exit_code: u8, message: Str) -> u8 {
  io.report(exit_code, "flood: {system.unquoted_line(message)}")
}

// Returns the exit code, which is 1 if any plan failed.
fn run(options: Options) -> u8 {
  threads = options.threads else cores.count()
  cores.at_most(threads)
  sharing = Sharing { threads, spells_per_redraw: options.redraw_every }

  // Every file is checked before the first forecast, which may take a while.
  scenario = load_scenario(options)
  city = scenario.city
  plans = load_plans(options.plans, city)
  folders = options.out.map(out => Folders.reserve(out.path(), plans.keys(), options.inputs()))

  in_order = plans.values()
  var forecasts = Forecasts(scenario, in_order, sharing), summaries = List<Summary>()
  var exit_code: u8 = 0
  for name, _ in plans {
    outcome = forecasts.next() catch TooDeep(_) {
      exit_code = report_error(1, "{name}: stopped, as some water got over 1000 m deep")
      continue
    }

    summary = Summary(name, city.frame, outcome, scenario.watchlist)
    if folders is some(held) {
      held.save(scenario, outcome.water.surface, summary, options.start)
    }

    summaries.push(summary)
  }

  if summaries.is_empty() { return exit_code }
  io.with_stdout(add => add(report.comparison(summaries, options.start)))
  exit_code
}

fn load<T: Owned>(file: cli.File, parse: fn([u8]) -> T fails Invalid) -> T {
  bytes = io.read(file.path()) catch e { fail Invalid { message: "{e.unquoted()}" } }
  parse(bytes) catch e { fail Invalid { message: "{file.text()}: {e.message}" } }
}

fn load_raster<T: Owned>(
  file: cli.File,
  kind: Kind,
  place: fn(take Raster) -> T fails Invalid,
) -> T {
  place(read_raster(file.path(), kind)) catch e {
    message = match e {
      io.Error(reason) => "{reason.unquoted()}"
      Invalid(reason) => "{file.text()}: {reason.message}"
    }

    fail Invalid { message }
  }
}

// A grid's text is far larger than the grid, so an ordinary file is read in pieces. `io.read` deals
// with pipes, and with a file that changes meanwhile.
fn read_raster(path: Path, kind: Kind) -> Raster {
  if io.stat(path)?.kind != :file { return raster.read(kind, io.read(path)) }
  file = io.open(path)
  var reader = Reader(kind)
  file.fail_if_changed(
    () => file.read_with(piece => reader.add(piece))
  ) catch io.Error { reason: :changed, .. } {
    return raster.read(kind, io.read(path))
  }

  reader.finish()
}

fn load_scenario(options: Options) -> Scenario {
  city = load_raster(options.ground, :ground, (take ground) => City(ground))
  Scenario {
    storm: load(options.storm, bytes => Storm.read(bytes, city)),
    starting_depths: options.water.map(
      file => load_raster(file, :depths, (take depths) => city.place_depths(depths))
    ),
    flood_depth: i32(
      (options.flood_depth * F64(units_per_meter)).round().to_int() else panic("it's a FloodDepth")
    ),
    watchlist: load_watchlist(options, city),
    city,
  }
}

fn load_watchlist(options: Options, city: City) -> Watchlist {
  if options.places is not none and options.streets is none {
    fail Invalid { message: "--places needs --streets" }
  }

  streets = options.streets.map(file => load(file, bytes => streets.read(bytes, city))) else []
  places = options.places.map(file => load(file, bytes => Places.read(bytes, city, streets)))
  Watchlist(city, streets, places else Places.empty())
}

// A plan is named after its file.
fn load_plans(files: [cli.File], city: City) -> Map<Text, Plan> {
  var plans = Map<Text, Plan>()
  for file in files {
    (before, after) = file.text().cut_last('/')
    name = (after else before).trim_suffix(".json")
    if plans.has(name) { fail Invalid { message: "two plans are named {name}" } }
    plans[name] = load(file, bytes => Plan.read(bytes, city))
  }

  if plans.is_empty() { plans["no-plan"] = Plan.empty() }
  plans
}
