// flood GROUND STORM [PLAN...]
//
// Reads the user's files, runs the storm under each plan, and prints and saves the results.
import cli
import cores
import io
import system
import ./city { City }
import ./clock { Start }
import ./forecast { Forecasts, Scenario, Sharing }
import ./invalid { Invalid }
import ./maps { Mapper }
import ./patch { Layer }
import ./places { Places }
import ./plan { Plan }
import ./raster { Kind, Raster, Reader }
import ./report { Summary }
import ./storm { Storm }
import ./streets
import ./surface { Surface }
import ./tiling { Threads }
import ./units { units_per_meter, wall }
import ./watch { Watchlist }
import ./water { TooDeep }

// Forecasts street flooding in a storm, under each plan for pumps and gates.
data Options {
  ground: cli.File,               // ground heights in meters, as an Esri ASCII grid
  storm: cli.File,                // rain, rivers and tides, as JSON
  plans: List<cli.File>,          // pumps and gates, as JSON
  streets: cli.File?,             // the streets to watch, as JSON
  places: cli.File?,              // places on those streets, and the bases of help, as JSON
  water: cli.File?,               // starting depths in meters, on the same grid as the ground
  out: cli.File?,                 // save each plan's maps and tables in this folder
  start: Start?,                  // give times by the clock, with the storm starting at this one
  flood_depth: FloodDepth = 0.3,  // the depth that closes a street
  threads: Threads?,              // how many threads to draw territories for (default: all cores)
  redraw_every: Spells = 1,       // redraw the territories after this many spells of 10 s
}

type FloodDepth = F64 where 0.001 <= it <= 1000.0, "must be from 0.001 to 1000 m"
type Spells = Int where it > 0

Options is cli.Cli {
  ground as "GROUND"
  storm as "STORM"
  plans as "PLAN"
  out as "-o --out FOLDER"
  start as "--start HH:MM"
  flood_depth as "--impassable METERS"
}

type Failure = bad_input(Text) | lost_output(Text) | in_use(folder: Text)

fn main() -> u8 {
  options = cli.read<Options>("flood") catch e { return cli.report(e) }
  run(options) catch failure {
    match failure {
      :bad_input(message) => report_error(2, message)
      :in_use(folder) => report_error(3, "{folder} is in use by another run or plan")
      :lost_output(message) => report_error(3, "the output is incomplete: {message}")
    }
  }
}

fn report_error(exit_code: u8, message: Str) -> u8 {
  io.report(exit_code, "flood: {system.unquoted_line(message)}")
}

// Returns the exit code, which is 1 if any plan failed.
fn run(options: Options) -> u8 {
  threads = options.threads else cores.count()
  cores.at_most(threads)
  sharing = Sharing { threads, spells_per_redraw: options.redraw_every }

  // Every file is checked before the first forecast, which may take a while.
  scenario = load_scenario(options)
  city = scenario.city
  plans = load_plans(options.plans, city)
  folders = hold_folders(plans.keys(), options)

  // Nothing can be refused now. If the run stops later, it leaves no earlier storm's results.
  for _, held in folders {
    remove_results(held.folder) catch e { fail Failure.lost_output("{e.unquoted()}") }
  }

  in_order = plans.values()
  var forecasts = Forecasts(scenario, in_order, sharing), summaries = List<Summary>()
  var exit_code: u8 = 0
  for name, _ in plans {
    outcome = forecasts.next() catch TooDeep(_) {
      exit_code = report_error(1, "{name}: stopped, as some water got over 1000 m deep")
      continue
    }

    summary = Summary(name, city.frame, outcome, scenario.watchlist)
    if folders.get(name) is some(held) {
      save_results(held.folder, scenario, outcome.water.surface, summary, options.start) catch e {
        fail Failure.lost_output("{e.unquoted()}")
      }
    }

    summaries.push(summary)
  }

  if summaries.is_empty() { return exit_code }
  io.with_stdout(add => add(report.comparison(summaries, options.start))) catch e {
    fail Failure.lost_output("{e.unquoted()}")
  }

  exit_code
}

fn load<T: Owned>(file: cli.File, parse: fn([u8]) -> T fails Invalid) -> T {
  bytes = io.read(file.path()) catch e { fail Failure.bad_input("{e.unquoted()}") }
  parse(bytes) catch e { fail Failure.bad_input("{file.text()}: {e.message}") }
}

fn load_raster<T: Owned>(
  file: cli.File,
  kind: Kind,
  place: fn(take Raster) -> T fails Invalid,
) -> T {
  place(read_raster(file.path(), kind)) catch e {
    fail Failure.bad_input(match e {
      io.Error(reason) => "{reason.unquoted()}"
      Invalid(reason) => "{file.text()}: {reason.message}"
    })
  }
}

// A grid's text is far larger than the grid, so an ordinary file is read in pieces. `io.read` deals
// with pipes, and with a file that changes meanwhile.
fn read_raster(path: Path, kind: Kind) -> Raster {
  if io.stat(path)?.kind != :file { return raster.read(kind, io.read(path)) }
  file = io.open(path)
  var reader = Reader(kind)
  file.fail_if_changed(
    () => file.read_with(piece => reader.add(piece))
  ) catch io.Error { reason: :changed, .. } {
    return raster.read(kind, io.read(path))
  }

  reader.finish()
}

fn load_scenario(options: Options) -> Scenario {
  city = load_raster(options.ground, :ground, (take ground) => City(ground))
  Scenario {
    storm: load(options.storm, bytes => Storm.read(bytes, city)),
    starting_depths: options.water.map(
      file => load_raster(file, :depths, (take depths) => city.place_depths(depths))
    ),
    flood_depth: i32(
      (options.flood_depth * F64(units_per_meter)).round().to_int() else panic("it's a FloodDepth")
    ),
    watchlist: load_watchlist(options, city),
    city,
  }
}

fn load_watchlist(options: Options, city: City) -> Watchlist {
  if options.places is not none and options.streets is none {
    fail Failure.bad_input("--places needs --streets")
  }

  streets = options.streets.map(file => load(file, bytes => streets.read(bytes, city))) else []
  places = options.places.map(file => load(file, bytes => Places.read(bytes, city, streets)))
  Watchlist(city, streets, places else Places.empty())
}

// A plan is named after its file.
fn load_plans(files: [cli.File], city: City) -> Map<Text, Plan> {
  var plans = Map<Text, Plan>()
  for file in files {
    (before, after) = file.text().cut_last('/')
    name = (after else before).trim_suffix(".json")
    if plans.has(name) { fail Failure.bad_input("two plans are named {name}") }
    plans[name] = load(file, bytes => Plan.read(bytes, city))
  }

  if plans.is_empty() { plans["no-plan"] = Plan.empty() }
  plans
}

// No other run can use the folder until this is dropped or the process ends. It's kept open, so
// that if it's moved or removed, no result goes to another run's new folder of the same name.
type HeldFolder { folder: io.Folder, lock: io.Lock }

// Returns each plan's folder by its name, or nothing without --out.
fn hold_folders(names: [Text], options: Options) -> Map<Text, HeldFolder> {
  var folders = Map<Text, HeldFolder>()
  out = options.out else return folders
  for name in names { prepare_folder("{out.path()}/{name}", options) }

  // All runs take them in the same order, or two that start together could each stop the other.
  for name in names.sorted() {
    folders[name] = hold_folder("{out.path()}/{name}") catch e {
      if e.reason is :busy { fail Failure.in_use(e.path) }
      fail Failure.lost_output("{e.unquoted()}")
    }
  }

  folders
}

fn hold_folder(path: Path) -> HeldFolder {
  folder = io.Folder.open_to_edit(path)
  lock = folder.lock(0s)
  HeldFolder { folder, lock }
}

fn prepare_folder(folder: Path, options: Options) {
  var inputs = options.plans + [options.ground, options.storm]
  for optional in [options.streets, options.places, options.water] {
    if optional is some(file) { inputs.push(file) }
  }

  at_risk = {
    io.make_folders(folder)
    inputs.first_where(file => is_in(file, folder))
  } catch e {
    fail Failure.lost_output("{e.unquoted()}")
  }

  if at_risk is some(file) {
    fail Failure.bad_input("{file.text()} is in a folder that results are saved in")
  }
}

// The program may look anywhere in a folder of results. So an input that leads where it may not, as
// a shell's pipe does, isn't in one.
fn is_in(input: cli.File, folder: Path) -> Bool {
  io.is_within(input.path(), folder) catch io.Error { reason: :denied, .. } { false }
}

table Output      | file: Str {
  impassable_grid | "impassable.asc"
  impassable_map  | "impassable.svg"
  peak_grid       | "peak.asc"
  peak_map        | "peak.svg"
  final_grid      | "final.asc"
  streets         | "streets.csv"
  closures        | "closures.csv"
  balance         | "balance.csv"
}

fn remove_results(folder: io.Folder) {
  // `remove` would take an empty folder too, and no run saves one.
  subfolders = folder.list().filter(entry => entry.stat.kind == :folder)
  for output in Output.all {
    if not subfolders.any(entry => entry.name == output.file) { folder.remove(output.file) }
  }
}

// A plan's files are saved side by side, and the slowest start first. The maps take turns, since
// they need the most memory.
const batches: List<List<Output>> = [
  [:impassable_grid],
  [:peak_map, :impassable_map],
  [:peak_grid],
  [:final_grid],
  [:streets],
  [:closures],
  [:balance],
]

fn save_results(
  folder: io.Folder,
  scenario: Scenario,
  surface: Surface,
  summary: Summary,
  start: Start?,
) {
  city = scenario.city
  mapper = Mapper { city, surface, fates: summary.fates, plan_name: summary.name, start }
  _ = cores.map(batches, batch => {
    for output in batch {
      file = output.file
      match output {
        :impassable_grid => save_grid(folder, file, city, surface, :flood_time)
        :peak_grid => save_grid(folder, file, city, surface, :peak)
        :final_grid => save_grid(folder, file, city, surface, :depth)
        :peak_map => folder.save(file, mapper.peak_depths())
        :impassable_map => folder.save(file, mapper.flood_times(scenario.storm.minutes))
        :streets => folder.save(file, summary.streets_csv())
        :closures => folder.save(file, summary.closures_csv())
        :balance => folder.save(file, summary.balance_csv())
      }
    }
  })
}

fn save_grid(folder: io.Folder, file: Str, city: City, surface: Surface, layer: Layer) {
  scale = if layer is :flood_time { raster.Scale.whole } else { :millionths }
  folder.save_with(
    file,
    add => city.frame.write(scale, (y, edit row) => {
      surface.read_row(layer, y, edit row)
      city.ground.each_at_least(y, wall, x => { row[x] = raster.no_value })
    }, add),
  )
}
