// The folders that results are saved in, which are checked, locked and cleared, and then filled.
import cli
import cores
import io
import ./city { City }
import ./clock { Start }
import ./forecast { Scenario }
import ./invalid { Invalid }
import ./maps { Mapper }
import ./patch { Layer }
import ./raster
import ./report { Summary }
import ./surface { Surface }
import ./units { wall }

table Output      | file: Str {
  impassable_grid | "impassable.asc"
  impassable_map  | "impassable.svg"
  peak_grid       | "peak.asc"
  peak_map        | "peak.svg"
  final_grid      | "final.asc"
  streets         | "streets.csv"
  closures        | "closures.csv"
  balance         | "balance.csv"
}

// The maps take turns, since they need the most memory.
const map_batch: List<Output> = [:peak_map, :impassable_map]

// The batches are saved side by side. They start in the table's order, which has the slowest first.
const batches: List<List<Output>> =
  Set.of(Output.all.map(output => if map_batch.has(output) { map_batch } else { [output] })).keys()

// Each plan's folder, by the plan's name.
pub type Folders { by_plan: Map<Text, HeldFolder> }

// No other run can use the folder until this is dropped or the process ends. It's kept open, so
// that if it's moved or removed, no result goes to another run's new folder of the same name.
type HeldFolder { folder: io.Folder, lock: io.Lock }

// Another run has this folder, or another of this run's plans does.
pub data InUse { folder: Text }

// Makes and locks a folder in `out` for each plan, and then removes their earlier results. So call
// it only once nothing else can be refused.
pub fn Folders.reserve(out: Path, plan_names: [Text], inputs: [cli.File]) -> Folders {
  for name in plan_names { prepare_folder("{out}/{name}", inputs) }

  // All runs take them in the same order, or two that start together could each stop the other.
  var by_plan = Map<Text, HeldFolder>()
  for name in plan_names.sorted() {
    by_plan[name] = hold_folder("{out}/{name}") catch io.Error { reason: :busy, path, .. } {
      fail InUse { folder: path }
    }
  }

  // Now however the run stops, it leaves no earlier storm's results.
  for _, held in by_plan { remove_results(held.folder) }
  Folders { by_plan }
}

fn hold_folder(path: Path) -> HeldFolder {
  folder = io.Folder.open_to_edit(path)
  lock = folder.lock(0s)
  HeldFolder { folder, lock }
}

fn prepare_folder(folder: Path, inputs: [cli.File]) {
  io.make_folders(folder)
  if inputs.first_where(file => is_in(file, folder)) is some(file) {
    fail Invalid { message: "{file.text()} is in a folder that results are saved in" }
  }
}

// The program may look anywhere in a folder of results. So an input that leads where it may not, as
// a shell's pipe does, isn't in one.
fn is_in(input: cli.File, folder: Path) -> Bool {
  io.is_within(input.path(), folder) catch io.Error { reason: :denied, .. } { false }
}

fn remove_results(folder: io.Folder) {
  // `remove` would take an empty folder too, and no run saves one.
  subfolders = folder.list().filter(entry => entry.stat.kind == :folder)
  for output in Output.all {
    if not subfolders.any(entry => entry.name == output.file) { folder.remove(output.file) }
  }
}

// Saves one plan's results in its folder.
pub fn Folders.save(self, scenario: Scenario, surface: Surface, summary: Summary, start: Start?) {
  folder = @by_plan[summary.name].folder
  city = scenario.city
  mapper = Mapper { city, surface, fates: summary.fates, plan_name: summary.name, start }
  _ = cores.map(batches, batch => {
    for output in batch {
      file = output.file
      match output {
        :impassable_grid => save_grid(folder, file, city, surface, :flood_time)
        :peak_grid => save_grid(folder, file, city, surface, :peak)
        :final_grid => save_grid(folder, file, city, surface, :depth)
        :peak_map => folder.save(file, mapper.peak_depths())
        :impassable_map => folder.save(file, mapper.flood_times(scenario.storm.minutes))
        :streets => folder.save(file, summary.streets_csv())
        :closures => folder.save(file, summary.closures_csv())
        :balance => folder.save(file, summary.balance_csv())
      }
    }
  })
}

fn save_grid(folder: io.Folder, file: Str, city: City, surface: Surface, layer: Layer) {
  scale = if layer is :flood_time { raster.Scale.whole } else { :millionths }
  folder.save_with(
    file,
    add => city.frame.write(scale, (y, edit row) => {
      surface.read_row(layer, y, edit row)
      city.ground.each_at_least(y, wall, x => { row[x] = raster.no_value })
    }, add),
  )
}
