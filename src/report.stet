// What a forecast comes to, as tables for people and for spreadsheets.
import csv
import unicode { Align }
import ./clock { Start, closing_time, length_text, opening_time }
import ./closures { Closure, first_closing }
import ./fate { Fate, Subject }
import ./flow { CellSize }
import ./forecast { Outcome }
import ./plan { Plan }
import ./raster { Frame }
import ./units { Depth, units_per_mm }
import ./watch { Watchlist }
import ./water { Ledger }

// This is all that's kept of one plan's forecast while the next runs.
pub data Summary {
  name: Text,
  cell_size: CellSize,
  ledger: Ledger,
  plan: Plan,
  fates: List<Fate>,  // The streets' and then the places', in the same order for every plan.
  flooded_cells: Int,
}

pub fn Summary.new(name: Str, frame: Frame, outcome: Outcome, watchlist: Watchlist) -> Summary {
  from watchlist
  spec street_count = watchlist.streets.size
  proved require outcome.agrees(watchlist.streets)
  claim result.fates.size == street_count + watchlist.places.all.size
  claim every at in 0..street_count {
    result.fates[at].closures == outcome.watch.streets[at].timeline.closures
  }

  claim every at in street_count..result.fates.size {
    result.fates[at].closures == outcome.watch.places[at - street_count].closures
  }

  (surface, watch) = (outcome.water.surface, outcome.watch)
  streets = List.filled_by(
    watchlist.streets.size,
    at => Fate.of_street(watchlist.streets[at], watch.streets[at], surface),
  )
  places = List.filled_by(
    watchlist.places.all.size,
    at => Fate.of_place(watchlist.places.all[at], watch.places[at]),
  )
  Summary {
    name,
    cell_size: frame.cell_size(),
    ledger: outcome.water.ledger(),
    plan: outcome.plan,
    fates: streets + places,
    flooded_cells: surface.flooded_cells(),
  }
}

// What can close, and its titles in the report.
table Kind | count: Str           | closing: Str      | opening: Str {
  street   | "impassable streets" | "Impassable from" | "Open again from"
  place    | "places cut off"     | "Cut off at"      | "Reachable from"
}

table kind_of(subject: Subject) -> Kind {
  :street(_, _, _) => :street
  :place(_)        => :place
}

// Sets the plans side by side.
pub fn comparison(summaries: [Summary], start: Start? = none) -> Text {
  require not summaries.is_empty()

  tables = [totals(summaries)]
    + closure_tables(:street, summaries, start)
    + closure_tables(:place, summaries, start)
    + [workings(summaries)]
  alignments =
    List.filled_by(summaries.size + 2, column => if column == 0 { Align.left } else { :right })
  tables
    .filter(rows => rows.size > 1)
    .map(rows => unicode.format_table(rows, alignments))
    .join("\n")
}

type Row = List<Text>

fn row(title: Str, summaries: [Summary], cell: fn(Summary) -> Text) -> Row {
  var cells = summaries.map(cell)
  cells.insert(0, title)
  cells
}

fn totals(summaries: [Summary]) -> List<Row> {
  var rows: List<Row> = [row("Plan", summaries, summary => summary.name)]
  has_places = summaries[0].fates.any(fate => fate.subject is :place(_))
  for kind in Kind.all {
    if kind == :place and not has_places { continue }
    rows.push(row(kind.count, summaries, summary => summary.closed(kind).with_commas()))
  }

  rows.push(row("impassable area, m2", summaries, summary => summary.flooded_area().with_commas()))
  for account in Account.all {
    rows.push(row("{account.title}, m3", summaries, summary => {
      summary.cubic_meters(account.units(summary.ledger)).with_commas()
    }))
  }

  rows
}

// Says when they first close, and when they last open again. Both tables list those that close
// under any plan, the earliest first.
fn closure_tables(kind: Kind, summaries: [Summary], start: Start?) -> List<List<Row>> {
  var closed = List<(Size, Size)>()
  for at, fate in summaries[0].fates {
    if kind_of(fate.subject) != kind { continue }
    closings = summaries.filter_map(summary => first_closing(summary.fates[at].closures))
    closed.push((closings.min() else continue, at))
  }

  var closing: List<Row> = [row(kind.closing, summaries, summary => summary.name)]
  var opening: List<Row> = [row(kind.opening, summaries, summary => summary.name)]
  for (_, at) in closed.sorted() {
    name = summaries[0].fates[at].name()
    closing.push(row(name, summaries, summary => closing_text(summary.fates[at].closures, start)))
    opening.push(row(name, summaries, summary => opening_text(summary.fates[at].closures, start)))
  }

  [closing, opening]
}

fn closing_text(closures: [Closure], start: Start?) -> Text {
  closing_time(first_closing(closures) else return "-", start)
}

fn opening_text(closures: [Closure], start: Start?) -> Text {
  last = closures.last() else return "-"
  opening_time(last.until else return "not yet", start)
}

fn workings(summaries: [Summary]) -> List<Row> {
  var rows: List<Row> = [["Pumps and gates", "time", "m3"]]
  for summary in summaries {
    for station in summary.plan.pumps.stations {
      lifted = summary.cubic_meters(station.pump.lifted).with_commas()
      ran = length_text(station.pump.ran_ms / 1000)
      rows.push(["{summary.name}: {station.name} ran", ran, lifted])
    }

    for gate in summary.plan.gates.all {
      rows.push(["{summary.name}: {gate.name} was closed", length_text(gate.closed_ms / 1000)])
    }
  }

  rows
}

pub fn Summary.streets_csv(self) -> Text {
  var sheet = csv.Writer.for_people(',')
  sheet.write_row(["street", "impassable_from_s", "peak_depth_m"])
  for fate in @fates {
    :street(street, peak, _) = fate.subject else continue
    closing = first_closing(fate.closures).map(time => "{time}") else ""
    sheet.write_row([street.name, closing, meters(peak)])
  }

  sheet.take_text()
}

pub fn Summary.closures_csv(self) -> Text {
  var sheet = csv.Writer.for_people(',')
  sheet.write_row(["kind", "name", "from_s", "until_s"])
  for fate in @fates {
    for closure in fate.closures {
      until = closure.until.map(time => "{time}") else ""
      sheet.write_row([kind_of(fate.subject).name, fate.name(), "{closure.from}", until])
    }
  }

  sheet.take_text()
}

// The units add up exactly. The cubic meters are rounded.
pub fn Summary.balance_csv(self) -> Text {
  var sheet = csv.Writer.for_programs(',')
  sheet.write_row(["account", "units", "m3"])
  for account in Account.all {
    amount = account.units(@ledger)
    sheet.write_row([account.name, "{amount}", "{@cubic_meters(amount)}"])
  }

  sheet.take_text()
}

table Account | title: Str {
  started     | "starting water"
  rain        | "+ rain"
  rivers      | "+ rivers"
  tide_in     | "+ from the sea"
  tide_out    | "- to the sea"
  drained     | "- drained"
  pumped_out  | "- pumped out"
  stored      | "= stored"
}

fn Account.units(self, ledger: Ledger) -> Int {
  match self {
    :started => ledger.started
    :rain => ledger.rain
    :rivers => ledger.rivers
    :tide_in => ledger.tide_in
    :tide_out => ledger.tide_out
    :drained => ledger.drained
    :pumped_out => ledger.pumped_out
    :stored => ledger.stored
  }
}

// Returns how many of this kind were ever closed.
fn Summary.closed(self, kind: Kind) -> Int {
  @fates.count(fate => kind_of(fate.subject) == kind and not fate.closures.is_empty())
}

fn Summary.flooded_area(self) -> Int {
  @flooded_cells.mul_div(@cell_size * @cell_size, 1_000_000, :half_even)
    else panic("a grid that fits in memory has an area that fits in 64 bits")
}

fn Summary.cubic_meters(self, amount: Int) -> Int {
  amount.mul_div(@cell_size * @cell_size, 1_000_000_000_000, :half_even)
    else panic("a unit is at most a cubic meter")
}

// It rounds down, so a street that stayed open never shows the depth that would close it.
fn meters(depth: Depth) -> Text {
  mm = Int(depth) / units_per_mm
  "{mm / 1000}.{(mm % 1000).zero_pad(3)}"
}
