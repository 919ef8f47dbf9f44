import ./grid { Cell }
import ./places { Place }
import ./streets { Street }

const town: List<Street> = ["Hill", "Mill", "Quay"].map(name => Street { name })

const homes: List<Place> = ["Zoo", "Depot", "Inn, Old", "School"].map(name => Place {
  name,
  cell: Cell { x: 0, y: 0 },
  is_base: true,
})

const twice: List<Closure> = [
  Closure { from: 3670, until: 3700 },
  Closure { from: 5000, until: 7210 },
]

// The closures are for the first of `town` and of `homes`.
fn summary(name: Str, by_street: [List<Closure>], by_place: [List<Closure>] = []) -> Summary {
  var fates = List<Fate>()
  for at, closures in by_street {
    fates.push(Fate { subject: :street(town[at], peak: 1_002_999, first_blocked: none), closures })
  }

  for at, closures in by_place { fates.push(Fate { subject: :place(homes[at]), closures }) }
  Summary {
    name,
    cell_size: 100_000,
    ledger: Ledger {
      started: 100_000,
      rain: 200,
      rivers: 300,
      tide_in: 400,
      tide_out: 500,
      drained: 600,
      pumped_out: 701,
      stored: 99_099,
    },
    plan: Plan.empty(),
    fates,
    flooded_cells: 3,
  }
}

test "plans are set side by side, with the first street to close at the top" {
  summaries = [
    summary("a", [[], twice, []]),
    summary("b", [[], [Closure { from: 4000 }], [Closure { from: 0, until: 10 }]]),
  ]
  expect comparison(summaries) == """
    Plan                      a       b
    impassable streets        1       2
    impassable area, m2  30,000  30,000
    starting water, m3    1,000   1,000
    + rain, m3                2       2
    + rivers, m3              3       3
    + from the sea, m3        4       4
    - to the sea, m3          5       5
    - drained, m3             6       6
    - pumped out, m3          7       7
    = stored, m3            991     991

    Impassable from        a        b
    Quay                   -  0:00:00
    Mill             1:01:10  1:06:40

    Open again from        a        b
    Quay                   -  0:00:10
    Mill             2:00:10  not yet

    """
}

test "the spreadsheets have every street, and exact units" {
  one = summary("a", [[], twice, []])
  expect one.streets_csv().lines()[1..] == ["Hill,,1.002", "Mill,3670,1.002", "Quay,,1.002"]
  expect one.balance_csv().lines()[7..] == ["pumped_out,701,7", "stored,99099,991"]
}

test "places follow the streets, the first to be cut off at the top, and ties in the file's order" {
  summaries = [
    summary("a", [[]], [[], [], twice, [Closure { from: 9000 }]]),
    summary("b", [twice], [twice, [], [], [Closure { from: 10 }]]),
  ]
  expect comparison(summaries).ends_with("""
    Hill             -  2:00:10

    Cut off at        a        b
    School      2:30:00  0:00:10
    Zoo               -  1:01:10
    Inn, Old    1:01:10        -

    Reachable from        a        b
    School          not yet  not yet
    Zoo                   -  2:00:10
    Inn, Old        2:00:10        -

    """)
  expect summaries[0].closures_csv().lines()[1] == `place,"Inn, Old",3670,3700`
  expect summaries[1].closures_csv().lines()[1..] == [
    "street,Hill,3670,3700",
    "street,Hill,5000,7210",
    "place,Zoo,3670,3700",
    "place,Zoo,5000,7210",
    "place,School,10,",
  ]
}
