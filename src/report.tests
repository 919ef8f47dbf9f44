const town: List<Street> = [
  Street { name: "Hill" },
  Street { name: "Mill" },
  Street { name: "Quay" },
]

const twice: List<Closure> = [
  Closure { from: 3670, until: 3700 },
  Closure { from: 5000, until: 7210 },
]

fn summary(name: Str, by_street: [List<Closure>]) -> Summary {
  Summary {
    name,
    cell_size: 100_000,
    ledger: Ledger {
      started: 100_000,
      rain: 200,
      rivers: 300,
      tide_in: 400,
      tide_out: 500,
      drained: 600,
      pumped_out: 701,
      stored: 99_099,
    },
    plan: Plan.empty(),
    fates: by_street.map(closures => Fate { peak: 1_002_999, closures }),
    flooded_cells: 3,
  }
}

test "plans are set side by side, with the first street to close at the top" {
  summaries = [
    summary("a", [[], twice, []]),
    summary("b", [[], [Closure { from: 4000 }], [Closure { from: 0, until: 10 }]]),
  ]
  expect comparison(summaries, town) == """
    Plan                      a       b
    impassable streets        1       2
    impassable area, m2  30,000  30,000
    starting water, m3    1,000   1,000
    + rain, m3                2       2
    + rivers, m3              3       3
    + from the sea, m3        4       4
    - to the sea, m3          5       5
    - drained, m3             6       6
    - pumped out, m3          7       7
    = stored, m3            991     991

    Impassable from        a        b
    Quay                   -  0:00:00
    Mill             1:01:10  1:06:40

    Open again from        a        b
    Quay                   -  0:00:10
    Mill             2:00:10  not yet

    """
}

test "the spreadsheets have every street, and exact units" {
  one = summary("a", [[], twice, []])
  expect one.streets_csv(town).lines()[1..] == ["Hill,,1.002", "Mill,3670,1.002", "Quay,,1.002"]
  expect one.balance_csv().lines()[7..] == ["pumped_out,701,7", "stored,99099,991"]
}
