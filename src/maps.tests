import ./closures { Closure }
import ./fixtures { city_of }
import ./places { Place }
import ./streets { Street }

fn closed_from(street: Street, time: Size) -> Fate {
  Fate {
    subject: :street(street, peak: 400_000, first_blocked: Cell { x: 1, y: 0 }),
    closures: [Closure { from: time }],
  }
}

test "a map names its streets safely, with their times" {
  city = city_of(["0 0 0", "0 0 0"])
  watched = streets.read(
    `[{"name": "<A&B>", "line": [[5, 15], [25, 15]]}, {"name": "C", "line": [[5, 5]]}]`,
    city,
  )
  surface = Surface(city.ground, cell => if cell == Cell { x: 1, y: 0 } { 400_000 } else { 0 })
  fates = [
    closed_from(watched[0], 50),
    Fate { subject: :street(watched[1], peak: 0, first_blocked: none) },
  ]
  mapper = Mapper { city, surface, fates, plan_name: "p" }
  for svg in [mapper.peak_depths(), mapper.flood_times(1)] {
    expect svg.contains(`href="data:image/png;base64,iVBOR`)
    expect svg.contains(`points="200,200 1000,200"`)
    expect svg.contains(">&lt;A&amp;B&gt; 0:00:50</text>")
    expect svg.contains("<title>C: stays open</title>")
  }
}

test "a shrunken picture keeps the worst cell of each block" {
  city = city_of(["0 0 -9999", "0 0 -9999"])
  surface = Surface(city.ground, cell => if cell.x == 1 { i32(3 - cell.y) } else { 0 })
  mapper = Mapper { city, surface, fates: [], plan_name: "p" }
  pixels = mapper.picture(2, :peak, peak => peak)
  expect pixels.cells == [first_band + 3, 0]
}

test "where many streets flood at one spot, each is marked, and labels stop when the room runs out" {
  city = city_of(["0 0 0"])
  watched = List.filled_by(6, n => Street { name: "S{n}" })
  surface = Surface(city.ground, _ => 400_000)
  fates = watched.map(street => closed_from(street, 0))
  svg = Mapper { city, surface, fates, plan_name: "p" }.peak_depths()
  expect svg.count("<circle") == 6 and svg.count("0:00:00</text>") == 4
}

fn maps_of(fates: [Fate]) -> List<Text> {
  city = city_of(["0 0 0"])
  surface = Surface.dry(city.ground)
  mapper = Mapper { city, surface, fates, plan_name: "p" }
  [mapper.peak_depths(), mapper.flood_times(1)]
}

test "both maps mark and name each place, tell bases apart, and say when it's first cut off" {
  places = [
    Place { name: "Depot", cell: Cell { x: 0, y: 0 }, is_base: true },
    Place { name: "<B&B>", cell: Cell { x: 2, y: 0 }, is_base: false },
  ]
  closures: List<Closure> = [Closure { from: 70, until: 90 }, Closure { from: 900 }]
  fates = [Fate { subject: :place(places[0]) }, Fate { subject: :place(places[1]), closures }]
  for svg in maps_of(fates) {
    expect svg.contains("M200 200m-6 -6h12") and svg.contains(">Depot (base)</text>")
    expect svg.contains("M1000 200m0 -8l8 8")
    expect svg.contains(">&lt;B&amp;B&gt;, cut off 0:01:10</text>")
  }
}

test "every place is named, however little room there is" {
  name = each("P", "P".repeat(300))
  places =
    List.filled_by(40, n => Place { name: "{name}{n}", cell: Cell { x: 1, y: 0 }, is_base: false })
  for svg in maps_of(places.map(place => Fate { subject: :place(place) })) {
    for place in places { expect svg.contains(">{place.name}</text>") }
  }
}

test "the legend goes by the clock too, and never puts off a band's start" {
  city = city_of(["0"])
  (surface, start) = (Surface.dry(city.ground), Start.read("23:55"))
  svg = Mapper { city, surface, fates: [], plan_name: "p", start }.flood_times(8)

  // A band is 80 s long.
  labels = svg.split_text(">by ").list()[1..].map(rest => "{rest.cut('<').0}")
  expect labels == ["00:03+1", "00:01+1", "00:00+1", "23:59", "23:57", "23:56"]
  expect svg.contains(">at once</text>")
}
