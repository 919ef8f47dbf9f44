// Maps of a forecast, as SVG: a picture of the cells, with streets, labels and a legend over it.
import codec
import markup
import ./city { City, Point }
import ./clock { Start, closing_time }
import ./closures { first_closing }
import ./fate { Fate }
import ./grid { Cell, Grid }
import ./patch { Layer }
import ./png { Color }
import ./surface { Surface }
import ./units { units_per_mm, wall }

// The length of a map's longer side on the page, and the most pixels that its picture has there.
const map_size = 1200

// The page is at least wide enough for the legend.
const least_page_width = 720.0
const heading_height = 72.0

// A picture's palette has the color for no data, then the ground's shades, and then the bands.
const ground_shades = 64
const first_band = 1 + ground_shades

// A legend's entry. Bands go from the mildest to the worst.
data Band { label: Text, color: Color }

const depth_bands: List<(Int, Color)> = [
  (50, [198, 226, 245]),
  (150, [140, 196, 235]),
  (300, [74, 155, 220]),
  (600, [33, 110, 190]),
  (1000, [18, 72, 150]),
  (2000, [14, 42, 98]),
]

const time_colors: List<Color> = [
  [254, 232, 160],
  [254, 196, 99],
  [251, 146, 60],
  [234, 88, 44],
  [190, 30, 45],
  [120, 10, 50],
]

const standing_water: Color = [150, 176, 200]

pub data Mapper {
  city: read City,
  surface: read Surface,
  fates: [Fate],
  plan_name: Str,
  start: Start? = none,
}

pub fn Mapper.peak_depths(self) -> Text {
  bands = depth_bands.map(((mm, color)) => Band { label: "{F64(mm) / 1000.0} m +", color })
  @draw("Peak depth", bands, :peak, peak => {
    depth_bands.find_last_where(((mm, _)) => peak >= mm * units_per_mm)
  })
}

pub fn Mapper.flood_times(self, minutes: Int) -> Text {
  count = time_colors.size
  band_seconds = minutes * 60 / count
  var bands = List.filled_by(count, at => Band {
    label: "by {closing_time((count - at) * band_seconds, @start)}",
    color: time_colors[at],
  })

  bands.push(Band { label: "at once", color: standing_water })
  @draw("When it becomes impassable", bands, :flood_time, time => {
    if time == 0 { count } else { count - 1 - time / band_seconds }
  })
}

fn Mapper.draw(self, title: Str, bands: [Band], layer: Layer, band_of: fn(Int) -> Int?) -> Text {
  frame = @city.frame
  block = max(frame.width, frame.height).ceil_div(map_size)
  file = png.encode(@picture(block, layer, band_of), palette(bands))
  with_picture(@page(title, bands, block), file)
}

// The picture goes in last, so that there aren't several copies of it while the page is made.
fn with_picture(page: Str, file: [u8]) -> Text {
  // Names have their "<" escaped, so none can be taken for the image.
  image = page.find_bytes("<image ") else panic("a page has an image")
  at = image + (page[image..].find_bytes(`"/>`) else panic("the image ends with its address"))
  var svg = ""
  svg.reserve(page.size + file.size.ceil_div(3) * 4)
  svg.add(page[..at])
  for piece in file.chunks(3 * 4096) { svg.add(codec.base64(piece)) }
  svg.add(page[at..])
  svg
}

fn Mapper.page(self, title: Str, bands: [Band], block: Size) -> Text {
  frame = @city.frame
  address = Url.picture("data:image/png;base64,") else panic("a PNG in base64 is a picture")
  width = @on_page(F64(frame.width.round_up(block)))
  height = @on_page(F64(frame.height.round_up(block)))
  page_width = max(width, least_page_width)

  // Places get the first choice of room, and are drawn on top.
  var taken = List<Extent>()
  place_labels = @place_labels(page_width, height, edit taken)
  street_labels = @street_labels(page_width, edit taken)
  svg: Html = """
    <svg xmlns="http://www.w3.org/2000/svg" viewBox="0 0 {page_width} {height + heading_height}" font-family="sans-serif" font-size="13">
    <rect width="100%" height="100%" fill="white"/>
    <text x="12" y="28" font-size="20">{title}: {@plan_name}</text>
    {legend(bands)}
    <g transform="translate(0 {heading_height})">
    <image width="{width}" height="{height}" style="image-rendering: pixelated" href="{address}"/>
    <g fill="none">{@street_lines()}</g>
    <g stroke="white" stroke-width="3" stroke-linejoin="round" paint-order="stroke">{street_labels}{place_labels}</g>
    </g>
    </svg>

    """
  svg.xml()
}

// A pixel shows the worst band in its block of cells, so a large map doesn't hide a small flood.
fn Mapper.picture(self, block: Size, layer: Layer, band_of: fn(Int) -> Int?) -> Grid<u8> {
  frame = @city.frame
  var pixels = Grid<u8>.filled_by(
    frame.width.ceil_div(block),
    frame.height.ceil_div(block),
    pixel => {
      u8(@ground_color(Cell { x: pixel.x * block, y: pixel.y * block }))
    },
  )

  var row = List<i32>.filled(frame.width, 0)
  width = pixels.width
  for y in 0..frame.height {
    @surface.read_row(layer, y, edit row)
    for x, value in row {
      if value == layer.if_never_wet { continue }
      band = band_of(value) else continue
      edit pixel = pixels.cells[y / block * width + x / block]
      pixel = max(pixel, u8(first_band + band))
    }
  }

  pixels
}

// Shades the ground as if it were lit from the north-west.
fn Mapper.ground_color(self, cell: Cell) -> Int {
  height = @city.ground.at(cell)
  if height == wall { return 0 }
  behind = @city.ground.get(cell.x - 1, cell.y - 1) else wall
  slope = if behind == wall { 0.0 } else { F64(height - behind) / F64(@city.frame.cell_size()) }
  1 + (44.0 + 45.0 * slope.abs().sqrt().copysign(slope)).to_int_clamped(0, ground_shades - 1)
}

fn palette(bands: [Band]) -> List<Color> {
  var colors: List<Color> = [[255, 255, 255]]
  for shade in 0..ground_shades {
    colors.push([u8(188 + shade), u8(186 + shade), u8(180 + shade)])
  }

  colors + bands.map(band => band.color)
}

fn legend(bands: [Band]) -> List<Html> {
  var entries = List<Html>()
  for at, band in bands {
    x = 12 + 102 * at
    entries.push("""
      <rect x="{x}" y="44" width="18" height="16" fill="#{codec.hex(band.color)}"/><text x="{x + 23}" y="57">{band.label}</text>
      """)
  }

  entries
}

fn Mapper.street_lines(self) -> List<Html> {
  var lines = List<Html>()
  for fate in @fates {
    :street(street, _, _) = fate.subject else continue
    (color, thickness, note) = match first_closing(fate.closures) {
      some(time) => ("#c81e1e", 1.6, "impassable from {closing_time(time, @start)}")
      none => ("#77776f", 1.0, "stays open")
    }

    for stretch in street.stretches {
      points = stretch.line.map(point => @point_text(point)).join(" ")
      lines.push("""
        <polyline points="{points}" stroke="{color}" stroke-width="{thickness}"><title>{street.name}: {note}</title></polyline>
        """)
    }
  }

  lines
}

// The page's space that a label takes.
data Extent { left: F64, right: F64, baseline: F64 }

fn Extent.overlaps(self, other: Extent) -> Bool {
  @left < other.right and other.left < @right and (@baseline - other.baseline).abs() < 15.0
}

// Marks where each street first floods. Where labels would collide, the earlier closure gets the
// room.
fn Mapper.street_labels(self, page_width: F64, edit taken: List<Extent>) -> List<Html> {
  var marks = List<Html>(), labels = List<Html>()
  for (time, cell, name) in @first_floods() {
    (x, y) = @center_of(cell)
    marks.push("<circle cx='{x}' cy='{y}' r='3.5'/>")
    text = "{name} {closing_time(time, @start)}"
    length = 7.0 * F64(text.char_count())
    spots = [(7.0, -5.0), (-7.0 - length, -5.0), (7.0, 15.0), (-7.0 - length, 15.0)]
      .map(((dx, dy)) => Extent { left: x + dx, right: x + dx + length, baseline: y + dy })
      .filter(spot => spot.left >= 0.0 and spot.right <= page_width)
    free = spots.first_where(spot => not taken.any(other => other.overlaps(spot))) else continue
    labels.push("<text x='{free.left}' y='{free.baseline}'>{text}</text>")
    taken.push(free)
  }

  marks + labels
}

// A base is a square and any other place a diamond, and either is red if it's ever cut off.
fn Mapper.place_labels(self, page_width: F64, height: F64, edit taken: List<Extent>) -> List<Html> {
  var marks = List<Html>(), labels = List<Html>()
  for fate in @fates {
    :place(place) = fate.subject else continue
    (x, y) = @center_of(place.cell)
    taken.push(Extent { left: x - 7.0, right: x + 7.0, baseline: y + 5.0 })
  }

  for fate in @fates {
    :place(place) = fate.subject else continue
    (x, y) = @center_of(place.cell)
    (shape, role) = if place.is_base {
      ("m-6 -6h12v12h-12z", " (base)")
    } else {
      ("m0 -8l8 8l-8 8l-8 -8z", "")
    }

    (color, note) = match first_closing(fate.closures) {
      some(time) => ("#c81e1e", ", cut off {closing_time(time, @start)}")
      none => ("#14783c", "")
    }

    text = "{place.name}{role}{note}"
    spots = spots_around(x, y, 8.0 * F64(text.char_count()), page_width)
    free = spots.first_where(spot => {
      12.0 <= spot.baseline <= height - 3.0 and not taken.any(other => other.overlaps(spot))
    })

    // It's named even if there's no room. A line leads to the name, which may be a few rows away.
    spot = free else spots[0]
    leader = "M{x} {y}L{x.clamp(spot.left, spot.right)} {spot.baseline - 5.0}"
    marks.push("<path d='{leader}' stroke='{color}' stroke-width='1'/>")
    marks.push("<path d='M{x} {y}{shape}' fill='{color}'><title>{text}</title></path>")
    labels.push("<text x='{spot.left}' y='{spot.baseline}' font-weight='bold'>{text}</text>")
    taken.push(spot)
  }

  marks + labels
}

// Returns where a place's name might go, the nearest first. Each starts on the page.
fn spots_around(x: F64, y: F64, length: F64, page_width: F64) -> List<Extent> {
  lefts = [x + 11.0, x - 11.0 - length].map(left => max(min(left, page_width - length), 0.0))
  [0.0, -16.0, 16.0, -32.0, 32.0, -48.0, 48.0].flat_map(dy => {
    lefts.map(left => Extent { left, right: left + length, baseline: y + 5.0 + dy })
  })
}

fn Mapper.center_of(self, cell: Cell) -> (F64, F64) {
  (@on_page(F64(cell.x) + 0.5), @on_page(F64(cell.y) + 0.5))
}

fn Mapper.first_floods(self) -> List<(Size, Cell, Text)> {
  var floods = List<(Size, Cell, Text)>()
  for fate in @fates {
    :street(street, _, first_blocked) = fate.subject else continue
    time = first_closing(fate.closures) else continue
    floods.push((time, first_blocked else panic("a cell closed it"), street.name))
  }

  floods.sorted_by(flood => flood.0)
}

fn Mapper.point_text(self, point: Point) -> Text {
  (x, y) = @city.in_cells(point)
  "{@on_page(x)},{@on_page(y)}"
}

fn Mapper.on_page(self, cells: F64) -> F64 {
  (cells * F64(map_size) / F64(max(@city.frame.width, @city.frame.height))).round_to(1)
}
