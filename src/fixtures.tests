import ./city { City }
import ./packed_grid { PackedGrid }
import ./raster { Frame }

// Returns the text of a grid whose south-west corner is at (0, 0).
pub fn grid_text(rows: [Str], cell_meters: F64 = 10.0) -> Text {
  size = "ncols {rows[0].words().count()}\nnrows {rows.size}\n"
  "{size}xllcorner 0\nyllcorner 0\ncellsize {cell_meters}\nNODATA_value -9999\n{rows.join("\n")}\n"
}

pub fn city_of(rows: [Str], cell_meters: F64 = 10.0) -> City {
  City(raster.read(:ground, grid_text(rows, cell_meters)))
}

pub fn city_on(take ground: PackedGrid, cell_meters: F64) -> City {
  frame = Frame { width: ground.width, height: ground.height, west: 0.0, south: 0.0, cell_meters }
  City { frame, ground: Frozen.of(ground) }
}
