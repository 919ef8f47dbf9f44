import ./city { City }
import ./raster

// Returns the text of a grid whose south-west corner is at (0, 0).
pub fn grid_text(rows: [Str], cell_meters: F64 = 10.0) -> Text {
  size = "ncols {rows[0].words().count()}\nnrows {rows.size}\n"
  "{size}xllcorner 0\nyllcorner 0\ncellsize {cell_meters}\nNODATA_value -9999\n{rows.join("\n")}\n"
}

pub fn city_of(rows: [Str], cell_meters: F64 = 10.0) -> City {
  City(raster.read(:ground, grid_text(rows, cell_meters)))
}
