import ./city { City }
import ./raster

// Returns the text of a grid of 10 m cells, whose south-west corner is at (0, 0).
pub fn grid_text(rows: [Str]) -> Text {
  size = "ncols {rows[0].words().count()}\nnrows {rows.size}\n"
  "{size}xllcorner 0\nyllcorner 0\ncellsize 10\nNODATA_value -9999\n{rows.join("\n")}\n"
}

pub fn city_of(rows: [Str]) -> City { City(raster.read(:ground, grid_text(rows))) }
