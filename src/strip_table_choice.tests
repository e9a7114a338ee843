import texture { Options }
import ./strip_patch { max_columns }
import ./strip_samples { whole_sample }
import ../tests/model { Scene }

// The strips are flat, fine, fine, coarse and masked. Each region is a little wider than its strip.
test "each strip gets the quickest table that can count it" {
  (width, height) = (5 * strip_width, 10)
  pixels = List.filled_by(width * height, at => {
    u16(at * at % if at % width < 40 { 1 } else if at % width < 110 { 7 } else { 5003 })
  })

  mask = List.filled_by(width * height, at => at % width >= 120)
  options = Options { window_width: 15, window_height: 19 }
  sample = whole_sample(Scene { width, height, pixels, mask, options })
  var tables = StripTables.new(), out = List.filled(max_columns * height, u32(9999))
  var states = List<(Bool, Bool)>()
  for x in 0..width by strip_width {
    tables.slide(sample.patch, sample.window, x, edit out)
    states.push((tables.is_crowded, tables.chained is not none))
  }

  expect states == [(true, false), (true, false), (false, false), (false, true), (false, true)]
  for y in [0, height - 1] {
    for x in 0..width { expect out[y * max_columns + x] == sample.matches_at(x, y) }
  }
}
