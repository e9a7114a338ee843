// Drawing maps as pictures. How one value is rounded is tested in src/scale.tests.
import texture { Bins, Image, Maps, Options, Scale }

const three_wide = Options { window_width: 3, window_height: 1 }
const zero_to_one = Scale { low: 0.0, high: 1.0 }
const steps: List<u16> = [0, 0, 10, 30, 30]

fn maps_of(row: [u16], mask: [Bool]? = none) -> Maps {
  texture.measure(Image.new(row, row.size, 1, mask), three_wide)
}

test "contrast is drawn on the scale that's given" {
  maps = maps_of(steps)
  expect maps.contrast == [0.0, 50.0, 250.0, 200.0, 0.0]
  (scale, shades) = each(
    (Scale { low: 0.0, high: 100.0 }, [u8(0), 128, 255, 255, 0]),
    (Scale { low: 50.0, high: 300.0 }, [u8(0), 0, 204, 153, 0]),
    (Scale { low: 50.0, high: 50.0 }, [u8(0), 0, 255, 255, 0]),
  )

  picture = texture.draw(maps, :contrast, scale)
  expect picture.shades == shades and picture.scale == scale
  expect picture.width == 5 and picture.height == 1 and not picture.is_marked.has(true)
}

test "so is uniformity" {
  maps = maps_of(steps)
  expect maps.uniformity == [1.0, 3.0 / 8.0, 1.0 / 4.0, 3.0 / 8.0, 1.0]
  expect texture.draw(maps, :uniformity, zero_to_one).shades == [255, 96, 64, 96, 255]
  expect texture.draw(maps_of([7, 7, 7]), :uniformity, zero_to_one).shades == [255, 255, 255]
}

test "a scale that makes no sense is refused, even if there's nothing to draw" {
  maps = if each(true, false) { maps_of(steps) } else { maps_of([]) }
  (scale, reason) = each(
    (Scale { low: 2.0, high: 1.0 }, "the scale's low end is above its high end"),
    (Scale { low: -1.0, high: 1.0 }, "an end of the scale is negative"),
    (Scale { low: 0.0, high: F64.infinity() }, "an end of the scale is infinite"),
    (Scale { low: F64.nan(), high: 1.0 }, "an end of the scale isn't a number"),
    (Scale { low: 0.0, high: F64.nan() }, "an end of the scale isn't a number"),
  )

  _ = texture.draw(maps, :contrast, scale) catch e {
    expect "{e}" == reason
    return
  }

  expect false
}

// The first two windows are smooth, and the last three have no valid pairs.
test "a window with no valid pairs is marked, and drawn unlike a smooth one" {
  maps = maps_of([7, 7, 9, 7, 9], [false, false, true, false, true])
  contrast = texture.draw(maps, :contrast, zero_to_one)
  expect contrast.is_marked == [false, false, true, true, true]
  expect contrast.shades == [0, 0, 255, 255, 255]

  uniformity = texture.draw(maps, :uniformity, zero_to_one)
  expect uniformity.is_marked == contrast.is_marked and uniformity.shades == [255, 255, 0, 0, 0]

  // On these scales, a uniformity of 1 is dark.
  expect texture.draw(maps, :uniformity, Scale { low: 1.0, high: 1.0 }).shades == contrast.shades
  expect texture.draw(maps, :uniformity, Scale { low: 0.0, high: 5.0 }).shades
    == [51, 51, 255, 255, 255]
}

test "in maps that were edited, either mark is enough" {
  var maps = maps_of(steps)
  maps.pairs[0] = 0
  maps.contrast[1] = F64.nan()
  expect texture.draw(maps, :contrast, zero_to_one).is_marked == [true, true, false, false, false]
}
