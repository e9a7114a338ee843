// Counts one window from nothing, quickly enough for the scripts' large scenes. The caller bins the
// pixels and leaves them out by hand, so that this relies on none of the package's code.
import texture { Texture }
import ../../tests/model { Scene }

// `counted` has each pixel's bin, or else its level. The scene's own bins are ignored.
pub fn fresh_texture(scene: Scene, counted: [u16], center_x: Int, center_y: Int) -> Texture? {
  options = scene.options
  (left, right) = window_span(center_x, options.window_width, scene.width)
  (top, bottom) = window_span(center_y, options.window_height, scene.height)
  var cells = Map<(u16, u16), Int>(), pairs = 0, differences = 0
  for offset in options.offsets {
    for y in top + max(-offset.dy, 0)..bottom - max(offset.dy, 0) {
      for x in left + max(-offset.dx, 0)..right - max(offset.dx, 0) {
        (first, second) = (y * scene.width + x, (y + offset.dy) * scene.width + x + offset.dx)
        if scene.mask is some(mask) and (mask[first] or mask[second]) { continue }

        cells.increment((counted[first], counted[second]))
        if options.order is :symmetric { cells.increment((counted[second], counted[first])) }
        pairs += 1
        differences += (Int(scene.pixels[first]) - scene.pixels[second]).pow(2)
      }
    }
  }

  if pairs == 0 { return none }
  counts = cells.values()
  Texture {
    contrast: F64(differences) / F64(pairs),
    uniformity: F64(counts.sum(count => count * count)) / F64(counts.sum().pow(2)),
    pairs,
  }
}

// Where the window around `center` starts and ends along one axis, cut off at the image's border.
pub fn window_span(center: Int, window_length: Int, image_length: Int) -> (Int, Int) {
  (max(center - (window_length - 1) / 2, 0), min(center + window_length / 2 + 1, image_length))
}
