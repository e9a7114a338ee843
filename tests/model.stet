// Made-up scenes, and a slow, plain count of one window that's written from the spec. It uses only
// the package's data types. This isn't a .tests file, so that the scripts in test/ can import it.
import random
import texture { Bins, Image, Offset, Options, Texture }

pub data Scene { width: Int, height: Int, pixels: List<u16>, mask: List<Bool>?, options: Options }

pub fn Scene.image(self) -> Image {
  match @mask {
    some(mask) => Image.new(@pixels, @width, @height, mask)
    none => Image.new(@pixels, @width, @height)
  }
}

// Returns the levels of every valid pair in the window around a pixel.
pub fn Scene.pairs_at(self, center_x: Int, center_y: Int) -> List<(u16, u16)> {
  left = center_x - (@options.window_width - 1) / 2
  top = center_y - (@options.window_height - 1) / 2
  columns = (max(left, 0), min(left + @options.window_width, @width))
  rows = (max(top, 0), min(top + @options.window_height, @height))

  var pairs = List<(u16, u16)>()
  for y in rows.0..rows.1 {
    for x in columns.0..columns.1 {
      for offset in @options.offsets {
        (other_x, other_y) = (x + offset.dx, y + offset.dy)
        if not (columns.0 <= other_x < columns.1 and rows.0 <= other_y < rows.1) { continue }

        (first, second) = (y * @width + x, other_y * @width + other_x)
        if @mask is some(mask) and (mask[first] or mask[second]) { continue }
        if @leaves_out(@pixels[first]) or @leaves_out(@pixels[second]) { continue }
        pairs.push((@pixels[first], @pixels[second]))
      }
    }
  }

  pairs
}

fn Scene.leaves_out(self, level: u16) -> Bool {
  bins = @options.bins else return false
  @options.outside is :left_out and (level < bins.low or level > bins.high)
}

// The same pairs, by their bins if there are any.
pub fn Scene.counted_pairs_at(self, x: Int, y: Int) -> List<(u16, u16)> {
  bins = @options.bins else return @pairs_at(x, y)
  @pairs_at(x, y).map(((first, second)) => (bin_number(bins, first), bin_number(bins, second)))
}

fn bin_number(bins: Bins, level: u16) -> u16 {
  u16(max(bins.first_levels.partition_point(first => first <= level) - 1, 0))
}

// Builds the textbook's table, and measures that.
pub fn Scene.texture_at(self, x: Int, y: Int) -> Texture? {
  pairs = @pairs_at(x, y)
  if pairs.is_empty() { return none }

  var total = 0, differences = 0
  for (first, second), count in @table_of(pairs) {
    total += count
    differences += count * (Int(first) - second).pow(2)
  }

  squares = @table_of(@counted_pairs_at(x, y)).values().sum(count => count * count)
  Texture {
    contrast: F64(differences) / F64(total),
    uniformity: F64(squares) / F64(total * total),
    pairs: pairs.size,
  }
}

pub data Fraction { above: i128, below: i128 }

// One of a window's measures, with no rounding.
pub fn Scene.fraction_at(self, x: Int, y: Int, which: texture.Measure) -> Fraction? {
  pairs = @pairs_at(x, y)
  if pairs.is_empty() { return none }

  match which {
    :contrast => Fraction {
      above: pairs.sum(((first, second)) => (Int(first) - second).pow(2)),
      below: pairs.size,
    }
    :uniformity => {
      cells = @table_of(@counted_pairs_at(x, y)).values()
      Fraction { above: cells.sum(count => count * count), below: cells.sum().pow(2) }
    }
  }
}

pub fn Fraction.minus(self, other: Fraction) -> Fraction {
  Fraction { above: @above * other.below - other.above * @below, below: @below * other.below }
}

pub fn Fraction.float(self) -> F64 { F64(Int(@above)) / F64(Int(@below)) }

// The shade of a value on a scale, with no rounding until the end.
pub fn exact_shade(value: Fraction, low: Fraction, high: Fraction) -> u8 {
  if value.minus(low).above <= 0 { return 0 }
  if value.minus(high).above >= 0 { return 255 }

  (rise, span) = (value.minus(low), high.minus(low))
  (above, below) = (255 * rise.above * span.below, rise.below * span.above)
  u8(above / below + if 2 * (above % below) >= below { 1 } else { 0 })
}

fn Scene.table_of(self, pairs: [(u16, u16)]) -> Map<(u16, u16), Int> {
  var cells = Map<(u16, u16), Int>()
  for (first, second) in pairs {
    cells.increment((first, second))
    if @options.order is :symmetric { cells.increment((second, first)) }
  }

  cells
}

// Gives a scene bins, whose range may end at or beside a level that it has.
pub fn Scene.with_random_bins(self, seed: u32) -> Scene {
  var rng = random.new(i128(seed) + 2)
  ends = List.filled_by(2, _ => u16.wrap(@pixels[rng.below(@pixels.size)] + rng.between(-1, 1)))
  (low, high) = if rng.chance(0.25) {
    (u16(0), u16(65_535))
  } else {
    (min(ends[0], ends[1]), max(ends[0], ends[1]))
  }

  bins = match rng.below(3) {
    0 => Bins.of_width(low, high, [3, 16, 256][rng.below(3)])
    1 => Bins.of_count(low, high, rng.between(1, 9))
    else => Bins.fit_equal_shares(Image.new(@pixels, @width, @height), rng.between(1, 40))
  }

  outside: texture.Outside = if rng.chance(0.5) { :nearer_bin } else { :left_out }
  Scene { ..self, options: Options { ..@options, bins, outside } }
}

// Makes a scene of up to the given size. Its window may be larger than its image.
pub fn random_scene(seed: u32, max_width: Int, max_height: Int) -> Scene {
  var rng = random.new(seed)
  width = 1 + rng.below(max_width)
  height = 1 + rng.below(max_height)

  // With a few levels pairs repeat, and with many they collide in the table.
  var levels: List<u16> = [0, 65_535, 1, 32_768]
  for _ in 0..200 { levels.push(u16(rng.below(65_536))) }
  level_count = [1, 2, 4, 8, levels.size][rng.below(5)]
  masked_share = [0.0, 0.05, 0.3, 0.8][rng.below(4)]

  var pixels = List<u16>(), mask = List<Bool>()
  for _ in 0..width * height {
    pixels.push(levels[rng.below(level_count)])
    mask.push(rng.chance(masked_share))
  }

  options = random_options(edit rng)
  Scene { width, height, pixels, mask: if rng.chance(0.75) { mask } else { none }, options }
}

// Makes a scene whose levels are grain on a slope. They wrap around at the ends of their range.
pub fn grainy_scene(seed: u32, max_width: Int, max_height: Int) -> Scene {
  var rng = random.new(i128(seed) + 1)
  scene = random_scene(seed, max_width, max_height)
  base = [0, 65_500, rng.below(65_536)][rng.below(3)]
  grain = [1, 2, 4, 16, 100][rng.below(5)]
  (across, down) = (rng.between(-3, 3), rng.between(-8, 8))
  pixels = List.filled_by(scene.pixels.size, at => {
    u16.wrap(
      base + (across * (at % scene.width) + down * (at / scene.width)) / 2 + rng.below(grain)
    )
  })

  Scene { ..scene, pixels }
}

// Makes a narrow scene with a tall window, whose level changes by one in a few of its rows. A hash
// that's only just large enough for such a scene has no slots to spare.
pub fn terraced_scene(seed: u32) -> Scene {
  var rng = random.new(seed), pixels = List<u16>(), level = 1000
  (height, window_height) = (rng.between(33, 200), rng.between(2, 120))
  (rise, terrace) = ([-1, 1][rng.below(2)], rng.between(1, window_height))
  for _ in 0..height {
    if rng.below(terrace) == 0 { level += rise }
    pixels.extend([u16(level), u16(level)])
  }

  order: texture.Order = if rng.chance(0.5) { :symmetric } else { :directed }
  options = Options { window_width: 3, window_height, order }
  Scene { width: 2, height, pixels, mask: none, options }
}

fn random_options(edit rng: random.Rng) -> Options {
  window_width = 1 + rng.below(9)
  window_height = if window_width == 1 { 2 + rng.below(8) } else { 1 + rng.below(9) }
  offset_count = 1 + rng.below(3)

  var offsets = List<Offset>()
  while offsets.size < offset_count {
    reach = [1, 8][rng.below(2)]
    dx = rng.below(2 * reach + 1) - reach
    dy = rng.below(2 * reach + 1) - reach
    fits = dx.abs() < window_width and dy.abs() < window_height
    if fits and (dx, dy) != (0, 0) { offsets.push(Offset { dx, dy }) }
  }

  order: texture.Order = if rng.chance(0.5) { :symmetric } else { :directed }
  Options { window_width, window_height, offsets, order }
}
