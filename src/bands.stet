// Measures every window of an image, in bands of rows that run on separate cores.
import parallel
import ./image { Image }
import ./maps { Maps }
import ./method { Method }
import ./options { Options }
import ./proofs/band_maps { BandMaps, band_is_added, maps_are_finished }
import ./shape { Shape, Span }
import ./single_band
import ./strip_band

// The sums are exact integers, so the maps don't depend on where the bands begin.
internal fn measure_in_bands(
  image: Image,
  options: Options,
  method: Method,
  band_rows: Int,
) -> Maps {
  require band_rows > 0
  proved require method.is_for(Shape.of(image), options)
  claim result.are_fresh(image, options)

  size = image.pixels.size
  var contrast = List.filled(size, 0.0), uniformity = List.filled(size, 0.0)
  var pairs = List.filled(size, u32(0))
  band_size = band_rows * image.width
  bands = if size == 0 { 0 } else { size.ceil_div(band_size) }
  parallel.each_index(bands, band => {
    invariant BandMaps(0, contrast, uniformity, pairs)
      .are_fresh_above(image, options, min(band * band_rows, image.height))

    spec before = BandMaps(0, contrast, uniformity, pairs)
    edit band_contrast = contrast.chunk_up_to(band, band_size)
    edit band_uniformity = uniformity.chunk_up_to(band, band_size)
    edit band_pairs = pairs.chunk_up_to(band, band_size)
    rows = Span { start: band * band_rows, end: min((band + 1) * band_rows, image.height) }
    match method {
      :strips(window) => strip_band.measure(
        image,
        options,
        window,
        rows,
        edit band_contrast,
        edit band_uniformity,
        edit band_pairs,
      )
      :one_window(plan) => single_band.measure(
        image,
        options,
        plan,
        rows,
        edit band_contrast,
        edit band_uniformity,
        edit band_pairs,
      )
    }

    spec part = BandMaps(rows.start, band_contrast, band_uniformity, band_pairs)
    spec after = BandMaps(0, contrast, uniformity, pairs)
    proof band_is_added(before, part, after, image, options, rows.end)
  })

  prove if image.width > 0 { bands * band_rows >= image.height }
  maps = Maps { width: image.width, height: image.height, contrast, uniformity, pairs }
  proof maps_are_finished(maps, image, options)
  maps
}
