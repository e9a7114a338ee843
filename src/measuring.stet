// Makes an image's maps, in the way that src/method.stet chooses.
import ./bands { measure_in_bands }
import ./image { Image }
import ./maps { Maps }
import ./method { choose }
import ./options { Options }
import ./shape { Shape }
import ./turning { measure_turned }

pub fn measure(image: Image, options: Options) -> Maps {
  claim if succeeds { result.are_fresh(image, options) }

  shape = Shape.of(image)
  match choose(shape, options) {
    :upright(method) => measure_in_bands(image, options, method, method.band_rows(shape))
    :turned(side_options, method) =>
      measure_turned(image, proof_only(options), side_options, method)
  }
}
