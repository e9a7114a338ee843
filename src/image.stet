// A sixteen-bit image with an optional mask, whose sizes are known to agree.

pub type Length = Int where it >= 0

// The image borrows its pixels and its mask, and doesn't copy them.
pub type Image {
  pub readonly width: Length,
  pub readonly height: Length,
  pub readonly pixels: [u16],
  pub readonly mask: [Bool]?,
}
  claim @pixels.size == @width * @height
  claim if @mask is some(mask) { mask.size == @pixels.size }

pub type ImageError = negative_size | wrong_pixel_count | wrong_mask_size

pub ImageError is Shown {
  fn text(self) -> Text {
    match self {
      :negative_size => "the image's width or height is negative"
      :wrong_pixel_count => "the number of pixels isn't the image's width times its height"
      :wrong_mask_size => "the mask doesn't have one entry for each pixel"
    }
  }
}

// The pixels go row by row from the top left. So does the mask, where true leaves a pixel out.
pub fn Image.new(pixels: [u16], width: Int, height: Int, mask: [Bool]? = none) -> Image
    fails ImageError {
  claim succeeds
    == (width >= 0
      and height >= 0
      and pixels.size == width * height
      and (mask is none or (mask is some(flags) and flags.size == pixels.size)))
  claim if succeeds {
    result.width == width
      and result.height == height
      and result.pixels == pixels
      and result.mask == mask
  }

  // The reason that's given for a refusal is true.
  claim if fails :negative_size { width < 0 or height < 0 }
  claim if fails :wrong_pixel_count { pixels.size != width * height }
  claim if fails :wrong_mask_size { mask is some(flags) and flags.size != pixels.size }

  if width < 0 or height < 0 { fail ImageError.negative_size }
  if i128(width) * i128(height) != pixels.size { fail ImageError.wrong_pixel_count }
  if mask is some(flags) and flags.size != pixels.size { fail ImageError.wrong_mask_size }
  Image { width, height, pixels, mask }
}

// Like `new`, for a caller that has proved that the sizes agree.
internal fn Image.of_proved_size(
  pixels: [u16],
  width: Length,
  height: Length,
  mask: [Bool]?,
) -> Image {
  proved require pixels.size == width * height
  proved require if mask is some(flags) { flags.size == pixels.size }

  Image { width, height, pixels, mask }
}
