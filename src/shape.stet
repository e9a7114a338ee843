// Sizes and positions in an image.
import ./image { Image, Length }

// An image's size without its pixels, which is all that planning a measurement needs.
pub data Shape { width: Length, height: Length }

pub fn Shape.of(image: Image) -> Shape { Shape { width: image.width, height: image.height } }

pub fn Shape.pixel_count(self) -> Int { @width * @height }

// The shape of the image on its side.
pub fn Shape.turned(self) -> Shape { Shape { width: @height, height: @width } }

// The positions from `start` up to `end`.
pub data Span { start: Int, end: Int }
