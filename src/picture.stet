// What a page is made of. Lengths are in millimetres.
import ./bidi { Flow }
import ./geometry { Point, Rect, point }

pub data Color { red: u8, green: u8, blue: u8 }

pub fn rgb(hex: u32) -> Color {
  Color { red: u8.wrap(hex >> 16), green: u8.wrap(hex >> 8), blue: u8.wrap(hex) }
}

pub fn Color.blend(self, other: Color, share: F64) -> Color {
  Color {
    red: blend_channel(@red, other.red, share),
    green: blend_channel(@green, other.green, share),
    blue: blend_channel(@blue, other.blue, share),
  }
}

fn blend_channel(from: u8, to: u8, share: F64) -> u8 {
  u8((F64(from) + (F64(to) - F64(from)) * share).round().to_int_clamped(0, 255))
}

pub data Stroke { paths: List<List<Point>>, color: Color, width: F64, opacity: F64 }

// Lines for the knife and the ruler. They're thin and straight, unlike anything that the felt-tips
// draw, and their dashes tell them apart without color.
pub table Guide | color: u32 | dashes: Str {
  cut           | 0xe6007e   | "none"
  mountain      | 0x000000   | "5 1.5 0.6 1.5"
  valley        | 0x000000   | "1.8 1.8"
}

// `shear` is how far down a point moves for each millimetre that it's to the right.
pub data Placement { scale_x: F64 = 1.0, scale_y: F64 = 1.0, shear: F64 = 0.0, shift: Point }

pub fn Placement.apply(self, spot: Point) -> Point {
  point(spot.x * @scale_x, spot.y * @scale_y + spot.x * @shear).plus(@shift)
}

// A clipped picture is trimmed to the first outline, less the others, and then placed.
pub type Mark =
  | stroke(Stroke)
  | fill(outline: List<Point>, color: Color)
  | typeset(text: Text, box: Rect, frame: Rect, color: Color, flow: Flow)
  | words(text: Text, marks: List<Mark>)
  | guide(kind: Guide, points: List<Point>)
  | sample(kind: Guide, points: List<Point>)  // a guide in the key, which is only to look at
  | clipped(outlines: List<List<Point>>, placement: Placement, marks: List<Mark>)

pub type Picture = List<Mark>

// `view` is the part of the picture's plane that the paper covers.
pub data Page { name: Text, view: Rect, picture: Picture }

// A guide that goes all the way round.
pub fn cut_round(outline: [Point]) -> Mark { :guide(:cut, outline + [outline[0]]) }
