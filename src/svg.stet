// Writes pages as SVG, at their true size.
import markup
import ./bidi { Flow }
import ./font
import ./geometry { Point, Rect }
import ./picture { Color, Guide, Mark, Page, Picture, Placement, Stroke, rgb }

fn number(value: F64) -> Text { "{(value * 100.0).round() / 100.0 + 0.0}" }

fn hex(color: Color) -> Text {
  "#{Int(color.red).hex(2)}{Int(color.green).hex(2)}{Int(color.blue).hex(2)}"
}

fn path_data(points: [Point]) -> Text {
  "M" + points.map(spot => "{number(spot.x)},{number(spot.y)}").join(" ")
}

// The white line underneath keeps a guide clear where it runs over dark ink.
fn guide(class: Str, kind: Guide, points: [Point]) -> Html {
  path = path_data(points)
  """
    <path d="{path}" stroke="#ffffff" stroke-width="1.1"/>
    <path class="{class}" d="{path}" stroke="{hex(rgb(kind.color))}" stroke-width="0.45" stroke-linecap="butt" stroke-dasharray="{kind.dashes}"/>

    """
}

fn stroke(ink: Stroke) -> Html {
  path = ink.paths.map(points => path_data(points)).join("")
  """
    <path d="{path}" stroke="{hex(ink.color)}" stroke-width="{number(ink.width)}" stroke-opacity="{number(ink.opacity)}"/>

    """
}

// Whatever font the viewer has, the text is stretched to the box and can't spill out of the frame.
fn typeset(text: Str, box: Rect, frame: Rect, color: Color, flow: Flow) -> Html {
  (width, height) = (box.width(), box.height())
  (x, y) = (box.left - frame.left + width / 2.0, box.top - frame.top + height * font.baseline)
  direction = if flow == :from_right { "rtl" } else { "ltr" }
  """
    <svg x="{number(frame.left)}" y="{number(frame.top)}" width="{number(frame.width())}" height="{number(frame.height())}"><text x="{number(x)}" y="{number(y)}" text-anchor="middle" direction="{direction}" textLength="{number(width * font.length)}" lengthAdjust="spacingAndGlyphs" font-family="sans-serif" font-weight="bold" font-size="{number(height * font.size)}" fill="{hex(color)}">{text}</text></svg>

    """
}

fn clipped(outlines: [List<Point>], placement: Placement, marks: [Mark], edit clips: Int) -> Html {
  clips += 1
  id = clips
  path = outlines.map(outline => "{path_data(outline)}Z").join("")
  scaling = "{placement.scale_x} {placement.shear} 0 {placement.scale_y}"
  contents = marks.map(mark => element(mark, edit clips))
  """
    <clipPath id="clip{id}"><path d="{path}" clip-rule="evenodd"/></clipPath>
    <g transform="matrix({scaling} {number(placement.shift.x)} {number(placement.shift.y)})" clip-path="url(#clip{id})">
    {contents}</g>

    """
}

// `clips` counts the document's clipping paths, so that each has its own id.
fn element(mark: Mark, edit clips: Int) -> Html {
  match mark {
    :stroke(ink) => stroke(ink)
    :fill(outline, color) => "<path d=\"{path_data(outline)}Z\" fill=\"{hex(color)}\"/>\n"
    :typeset(text, box, frame, color, flow) => typeset(text, box, frame, color, flow)
    :words(text, marks) => {
      contents = marks.map(inner => element(inner, edit clips))
      "<g role=\"img\" aria-label=\"{text}\">\n{contents}</g>\n"
    }
    :guide(kind, points) => guide(kind.name, kind, points)
    :sample(kind, points) => guide("key", kind, points)
    :clipped(outlines, placement, marks) => clipped(outlines, placement, marks, edit clips)
  }
}

fn drawing(page: Page, background: Picture) -> Html {
  view = page.view
  width = number(view.width())
  height = number(view.height())
  var clips = 0
  paper = background.map(mark => element(mark, edit clips))
  contents = page.picture.map(mark => element(mark, edit clips))
  """
    <svg xmlns="http://www.w3.org/2000/svg" width="{width}mm" height="{height}mm" viewBox="{number(view.left)} {number(view.top)} {width} {height}" fill="none" stroke-linecap="round" stroke-linejoin="round">
    {paper}{contents}</svg>

    """
}

pub fn document(page: Page) -> Text {
  drawing(page, [:fill(page.view.outline(), rgb(0xffffff))]).xml()
}

// It goes in a web page, and has no paper of its own, so what's under it shows through.
pub fn overlay(page: Page) -> Html { drawing(page, []) }

expect [1.0, -0.001, 2.345678, -12.5].map(value => number(value)) == ["1", "0", "2.35", "-12.5"]
expect hex(rgb(0x0a00ff)) == "#0a00ff"
