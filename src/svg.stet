// Writes pages as SVG, at their true size.
import markup
import ./geometry { Point }
import ./picture { Color, Guide, Mark, Page, Stroke, rgb }

fn number(value: F64) -> Text { "{(value * 100.0).round() / 100.0 + 0.0}" }

fn hex(color: Color) -> Text {
  "#{Int(color.red).hex(2)}{Int(color.green).hex(2)}{Int(color.blue).hex(2)}"
}

fn path_data(points: [Point]) -> Text {
  "M" + points.map(spot => "{number(spot.x)},{number(spot.y)}").join(" ")
}

// The white line underneath keeps a guide clear where it runs over dark ink.
fn guide(kind: Guide, points: [Point]) -> Html {
  path = path_data(points)
  """
    <path d="{path}" stroke="#ffffff" stroke-width="1"/>
    <path class="{kind.name}" d="{path}" stroke="{hex(rgb(kind.color))}" stroke-width="0.35" stroke-linecap="butt" stroke-dasharray="{kind.dashes}"/>

    """
}

fn stroke(ink: Stroke) -> Html {
  path = ink.paths.map(points => path_data(points)).join("")
  """
    <path d="{path}" stroke="{hex(ink.color)}" stroke-width="{number(ink.width)}" stroke-opacity="{number(ink.opacity)}"/>

    """
}

fn element(mark: Mark) -> Html {
  match mark {
    :stroke(ink) => stroke(ink)
    :fill(outline, color) => "<path d=\"{path_data(outline)}Z\" fill=\"{hex(color)}\"/>\n"
    :guide(kind, points) => guide(kind, points)
  }
}

pub fn document(page: Page) -> Text {
  view = page.view
  width = number(view.width())
  height = number(view.height())
  paper = element(:fill(view.outline(), rgb(0xffffff)))
  html: Html = """
    <svg xmlns="http://www.w3.org/2000/svg" width="{width}mm" height="{height}mm" viewBox="{number(view.left)} {number(view.top)} {width} {height}" fill="none" stroke-linecap="round" stroke-linejoin="round">
    {paper}{page.picture.map(mark => element(mark))}</svg>

    """
  html.xml()
}

expect [1.0, -0.001, 2.345678, -12.5].map(value => number(value)) == ["1", "0", "2.35", "-12.5"]
expect hex(rgb(0x0a00ff)) == "#0a00ff"
