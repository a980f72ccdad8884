// Draws a child's ink as SVG, with the missing and extra pieces picked out.
import markup
import ./ink { Run }

const size = 260.0           // pixels on each side
const smallest_square = 6.0  // pixels. A finer grid would be a gray blur, so it's left out.

// The square part of the grid that's shown. Pixels are worked out here and not by a viewBox, since
// a browser's own numbers are too coarse for the far parts of the grid.
type Frame { left: Int, top: Int, squares: Int }

// Centers the runs, with a margin.
fn Frame.around(runs: [Run]) -> Frame {
  points = runs.flat_map(run => [run.ends().0, run.ends().1])
  (left, right) = extent(points.map(point => point.0))
  (bottom, top) = extent(points.map(point => point.1))
  longest = max(right - left, top - bottom)
  squares = longest + 2 * (longest / 16 + 1)
  Frame {
    left: left - (squares - (right - left)) / 2,
    top: top + (squares - (top - bottom)) / 2,
    squares,
  }
}

// A drawing with no ink is shown around the pen's start.
fn extent(values: [Int]) -> (Int, Int) { (values.min() else 0, values.max() else 0) }

fn Frame.pixels(self, squares: Int) -> Text { (F64(squares) * size / F64(@squares)).to_fixed(1) }

fn Frame.at(self, point: (Int, Int)) -> Text {
  "{@pixels(point.0 - @left)} {@pixels(@top - point.1)}"
}

fn Frame.line(self, run: Run) -> Text { "M{@at(run.ends().0)}L{@at(run.ends().1)}" }

fn Frame.path(self, runs: [Run]) -> Text {
  claim result.bytes == runs.flat_map(run => @line(run).bytes)

  var path = ""
  for run in runs { path.add(@line(run)) }
  path
}

fn Frame.grid_path(self) -> Text {
  var path = ""
  if size / F64(@squares) < smallest_square { return path }
  for line in 1..@squares {
    path.add("M{@pixels(line)} 0V{size}M0 {@pixels(line)}H{size}")
  }

  path
}

fn layer(class: Str, path: Str) -> Html { "<path class=\"{class}\" d=\"{path}\"/>" }

// The report's style colors each class. Lines have round ends, so even a tiny piece shows as a dot.
pub fn svg(drawn: [Run], missing: [Run], extra: [Run], pupil: Str) -> Html {
  // Each kind of line is drawn in full, in its own class.
  spec shown = Frame.around(drawn + missing)
  claim result.text().contains(layer("drawn", shown.path(drawn)).text())
  claim result.text().contains(layer("missing", shown.path(missing)).text())
  claim result.text().contains(layer("extra", shown.path(extra)).text())

  // The pieces come last, so nothing else is painted over them.
  claim result.text().ends_with(
    layer("extra", shown.path(extra)).text()
      + "\n"
      + layer("missing", shown.path(missing)).text()
      + "\n</svg>"
  )

  frame = Frame.around(drawn + missing)
  """
    <svg viewBox="0 0 {size} {size}" role="img" aria-label="{pupil}'s drawing">
    {layer("grid", frame.grid_path())}
    {layer("drawn", frame.path(drawn))}
    <circle class="start" r="5" cx="{frame.pixels(-frame.left)}" cy="{frame.pixels(frame.top)}"/>
    {layer("extra", frame.path(extra))}
    {layer("missing", frame.path(missing))}
    </svg>
    """
}
