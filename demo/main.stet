// Prints a flowchart as SVG. Each shape is fitted to its label, and arrows end on the outlines.
import markup
import snug { Label, Layout, Outline, Point, Sizing }

// At 14 pixels, the usual monospaced fonts have characters that are at most this wide.
const char_width = 8.45

// This keeps a short label's shape from looking lost beside the others.
const least_width = 110

// A layout, and where its top left corner is on the page.
data Node { layout: Layout, x: F64, y: F64 }

fn node_at(x: F64, y: F64, text: Str, outline: Outline, sizing: Sizing) -> Node {
  words = snug.measure_with_places(text, word => char_width * F64(word.char_count()))
  label = Label { words, space_width: char_width, line_height: 17.0 }
  layout = snug.fit(label, outline, sizing, padding: 5.0, least_width: least_width)
  center = layout.border.center()
  Node { layout, x: x - center.x, y: y - center.y }
}

fn Node.drawing(self) -> Html {
  outline: Html = match @layout.border {
    :ellipse(center, a, b) => "<ellipse cx='{center.x}' cy='{center.y}' rx='{a}' ry='{b}'/>"
    :polygon(_, corners) => {
      points = corners.map(corner => "{corner.x},{corner.y}").join(" ")
      "<polygon points='{points}'/>"
    }
  }

  var lines = List<Html>()
  for line in @layout.lines {
    lines.push("""
      <rect x="{line.x}" y="{line.y}" width="{line.width}" height="{line.height}" fill="#dbe7f6"/>
      <text x="{line.x}" y="{line.y + 13.0}">{line.text}</text>
      """)
  }

  """
    <g transform="translate({@x} {@y})"><g fill="#f4f8fd" stroke="#345">{outline}</g>{lines}</g>
    """
}

// Returns the point of the page where a straight connector to the other node leaves this one.
fn Node.facing(self, other: Node) -> Point {
  center = other.layout.border.center()
  target = Point { x: other.x + center.x - @x, y: other.y + center.y - @y }
  end = @layout.border.connector_toward(target) else panic("no two nodes share a center")
  Point { x: @x + end.x, y: @y + end.y }
}

fn arrow(from: Node, to: Node) -> Html {
  (tail, head) = (from.facing(to), to.facing(from))
  "<line x1='{tail.x}' y1='{tail.y}' x2='{head.x}' y2='{head.y}' marker-end='url(#head)'/>"
}

fn chart() -> Html {
  parallelogram = Outline.polygon([(1, 0), (6, 0), (5, 1), (0, 1)])
  hexagon = Outline.polygon([(1, 0), (6, 0), (7, 1), (6, 2), (1, 2), (0, 1)])
  triangle = Outline.polygon([(1, 0), (2, 1), (0, 1)])
  question = "Is every item on the order in stock at one of our depots?"
  warning = "If it will be over a week late, warn the customer"

  // Each \u{ad} is a soft hyphen.
  customs = "In\u{ad}ter\u{ad}na\u{ad}tion\u{ad}al de\u{ad}liv\u{ad}ery?"
  nodes = [
    node_at(100.0, 100.0, "An order comes in from the web shop", :ellipse, :proportions(3, 2)),
    node_at(360.0, 100.0, question, :diamond, :proportions(3, 2)),
    node_at(650.0, 100.0, "Yes:\nprint a packing slip and a label", parallelogram, :width(190)),
    node_at(150.0, 300.0, warning, triangle, :proportions(4, 3)),
    node_at(410.0, 300.0, "No:\nask the supplier for what's missing", hexagon, :height(64)),
    node_at(650.0, 290.0, customs, :diamond, :width(130)),
    node_at(860.0, 290.0, "The parcel goes out with the next van", :ellipse, :proportions(1, 1)),
    node_at(860.0, 100.0, "Done", :ellipse, :proportions(3, 2)),
  ]

  arrows = [(0, 1), (1, 2), (1, 4), (4, 3), (4, 2), (2, 5), (5, 6), (6, 7)].map(
    ((from, to)) => arrow(nodes[from], nodes[to])
  )
  """
    <svg xmlns="http://www.w3.org/2000/svg" width="950" height="390" font-family="monospace" font-size="14">
    <marker id="head" markerWidth="9" markerHeight="8" refX="9" refY="4" orient="auto">
    <path d="M0 0L9 4L0 8z" fill="#345"/>
    </marker>
    {nodes.map(node => node.drawing())}
    <g stroke="#345">{arrows}</g>
    </svg>
    """
}

fn main() { Console.print(chart().text()) }
