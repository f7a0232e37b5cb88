// Draws an environment's connections as an SVG picture.
import markup
import ./declarations { Name }
import ./environments { Instance, Origin }
import ./layout { Card, Route, Stop }
import ./startup { Deployment }

const margin = 40
const columns_top = 96
const column_gap = 80
const padding = 10
const character_width = 8  // a little more than any usual monospace font needs at size 12
const ink = "#1f2937"
const faint_ink = "#5b6472"
const legend = "An arrow goes from a need to its provider. It's dashed if the need is late."

table Tone | line: Str | fill: Str {
  local    | "#2563eb" | "#eff6ff"
  shared   | "#15803d" | "#f0fdf4"
  stand_in | "#c2410c" | "#fff7ed"
}

table tone_of(origin: Origin) -> Tone {
  :local                  => :local
  :hosted or :borrowed(_) => :shared
  :stand_in               => :stand_in
}

type Columns { width: Int }

fn Columns.left(self, column: Int) -> Int { margin + column * (@width + column_gap) }
fn Columns.right(self, column: Int) -> Int { @left(column) + @width }

pub fn draw(deployment: Deployment) -> Text {
  environment = deployment.wiring.environment
  instances = environment.instances
  arranged = layout.arrange(deployment)
  longest = arranged.cards.map((name, _) => longest_line(name, instances[name])).max() else 0
  columns = Columns { width: longest * character_width + 2 * padding }

  var shapes = List<Html>()
  for column, title in arranged.titles {
    shapes.push(label(columns.left(column), columns_top - 12, title, faint_ink))
  }

  for (consumer, capability), binding in deployment.wiring.bindings {
    route = arranged.routes[(consumer, capability)]
    tone = tone_of(instances[binding.provider].origin)
    arrow = draw_arrow(columns, route, tone, instances[consumer].needs[capability].is_late)
    tip = "{consumer} gets {capability} from {binding.provider} at {binding.address.text()}"
    shapes.push("<g><title>{tip}</title>\n{arrow}</g>\n")
  }

  for name, card in arranged.cards { shapes.push(draw_card(columns, card, name, instances[name])) }

  heading_width = max(legend.size, 2 * environment.name.size) * character_width
  width = max(columns.right(arranged.titles.size - 1), margin + heading_width) + margin
  height = columns_top + arranged.height + margin
  picture: Html = """
    <svg xmlns="http://www.w3.org/2000/svg" viewBox="0 0 {width} {height}"
      width="{width}" height="{height}" font-family="monospace" font-size="12">
    <rect width="{width}" height="{height}" fill="white"/>
    <text x="{margin}" y="34" font-size="20" fill="{ink}">{environment.name}</text>
    {label(margin, 54, legend, faint_ink)}{shapes}</svg>

    """
  picture.xml()
}

fn card_title(name: Name, instance: Instance) -> Text { "{name} ({instance.origin.describe()})" }
fn offer_text(capability: Name, port: Int) -> Text { "{capability} :{port}" }

fn longest_line(name: Name, instance: Instance) -> Int {
  var longest = max(card_title(name, instance).size, instance.host.text.size)
  for capability, port in instance.ports {
    longest = max(longest, offer_text(capability, port).size)
  }

  for capability, _ in instance.needs { longest = max(longest, capability.size) }
  longest
}

fn draw_card(columns: Columns, card: Card, name: Name, instance: Instance) -> Html {
  tone = tone_of(instance.origin)
  (left, right) = (columns.left(card.column), columns.right(card.column))
  top = columns_top + card.top
  var rows: List<Html> = [label(left + padding, top + 34, instance.host.text, faint_ink)]
  for capability, port in instance.ports {
    y = baseline(top + layout.offer_offset(instance, capability))
    rows.push(label(right - padding, y, offer_text(capability, port), tone.line, anchor: "end"))
  }

  for capability, _ in instance.needs {
    y = baseline(top + layout.need_offset(instance, capability))
    rows.push(label(left + padding, y, capability, ink))
  }

  title = label(left + padding, top + 18, card_title(name, instance), ink)
  """
    <rect x="{left}" y="{top}" width="{columns.width}" height="{card.height}" rx="6"
      fill="{tone.fill}" stroke="{tone.line}"/>
    <g font-weight="bold">{title}</g>
    {rows}
    """
}

fn baseline(middle: Int) -> Int { middle + 4 }

fn label(x: Int, y: Int, text: Str, color: Str, anchor: Str = "start") -> Html {
  "<text x='{x}' y='{y}' fill='{color}' text-anchor='{anchor}'>{text}</text>\n"
}

fn draw_arrow(columns: Columns, route: Route, tone: Tone, is_late: Bool) -> Html {
  start = edge(columns, route.need, :left)
  end = edge(columns, route.offer, :right)
  var path = "M{start.x},{start.y}", pen = start
  for lane in route.lanes {
    path.add(curve(pen, edge(columns, lane, if route.doubles_back() { :left } else { :right })))
    pen = edge(columns, lane, if route.doubles_back() { :right } else { :left })
    path.add(" L{pen.x},{pen.y}")
  }

  path.add(curve(pen, end))
  dashes = if is_late { "6 4" } else { "none" }
  """
    <path d="{path}" fill="none" stroke="{tone.line}" stroke-dasharray="{dashes}"/>
    <path d="M{end.x},{end.y} l9,-4 v8 z" fill="{tone.line}"/>

    """
}

type Side = left | right

// A point on a column's side. A curve that ends there is pulled toward `control_x`, which is in the
// middle of the gap beside it, so that curves stay out of the columns.
type Edge { x: Int, y: Int, control_x: Int }

fn edge(columns: Columns, stop: Stop, side: Side) -> Edge {
  (x, outward) = match side {
    :left => (columns.left(stop.column), -1)
    :right => (columns.right(stop.column), 1)
  }

  Edge { x, y: columns_top + stop.y, control_x: x + outward * column_gap / 2 }
}

fn curve(from: Edge, to: Edge) -> Text {
  " C{from.control_x},{from.y} {to.control_x},{to.y} {to.x},{to.y}"
}
