// Prints a map as SVG, which shows how to draw a layout.

import insets { Feature, Frame, Inset, Layout, Panel, Rect, View }
import markup
import ./country

const frame = Frame { width: 900.0, height: 600.0 }

// The title has its own corner, and the legend goes wherever there's room.
const panels: List<Panel> = [:fixed(Rect.sized(630.0, 12.0, 258.0, 44.0)), :floating(150.0, 100.0)]

fn main() {
  features = country.features()
  layout = insets.arrange(features, frame, 3, panels: panels)
  Console.print(draw(layout, features).text())
}

fn draw(layout: Layout, features: [Feature]) -> Html {
  main = draw_view(layout.main, features)
  boxes = layout.insets.map(inset => draw_inset(inset, features))
  """
    <svg xmlns="http://www.w3.org/2000/svg" width="{frame.width}" height="{frame.height}">
    {main}{boxes}{draw_title(layout.panels[0])}{draw_legend(layout.panels[1])}
    </svg>
    """
}

fn draw_title(box: Rect) -> Html {
  """
    {card(box)}
    <text x="{box.center().x}" y="{box.center().y + 8.0}" font-family="serif" font-size="24" text-anchor="middle">An Invented Country</text>
    """
}

fn draw_legend(box: Rect) -> Html {
  """
    {card(box)}
    <g transform="translate({box.min_x} {box.min_y})" font-family="sans-serif" font-size="12">
    <rect x="12" y="12" width="16" height="12" stroke="#8a9a6b" fill="#f3efd9"/><text x="38" y="22">Land</text>
    <circle cx="20" cy="39" r="2.5" fill="#444"/><text x="38" y="43">Town</text>
    <rect x="12" y="54" width="16" height="12" stroke="#34495e" fill="none"/><text x="38" y="64">Outlying group</text>
    <rect x="12" y="75" width="16" height="12" stroke="#c0392b" fill="none"/><text x="38" y="85">Crowded patch</text>
    </g>
    """
}

fn card(box: Rect) -> Html {
  """
    <rect x="{box.min_x}" y="{box.min_y}" width="{box.width()}" height="{box.height()}" fill="white" stroke="#888"/>
    """
}

fn draw_inset(inset: Inset, features: [Feature]) -> Html {
  box = inset.view.box
  color = if inset.reason is :crowded { "#c0392b" } else { "#34495e" }
  label = "×{inset.relative_scale.to_fixed(1)}"

  // An outlying group's locator is usually off the frame, where it won't be seen.
  """
    {draw_view(inset.view, features)}{outline(box, color)}{outline(inset.locator, color)}
    <text x="{box.min_x + 4.0}" y="{box.max_y - 4.0}" font-family="sans-serif" font-size="11" fill="{color}">{label}</text>
    """
}

// A nested <svg> clips what's in it to its box.
fn draw_view(view: View, features: [Feature]) -> Html {
  (x, y, width, height) = (view.box.min_x, view.box.min_y, view.box.width(), view.box.height())
  shapes = features.map(feature => draw_feature(feature, view))
  """
    <svg x="{x}" y="{y}" width="{width}" height="{height}" viewBox="{x} {y} {width} {height}">
    <rect x="{x}" y="{y}" width="{width}" height="{height}" fill="#dcecf5"/>{shapes}
    </svg>
    """
}

fn draw_feature(feature: Feature, view: View) -> Html {
  var steps = ""
  for path in feature.shape.paths {
    for at, point in path {
      drawn = view.transform.apply(point)
      steps.add(if at == 0 or feature.shape.kind is :points { "M" } else { "L" })
      steps.add("{drawn.x.to_fixed(1)} {drawn.y.to_fixed(1)}")
      if feature.shape.kind is :points { steps.add("h0") }
    }

    if feature.shape.kind is :area { steps.add("Z") }
  }

  match feature.shape.kind {
    :points => "<path d='{steps}' stroke='#444' stroke-width='5' stroke-linecap='round'/>"
    :lines => "<path d='{steps}' stroke='#888' fill='none'/>"
    :area => "<path d='{steps}' stroke='#8a9a6b' fill='#f3efd9' fill-rule='evenodd'/>"
  }
}

fn outline(rect: Rect, color: Str) -> Html {
  """
    <rect x="{rect.min_x}" y="{rect.min_y}" width="{rect.width()}" height="{rect.height()}" fill="none" stroke="{color}"/>
    """
}
