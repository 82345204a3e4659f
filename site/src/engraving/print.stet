// The whole plate as an SVG file, with a margin and a caption, to keep or to frame.
import markup
import ../rules/figures { caption }
import ../rules/line { Line }
import ../rules/scene { Plan }
import ./landscape { landscape }
import ./pen { Layer }
import ./sheets { sheets }
import ./sky { Sky }
import ./tram

// `seconds` places the trams.
pub fn print(plan: Plan, seconds: F64) -> Text {
  picture = sheets(plan, Sky(), landscape(plan.valley)).flat_map(sheet => match sheet {
    :still(layers) | :mist(layers) => paths(layers)
    :trams => plan.lines.map(line => placed_car(line, seconds))
  })

  file: Html = """
    <svg xmlns="http://www.w3.org/2000/svg" viewBox="-900 -900 25800 16000" stroke-linejoin="round">
      <rect x="-900" y="-900" width="25800" height="16000" fill="#f3ead5"/>
      <svg width="24000" height="13500">{picture}</svg>
      <rect x="-120" y="-120" width="24240" height="13740" fill="none" stroke="#2e261e" stroke-width="40"/>
      <text x="12000" y="14480" text-anchor="middle" font-family="Palatino, Georgia, serif" font-style="italic" font-size="440" fill="#2e261e">{caption(plan)}</text>
    </svg>
    """
  file.xml()
}

fn placed_car(line: Line, seconds: F64) -> Html {
  "<g transform='{tram.placement(line.track, seconds).transform()}'>{paths(tram.car())}</g>"
}

fn paths(layers: [Layer]) -> List<Html> { layers.map(layer => path(layer)) }

fn path(layer: Layer) -> Html {
  ink = layer.ink
  "<path d='{layer.path}' fill='{ink.fill}' stroke='{ink.stroke}' stroke-width='{ink.width}'/>"
}
