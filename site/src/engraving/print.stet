// The whole plate as an SVG file, with a margin and a caption, to keep or to frame.
import markup
import ../rules/figures { caption }
import ../rules/scene { Plan }
import ./landscape { landscape }
import ./pen { Layer }
import ./sky { backdrop, valley_mist }
import ./tram
import ./works { Works }

// `seconds` places the trams.
pub fn print(plan: Plan, seconds: F64) -> Text {
  built = Works(plan)
  behind = paths(backdrop() + built.mounds + built.standing + landscape(plan.valley) + built.buried)
  mist = valley_mist() + plan.lines.flat_map(line => tram.mist(line))
  in_front = paths(built.foreground + mist + built.above_mist)
  var trams = List<Html>()
  for line in plan.lines {
    trams.push(
      "<g transform='{tram.placement(line.track, seconds).transform()}'>{paths(tram.car())}</g>"
    )
  }

  file: Html = """
    <svg xmlns="http://www.w3.org/2000/svg" viewBox="-900 -900 25800 16000" stroke-linejoin="round">
      <rect x="-900" y="-900" width="25800" height="16000" fill="#f3ead5"/>
      <svg width="24000" height="13500">{behind}{trams}{in_front}</svg>
      <rect x="-120" y="-120" width="24240" height="13740" fill="none" stroke="#2e261e" stroke-width="40"/>
      <text x="12000" y="14480" text-anchor="middle" font-family="Palatino, Georgia, serif" font-style="italic" font-size="440" fill="#2e261e">{caption(plan)}</text>
    </svg>
    """
  file.xml()
}

fn paths(layers: [Layer]) -> List<Html> { layers.map(layer => path(layer)) }

fn path(layer: Layer) -> Html {
  ink = layer.ink
  "<path d='{layer.path}' fill='{ink.fill}' stroke='{ink.stroke}' stroke-width='{ink.width}'/>"
}
