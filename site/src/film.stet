// Writes a scene as an SVG file that plays by itself. It's built as plain text, since Html takes no
// numbers in an <animate>. So put only numbers and fixed words in it.
import ./acting
import ./effects
import ./field
import ./line { frames_per_second }
import ./scene { Scene }
import ./serval
import ./shapes { Shape }

// Every frame is a drawing of its own, so a longer film would be too large for a browser to play.
const longest_film = 60 * frames_per_second

// Returns none if the scene is over a minute long.
pub fn svg(scene: Scene) -> Text? {
  if scene.length() > longest_film { return none }
  frames = List.filled_by(scene.length(), frame => exposure(scene, frame)).join("")
  """
    <svg xmlns="http://www.w3.org/2000/svg" viewBox="0 0 {field.width} {field.height}" stroke-linejoin="round">
    <title>The Pouncing Line</title>
    <linearGradient id="sky" x2="0" y2="1">
    <stop stop-color="{field.sky_top}"/><stop offset="0.85" stop-color="{field.sky_bottom}"/>
    </linearGradient>
    {paths(field.backdrop())}{frames}{paths(field.foreground())}
    </svg>
    """
}

// A drawing that's hidden except for its own share of the loop.
fn exposure(scene: Scene, frame: Int) -> Text {
  cel = acting.cel(scene, frame)
  length = F64(scene.length())
  """
    <g display="none">
    <animate attributeName="display" values="none;inline;none" calcMode="discrete" repeatCount="indefinite"
      keyTimes="0;{F64(frame) / length};{F64(frame + 1) / length}" dur="{length / F64(frames_per_second)}s"/>
    {paths([effects.shadow(scene, frame), effects.dust(scene, frame)])}
    <g transform="{cel.transform()}">{paths(serval.draw(cel.pose))}</g>
    </g>
    """
}

fn paths(shapes: [Shape]) -> Text { shapes.map(path).join("") }

fn path(shape: Shape) -> Text {
  paint = shape.paint
  "<path d='{shape.path}' fill='{paint.fill}' stroke='{paint.stroke}' stroke-width='{paint.width}'/>"
}
