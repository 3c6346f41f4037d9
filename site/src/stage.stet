// The field, with the line that was drawn and the scene that was made of it.
import ./acting { Cel }
import ./actions { Action }
import ./field
import ./line { Point }
import ./player
import ./serval
import ./shapes { Shape, Vec }
import ./studio

live backdrop = field.backdrop()
live foreground = field.foreground()

pub view Stage() {
  <svg
    class="stage"
    viewBox="0 0 {field.width} {field.height}"
    role="img"
    aria-label="A field of tall grass to draw on"
  >
    <linearGradient id="sky" x2="0" y2="1">
      <stop stop-color={field.sky_top}/>
      <stop offset="0.85" stop-color={field.sky_bottom}/>
    </linearGradient>
    <Shapes shapes={@backdrop}/>
    <path class="grass-tips" d="M0 {field.grass_tips}H{field.width}"/>
    <path class="ink" d={ink(studio.scene.line)}/>
    <g class="marks">
      for i, action in studio.scene.actions key i {
        <path class="dots" data-kind={action.kind.name} d={shapes.dots(places(action))}/>
      }
    </g>
    <Serval class="serval" cel={acting.cel(studio.scene, player.frame)}/>
    <Shapes shapes={@foreground}/>
  </svg>
}

view Serval(cel: Cel, ...g) {
  <g transform={cel.transform()} ...><Shapes shapes={serval.draw(cel.pose)}/></g>
}

view Shapes(shapes: [Shape]) {
  for i, shape in shapes key i {
    <path
      d={shape.path}
      fill={shape.paint.fill}
      stroke={shape.paint.stroke}
      stroke-width={shape.paint.width}
    />
  }
}

fn ink(points: [Point]) -> Text {
  shapes.polyline(points.map(point => field.place(point.x, point.height)))
}

fn places(action: Action) -> List<Vec> {
  action.positions().map(position => field.place(position.x, position.height))
}
