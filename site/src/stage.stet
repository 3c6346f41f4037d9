// The field, with the line that was drawn and the scene that was made of it.
import ./acting { Cel }
import ./actions { Action }
import ./drawing
import ./field
import ./line { Point, frames_per_second }
import ./player
import ./serval
import ./shapes { Shape, Vec, pair }
import ./studio

live backdrop = field.backdrop()
live foreground = field.foreground()

pub view Stage() {
  <svg
    class="stage"
    class.drawing={drawing.is_active}
    viewBox="0 0 {field.width} {field.height}"
    role="img"
    aria-label="A serval in a field of tall grass, where you can draw its path"
    on.pointerdown={drawing.begin(event)}
    on.pointermove={drawing.extend(event)}
    on.pointerup={drawing.finish(event)}
    on.pointercancel={drawing.lose_pointer(event)}
  >
    <linearGradient id="sky" x2="0" y2="1">
      <stop stop-color={field.sky_top}/>
      <stop offset="0.85" stop-color={field.sky_bottom}/>
    </linearGradient>
    <Shapes shapes={@backdrop}/>
    <path class="grass-tips" d="M0 {field.grass_tips}H{field.width}"/>
    if drawing.stroke is some(stroke) {
      <Ink points={stroke.points}/>
    } else {
      <Ink points={studio.scene.line}/>
      <Marks/>
      <Serval class="serval" cel={acting.cel(studio.scene, player.frame)}/>
    }
    <Shapes shapes={@foreground}/>
  </svg>
}

view Ink(points: [Point]) {
  live path = shapes.polyline(points.map(point => field.place(point.x, point.height)))

  <path class="ink-halo" d={@path}/>
  <path class="ink" d={@path}/>
  for i, point in points.filter(it => it.is_rest()) key i {
    <g class="hold" transform="translate({pair(field.place(point.x, point.height))})">
      <circle r={F64(point.hold).sqrt() * 2.4}/>
      if drawing.is_active {
        <text y="-34">"Pause {(F64(point.hold) / F64(frames_per_second)).to_fixed(1)} s"</text>
      }
    </g>
  }
}

// A mark for every frame, and a pin under each takeoff and landing.
view Marks() {
  for i, action in studio.scene.actions key i {
    <path class="dots" data-kind={action.kind.name} d={shapes.dots(places(action))}/>
    if action.kind == :jump {
      <path class="pins" data-kind="jump" d={pin(action.from) + pin(action.to)}/>
    }
  }
}

fn places(action: Action) -> List<Vec> {
  action.positions().map(position => field.place(position.x, position.height))
}

fn pin(x: Int) -> Text { "M{pair(field.place(x, -80))}l6 10h-12Z" }

view Serval(cel: Cel, ...g) {
  <g transform={cel.transform()} ...><Shapes shapes={serval.draw(cel.pose)}/></g>
}

view Shapes(shapes: [Shape]) {
  for i, shape in shapes key i {
    <path
      d={shape.path}
      fill={shape.paint.fill}
      stroke={shape.paint.stroke}
      stroke-width={shape.paint.width}
    />
  }
}
