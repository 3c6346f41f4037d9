// The field, with the line that was drawn and the scene that was made of it.
import ./acting
import ./actions { Action }
import ./drawing
import ./effects
import ./field
import ./figures { Serval, Shapes }
import ./layers
import ./lessons
import ./line { Point }
import ./player
import ./scene { Scene }
import ./shapes { Vec, pair }
import ./studio

// The onion skin keeps a drawing from every few frames.
const onion_step = 5
const onion_count = 8

live backdrop = field.backdrop()
live foreground = field.foreground()

pub view Stage() {
  <svg
    class="stage"
    class.drawing={drawing.is_active}
    viewBox="0 0 {field.width} {field.height}"
    role="img"
    aria-label="A serval in a field of tall grass, where you can draw its path"
    on.pointerdown={drawing.begin(event)}
    on.pointermove={drawing.extend(event)}
    on.pointerup={drawing.finish(event)}
    on.pointercancel={drawing.lose_pointer(event)}
  >
    <linearGradient id="sky" x2="0" y2="1">
      <stop stop-color={field.sky_top}/>
      <stop offset="0.85" stop-color={field.sky_bottom}/>
    </linearGradient>
    <Shapes shapes={@backdrop}/>
    <path class="grass-tips" d="M0 {field.grass_tips}H{field.width}"/>
    if drawing.stroke is some(stroke) {
      <Ink points={stroke.points()}/>
      if stroke.line() is some(points) { <Marks scene={Scene(points, studio.work.timing)}/> }
    } else {
      <Performance/>
    }
  </svg>
}

view Performance() {
  if layers.shows_line { <Ink points={studio.scene.line}/> }
  <Shapes
    shapes={[effects.shadow(studio.scene, player.frame), effects.dust(studio.scene, player.frame)]}
  />
  if layers.shows_marks { <Marks scene={studio.scene}/> }
  if layers.shows_onion_skin { <OnionSkin/> }
  if layers.shows_untimed {
    <Serval class="untimed" cel={effects.untimed(studio.scene, player.frame)}/>
  }
  <Serval class="serval" cel={player.cel}/>
  <Shapes shapes={@foreground}/>
}

// Each drawing stays where it was made while it fades, so the spacing between them can be seen.
view OnionSkin() {
  live latest = player.frame / onion_step

  for i in max(0, @latest - onion_count + 1)..=@latest {
    <Serval
      class="onion"
      cel={acting.cel(studio.scene, i * onion_step)}
      opacity={0.5 - F64(@latest - i) * 0.05}
    />
  }
}

view Ink(points: [Point]) {
  live path = shapes.polyline(points.map(point => field.place(point.x, point.height)))

  <path class="ink-halo" d={@path}/>
  <path class="ink" d={@path}/>
  for i, point in points.filter(it => it.is_rest()) key i {
    <g class="hold" transform="translate({pair(field.place(point.x, point.height))})">
      <circle r={F64(point.hold).sqrt() * 2.4}/>
      if drawing.is_active {
        <text y="-34">"Pause {lessons.seconds(point.hold)}"</text>
      }
    </g>
  }
}

// A mark for every frame, and a pin under each takeoff and landing.
view Marks(scene: Scene) {
  for i, action in scene.actions key i {
    <path class="dots" data-kind={action.kind.name} d={shapes.dots(places(action))}/>
    if action.kind == :jump {
      <path class="pins" data-kind="jump" d={pin(action.from) + pin(action.to)}/>
    }
  }
}

fn places(action: Action) -> List<Vec> {
  action.positions().map(position => field.place(position.x, position.height))
}

fn pin(x: Int) -> Text { "M{pair(field.place(x, -80))}l6 10h-12Z" }
