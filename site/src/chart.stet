// The spacing chart. Choosing a row shows that action.
import icons { Icon }

import ./player
import ./shapes { dots, pair, vec }
import ./spacing { Row }
import ./studio

live rows = spacing.rows(studio.scene)

pub view Chart() {
  var is_pointed_at = false

  // The chart keeps the current row in view, unless someone may be scrolling it themselves.
  task follow {
    restart on player.action_index

    if @is_pointed_at { return }
    above = @rows[..player.action_index].sum(row => row.height())
    Window.scroll("chart-rows", 0, (above - 150.0).to_int_clamped(0))
  }

  <header>
    <h2>"Spacing chart"</h2>
    <p>
      "One mark for each frame. Close marks are slow, wide ones are fast, and rings stay on the spot."
    </p>
  </header>
  <ol
    id="chart-rows"
    on.pointerenter={@is_pointed_at = true}
    on.pointerleave={@is_pointed_at = false}
  >
    for i, row in @rows key i {
      <li><ChartRow row={row} is_current={i == player.action_index}/></li>
    }
  </ol>
}

view ChartRow(row: Row, is_current: Bool) {
  live action = row.action
  live remark = if @action.is_hand_timed() { ", timed by hand" } else { "" }

  <button
    class="plain chart-row"
    data-kind={@action.kind.name}
    style.height="{row.height()}px"
    aria-label="{@action.kind.label}, frames {@action.start + 1} to {@action.end()}{@remark}"
    aria-current={is_current}
    on.click={player.show(@action.start)}
  >
    <span class="title">
      <b>{@action.kind.label}</b>" "<small>"{@action.start + 1}–{@action.end()}"</small>
      if @action.is_hand_timed() { <Icon class="by-hand" name={icons.hand}/> }
    </span>
    <svg
      viewBox="0 0 {spacing.width} {row.height()}"
      style.--scale={row.mark_scale()}
      aria-hidden="true"
    >
      match @action.kind {
        :walk => <Ruler row={row}/>
        :jump => <Arc row={row}/>
        :pause | :crouch | :squash => {
          <path class="marks rings" d={dots(row.marks)}/>
          <path class="holes" d={dots(row.marks)}/>
        }
      }
      if is_current and row.marks.get(player.frame - @action.start) is some(mark) {
        <circle class="now" r="5" transform="translate({pair(mark)})"/>
      }
    </svg>
  </button>
}

// How far across the serval is on each frame.
view Ruler(row: Row) {
  live ends = [row.marks[0], row.marks[row.marks.size - 1]].map(mark => vec(mark.x, row.floor))

  <path class="rail" d={shapes.polyline(@ends)}/>
  <path
    class="ticks"
    class.marks={row.action.kind == :walk}
    d={row.marks.map(mark => "M{pair(vec(mark.x, row.floor))}m0-5v10").join("")}
  />
}

view Arc(row: Row) {
  live action = row.action
  live top = row.level(@action.peak)
  live hang_level = row.level(@action.hang_height())

  <rect
    class="hang"
    x="2"
    y={@top - 4.0}
    width={spacing.width - 4.0}
    height={@hang_level - @top + 4.0}
    rx="4"
  />
  <text class="hang-label" x={spacing.width - 4.0} y={@top - 8.0}>
    "{@action.hang_frames()} frames hang"
  </text>
  <Ruler row={row}/>

  // The ladder at the side has each frame's height.
  <path class="rail" d="M10 {@top}V{row.floor}"/>
  <path class="ticks ladder" d={row.marks.map(mark => "M{pair(vec(5.0, mark.y))}h10").join("")}/>
  <path class="marks beads" d={dots(row.marks)}/>
  for i, frame in row.key_frames() key i {
    <text class="key-frame" x={frame.at.x} y={frame.at.y}>"{frame.number}"</text>
  }
}
