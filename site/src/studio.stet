// The work that's on the desk.
import ./examples { Example }
import ./line { Line }
import ./player
import ./scene { Scene }
import ./timing { Feel }

var drawn = Example.pounce.line()

pub live scene = Scene(@drawn, Feel.lifelike.timing)

pub fn set_line(points: Line) {
  @drawn = points
  player.restart()
}
