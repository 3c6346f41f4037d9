// The work that's on the desk.
import ./examples { Example }
import ./scene { Scene }
import ./timing { Feel }

pub live scene = Scene(Example.pounce.line(), Feel.lifelike.timing)
