import ./examples { Example }
import ./scene { Scene }
import ./stage { Stage }
import ./timing { Feel }

view Page() {
  <main>
    <h1>"The Pouncing Line"</h1>
    <Stage scene={Scene(Example.pounce.line(), Feel.lifelike.timing)}/>
  </main>
}
