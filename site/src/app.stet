import ./stage { Stage }
import ./transport { Transport }

view Page() {
  <div class="page">
    <header>
      <hgroup>
        <h1>"The Pouncing Line"</h1>
        <p>"You draw where the serval goes. It works out when."</p>
      </hgroup>
    </header>
    <main>
      <section class="panel screen" aria-label="Animation">
        <Stage/>
        <Transport/>
      </section>
    </main>
  </div>
}
