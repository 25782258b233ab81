// Turns at the Water: a game about sharing one spring.
import extra/zoomable { Zoomable }
import ./scene/scene { Scene }

view Page() {
  <main class="game light">
    <div class="stage">
      <Zoomable label="Map" fills={true} most={4.0}><Scene/></Zoomable>
      <h1>"Turns at the Water"</h1>
    </div>
  </main>
}
