// Turns at the Water: a game about sharing one spring.
import icons { Icon }
import page
import extra/zoomable { Zoom, Zoomable }
import widgets/shortcuts
import widgets/toasts
import widgets/tooltips
import ./day
import ./game
import ./gesture
import ./keys
import ./lost_save
import ./panels/goal_card { GoalCard }
import ./panels/lost_save_notice { LostSaveNotice }
import ./panels/side { Side }
import ./panels/toolbar { Toolbar }
import ./panels/unsaved_sign { UnsavedSign }
import ./scene/light
import ./scene/scene { Scene }

// No handler, including one that's added later, changes the oasis while a round is under way,
// since each caller of `change_to` has to prove that it's dawn.
claim never uses Storage.set except [game.change_to]

// Nor does one cut a round short to get at the oasis.
claim never uses day.rewind except [game.start_at_dawn]

// Nor does one save without first looking for a save that can't be read.
claim before Storage.set { lost_save.look called }

view Page() {
  var listener = shortcuts.Listener()

  <main
    class="game light"
    on.keydown={if @listener.press(event, keys.commands) is some(order) { keys.obey(order) }}
  >
    <LostSaveNotice/>
    <header>
      <h1 class.moonlit={light.darkness > 0.5}>"Turns at the Water"</h1>
      <p>
        <span id="day">"Day {game.oasis.day}"</span>
        <span id="baskets">
          <Icon name={icons.shopping_basket}/>{game.oasis.baskets.with_noun("basket", "baskets")}
        </span>
      </p>
    </header>
    <GoalCard/>
    <Stage/>
    <Toolbar/>
    <Side/>
    <UnsavedSign/>
    <toasts.ToastList/>
    <tooltips.Tooltips/>
  </main>
}

view Stage() {
  // On a phone, the whole map's cells would be too small for a finger.
  var zoom = if Window.matches_media("(max-width: 40rem)") {
    Zoom(scale: 2.2, y: 0.4)
  } else {
    Zoom()
  }

  // Zoomable zooms in as a double tap lifts. Here that plants two palms, so no lift moves the map.
  var zoom_before_lift = Zoom()

  // A click gives a square the focus too, but doesn't make it :focus-visible.
  fn follow_the_keys() {
    square = page.rect(".square:focus-visible") else return
    map = page.rect(".scene") else panic("the square isn't on a map")
    @zoom = Zoom(
      scale: @zoom.scale,
      x: (square.x + square.width / 2.0 - map.x) / map.width,
      y: (square.y + square.height / 2.0 - map.y) / map.height,
    )
  }

  // An element that heard both the press and the moves would take the pointer from Zoomable.
  <div
    class="stage"
    class.zoomed={@zoom.scale > 1.0}
    on.focusin={if @zoom.scale > 1.0 { follow_the_keys() }}
    on.pointermove={
      gesture.follow(@zoom)
      @zoom_before_lift = @zoom
    }
    on.pointerup={@zoom = @zoom_before_lift}
  >
    <Zoomable
      label="Map"
      zoom={edit @zoom}
      fills={true}
      most={4.0}
      on.pointerdown={
        gesture.begin(@zoom)
        @zoom_before_lift = @zoom
      }
    >
      <Scene/>
    </Zoomable>
  </div>
}
