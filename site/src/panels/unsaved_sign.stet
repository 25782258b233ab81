// Says that the game isn't being saved, for as long as that's so.
import icons { Icon }
import ../game
import ../words

pub view UnsavedSign() {
  if game.has_save_failed {
    // A day can end behind a dialog, which would hide a plain alert from a screen reader too.
    <div class="unsaved-place">
      <p class="unsaved" role="alert" popover="manual" on.mount={Window.show_above_modals(element)}>
        <Icon name={icons.triangle_alert}/>{words.not_being_saved}
      </p>
    </div>
  }
}
