// A save that couldn't be read. Its text is held here, since the next save replaces it.
import json
import storage
import ./game
import ./rules/oasis { Oasis }

// A tab that already has a game keeps it, since that may be the only sound copy.
pub data LostSave { text: Text, is_new_camp: Bool }

// This is none once the player has closed the notice.
pub var latest: LostSave? = none

// What was saved at the last look, so that a closed notice doesn't come back for the same save.
var last_seen: Text? = none

task look_on_opening { look() }

live other_tabs = storage.watch(game.save_key, on.outside_change: look())

pub fn look() {
  saved = Storage.get(:local, game.save_key)
  if saved == @last_seen { return }
  @last_seen = saved
  if saved is some(text) and json.try_decode<Oasis>(text) is none {
    @latest = LostSave { text, is_new_camp: game.is_new_camp }
  }
}

// This tab's own save needs no reading, and the text that it replaced is news if it comes again.
pub fn note_own_save() { @last_seen = Storage.get(:local, game.save_key) }

pub fn close() { @latest = none }
