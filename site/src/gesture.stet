// Whether a press on the map is a tap, which uses the tool, or a gesture that moves the map.
import extra/zoomable { Zoom }

var zoom_at_press = Zoom()

// This stays true if the map goes back to where it was.
var has_moved_map = false

pub fn begin(zoom: Zoom) { (@zoom_at_press, @has_moved_map) = (zoom, false) }

pub fn follow(zoom: Zoom) {
  if zoom != @zoom_at_press { @has_moved_map = true }
}

// A browser sends a click after a short slide too. One with no count came from no pointer, as a
// screen reader's may.
pub fn is_tap(click: PointerEvent) -> Bool { click.click_count == 0 or not @has_moved_map }
