// The geometry of the shadow board. The shadow crosses it from left to right twice a day: the sun's
// is read on the outer band, and the moon's on the inner one.
import ../point { Point }
import ../rules/rota { day_minutes }

const half_day = day_minutes / 2

pub table Band | start: Int | inner: F64 | outer: F64 | letter_minutes: Int {
  sun          | 0          | 120.0      | 166.0      | 20
  moon         | half_day   | 50.0       | 92.0       | 35
}

pub fn Band.at(minute: F64) -> Band {
  if minute < F64(half_day) { :sun } else { :moon }
}

pub fn Band.angle(self, minute: F64) -> F64 {
  180.0 - 180.0 * (minute - F64(@start)) / F64(half_day)
}

pub fn Band.point(self, radius: F64, minute: Int) -> Point {
  Point.polar(radius, @angle(F64(minute)))
}

// A stretch of time that runs past dusk has a piece on each band.
fn pieces(from: Int, to: Int) -> List<(Band, Int, Int)> {
  clipped = Band.all.map(band => (band, max(from, band.start), min(to, band.start + half_day)))
  clipped.filter(((_, start, end)) => start < end)
}

pub fn sector(from: Int, to: Int) -> Text {
  pieces(from, to).map(((band, start, end)) => band.outline(start, end)).join("")
}

// The middle of each piece that has room for a letter.
pub fn label_spots(from: Int, to: Int) -> List<Point> {
  roomy = pieces(from, to).filter(((band, start, end)) => end - start >= band.letter_minutes)
  roomy.map(((band, start, end)) => band.point(band.middle(), (start + end) / 2))
}

pub fn Band.middle(self) -> F64 { (@inner + @outer) / 2.0 }

fn Band.outline(self, from: Int, to: Int) -> Text {
  "M{@point(@outer, from).svg()}A{@outer} {@outer} 0 0 0 {@point(@outer, to).svg()}"
    + "L{@point(@inner, to).svg()}A{@inner} {@inner} 0 0 1 {@point(@inner, from).svg()}Z"
}

test "noon to midnight is the right half of the sun's band, and the left half of the moon's" {
  expect sector(360, 1080)
    == "M0.0 166.0A166 166 0 0 0 166.0 0.0L120.0 0.0A120 120 0 0 1 0.0 120.0Z"
      + "M-92.0 0.0A92 92 0 0 0 0.0 92.0L0.0 50.0A50 50 0 0 1 -50.0 0.0Z"
}
