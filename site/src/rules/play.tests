// Whole games of random work, in which the brief's rules are checked as a player would see them.
import json
import ./cell { all_cells }
import ./layout { Work }
import ./oasis { Oasis }
import ./plans { thirsty_oasis }

const start = thirsty_oasis()

// Each move picks one of the cells that suit its work, and a move with no work ends the day.
test "the rules hold through any game, and so does saving" (moves: List<(Work?, u8)>) {
  set_time_limit(120s)
  var oasis = start
  var dry_yesterday = oasis.owed()
  for (move, choice) in moves {
    if move is some(work) {
      cells = all_cells.filter(cell => oasis.layout.allows(work, cell))
      if cells.is_empty() { continue }
      oasis = oasis.after(work, cells[Int(choice) % cells.size]) catch _ { continue }
      dry_yesterday.retain(cell => oasis.layout.plot_at(cell) is not none)
    } else {
      dry = oasis.forecast().gardens.filter(garden => garden.minutes() == 0)
      dry_yesterday = dry.map(garden => garden.plot.cell)
      oasis = oasis.tomorrow()
    }

    today = oasis.forecast()
    expect today.shares.sum(share => share.minutes) + today.filling_minutes() == 24 * 60
    for garden in today.gardens {
      expect garden.is_owed == dry_yesterday.has(garden.plot.cell)
      expect garden.minutes() >= garden.thirst or (garden.minutes() == 0 and not garden.is_owed)
      if garden.turn is some(turn) { expect turn.job.channel.cell.is_beside(garden.plot.cell) }
    }

    expect json.try_decode<Oasis>(json.encode(oasis)) == oasis
  }
}
