// The keyboard's shortcuts.
import widgets/shortcuts { Command }
import ./day
import ./hand
import ./tools { Tool }

pub type Order = pick_up(Tool) | drop_pick | take_back | open_or_pause | skip

pub live commands: List<Command<Order>> = Tool.all.map(tool => Command {
  id: Order.pick_up(tool),
  label: tool.title,
  keys: "{Int(tool) + 1}",
})
  + [
    Command { id: Order.drop_pick, label: "Drop a sluice's first pick", keys: "escape" },
    Command { id: Order.take_back, label: "Undo", keys: "z" },
    Command { id: Order.open_or_pause, label: "Open the spring, or pause", keys: "p" },
    Command { id: Order.skip, label: "Skip to dawn", keys: "s" },
  ]

pub fn obey(order: Order) {
  match order {
    :pick_up(tool) => hand.pick_up(tool)
    :drop_pick => hand.drop_pick()
    :take_back => hand.take_back()
    :open_or_pause => day.open_or_pause()
    :skip => day.finish()
  }
}
