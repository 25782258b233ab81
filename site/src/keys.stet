// The keyboard's shortcuts.
import widgets/shortcuts { Command }
import ./game
import ./hand { Tool }

pub type Order = pick_up(Tool) | take_back

pub live commands: List<Command<Order>> = Tool.all.map(tool => Command {
  id: Order.pick_up(tool),
  label: tool.title,
  keys: "{Int(tool) + 1}",
}) + [Command { id: Order.take_back, label: "Undo", keys: "z" }]

pub fn obey(order: Order) {
  match order {
    :pick_up(tool) => hand.pick_up(tool)
    :take_back => game.take_back()
  }
}
