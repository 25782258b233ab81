// The tools, and the hint above them.
import icons { Icon }
import ../game
import ../hand
import ../hint
import ../pointing
import ../tools { Tool }
import ../words
import ./tool_picture { ToolPicture }

pub view Toolbar() {
  <section
    class="toolbar"
    class.for-button={pointing.target is some(:button(_))}
    aria-label="Tools"
  >
    <p id="hint">{hint.line}</p>
    <div class="tools">
      for tool in Tool.all { <ToolButton tool={tool}/> }
      <button
        class="plain tool"
        disabled={not hand.can_take_back}
        data-tip="Take back today's latest work"
        data-tip-keys="Key Z"
        on.click={hand.take_back()}
      >
        <span class="picture"><Icon name={icons.undo_2}/></span>
        "Undo"
      </button>
    </div>
  </section>
}

view ToolButton(tool: Tool) {
  live price = tool.price(game.oasis)

  <button
    id="tool-{tool.name}"
    class="plain tool"
    aria-pressed={hand.tool == tool}
    data-tip={words.advice(tool)}
    data-tip-keys="Key {Int(tool) + 1}"
    on.click={hand.pick_up(tool)}
  >
    <span class="picture"><ToolPicture tool={tool}/></span>
    {tool.title}
    if @price > 0 {
      <span class="price" class.too-dear={@price > game.oasis.baskets}>
        "{@price}" <span class="sr-only">" baskets"</span>
      </span>
    }
  </button>
}
