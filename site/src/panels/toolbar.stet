// The tools, and a line that says what the one in hand would do.
import icons { Icon }
import ../day
import ../game
import ../hand
import ../point { Point }
import ../pointing
import ../rules/cell { Cell }
import ../rules/plot { Crop }
import ../scene/garden { Rows }
import ../scene/house { Dwelling }
import ../scene/palm { Palm, Stance }
import ../tools { Tool }
import ../words

pub view Toolbar() {
  live hint = match pointing.target {
    some(:square(cell)) => preview(cell)
    some(:button(plot)) => preview_watering(plot)
    none if hand.first_pick is some(first) =>
      words.second_pick(game.oasis.layout, first, hand.choices)
    none if day.phase == :dawn => words.advice(hand.tool)
    none => words.round_has_begun
  }

  <section
    class="toolbar"
    class.for-button={pointing.target is some(:button(_))}
    aria-label="Tools"
  >
    <p id="hint">{@hint}</p>
    <div class="tools">
      for tool in Tool.all { <ToolButton tool={tool}/> }
      <button
        class="plain tool"
        disabled={not hand.can_take_back}
        data-tip="Take back today's latest work"
        data-tip-keys="Key Z"
        on.click={hand.take_back()}
      >
        <span class="picture"><Icon name={icons.undo_2}/></span>
        "Undo"
      </button>
    </div>
  </section>
}

fn preview(cell: Cell) -> Text {
  here = words.place(game.oasis.layout, game.forecast, cell)
  if day.phase != :dawn { return here }
  (work, place) = match hand.intent(cell) {
    :look | :pick => return here
    :drop_pick => return words.second_pick(game.oasis.layout, cell, hand.choices)
    :build(work, place) => (work, place)
  }

  next = game.after(:build(work, place)) catch refusal {
    // A sluice's refusal is about the first pick, and not the square that `here` describes.
    if place != cell { return words.refusal(refusal) }
    return match refusal {
      :blocked(:rock | :occupied) => here
      :takes_shade(_) | :changes_route(_) => words.refusal(refusal)  // There's no room for both.
      else => "{here} {words.refusal(refusal)}"
    }
  }

  "{words.offer(game.oasis, work, place)} {words.effects(game.forecast, next.forecast())}"
}

fn preview_watering(plot: Cell) -> Text {
  next = game.after(:water_today(plot)) catch refusal { return words.refusal(refusal) }
  offer = words.watering_offer(plot, game.oasis.losing_turn(next))
  "{offer} {words.effects(game.forecast, next.forecast())}"
}

view ToolButton(tool: Tool) {
  live price = tool.price(game.oasis)

  <button
    id="tool-{tool.name}"
    class="plain tool"
    aria-pressed={hand.tool == tool}
    data-tip={words.advice(tool)}
    data-tip-keys="Key {Int(tool) + 1}"
    on.click={hand.pick_up(tool)}
  >
    <span class="picture"><Picture tool={tool}/></span>
    {tool.title}
    if @price > 0 {
      <span class="price" class.too-dear={@price > game.oasis.baskets}>
        "{@price}" <span class="sr-only">" baskets"</span>
      </span>
    }
  </button>
}

view Picture(tool: Tool) {
  match tool {
    :look => <Icon name={icons.eye}/>
    :channel => <svg viewBox="-40 -30 80 60" aria-hidden="true" stroke-linecap="round">
      <path d="M-26-15L26 15M0 0L-22 13" stroke="#d9b67e" stroke-width="18"/>
      <path d="M-26-15L26 15M0 0L-22 13" stroke="#2fb4d2" stroke-width="9"/>
    </svg>
    :barley => <CropPicture crop={:barley}/>
    :roses => <CropPicture crop={:roses}/>
    :melons => <CropPicture crop={:melons}/>
    :palm => <svg viewBox="-38 -70 80 72" aria-hidden="true">
      <Palm stance={Stance { foot: Point(0.0, 0.0), size: 1.0, lean: 0.0 }}/>
    </svg>
    :house => <svg viewBox="-40 -58 80 78" aria-hidden="true"><Dwelling family={:essafi}/></svg>
    :clear => <Icon name={icons.shovel}/>
    :sluice => <svg viewBox="-40 -34 80 60" aria-hidden="true" stroke-linecap="round">
      <path d="M-26-15L26 15" stroke="#d9b67e" stroke-width="18"/>
      <path d="M-26-15L0 0" stroke="#2fb4d2" stroke-width="9"/>
      <path d="M-13-11L13-26V-4L-13 11Z" fill="#b5552b"/>
      <path d="M-14 12V-17M14-4V-31" stroke="#5c3a1e" stroke-width="4"/>
    </svg>
  }
}

view CropPicture(crop: Crop) {
  <svg viewBox="-38 -29 76 56" aria-hidden="true">
    <path d="M0-22L37 0 0 22-37 0Z" fill="#8a623c"/>
    <Rows crop={crop}/>
  </svg>
}
