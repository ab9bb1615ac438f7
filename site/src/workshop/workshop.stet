// The dialog in which to draw a land.
import icons { Icon }
import widgets/dialog
import ../dialogs
import ../picture/crops { color_of }
import ../play
import ../rules/draft { Draft, blank }
import ../rules/flaws { most_days }
import ../rules/land { Crop }
import ./drawing { Tool }
import ./easel { Easel }
import ./islands { Islands, island_name }
import ./survey { Survey }

pub view Workshop() {
  <dialog.Dialog class="workshop" aria-label="Workshop" on.close={dialogs.close()}>
    <header>
      <h2>"Workshop"</h2>
      // It isn't disabled, since that would drop the keyboard's place.
      <button aria-disabled={not drawing.can_undo} on.click={drawing.take_back()}>
        <Icon name={icons.undo_2}/>"Undo"
      </button>
      <button on.click={dialogs.close()}>"Close"</button>
    </header>
    <div class="bench">
      <div class="board"><Tools/><Easel/><p class="tip">{tip()}</p></div>
      <div class="particulars"><Islands/><NameAndDays/><Replacements/></div>
    </div>
    <Survey/>
  </dialog.Dialog>
}

fn tip() -> Text {
  if drawing.tool is :paint(_) { return "Press a field to paint it." }
  island = island_name(drawing.draft, drawing.chosen_rank else return "Add an island first.")
  if drawing.tool == :sail {
    "{island}: press to place or remove its sail."
  } else {
    "{island}: press to add or remove a square."
  }
}

view Tools() {
  <div class="tools" role="radiogroup" aria-label="What a press on the map does">
    for crop in Crop.all {
      <ToolChoice tool={:paint(crop)} label={crop.label}>
        <i class="swatch" aria-hidden="true" style.background-color={color_of(crop)}>
          "{crop.rate}"
        </i>
      </ToolChoice>
    }
    <ToolChoice tool={:squares} label="Squares"><Icon name={icons.blocks}/></ToolChoice>
    <ToolChoice tool={:sail} label="Sail"><Icon name={icons.sailboat}/></ToolChoice>
  </div>
}

view ToolChoice(tool: Tool, label: Str, children: view()) {
  <label>
    <input
      type="radio"
      name="tool"
      aria-label={label}
      checked={drawing.tool == tool}
      on.change={drawing.pick_up(tool)}
    />
    children()
    {label}
  </label>
}

view NameAndDays() {
  <div class="name-and-days">
    <label>
      "Name"
      <input
        dir="auto"
        autocomplete="off"
        value={drawing.draft.name}
        on.input={drawing.rename(value)}
        on.blur={drawing.finish_naming()}
      />
    </label>
    <label>
      "Days"
      <select value={drawing.draft.days} on.change={drawing.change(it => it.days = value)}>
        for days in 1..=most_days { <option value="{days}">"{days}"</option> }
      </select>
    </label>
  </div>
}

view Replacements() {
  <div class="replacements">
    <button on.click={drawing.change(it => it = blank)}>"Start blank"</button>
    <button on.click={drawing.change(it => it = Draft.copy_of(play.level))}>
      "Copy the land being played"
    </button>
  </div>
}
