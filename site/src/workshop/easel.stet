// The draft's map, seen from straight above, with a button over each field.
import browser
import ../picture/brush { Pen }
import ../picture/camera { Plane }
import ../picture/crops
import ../picture/figure { Figure, figures_of }
import ../picture/shadows
import ../rules/grid { Square, Wind, columns, field_count, rows, square_of }
import ./drawing

// A field's size in the canvases' own pixels, which is enough for a sharp screen.
const unit = 128

const ground = Plane {
  middle: F64(unit * columns) / 2.0,
  front: F64(unit * rows),
  unit: F64(unit),
  depth: F64(unit * rows),
  foreshortening: 0.0,
}

fn fresh_pen(canvas: HTMLCanvasElement) -> Pen? {
  pen = try canvas.get_context("2d")
  pen.clear_rect(0, 0, F64(canvas.width), F64(canvas.height))
  pen
}

fn column_letter(x: Int) -> Text { "ABCDEFGHI"[x..=x] }

fn name_of(square: Square) -> Text { "{column_letter(square.x)}{square.y + 1}" }

// All that the picture shows of a field.
fn describe(square: Square, crop_label: Str, figures: [Figure]) -> Text {
  var parts: List<Text> = [name_of(square), crop_label]
  for figure in figures {
    if figure.island.squares.has(square) { parts.push(figure.estate.label) }
    if figure.island.sail == square {
      parts.push("{figure.estate.label}'s sail in {if figure.is_sunlit { "sun" } else { "shade" }}")
    }
  }

  parts.join(", ")
}

pub view Easel() {
  // The map is one stop for the Tab key, and this is the field that it stops at.
  var cursor = Square { x: 0, y: 0 }
  var times_wiped = 0
  live land = drawing.draft.land
  live figures = figures_of(drawing.draft.kingdom())
  live chosen_squares: List<Square> = match (drawing.tool, drawing.chosen_rank) {
    (:squares | :sail, some(rank)) => @figures[rank].island.squares
    else => []
  }

  task paint_fields {
    restart on @land, @times_wiped

    await next_draw()
    crops.draw(fresh_pen(document.element("canvas#draft-land")) else return, ground, @land)
  }

  task paint_shadows {
    restart on @land, @figures, @times_wiped

    await next_draw()
    pen = fresh_pen(document.element("canvas#draft-shadows")) else return
    shadows.draw(pen, ground, @land, @figures, none, none)
  }

  fn step(wind: Wind) {
    next = @cursor.toward(wind)
    if next.is_on_map() { Window.focus("field-{next.field()}") }
  }

  <div class="easel">
    <div class="letters" aria-hidden="true">
      for x in 0..columns { <span>{column_letter(x)}</span> }
    </div>
    <div class="numbers" aria-hidden="true">
      for row in 1..=rows { <span>"{row}"</span> }
    </div>
    <canvas
      id="draft-land"
      width={unit * columns}
      height={unit * rows}
      aria-hidden="true"
      on.mount={element.on_contextrestored(_ => @times_wiped += 1)}
    ></canvas>
    <canvas
      id="draft-shadows"
      width={unit * columns}
      height={unit * rows}
      aria-hidden="true"
    ></canvas>
    <div
      class="fields"
      role="group"
      aria-label="Map, which the arrow keys move across"
      on.keydown.up.prevent={step(:north)}
      on.keydown.right.prevent={step(:east)}
      on.keydown.down.prevent={step(:south)}
      on.keydown.left.prevent={step(:west)}
    >
      for field in 0..field_count {
        square = square_of(field)
        <button
          id="field-{field}"
          class="plain"
          class.chosen={@chosen_squares.has(square)}
          tabindex={if square == @cursor { 0 } else { -1 }}
          aria-label={describe(square, @land.crop_at(square).label, @figures)}
          data-allow-double-press=""
          on.focus={@cursor = square}
          on.click={drawing.use_tool(square)}
        ></button>
      }
    </div>
  </div>
}
