// The draft's islands, to choose among, put in order, add and remove.
import icons { Icon }
import extra/sortable { Sortable }
import ../picture/figure { Figure, figures_of }
import ../rules/draft { Draft }
import ../rules/flaws { most_islands }
import ./drawing

// While it's being drawn, more than one island can be the Crag, so each has its number too.
pub fn island_name(draft: Draft, rank: Int) -> Text {
  "Island {rank + 1} ({figures_of(draft.kingdom())[rank].estate.label})"
}

data Row { id: Int, rank: Int, name: Text, figure: Figure }

fn rows_of(draft: Draft) -> List<Row> {
  figures = figures_of(draft.kingdom())
  List.filled_by(figures.size, rank => Row {
    id: draft.pieces[rank].id,
    rank,
    name: island_name(draft, rank),
    figure: figures[rank],
  })
}

fn sail_report(figure: Figure) -> Str {
  if figure.island.sail is none { return "no sail" }
  if figure.is_sunlit { "sail in sun" } else { "sail in shade" }
}

pub view Islands() {
  live rows = rows_of(drawing.draft)
  live is_full = @rows.size == most_islands

  fn reorder(move: sortable.Move<Int>) {
    drawing.change(it => move.apply(edit it.pieces, piece => piece.id))
  }

  fn remove(id: Int) {
    drawing.change(it => it.pieces.retain(piece => piece.id != id))
    Window.focus("add-island")
  }

  <div class="islands">
    <div class="heading">
      <h3>"Islands, highest first"</h3>
      <button
        id="add-island"
        aria-disabled={@is_full}
        on.click={if not @is_full { drawing.add_island() }}
      >
        <Icon name={icons.plus}/>"Add an island"
      </button>
    </div>
    <Sortable
      items={@rows}
      id={row => row.id}
      name={row => row.name}
      label="Islands"
      on.move={reorder(value)}
    >
      view row(row) {
        <button
          class="plain island"
          style.border-left-color={row.figure.estate.color}
          aria-pressed={drawing.chosen_rank == row.rank}
          on.click={drawing.choose(row.id)}
        >
          <strong>{row.name}</strong>
          <small>{sail_report(row.figure)}</small>
        </button>
        <button
          class="ghost icon"
          aria-label="Remove island {row.rank + 1}"
          on.click={remove(row.id)}
        >
          <Icon name={icons.trash}/>
        </button>
      }
    </Sortable>
  </div>
}
