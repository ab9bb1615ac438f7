// The bill, crop by crop. It's also the key to the map.
import fields { Fields }
import extra/data_table
import ./picture/crops { color_of }
import ./play
import ./rules/land { Crop }

data Line { crop: Crop, rate: Int, shaded: Int, coins: Int }
Line is Fields

fn line_for(crop: Crop) -> Line {
  charge = play.game.puzzle.land.charge(play.game.kingdom(), crop)
  Line { crop, rate: crop.rate, shaded: charge.fields, coins: charge.coins }
}

pub view Ledger() {
  live lines = Crop.all.map(crop => line_for(crop))
  live columns = [
    data_table.column("crop", "Field", sortable: false),
    data_table.column("rate", "Rate", sortable: false),
    data_table.column("shaded", "Shaded", sortable: false),
    data_table.column("coins", "Coins", sortable: false),
  ]
  live table = data_table.table(@lines, line => line.crop.name, @columns)

  <data_table.Table table={@table} label="The bill, by kind of field" cards={false} class="ledger">
    view cell(line, field) {
      if field == "crop" {
        <i class="swatch" style.background-color={color_of(line.crop)}></i>
        {line.crop.label}
      } else {
        {@table.cell_text(line, field)}
      }
    }
  </data_table.Table>
}
