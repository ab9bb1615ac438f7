// The coins on the shaded fields, from which a player reads the bill.
import browser
import ../rules/grid { Square, field_count, square_of }
import ../rules/land { Land }
import ./brush { Pen, corner_of, disc, stand }
import ./camera { Plane, Point }
import ./figure { Figure }

// Where a coin lies in its field, and its radius in hundredths of a square.
pub const spot = Point(0.79, 0.5)
pub const radius = 17.0

// `size` grows to 1 as the shadow creeps over the coin's field.
data Coin { square: Square, value: Int, size: F64 }

pub fn draw(pen: Pen, ground: Plane, land: Land, figures: [Figure]) {
  claim before draw_coin(_, _, coin) { shows_its_rate(coin, land) }

  for coin in coins_on(land, figures) { draw_coin(pen, ground, coin) }
}

fn coins_on(land: Land, figures: [Figure]) -> List<Coin> {
  claim every coin in result { shows_its_rate(coin, land) }
  claim every i in 1..result.size { result[i - 1].square.field() < result[i].square.field() }

  var coins = List<Coin>()
  for field in 0..field_count {
    square = square_of(field)
    rate = land.crop_at(square).rate
    var size = 0.0
    for figure in figures { size = min(size + figure.cover(square), 1.0) }
    if rate > 0 and size >= 0.2 { coins.push(Coin { square, value: rate, size }) }
  }

  coins
}

fn draw_coin(pen: Pen, ground: Plane, coin: Coin) {
  claim before inscribe(_, numeral) { numeral == "{coin.value}" }
  claim inscribe called

  stand(pen, ground, corner_of(coin.square) + spot, () => {
    pen.scale(coin.size, coin.size)
    disc(pen, "#9a6410", 0, 2, radius)
    disc(pen, "#f7c33b", 0, 0, radius)
    disc(pen, "#ffe28a", 0, 0, 13.5)
    inscribe(pen, "{coin.value}")
  })
}

fn inscribe(pen: Pen, numeral: Str) {
  pen.fill_style = "#553305"
  pen.font = "bold 23px system-ui, sans-serif"
  pen.text_align = :center
  pen.fill_text(numeral, 0, 8)
}

spec fn shows_its_rate(coin: Coin, land: Land) -> Bool {
  coin.square.is_on_map() and coin.value == land.crop_at(coin.square).rate
}
