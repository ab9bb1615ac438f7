import codec
import sha256
import ./grid { columns }

// A bookmark and a crown record only a date or a seed, so the land that each one gives must never
// change. If one of these tests fails, mend the code, or else give the new lands a new kind of
// Place.

fn daily(date: Str) -> Place { :daily(Date.parse(date) else panic("not a date")) }

// All of a level that bears on play. It has a line for each island, with its sail first.
fn chart(place: Place) -> Text {
  level = place.level()
  var lines: List<Text> = ["{level.title}, in {level.days} days"]
  for island in level.islands {
    sail = island.sail.map(square => "{square.x},{square.y}") else "no sail"
    lines.push("{sail}: {island.squares.map(square => "{square.x},{square.y}").join(" ")}")
  }

  for row in level.land.crops.chunks(columns) {
    lines.push(row.map(crop => "{Char(crop.mark)}").join(""))
  }

  lines.join("\n")
}

fn fingerprint(places: [Place]) -> Text {
  codec.hex(sha256.sha256(places.map(chart).join("\n"))[..8])
}

test "a date gives the land that it always has" {
  expect chart(daily("2027-03-01")) == """
    Pennyfen, in 10 days
    6,3: 5,2 6,2 5,3 6,3 6,4
    6,4: 5,4 6,4 7,4
    6,2: 6,2 7,2 6,3
    6,4: 6,4 5,5 6,5
    ..TTTTTT~
    ..~~TTTo~
    .~~TTTTo~
    .~~~wwoo~
    ..~~.woo~
    .Toowwoo~
    TToooooo~
    """
  january = List.filled_by(31, day => daily("2027-01-{(day + 1).zero_pad(2)}"))
  expect fingerprint(january) == "d8678d6544a42dc2"
}

test "a seed gives the land that it always has" {
  expect chart(:uncharted(999_999_999)) == """
    Thistlemere, in 8 days
    2,4: 3,2 4,2 2,3 3,3 4,3 2,4
    2,3: 1,3 2,3 3,3
    3,3: 3,3 4,3 4,4 5,4
    ww.~~...o
    ~~.~~...o
    ww~.....o
    ~~...ww.o
    ~~oTwwww.
    ~ooTTw...
    ooTTT....
    """
  expect fingerprint(List.filled_by(30, i => Place.uncharted(i * 33_333_333))) == "63ec89e43e8bb786"
}

// A shire is saved by its position, so a new one goes after these twelve.
expect fingerprint(every_shire[..12]) == "50a009013768c15f"

test "another day, month or year has another land, however far off it is" {
  dates = "2027-03-01 2027-03-02 2027-04-01 2028-03-01 2028-02-29 1969-12-31 9999-12-31"
  expect Set.of(dates.words().list().map(date => chart(daily(date)))).size == 7
}
