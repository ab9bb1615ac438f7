// The ending of a link, which is what follows its `#`. Each has to mean the same in every release.
import time { Date }
import ./design { Design, code_gives_it_back }
import ./grid { Wind }
import ./place { Place, ShireIndex, seed_count }

// A plain link has no winds.
pub type Link = to(Place, winds: List<Wind>) | broken | other

pub fn ending_for(place: Place, winds: [Wind]) -> Text {
  if winds.is_empty() { name_of(place) } else { "{name_of(place)}&winds={letters_of(winds)}" }
}

fn name_of(place: Place) -> Text {
  match place {
    :shire(index) => "shire={index + 1}"
    :daily(date) => "day={date}"
    :uncharted(seed) => "uncharted={seed}"
    :handmade(design) => "land={design.code()}"
  }
}

table letter_of(wind: Wind) -> Ascii {
  :north => 'N'
  :east  => 'E'
  :south => 'S'
  :west  => 'W'
}

fn letters_of(winds: [Wind]) -> Text {
  var letters = ""
  for wind in winds { letters.push(letter_of(wind)) }

  letters
}

// A place and its winds have just one ending, so "shire=01" and "shire=1&winds=" are broken.
pub fn link_of(ending: Str) -> Link {
  claim if result is :to(place, winds) { ending_for(place, winds) == ending }
  claim if result is :to(:uncharted(seed), _) { 0 <= seed <= 999_999_999 }

  (name, rest) = ending.cut('&')
  (kind, some(value)) = name.cut('=') else return :other
  named: Place? = match kind {
    "shire" => shire_numbered(value)
    "day" => Date.parse(value).map(date => Place.daily(date))
    "uncharted" => uncharted_numbered(value)
    "land" => Design.read(value).map(design => Place.handmade(design))
    else => return :other
  }

  place = named else return :broken
  winds: List<Wind> = if rest is some(text) { winds_in(text) else return :broken } else { [] }
  if ending_for(place, winds) == ending { :to(place, winds) } else { :broken }
}

fn winds_in(text: Str) -> List<Wind>? {
  letters = try text.strip_prefix("winds=")
  var winds = List<Wind>()
  for letter in letters.bytes {
    winds.push(try Wind.all.first_where(wind => letter_of(wind) == letter))
  }

  winds
}

fn shire_numbered(text: Str) -> Place? {
  number = try text.to_int()
  :shire(try ShireIndex.of(try number.checked_sub(1)))
}

fn uncharted_numbered(text: Str) -> Place? {
  seed = try text.to_int()
  if 0 <= seed < seed_count { :uncharted(seed) } else { none }
}

// Whichever place and winds a link is made for, it gives back those.
pub proof fn link_gives_it_back(place: Place, winds: List<Wind>) {
  require if place is :uncharted(seed) { 0 <= seed <= 999_999_999 }
  claim if link_of(ending_for(place, winds)) returns link { link == :to(place, winds) }

  if place is :handmade(design) { code_gives_it_back(design) }
}
