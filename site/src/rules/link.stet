// The ending of a link, which is what follows its `#`. Each has to mean the same in every release.
import time { Date }
import ./design { Design, code_gives_it_back }
import ./grid { Wind }
import ./place { Place, ShireIndex, seed_count }

// A plain link has no winds.
pub type Link = to(Place, winds: List<Wind>) | broken | other

pub fn ending_for(place: Place, winds: [Wind]) -> Text {
  if winds.is_empty() { name_of(place) } else { "{name_of(place)}&winds={letters_of(winds)}" }
}

fn name_of(place: Place) -> Text {
  match place {
    :shire(index) => "shire={index + 1}"
    :daily(date) => "day={date}"
    :uncharted(seed) => "uncharted={seed}"
    :handmade(design) => "land={design.code()}"
  }
}

table letter_of(wind: Wind) -> Ascii {
  :north => 'N'
  :east  => 'E'
  :south => 'S'
  :west  => 'W'
}

fn letters_of(winds: [Wind]) -> Text {
  claim result.bytes == winds.map(wind => letter_of(wind))

  var letters = ""
  for wind in winds { letters.push(letter_of(wind)) }

  letters
}

// A place and its winds have just one ending, so "shire=01" and "shire=1&winds=" are broken.
pub fn link_of(ending: Str) -> Link {
  claim if result is :to(place, winds) { ending_for(place, winds) == ending }
  claim if result is :to(:uncharted(seed), _) { 0 <= seed <= 999_999_999 }

  (name, rest) = ending.cut('&')
  link = plain_link_of(name)
  :to(place, _) = link else return link
  winds = winds_in(rest?.strip_prefix("winds=") else "")
  if ending_for(place, winds) == ending { :to(place, winds) } else { :broken }
}

fn plain_link_of(name: Str) -> Link {
  (kind, some(value)) = name.cut('=') else return :other
  named: Place? = match kind {
    "shire" => shire_numbered(value)
    "day" => Date.parse(value).map(date => Place.daily(date))
    "uncharted" => uncharted_numbered(value)
    "land" => Design.read(value).map(design => Place.handmade(design))
    else => return :other
  }

  if named is some(place) { :to(place, []) } else { :broken }
}

// It skips anything else, and then the ending isn't the one that `ending_for` gives.
fn winds_in(letters: Str) -> List<Wind> { letters.bytes.filter_map(wind_lettered) }

fn wind_lettered(letter: u8) -> Wind? { Wind.all.first_where(wind => letter_of(wind) == letter) }

fn shire_numbered(text: Str) -> Place? {
  number = try text.to_int()
  :shire(try ShireIndex.of(try number.checked_sub(1)))
}

fn uncharted_numbered(text: Str) -> Place? {
  seed = try text.to_int()
  if 0 <= seed < seed_count { :uncharted(seed) } else { none }
}

// Whichever place and winds a link is made for, it gives back those.
pub proof fn link_gives_it_back(place: Place, winds: List<Wind>) {
  require if place is :uncharted(seed) { 0 <= seed <= 999_999_999 }
  claim if link_of(ending_for(place, winds)) returns link { link == :to(place, winds) }

  name_gives_it_back(place)
  name_has_no_ampersand(place)
  letters_give_them_back(winds)
  cut_join(name_of(place), '&', "winds={letters_of(winds)}")
}

proof fn name_gives_it_back(place: Place) {
  require if place is :uncharted(seed) { 0 <= seed <= 999_999_999 }
  claim if plain_link_of(name_of(place)) returns link { link == :to(place, []) }

  if place is :handmade(design) { code_gives_it_back(design) }
}

proof fn name_has_no_ampersand(place: Place) {
  claim if name_of(place) returns name { not name.has('&') }
}

proof fn letters_give_them_back(winds: List<Wind>) {
  claim if letters_of(winds) returns letters { winds_in(letters) == winds }
}
