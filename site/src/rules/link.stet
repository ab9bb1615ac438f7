// The ending of a link, which is what follows its `#`. Each has to mean the same in every release.
import time { Date }
import ./design { Design, code_gives_it_back }
import ./place { Place, ShireIndex, seed_count }

pub type Link = to(Place) | broken | other

pub fn ending_for(place: Place) -> Text {
  match place {
    :shire(index) => "shire={index + 1}"
    :daily(date) => "day={date}"
    :uncharted(seed) => "uncharted={seed}"
    :handmade(design) => "land={design.code()}"
  }
}

// A place has just one ending, so "shire=01" is broken.
pub fn link_of(ending: Str) -> Link {
  claim if result is :to(place) { ending_for(place) == ending }
  claim if result is :to(:uncharted(seed)) { 0 <= seed <= 999_999_999 }

  (kind, some(value)) = ending.cut('=') else return :other
  named: Place? = match kind {
    "shire" => shire_numbered(value)
    "day" => Date.parse(value).map(date => Place.daily(date))
    "uncharted" => uncharted_numbered(value)
    "land" => Design.read(value).map(design => Place.handmade(design))
    else => return :other
  }

  if named is some(place) and ending_for(place) == ending { :to(place) } else { :broken }
}

fn shire_numbered(text: Str) -> Place? {
  number = try text.to_int()
  :shire(try ShireIndex.of(try number.checked_sub(1)))
}

fn uncharted_numbered(text: Str) -> Place? {
  seed = try text.to_int()
  if 0 <= seed < seed_count { :uncharted(seed) } else { none }
}

// Whichever place a link is made for, it opens that one.
pub proof fn link_gives_it_back(place: Place) {
  require if place is :uncharted(seed) { 0 <= seed <= 999_999_999 }
  claim if link_of(ending_for(place)) returns link { link == :to(place) }

  if place is :handmade(design) { code_gives_it_back(design) }
}
