// Everywhere that the kingdom can be sent.
import json { Json }
import time { Date }
import ./campaign { shires }
import ./design { Design }
import ./level { Level }
import ./uncharted { discover }

pub type ShireIndex = Int where 0 <= it < shires.size
pub type Place = shire(ShireIndex) | daily(Date) | uncharted(seed: Int) | handmade(Design)
Place is Json

// The atlas and links give the uncharted lands whose seeds are below this.
pub const seed_count = 1_000_000_000

pub const every_shire = List.filled_by(shires.size, index => Place.shire(index))

pub fn Place.level(self) -> Level {
  match self {
    :shire(index) => shires[index]
    :daily(date) => discover(date.day_number())
    :uncharted(seed) => discover(seed)
    :handmade(design) => design.level
  }
}

pub fn Place.region(self) -> Text {
  match self {
    :shire(index) => "Shire {index + 1} of {shires.size}"
    :daily(date) => "Land of {date}"
    :uncharted(_) => "Uncharted land"
    :handmade(_) => "Handmade land"
  }
}

pub fn Place.next_shire(self) -> Place? {
  :shire(index) = self else return none
  :shire(try ShireIndex.of(index + 1))
}
