// Everywhere that the kingdom can be sent.
import json { Json }
import ./campaign { shires }
import ./level { Level }

pub type ShireIndex = Int where 0 <= it < shires.size
pub type Place = shire(ShireIndex)
Place is Json

pub const every_shire = List.filled_by(shires.size, index => Place.shire(index))

pub fn Place.level(self) -> Level {
  match self {
    :shire(index) => shires[index]
  }
}

pub fn Place.region(self) -> Text {
  match self {
    :shire(index) => "Shire {index + 1} of {shires.size}"
  }
}

pub fn Place.next_shire(self) -> Place? {
  :shire(index) = self
  :shire(try ShireIndex.of(index + 1))
}
