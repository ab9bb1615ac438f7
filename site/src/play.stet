// The game that's being played.
import ./rules/campaign { shires }
import ./rules/game { Game }

pub var level = shires[0]
pub var game = Game(shires[0].puzzle())
