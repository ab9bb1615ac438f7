// Everything in the picture that moves.
import browser
import ../rules/game { Game }
import ./brush { Pen }
import ./camera { Camera }
import ./figure { figures_of }
import ./islands
import ./shadows

pub fn draw(pen: Pen, camera: Camera, game: Game, seconds: F64) {
  figures = figures_of(game.kingdom())
  islands.draw_shafts(pen, camera, figures, seconds)
  shadows.draw(pen, camera.ground(), game.puzzle.land, figures)
  islands.draw(pen, camera, figures, seconds)
}
