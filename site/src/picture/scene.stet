// Everything in the picture that moves. The game never waits for it: a wind takes effect at once,
// and the scene catches up, so no key is lost however fast they come.
import browser
import ../rules/game { Game }
import ../rules/grid { Wind }
import ../rules/kingdom { Kingdom }
import ./brush { Pen }
import ./camera { Camera, Point }
import ./figure { Figure, figures_of }
import ./islands
import ./outline { heading }
import ./shadows
import ./tokens
import ./weather

// An island covers half of the way that's left in this many seconds.
const glide_half_life = 0.07

data Gust { heading: Point, began: F64 }

pub type Scene { game: Game, figures: List<Figure>, seconds: F64 = 0.0, gust: Gust? = none }

pub fn Scene.new(game: Game) -> Scene { Scene { game, figures: figures_of(game.kingdom()) } }

// Sets the islands gliding from wherever they're drawn to where the game has them.
pub fn Scene.follow(edit self, game: Game) {
  if game == @game { return }

  var figures = figures_of(game.kingdom())
  if game.puzzle == @game.puzzle {
    for rank, drawn in @figures { figures[rank].lag = drawn.middle() - figures[rank].middle() }
    if game.days_used() > @game.days_used() {
      @gust = game.flight.winds.last().map(wind => Gust { heading: heading(wind), began: @seconds })
    }
  }

  @figures = figures
  @game = game
}

pub fn Scene.advance(edit self, seconds: F64) {
  @seconds += seconds
  remaining = (-seconds / glide_half_life).exp2()
  for edit figure in @figures { figure.lag = figure.lag * remaining }
}

pub fn Scene.draw(self, pen: Pen, camera: Camera, considered: Wind?, highlighted: Int?) {
  claim before shadows.draw_forecast(_, _, drawn) { is_previewed(@game, considered, drawn) }
  claim before tokens.draw_forecast(_, _, drawn) { is_previewed(@game, considered, drawn) }

  weather.draw_clouds(pen, camera, @seconds)
  islands.draw_shafts(pen, camera, @figures, @seconds)
  next = if considered is some(wind) { @game.preview(wind) } else { none }
  shadows.draw(pen, camera.ground(), @game.puzzle.land, @figures, highlighted, next)
  islands.draw(pen, camera, @figures, @seconds)
  gust = @gust else return
  weather.draw_gust(pen, camera, gust.heading, @seconds - gust.began)
  if @game.outcome() == :paid { weather.draw_fireworks(pen, camera, @seconds - gust.began) }
}

spec fn is_previewed(game: Game, considered: Wind?, drawn: Kingdom) -> Bool {
  considered is some(wind) and game.preview(wind) == drawn
}
