// One line about what has just happened, or else about what the next wind will do.
import ./picture/figure { figures_of }
import ./play
import ./rules/place { every_shire }
import ./wins

pub view Herald() {
  <div class="herald" class.urgent={play.notice is not none} role="status">
    <div class="rail"><p>{news()}</p></div>
  </div>
}

fn news() -> Text {
  match (play.notice else return remark()) {
    :refused(wind) => "Blowing {wind.name} would carry an island off the map. No day was spent."
    :hint(:blow(wind)) => "The navigator says: blow {wind.name}."
    :hint(:take_back(winds)) =>
      "The navigator can't pay from here in time. Undo {winds.with_noun("wind", "winds")}."
  }
}

fn remark() -> Text {
  match play.outcome {
    :flying => sail_report()
    :paid if every_shire.all(shire => wins.best_at(shire) > 0) =>
      "Every shire is paid. The farmers grudgingly raise a toast to the crown."
    else => ""
  }
}

fn sail_report() -> Text {
  if play.game.kingdom().flies_as_one() {
    return "Every sail is in the sun, so the kingdom now flies as one. No wind can change its shape."
  }

  shaded = figures_of(play.game.kingdom())
    .filter(figure => figure.island.sail is not none and not figure.is_sunlit)
  match shaded {
    [] => "The next wind will move everything but the Crag."
    [only] => "The {only.estate.label}'s sail is in shadow, so the next wind will leave it behind."
    else => "{shaded.size} sails are in shadow, so the next wind will leave their islands behind."
  }
}
