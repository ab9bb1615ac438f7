// Survey and Play, which ask the navigator about the draft.
import worker
import ../dialogs
import ../games
import ../play
import ../rules/design { Design }
import ../rules/flaws {
  Flaw, IslandFlaw, flaws_of, longest_name, most_days, most_islands, most_squares,
}
import ../rules/level { Level }
import ../rules/place { Place }
import ../rules/visit { Visit }
import ../wins
import ./drawing
import ./islands { island_name }

type Report = unsound(reasons: List<Text>) | sound(Visit)

var report: Report? = none

task follow_edits {
  restart on drawing.draft

  survey.stop()
  @report = none
}

action survey(then_play: Bool) {
  restart if running

  // Neither changes an unfinished game, or any crowns.
  claim never uses games.write
  claim never uses wins.write

  if @report is none { @report = await report_on(drawing.draft.level()) }
  if then_play and dialogs.shown == :workshop and @report is some(:sound(there)) {
    play.arrive(there)
    dialogs.close()
  }
}

fn report_on(level: Level) -> Report {
  flaws = flaws_of(level)
  if not flaws.is_empty() { return :unsound(flaws.map(flaw => explain(flaw))) }

  // The search runs on another thread, unless the browser can't start one.
  place = Place.handmade(Design.of(level) else panic("a draft's level is tidy"))
  found: Visit?? = await worker.run(() => Visit.begin(place))
  if (found else Visit.begin(place)) is some(there) { return :sound(there) }
  :unsound(["The navigator can't get the bill below {drawing.draft.bill()} by tax day."])
}

fn explain(flaw: Flaw) -> Text {
  match flaw {
    :no_name => "The land needs a name."
    :long_name => "The name can have at most {longest_name} characters."
    :wrong_days => "The land needs 1 to {most_days} days."
    :no_islands => "The land needs an island."
    :too_many_islands => "The land can have at most {most_islands} islands."
    :island(rank, its_flaw) => "{island_name(drawing.draft, rank)} {explain_island(its_flaw)}."
  }
}

fn explain_island(flaw: IslandFlaw) -> Text {
  match flaw {
    :no_squares => "has no squares"
    :too_large => "has more than {most_squares} squares"
    :off_map => "is off the map"
    :in_pieces => "has squares that aren't joined edge to edge"
    :sail_adrift => "has a sail that isn't on one of its squares"
    :second_crag => "has no sail, and nor has a higher one. Only one island can be the Crag"
  }
}

pub view Survey() {
  <footer class="survey">
    <div class="report" class.unsound={@report is some(:unsound(_))} role="status">
      match @report {
        none => if survey.running { <p>"The navigator is flying it…"</p> }
        some(:unsound(reasons)) => for i, reason in reasons key i { <p>{reason}</p> }
        some(:sound(there)) => {
          puzzle = there.game.puzzle
          <p>
            "The treasury is {puzzle.treasury}, and the navigator takes {puzzle.par().with_noun("day", "days")}."
          </p>
        }
      }
    </div>
    <p class="starting-bill">"Starting bill " <b>"{drawing.draft.bill()}"</b></p>
    <button on.click={survey(false)}>"Survey"</button>
    <button class="primary" on.click={survey(true)}>"Play"</button>
  </footer>
}
