// How the game ended. This takes the compass's place, and leaves the picture in view.
import icons { Icon }
import ./crowns { CrownRow }
import ./dialogs
import ./play

pub view Receipt() {
  <section class="verdict paid" role="alert">
    <h3>"Paid in full!"<CrownRow crowns={play.crowns}/></h3>
    <p>
      "You took {play.game.days_used().with_noun("day", "days")}, "
      if play.had_hint { "with a hint. " } else { "with no hints. " }
      "The navigator took {play.game.puzzle.par()}."
    </p>
    // A double click on the last wind would otherwise land here, and skip the receipt.
    <button class="primary" autofocus on.click={if event.click_count < 2 { move_on() }}>
      if play.place.next_shire() is none { "Choose where next" } else { "Next shire" }
      <Icon name={icons.arrow_right}/>
    </button>
  </section>
}

fn move_on() {
  if play.place.next_shire() is some(next) { play.go_to(next) } else { dialogs.open(:atlas) }
}

pub view FinalDemand() {
  live shortfall = play.game.bill() - play.game.puzzle.treasury

  <section class="verdict overdue" role="alert">
    <h3>"It's tax day"</h3>
    <p>
      "The treasury is {@shortfall.with_noun("coin", "coins")} short, and the farmers have brought ladders."
    </p>
    <p>"Undo a few winds, restart, or ask for a hint."</p>
  </section>
}
