// What's owed, what there is to pay it with, and how long is left.
import ./play

pub view Account() {
  <section class="account" aria-label="Account">
    <dl>
      <div class="bill" class.fits={play.outcome == :paid}>
        <dt>"Bill"</dt>
        <dd>"{play.game.bill()}"</dd>
      </div>
      <div><dt>"Treasury"</dt><dd>"{play.game.puzzle.treasury}"</dd></div>
      <div><dt>"Days left"</dt><dd>"{play.game.days_left()}"</dd></div>
    </dl>
    <div class="calendar" aria-hidden="true">
      for day in 0..play.game.puzzle.days { <i class.spent={day < play.game.days_used()}></i> }
      <span>"Tax day"</span>
    </div>
  </section>
}
