// The buttons that call the winds and take them back.
import icons { Icon }
import ./attention
import ./play
import ./rules/grid { Wind }

pub view Compass() {
  <div class="compass" role="group" aria-label="Winds">
    for wind in Wind.all { <WindButton wind={wind}/> }
    <p>"Click, swipe or use arrow keys"</p>
  </div>
}

// A wind that's blocked can still be pressed, so that the page can say why it won't blow.
view WindButton(wind: Wind) {
  live forecast = play.game.forecast(wind)

  <button
    class="wind to-{wind.name}"
    class.blocked={@forecast is none}
    class.advised={play.notice == :hint(:blow(wind))}
    aria-label="Blow {wind.name}"
    aria-describedby="forecast-{wind.name}"
    on.click={play.call(wind)}
    on.pointerenter={attention.consider(wind)}
    on.pointerleave={attention.consider(none)}
    on.focus={if is_focus_by_keyboard() { attention.focus(wind) }}
    on.blur={attention.focus(none)}
  >
    <Icon name={icons.arrow_big_up}/>
    <small id="forecast-{wind.name}">
      if @forecast is some(bill) { "bill {bill}" } else { "edge" }
    </small>
  </button>
}

// A click or a tap leaves the focus on its button too, and that shouldn't leave an outline behind.
fn is_focus_by_keyboard() -> Bool { not Window.find(":focus-visible", "id").is_empty() }

pub view Corrections() {
  <div class="corrections">
    <button disabled={play.game.days_used() == 0} on.click={play.undo()}>
      <Icon name={icons.undo_2}/>"Undo"
    </button>
    <button
      disabled={play.game.days_used() == 0 and not play.had_hint}
      on.click={play.start_over()}
    >
      <Icon name={icons.rotate_ccw}/>"Restart"
    </button>
    <button disabled={play.outcome == :paid} on.click={play.ask_navigator()}>
      <Icon name={icons.compass}/>"Hint"
    </button>
  </div>
}
