// Share, which copies the link of the place being played, with the game's winds if they're wanted,
// and shows it in place of the brief.
import browser
import icons { Icon }
import ./play
import ./rules/link { ending_for }

var link = ""
var is_shown = false
var has_winds = false
var is_copied = false

action share(with_winds: Bool) {
  restart if running

  ending = ending_for(play.place, if with_winds { play.game.flight.winds } else { [] })
  @link = "{window.origin}{window.location.pathname}#{ending}"
  @has_winds = with_winds
  @is_shown = true
  @is_copied = false
  @is_copied = await Clipboard.write(@link)
}

// On a phone it's where a hint goes.
task make_way {
  restart on play.place, play.game, play.notice, play.notices_given

  @is_shown = false
}

pub view ShareButton() {
  <button class="ghost small icon" aria-label="Share" data-tip="Share" on.click={share(false)}>
    <Icon name={icons.share_2}/>
  </button>
}

pub view SharedLink() {
  if @is_shown {
    <section class="shared">
      <header>
        <p role="status">
          if @is_copied { "The link has been copied." } else { "Copy this link." }
        </p>
        if play.can_send_winds {
          <label>
            <input type="checkbox" checked={@has_winds} on.change={share(checked)}/>
            "With my winds"
          </label>
        }
      </header>
      <input
        aria-label="Link"
        class.has-winds={@has_winds}
        on.keydown={event.stop_propagation()}
        readonly
        value={@link}
        on.mount={element.on_focus(_ => element.select())}
      />
      <button class="ghost small icon" aria-label="Hide the link" on.click={@is_shown = false}>
        <Icon name={icons.x}/>
      </button>
    </section>
  }
}
