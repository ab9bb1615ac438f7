// The dialog in which to choose where to play.
import icons { Icon }
import locale
import widgets/dialog
import ./crowns { CrownRow }
import ./picture/crops { color_of }
import ./play
import ./rules/game { most_crowns }
import ./rules/grid { columns, rows, square_of }
import ./rules/land { Land }
import ./rules/place { Place, every_shire }
import ./saved

pub var is_open = false

pub fn open() { @is_open = true }

fn choose(place: Place) {
  play.go_to(place)
  @is_open = false
}

fn todays_land() -> Place {
  :daily(locale.local_date(Clock.now()) else panic("the clock is out of range"))
}

pub view Atlas() {
  // This is only for the crowns, and may be a minute behind. A press reads the clock itself.
  var today = todays_land()
  live won = every_shire.sum(shire => saved.best_at(shire))

  task follow_calendar {
    loop {
      await sleep(1m)
      @today = todays_land()
    }
  }

  <dialog.Dialog class="atlas" aria-label="Atlas" on.close={@is_open = false}>
    <header>
      <h2>"Atlas"</h2>
      <p class="total">"{@won} of {every_shire.size * most_crowns} crowns"</p>
      <button on.click={@is_open = false}>"Close"</button>
    </header>
    <div class="places">
      for index, shire in every_shire key index {
        <Card place={shire} label="{index + 1}. {shire.level().title}"/>
      }
    </div>
    <div class="beyond">
      <button on.click={choose(todays_land())}>
        <Icon name={icons.calendar}/>
        <span>"Today's land"</span>
        <CrownRow crowns={saved.best_at(@today)}/>
      </button>
      <button on.click={choose(:uncharted(Random.below(1_000_000_000)))}>
        <Icon name={icons.dices}/><span>"Somewhere uncharted"</span>
      </button>
    </div>
  </dialog.Dialog>
}

view Card(place: Place, label: Str) {
  <button class="plain place" aria-current={place == play.place} on.click={choose(place)}>
    <Thumbnail land={place.level().land}/>
    <strong>{label}</strong>
    <CrownRow crowns={saved.best_at(place)}/>
  </button>
}

view Thumbnail(land: Land) {
  <svg
    class="thumbnail"
    viewBox="0 0 {columns} {rows}"
    preserveAspectRatio="none"
    aria-hidden="true"
  >
    for field, crop in land.crops key field {
      <rect
        x={square_of(field).x}
        y={square_of(field).y}
        width="0.94"
        height="0.92"
        fill={color_of(crop)}
      />
    }
  </svg>
}
