// The dialog in which to choose where to play.
import icons { Icon }
import locale
import time { Date }
import widgets/dialog
import ./bookmarks
import ./crowns { CrownRow }
import ./dialogs
import ./games
import ./lands
import ./picture/crops { color_of }
import ./play
import ./rules/design { Design }
import ./rules/game { most_crowns }
import ./rules/grid { columns, rows, square_of }
import ./rules/land { Crop, Land }
import ./rules/place { Place, every_shire, seed_count }
import ./rules/shelf { Entry }
import ./wins

fn choose(place: Place) {
  if play.go_to(place) { dialogs.close() }
}

fn forget(place: Place) {
  // The place's crowns stay.
  claim never uses Storage.set_file

  bookmarks.forget(place)
  games.forget(place)
  if place is :handmade(design) { lands.forget(design) }
}

fn todays_date() -> Date {
  locale.local_date(Clock.now()) else panic("the clock is out of range")
}

pub view Atlas() {
  // This is only for what's shown, and may be a minute behind. A press reads the clock itself.
  var today = todays_date()
  live far_lands = games.shelf.far_lands(@today)
  live handmade = lands.logbook.last_added_first()
  live won = every_shire.sum(shire => wins.best_at(shire))

  task follow_calendar {
    loop {
      await sleep(1m)
      @today = todays_date()
    }
  }

  <dialog.Dialog class="atlas" aria-label="Atlas" on.close={dialogs.close()}>
    <header>
      <h2>"Atlas"</h2>
      <p class="total">"{@won} of {every_shire.size * most_crowns} crowns"</p>
      <button on.click={dialogs.close()}>"Close"</button>
    </header>
    <div class="places">
      for index, shire in every_shire key index {
        <Card place={shire} label="{index + 1}. {shire.level().title}"/>
      }
    </div>
    <div class="beyond">
      <button on.click={choose(:daily(todays_date()))}>
        <Icon name={icons.calendar}/>
        <span>"Today's land"</span>
        <CrownRow crowns={wins.best_at(:daily(@today))}/>
        <DaysLeft place={:daily(@today)}/>
      </button>
      <button on.click={choose(:uncharted(Random.below(seed_count)))}>
        <Icon name={icons.dices}/><span>"Somewhere uncharted"</span>
      </button>
      <button on.click={dialogs.open(:workshop)}>
        <Icon name={icons.pencil_ruler}/><span>"Make a land"</span>
      </button>
    </div>
    if not @far_lands.is_empty() {
      <h3>"Unfinished lands"</h3>
      <ul class="far-lands">
        for entry in @far_lands key entry.bookmark.place { <FarLand entry={entry}/> }
      </ul>
    }
    if not @handmade.is_empty() {
      <h3>"Handmade lands"</h3>
      <ul class="places handmade">
        for design in @handmade key design.code() { <HandmadeLand design={design}/> }
      </ul>
    }
  </dialog.Dialog>
}

view Card(place: Place, label: Str) {
  <button class="plain place" aria-current={place == play.place} on.click={choose(place)}>
    <Thumbnail land={place.level().land}/>
    <strong dir="auto">{label}</strong>
    <CrownRow crowns={wins.best_at(place)}/>
    <DaysLeft place={place}/>
  </button>
}

view HandmadeLand(design: Design) {
  live place = Place.handmade(design)

  <li>
    <Card place={@place} label={design.level.title}/>
    <Forget place={@place} title={design.level.title}/>
  </li>
}

view Forget(place: Place, title: Str) {
  if place != play.place {
    <button aria-label="Forget {title}" on.click={forget(place)}>"Forget"</button>
  }
}

view DaysLeft(place: Place) {
  if games.shelf.days_left_at(place) is some(days) {
    <small class="days-left">"{days.with_noun("day", "days")} left"</small>
  }
}

view FarLand(entry: Entry) {
  live place = entry.bookmark.place

  <li>
    <button class="plain far-land" aria-current={@place == play.place} on.click={choose(@place)}>
      <strong>{entry.title}</strong>
      if @place is :daily(date) { <small>"{date}"</small> }
      if @place is :uncharted(seed) { <small>"No. {seed}"</small> }
      <DaysLeft place={@place}/>
    </button>
    <Forget place={@place} title={entry.title}/>
  </li>
}

view Thumbnail(land: Land) {
  <svg
    class="thumbnail"
    viewBox="0 0 {columns} {rows}"
    preserveAspectRatio="none"
    aria-hidden="true"
  >
    // A shape for each field would be too slow with a hundred maps.
    for crop in Crop.all { <path d={patches_of(land, crop)} fill={color_of(crop)}/> }
  </svg>
}

fn patches_of(land: Land, crop: Crop) -> Text {
  var path = ""
  for field, grown in land.crops {
    if grown == crop {
      path.add("M{square_of(field).x} {square_of(field).y}h.94v.92h-.94z")
    }
  }

  path
}
