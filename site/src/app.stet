import icons { Icon }
import widgets/dialog
import widgets/toasts
import widgets/tooltips
import ./account { Account }
import ./atlas { Atlas }
import ./bookmarks
import ./controls { Compass, Corrections }
import ./dialogs
import ./games
import ./help { Help }
import ./herald { Herald }
import ./keys
import ./lands
import ./ledger { Ledger }
import ./links
import ./mute
import ./play
import ./roster { Roster }
import ./rules/hint
import ./rules/visit
import ./share { ShareButton, SharedLink }
import ./sound
import ./speaker { Speaker, WebAudio }
import ./stage { Stage }
import ./verdict { FinalDemand, Receipt }
import ./wins
import ./workshop/drawing
import ./workshop/workshop { Workshop }

with Speaker = WebAudio {}

// Every sound goes by way of `sound.ring`, which obeys Mute.
claim never uses speaker.synthesize except [sound.ring]

// The page can't ask the navigator without the visit knowing that a hint was taken.
claim never uses hint.hint_for except [visit.Visit.take_hint]

// Only these write to the browser's storage.
claim never uses Storage.set except [
  bookmarks.forget,
  bookmarks.set_own,
  bookmarks.set_own_and_latest,
  drawing.save,
  games.write,
  lands.write,
  mute.toggle,
  wins.write,
]

// The wins are files, and the one function that writes a file is proved to change or remove none.
claim never uses Storage.set_file except [wins.write]

// A link's winds replace an unfinished game only by way of `links.offer`, which asks first.
claim never uses play.restart_with except [links.offer]

view Page() {
  <main class="game light" on.keydown={keys.press(event)}>
    <Masthead/>
    <section class="brief">
      <header><h2 dir="auto">{play.level.title}</h2><small>{play.place.region()}</small></header>
      <p>{play.level.advice}</p>
    </section>
    <SharedLink/>
    <div class="window"><Stage/></div>
    <Roster/>
    <div class="desk">
      <Account/>
      match play.outcome {
        :flying => <Compass/>
        :paid => <Receipt/>
        :overdue => <FinalDemand/>
      }
      <Corrections/>
      <Herald/>
      <Ledger/>
    </div>
    if dialogs.shown == :atlas { <Atlas/> }
    if dialogs.shown == :workshop { <Workshop/> }
    <dialog.ConfirmDialog/>
    <toasts.ToastList/>
    <tooltips.Tooltips/>
  </main>
}

view Masthead() {
  live mute_label = if mute.is_on { "Unmute" } else { "Mute" }

  <header class="masthead">
    <h1>"The Shadow Tax"</h1>
    <button class="ghost small" on.click={dialogs.open(:atlas)}>
      <Icon name={icons.map}/>"Atlas"
    </button>
    <ShareButton/>
    <button
      class="ghost small icon"
      aria-label={@mute_label}
      data-tip={@mute_label}
      on.click={mute.toggle()}
    >
      <Icon name={if mute.is_on { icons.volume_x } else { icons.volume_2 }}/>
    </button>
    <button
      class="ghost small icon"
      aria-label="How to play"
      data-tip="How to play"
      on.click={dialogs.open(:help)}
    >
      <Icon name={icons.circle_question_mark}/>
    </button>
    if dialogs.shown == :help { <Help/> }
  </header>
}
