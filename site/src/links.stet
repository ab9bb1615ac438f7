// Opens the link that the page's address ends with.
import router
import widgets/dialog
import widgets/toasts
import ./dialogs
import ./games
import ./play
import ./rules/grid { Wind }
import ./rules/link { link_of }
import ./rules/place { Place }
import ./rules/visit { Visit }
import ./wins

task follow_address {
  restart on router.url

  open(router.url)
}

fn open(address: Str) {
  // No link changes an unfinished game, or any crowns. Only the player can choose to restart.
  claim never uses games.write except [games.write_if_vacant, play.restart_with]
  claim never uses wins.write

  (page, some(ending)) = address.cut('#') else return
  match link_of(ending) {
    :other => return
    :broken => refuse("It's mistyped, cut short or out of range, or its land isn't sound.")
    :to(place, winds) => open_place(place, winds)
  }

  router.replace(Href.on_this_site(page) else "/")
}

fn open_place(place: Place, winds: List<Wind>) {
  there = play.visit_to(place) else {
    refuse("Its land isn't sound, since no winds can lower the bill by tax day.")
    return
  }

  sent = there.with_winds(winds)
  if sent is none and not winds.is_empty() {
    refuse(
      "One of its winds would carry an island off the map, come after tax day or pay the bill."
    )
    return
  }

  offer.stop()
  dialogs.close()
  match sent {
    none => play.arrive(there)
    some(visit) => if not play.arrive_with(visit) { offer(visit) }
  }
}

action offer(sent: Visit) {
  restart if running

  wants_restart = await dialog.confirm(
    "Give up your game?",
    detail: "You have an unfinished game here, and the link has other winds. A land keeps only one game.",
    accept: "Use the link's",
    decline: "Keep mine",
    is_destructive: true,
  )
  if wants_restart { play.restart_with(sent) }
}

fn refuse(reason: Str) {
  toasts.show("That link can't be opened. {reason}", duration: 10s)
}
