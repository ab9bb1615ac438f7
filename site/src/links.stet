// Opens the link that the page's address ends with.
import router
import widgets/toasts
import ./atlas
import ./games
import ./rules/link { link_of }
import ./wins

task follow_address {
  restart on router.url

  open(router.url)
}

fn open(address: Str) {
  // No link changes an unfinished game, or any crowns.
  claim never uses games.write
  claim never uses wins.write

  (page, some(ending)) = address.cut('#') else return
  match link_of(ending) {
    :other => return
    :broken | :to(_, [_, ..]) =>
      refuse("It's mistyped, cut short or out of range, or its land isn't sound.")
    :to(place, _) => if not atlas.choose(place) {
      refuse("Its land isn't sound, since no winds can lower the bill by tax day.")
    }
  }

  router.replace(Href.on_this_site(page) else "/")
}

fn refuse(reason: Str) {
  toasts.show("That link can't be opened. {reason}", duration: 10s)
}
