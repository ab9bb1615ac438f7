# The Shadow Tax

A puzzle on a 2D canvas. Farmers charge a floating kingdom for every field that it shades. Each day you call a wind, which moves every island whose sail is in the sun and leaves the others behind. Stack the islands and park them so that the bill fits the treasury by tax day.

Call a wind with the buttons, the arrow keys or a swipe. Z undoes one, R restarts, and H asks the navigator for a hint. The atlas has twelve shires, a new land each day, as many uncharted ones as you like, and any that you draw or are sent. The browser remembers your crowns, your draft, the unfinished game of each place, and the game that each tab is playing.

It's written in Stet, whose pages are experimental, and has only been tried in Chromium.

    stet run --watch    # serves the page, and needs Node 22.15 or later
    stet test --scripts # the page tests need Chromium, and the script Python
    stet prove
    stet release        # writes the site to site/dist

## Handmade lands and links

Make a land, in the atlas, opens the workshop and the player's one draft. Survey asks the navigator for the draft's treasury, and Play goes there. Both refuse a draft that isn't sound, and say why. A land is sound if:

- its name, trimmed of spaces, has 1 to 24 characters;
- it has 1 to 13 days, and 1 to 5 islands;
- each island has 1 to 8 squares, on the map and joined edge to edge;
- each sail is on its own island, and at most one island has none;
- the navigator can lower its bill by tax day.

A handmade land is a place like any other, though its crowns aren't among the 36. Two are one place just if they have the same name, days, fields, and islands in the same order. The atlas lists those that the player has been to, last added first. Forget drops one and its game, and leaves its crowns.

Share copies the link of the place being played, and shows it. A link is the page's address and one of these endings, which have to mean the same in every later release.

| Ending | What follows it |
|-|-|
| `#shire=` | 1 to 12 |
| `#day=` | any date, as `2027-03-01` |
| `#uncharted=` | 0 to 999999999 |
| `#land=` | the whole handmade land, in at most 400 plain letters, digits, `-` and `_` |

Opening a link is like choosing its place in the atlas, and the ending then leaves the address. One that's malformed, out of range, cut short or not sound is refused, and changes nothing. Other endings are ignored. No drawing and no link changes an unfinished game or takes a crown away.

While the game has a wind and isn't paid, Share also offers With my winds, which is off each time that Share opens. It adds `&winds=` and the game's winds, first to last, as the capitals N, E, S and W: `#shire=12&winds=SWES`. That link opens its place with those winds called. They count as days used and not as a hint, and can be undone. It's refused whole if its place would be, if `&winds=` is followed by nothing or by anything else, or if a wind would carry an island off the map, come after tax day or pay the bill.

**If the place already has an unfinished game, that game stays,** since no link may change one. The link opens the place as a plain link or the atlas would: in the tab's own game there if that's unfinished, and otherwise in the one that the place keeps. Unless that game has the link's winds, the page then asks whether to keep it or give it up for the link's. It shows behind the question, and Keep mine, Escape and a reload leave the player in it, with its winds and its hint. Where there's no such game, the link's position becomes the place's unfinished game.

At 844x390 the workshop's whole map is in sight together with a one-line answer from Survey.

## What the owner has settled

- Restart is final, and forgives a hint.
- Every date and seed keeps the land that it has, even with fewer than two spare days.
- A tune that has begun plays out after Mute.
- On a large sideways screen the roster stays over the sky.
- The choices below about names, links and the workshop's Undo stand. So does the pause on the heaviest handmade lands.

## The rules that it keeps

### Proved

Most proofs are about the game's rules, and not about the page around them. **That the page uses those rules rightly is only tested.** That covers passing on each press and each link, showing the answer, saving each change and nothing else, and reading it back in every tab. Where a line says that the page or a button *can't* do something, that's proved of the page itself. No proof says that a search finishes.

Winds and bills:

- **Which islands move is decided from the shadows before the wind.** An island whose sail had no higher island over it moves, whole, by exactly one square the wind's way. Every other island stays where it is. Once every sail is sunlit, every sail stays so.
- **Each shaded field is billed exactly once, in whole coins.** The bill is the sum of the rates of the fields that have any island over them, and the charges for the five crops add up to it. A kingdom that shades no new field is never billed more, however many islands it has. The rates themselves are only tested.
- **Every treasury is enough for an arrangement that the page has reached.** The navigator flies each land within its days, and the treasury is exactly the bill where that flight ends. A player who calls those winds wins.
- **Nobody can beat the navigator.** No series of winds ends in a lower bill by tax day, or pays this one in fewer days.
- **There's a hint until the bill is paid, and it's right.** If the bill can still be paid in time, the hint is the first wind of a shortest way to pay. If not, it's the fewest winds to undo before there's a way.
- A game is won just when the bill fits, and never runs past tax day. A wind is refused only if the game is over or an island would leave the map, and then nothing changes. Otherwise it leads to the bill that was forecast.
- A game is always played on the land, islands and days of its place. Which land each place has is only tested.
- A made-up land, whether daily or uncharted, allows 8 to 10 days, starts on the map and in debt, and takes at least five winds. The generator checks each land as it makes it, and tries again until one passes.

Picture and sound:

- **A wind's preview is what that wind then does,** and a wind that would be refused has none. Each of its tokens is on a sail's field, and is bright just if that sail would be sunlit. That it's drawn, and how it looks, are only tested.
- Each coin shows the rate that its field is billed at. Which fields get one, and so that they add up to the bill, is only tested.
- The page can't start a note while it's muted.

Crowns:

- A win earns a crown, another for being as quick as the navigator, and another for taking no hint. Taking a hint marks the game, and Undo doesn't clear the mark. That every hint on the screen was counted is only tested.
- **A win never takes a crown away.** Each place counts the best of its wins, in any order.
- **The page can't change or remove a saved win.** Each is a file in the browser's storage, which holds just its own name. That a win does get saved, under a name that no different win has, is only tested.
- Opening a link, Forget, saving the draft, Survey and Play can't write a win.

Unfinished games, which are those that have a wind or a hint and aren't paid, even on tax day:

- **An unfinished game comes back exactly as it was left,** with its position, its winds to undo and its hint. A place keeps just the game that was last changed there, in any tab, and starts afresh if that one isn't unfinished. A change in one place alters no other.
- Choosing the place that's being played goes back to the tab's own game if that's unfinished. Otherwise it gives the game that the place keeps, so it never puts a fresh game in front of an unfinished one.
- A saved game that was edited by hand is followed up to the first wind that's refused.
- The atlas lists each unfinished game of an uncharted land or of another day's land once, last changed first, with its own name and days left. That list has nothing else.
- Forget leaves its place with a fresh game, and alters no other. That the land being played has no Forget is only tested.
- Choosing a place in the atlas, saving the draft, Survey and Play can't write over any place's game.

Handmade lands and links:

- **Every handmade land that can be played is sound,** whether it came from the workshop, a link or a saved game, and its treasury is the navigator's lowest bill. A land is refused only if it isn't sound, or its link isn't written just as Share would write it. Which reason is given, and for which island, is only tested.
- Two drawings are one place just if they have the same trimmed name, days and fields, and islands with the same squares and sails in the same order.
- A new handmade land goes first in the atlas's list, and moves no other.
- **A link's ending gives back exactly the place and the winds that it was made for,** and no other ending gives those. A handmade land takes at most 400 characters. That those are plain, and that a land that's cut short is refused, are only tested.
- **The winds of an unpaid game give exactly that game again,** with every wind to undo and no hint. Winds that would leave the map, pass tax day or pay the bill give no game at all. A friend who has another unfinished game there gets yours only by giving theirs up.
- No link changes an unfinished game unless the player agrees. **Only part of this is proved:** the rule for keeping a link's game replaces no unfinished one. That the page goes by that rule, leaves the tab's own game alone, waits for a yes, and otherwise stays in the game that it asked about, is only tested.

### Only tested

- The searches finish: the navigator's, the hints' and the generator's. The hints are followed to the end in every shire, from its start and from tax day, and in eight made-up lands. The navigator is also compared with trying every series of winds.
- **A date or a seed always gives the same land,** which saved games and crowns depend on. The tests pin 31 dates, 30 seeds and the twelve shires by fingerprint, and two more lands field by field. Today's land changes at the player's own midnight.
- **A link means the same in every release.** The tests pin the codes of two handmade lands, an ending of each other kind, each wind's letter, and a position in each kind of place.
- The workshop's edits, Undo and the draft's saving, by mouse, by touch at 375x667 and by keyboard alone. The workshop's keys don't reach the game behind it. An edit drops the survey, and calls off one that's under way. At 844x390 the tools, the whole map, an answer with one reason, Survey and Play are in sight together.
- Each shire starts in debt. In forty made-up lands, the lake can be reached with two days to spare. Reading the maps and the islands' plans is tested by examples.
- All that the page shows and saves. Tests read back the figures, the ledger, the crowns, the pixels of fields, shadows and sails, and the numerals on the coins. They play the whole campaign by keyboard, read what an earlier release saved, and compare the page with a model through random play and reloads, in one tab and in several. A reload goes back to the tab's own game, and a new tab takes up the latest.
- A game that an earlier release saved is kept from the moment that the page opens, unless only its tab had it and its place has been played since. A game that can't be read takes no others with it, and one that can't be saved is reported, stays in its tab, and is tried again with the next change.
- Crowns outlast the loss of the browser's latest texts, as in a crash, and one that can't be read takes no others with it.
- A hundred unfinished lands, or a hundred handmade ones, are listed without a search for any of them.
- A shaded field shows the color of each island over it and of no other, in stripes where there are several. Once the islands are at rest, every coin and token shows whole: no island of any sound land hangs over a field, and no token touches a coin, however many share a field.
- **The game fits any upright screen from 360x553 up, and any sideways one from 667x375 up,** with or without touch. The whole land, the roster, the account, the winds, Undo, Restart and Hint are in sight together, and the coins are never smaller than on a land that fills 360 pixels. A verdict takes the place of the winds, and on an upright screen of the roster too. Share's link, With my winds and a refused link's notice cover none of them. Every shire is tried at 375x667 and 844x390, and the most crowded pages at twenty other sizes.
- On an upright screen that's under 628 pixels high, the land's advice goes at the foot of the page. The sky is shorter there, and Share's link covers a strip of it.
- On a sideways phone the roster is beside the picture, so it covers no island or field. On a sideways screen that's over 900 pixels wide and 576 high it lies over the sky, and can cover an island in the west.
- A hint or a refusal stays in sight on a small screen, and takes the place of Share's link each time that it's given.
- The keyboard can mark on the land whatever the pointer can, and the picture comes back if the browser wipes it.
- Which tune each event rings. Nobody has listened to them, and the artwork was checked only by eye.

### Limits

The browser can still lose crowns if its storage is cleared, or is full until the page is closed. If it's killed, it can lose the last minute of play in unfinished games. A game that couldn't be saved can be lost after a reload. Crowns from earlier releases are in one text, `shadow-tax.honors`, which is only read, and counts for nothing if it's damaged. A rollback to such a release shows only those, and loses none of the rest. A release from before handmade lands ignores them, and opens the first shire afresh in place of one. One from before With my winds refuses a link that has them.

The heaviest land that's been found has 149,212 arrangements. There a hint, and each Undo that follows it, takes three to five seconds, depending on the machine. Survey and Play run the search on another thread, if the browser can start one. A link, the atlas, a reload and a hint run it on the page's own, which stands still meanwhile.

With forced colors, the workshop doesn't mark the chosen tool.

## Where the brief was silent

- The sun is straight overhead, and no two islands are at the same height.
- A wind that would carry an island off the map can't be called, and costs no day. Stopping just that island would leave a sunlit sail standing still.
- The bill is paid as soon as it fits. Undo is free, even on tax day.
- Only a wind, an undo, a first hint, a restart or taking up a link's winds changes a game, and that's what "last played" means. Forget is final.
- A daily land that's dated after today, as when the clock has been put back, is listed like an earlier one.
- The treasury is the lowest bill that can be reached in time, and each shire allows two days more than that takes.
- Three shires have the Crag, an island with no sail. It's billed and casts shade like any other.
- A name's characters are Unicode code points, so an accent that's typed by itself counts as one. Counted any other way, a sound land's link could pass 400 characters. Any Unicode space is trimmed, and nothing else in a name is changed.
- A blank draft has no name. The workshop offers only 1 to 13 days and five islands, and lets any other flaw be drawn. A sail stays where it was put, even if its square is removed.
- A name that's typed in one go is one edit. All tabs share the draft, and an edit in one clears the others' Undo.
- Each place has one ending, so `#shire=01` is malformed. A refused link's ending leaves the address too. Share leaves out any `?` part of the address.
- Giving up a game for a link's winds is final, and forgives a hint, as Restart does. Escape, a reload or another link leaves the game as it is. A link with the very winds of the game that it opens changes nothing, so a hint that was taken still counts.
- Going back to a listed handmade land doesn't move it. One that's forgotten while another tab is playing it is listed again when that tab changes its game.

## The code

| In site/src | What it has |
|-|-|
| rules/ | The rules and their claims, the navigator, the levels, and the values that are played and saved, with no vars or views |
| picture/ | The drawing, which reads a game and never changes it |
| workshop/ | The draft that's being edited, its views, and Survey and Play |
| links.stet, share.stet | Opening a link, and giving one |
| play.stet, bookmarks.stet, games.stet, lands.stet, wins.stet, mute.stet, earlier_releases.stet | The game in progress, and what's kept between visits |
| app.stet | The page, and the claims that cover every handler |
| The rest | The views, the keys, swipes and sound |

It uses Stet's look, icons, dialog, shortcuts, toasts, tooltips, extra/data_table, extra/gestures, extra/sortable and extra/undo. A game's Undo isn't extra/undo, since a flight already records every position and the proofs are about that record. A hint or a refused wind isn't a toast, since it has to stay until the position changes, and go the moment that it does. The unfinished and handmade lands are plain lists of buttons in one order, so they aren't a data_table. The workshop's map has two axes, so it doesn't use list_keys. Games and wins aren't `storage.records`, since a page that has any can't be shown never to remove a win's file.
