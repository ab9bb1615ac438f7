# The Shadow Tax

The Shadow Tax is a puzzle for a web browser. You rule a kingdom of floating islands, and the farmers below charge you for every field that it shades. Each day you call a wind, which moves the islands whose sails are in the sun and leaves the others behind. The aim is to stack the islands and park them so that the bill fits your treasury by tax day.

## How to run it

The game is written in Stet, whose pages are experimental, and it has only been tried in Chromium.

    stet run --watch    # serves it at http://127.0.0.1:8080, and needs Node 22.15 or later
    stet test --scripts # runs the tests, and needs Chromium and Python
    stet prove          # proves the claims
    stet release        # writes the site to site/dist

## How to play

Call a wind with its button, an arrow key or a swipe. Z undoes a wind, R restarts, and H asks the royal navigator for a hint.

Your first visit opens shire 1, with a bill of 24, an empty treasury and 8 days. The Castle is over the Village's sail, so the Village can't move yet. Blow east four times and then north twice.

| Wind | Bill | What happens |
|-|-|-|
| East | 20 | The Castle moves, and the Village stays. |
| East | 18 | The Castle is now stacked on the Village, and both sails are in the sun. |
| East | 13 | The two islands fly as one. |
| East | 11 | They stop south of the lake. |
| North | 3 | Part of the shadow is on the lake, which is free. |
| North | 0 | The page says "Paid in full!", and you win three crowns. |

Next shire takes you on, and the atlas has every other place to play.

## The rules

### Winds and bills

- The sun is straight overhead, and no two islands are at the same height.
- A wind takes a day, and moves by one square each island whose sail had no higher island over it. Three shires have the Crag, an island with no sail, which is billed and casts shade like any other.
- A wind that would carry an island off the map is refused, and costs no day.
- Each shaded field is billed once. A lake is free, pasture costs 1 coin, wheat 2, an orchard 3 and tulips 5.
- The treasury is the lowest bill that the navigator can reach by tax day. You win as soon as the bill fits it.
- A win earns a crown, another for being as quick as the navigator, and another for taking no hint. The browser keeps your best win in each place.
- A hint is the first wind of a shortest way to pay in time, or else the fewest winds to undo before there's one. Undo is free, even on tax day, but it doesn't forgive a hint. Restart does, and is final.

### Places

Each of the twelve shires starts in debt, and allows two days more than the navigator takes. The atlas counts their 36 crowns.

There's also a new land each day, from your own midnight, and as many uncharted lands as you like. Each of these made-up lands starts in debt, allows 8 to 10 days, and takes at least five winds. A date or a seed always keeps its land, even one that has fewer than two spare days.

### Unfinished games

A game is unfinished if it has a wind or a hint and isn't paid, even on tax day. Only a wind, an undo, a first hint, a restart or taking a link's winds changes a game.

- Each place keeps the game that was last changed there, in any tab, and starts afresh if that one isn't unfinished.
- Choosing a place gives you the game that it keeps, unless your tab is already playing an unfinished one there.
- A reload goes back to the tab's own game, and a new tab takes up the latest.
- The atlas lists the unfinished games of uncharted lands and of other days' lands, last changed first. That includes a date after today, as when the clock has been put back. Listing a land takes no search.
- Forget drops a game for good, and leaves its crowns. The land being played has no Forget.
- A game that can't be saved is reported, stays in its tab, and is tried again with the next change. A game or a crown that can't be read takes no others with it. A game that was edited by hand is followed up to the first wind that's refused.
- A game that an earlier release saved is kept from the moment that the page opens, unless only its tab had it and its place has been played since.

### Handmade lands

Make a land, in the atlas, opens the workshop and your one draft. Survey asks the navigator for the draft's treasury, and Play goes there. Both refuse a draft that isn't sound, and say why. A land is sound if these all hold.

- Its name has 1 to 24 characters, once any Unicode spaces are trimmed from its ends. Nothing else in it is changed. Characters are code points, so an accent that's typed by itself counts as one.
- It has 1 to 13 days, and 1 to 5 islands.
- Each island has 1 to 8 squares, on the map and joined edge to edge.
- Each sail is on its own island, and at most one island has none.
- The navigator can lower its bill by tax day.

A blank draft has no name. The workshop offers only 1 to 13 days and five islands, and lets you draw any other flaw. A sail stays where it was put, even if its square is removed. An edit drops the survey, and calls off one that's under way. A name that's typed in one go is one edit. The browser keeps the draft for all tabs, and an edit in one clears the others' Undo. The workshop's keys don't reach the game behind it, and no drawing changes an unfinished game or any crowns.

A handmade land is a place like any other, though its crowns aren't among the 36. Two are one place just if they have the same name, days and fields, and the same islands in the same order. The atlas lists those that you've been to, last added first, and going back to one doesn't move it. Forget drops the land with its game. If another tab is playing that land, it's listed again when that tab changes its game.

### Links

Share copies and shows the link of the place being played. A link is the page's address, without any `?` part, and one of these endings. They have to mean the same in every later release.

| Ending | What follows it |
|-|-|
| `#shire=` | 1 to 12 |
| `#day=` | any date, as `2027-03-01` |
| `#uncharted=` | 0 to 999999999 |
| `#land=` | the whole handmade land, in at most 400 plain letters, digits, `-` and `_` |

While the game has a wind and isn't paid, Share also offers With my winds, which is off each time that Share opens. It adds `&winds=` and the winds, first to last, as the capitals N, E, S and W. So `#shire=12&winds=SWES` opens shire 12 with four winds called. They count as days used and not as a hint, and can be undone.

Opening a link is like choosing its place in the atlas. A link is refused whole, and changes nothing, if it's malformed, out of range, cut short or not sound. Each place has just one ending, so `#shire=01` is malformed, and so is `&winds=` with nothing or anything else after it. A link is also refused if a wind would carry an island off the map, come after tax day or pay the bill. Whether it opens or is refused, its ending then leaves the address. Other endings are ignored.

No link takes a crown away, or changes an unfinished game unless you agree. What a link's winds do depends on the game that choosing its place gives you.

- If that game isn't unfinished, the link's position becomes the place's game.
- If it has the very same winds, nothing changes, and a hint that you took still counts.
- Otherwise it shows behind a question. Keep mine, Escape, a reload and another link all leave it as it is. Use the link's gives it up, which is final and forgives a hint, as Restart does.

### The screen and the sound

- A shaded field shows the color of each island over it and of no other, in stripes where there are several. It has a coin for its rate, and a token marks each sail. Once the islands are at rest, no island hangs over a field, and every coin and token shows whole. The picture comes back if the browser wipes it.
- Pointing at a wind previews it on the land. The keyboard can mark whatever the pointer can.
- The game fits any upright screen from 360x553 up, and any sideways one from 667x375 up, with or without touch. The whole land, the roster of islands, the account, the winds, Undo, Restart and Hint are in sight together. The coins are never smaller than on a land that fills 360 pixels.
- A verdict takes the place of the winds, and on an upright screen of the roster too. Share's link, With my winds and a refused link's notice cover none of what has to be in sight.
- A hint or a refusal stays in sight on a small screen, and takes the place of Share's link each time that it's given.
- On an upright screen that's under 628 pixels high, the land's advice goes at the foot of the page. The sky is shorter there, and Share's link covers a strip of it.
- On a sideways phone the roster is beside the picture. On a sideways screen that's over 900 pixels wide and 576 high it lies over the sky, and can cover an island in the west.
- At 844x390 the workshop shows its tools, the whole map, an answer with one reason, Survey and Play together.
- Mute stops any new tune, but one that has begun plays out.

## Limits

- The browser loses crowns if its storage is cleared, or is full until the page is closed. If it's killed, it keeps the crowns but can lose the last minute of play. A game that couldn't be saved can be lost after a reload.
- Crowns from earlier releases are in one text, `shadow-tax.honors`, which is only read, and counts for nothing if it's damaged. A rollback to such a release shows only those, and loses none of the rest.
- A release from before handmade lands ignores them, and opens the first shire afresh in place of one. One from before With my winds refuses a link that has them.
- If a handmade land is forgotten while another tab is asking about a link to it, Use the link's doesn't list it again. The next change there does.
- With forced colors, the workshop doesn't mark the chosen tool.
- Survey and Play run the navigator's search on another thread, if the browser can start one. A link, the atlas, a reload and a hint run it on the page's own, which stands still meanwhile.
- The heaviest land that's been found has 149,212 arrangements. There a hint, and each Undo that follows it, takes three to five seconds, depending on the machine. This ending opens it on tax day.

      #land=AQ0FKSAfHh4FSGVhdnkgIGAggAAAAICAQGBAYEBgYIBAQCCGJyMAQCCAYER5VVOAQCBAYCSGJ2MAYGAAIGAAIGAggACAAAAAQAAAAGA&winds=NENSEWNEWESSE

## What is proved

These hold for every input. A sentence that says *can't* is proved of the page itself, and the others of the rules that it uses.

- **Winds.** The shadows before a wind decide which islands move, and each moves whole, by one square. Once every sail is sunlit, every sail stays so. A wind is refused only if the game is over or an island would leave the map, and then nothing changes. Otherwise it leads to the bill that was forecast.
- **Bills.** Each shaded field is billed exactly once, in whole coins, and the crops' charges add up to the bill. Shading no new field never costs more. A game is won just when the bill fits, and never runs past tax day.
- **Treasuries.** Each is the bill of an arrangement that the navigator has reached in time, and calling those winds wins. No winds reach a lower bill by tax day, or pay this one sooner.
- **Hints.** Until the bill is paid there's a hint, and it's right. Taking one marks the game, and Undo doesn't clear the mark.
- **Places.** A game has the land, islands and days of its place. The generator checks each made-up land's days, start and length, and tries again until one passes.
- **Crowns.** Wins earn and keep crowns as the rules say. The page can't change or remove a saved win. Opening a link, Forget, saving the draft, Survey and Play can't write one.
- **Unfinished games.** A place's game comes back with its position, winds and hint, and choosing a place never puts a fresh game in front of it. A change or Forget in one place alters no other. The list of unfinished lands has just the right games, in order, with their names and days left. Choosing a place, saving the draft, Survey and Play can't write over any place's game.
- **Handmade lands.** Every one that can be played is sound. One is refused only if it isn't, or its link isn't as Share would write it. Two are one place just when the rules say. A new land goes first in the list, and moves no other.
- **Links.** An ending gives back exactly its place and winds, and no other ending gives those. A land takes at most 400 characters. An unpaid game's winds give that game again, with no hint, and winds that break the rules give none. The rule for keeping a link's game replaces no unfinished one.
- **Picture and sound.** A preview is what its wind then does, with a token that's bright just if its sail would be sunlit. A refused wind has none. Each coin shows its field's rate. The page can't start a note while it's muted.

## What is only tested

Every other rule is only tested, which covers just the cases that were tried.

- **The page uses the proved rules rightly.** That covers passing on each press and link, showing the answer, counting each hint, asking before a link replaces a game, and saving each change and each win. Tests play the whole campaign, and compare the page with a model through random play and reloads in several tabs.
- **The searches finish.** The hints are followed to the end in every shire, and the navigator is compared with trying every series of winds.
- **Places and links keep their meaning.** The tests pin the rates, the shires, 31 dates, 30 seeds and each kind of ending. A land's link is plain, and is refused if it's cut short.
- **The workshop works** by mouse, touch and keyboard, and gives the right reason for a refusal.
- **The picture and the layouts are right.** Tests read back fields, shadows, tokens and coins, which add up to the bill. Every shire is tried at 375x667 and 844x390, and the most crowded pages at twenty other sizes.
- **Each event rings its tune.** Nobody has listened to them, and the artwork was checked only by eye.

## The code

| In site | What it has |
|-|-|
| src/rules/ | The rules and their claims, the navigator and the levels, with no vars or views |
| src/picture/ | The drawing, which reads a game and never changes it |
| src/workshop/ | The draft, its views, and Survey and Play |
| src/play.stet, links.stet, share.stet | The game in progress, and opening and giving links |
| src/bookmarks.stet, games.stet, lands.stet, wins.stet, mute.stet, upkeep.stet | What the browser keeps |
| src/earlier_releases.stet | The reading of what earlier releases saved |
| src/app.stet | The page, and the claims that cover every handler |
| layouts.css | Each layout, and the sizes of screen that it's for |

It uses Stet's look, icons, dialog, shortcuts, toasts, tooltips, extra/data_table, extra/gestures, extra/sortable and extra/undo. A game's Undo isn't extra/undo, since a flight already records every position and the proofs are about that record. A hint or a refused wind isn't a toast, since it has to stay exactly until the position changes. The lists of lands are plain buttons in one order, so they aren't a data_table. The workshop's map has two axes, so it doesn't use list_keys. Games and wins aren't `storage.records`, since a page that has any can't be shown never to remove a win's file.
