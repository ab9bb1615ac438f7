# The Shadow Tax

A puzzle on a 2D canvas. Farmers charge a floating kingdom for every field that it shades. Each day you call a wind, which moves every island whose sail is in the sun and leaves the others behind. Stack the islands and park them so that the bill fits the treasury by tax day.

Call a wind with the buttons, the arrow keys or a swipe. Z undoes one, R restarts, and H asks the navigator for a hint. The atlas has twelve shires, a new land each day, and as many uncharted ones as you like. The browser remembers your crowns and the game in progress.

It's written in Stet, whose pages are experimental, and has only been tried in Chromium.

    stet run --watch    # serves the page, and needs Node 22.15 or later
    stet test           # the page tests need Chromium
    stet prove
    stet release        # writes the site to site/dist

## The rules that it keeps

These are proved, for every call that returns.

- **Which islands move is decided from the shadows before the wind.** An island whose sail had no higher island over it moves, whole, by exactly one square the wind's way. Every other island stays where it is. Once every sail is sunlit, every sail stays so.
- **Each shaded field is billed exactly once, in whole coins.** The bill is the sum of the rates of the fields that have any island over them, and the charges for the five crops add up to it. A kingdom that shades no new field is never billed more, however many islands it has.
- **Every treasury is enough for an arrangement that the page has reached.** No level has a treasury written in it. A puzzle holds a flight of legal winds from its start, no longer than the days allowed, and its treasury is exactly the bill where that flight ends. A player who gets there has won.
- A game is won just when the bill fits, and never runs past tax day. A wind is refused only if the game is over or an island would leave the map, and then nothing changes. Otherwise it leads to the bill that was forecast.

These are only tested.

- The navigator finds the lowest bill, by the shortest route. It's compared with trying every series of winds. Were it wrong, a treasury would be too generous, but still payable.
- Following the hints pays the bill, and they ask for no more undoing than is needed.
- Each shire starts in debt, and so do forty of the made-up lands. Reading the maps and the islands' plans, the crops' rates and the number of crowns for a win are tested by examples.
- All that the page shows and saves. Tests read back the figures, the ledger, and the pixels of fields, shadows, coins and sails, and play the whole campaign by keyboard.

The artwork and the numerals on the coins were checked by eye. The tests run the code for the sounds, but nobody has listened to them.

## Where the brief was silent

- The sun is straight overhead, and no two islands are at the same height.
- A wind that would carry an island off the map can't be called, and costs no day. Stopping just that island would leave a sunlit sail standing still.
- The bill is paid as soon as it fits. Undo is free, even on tax day.
- The treasury is the lowest bill that can be reached in time, and each shire allows two days more than that takes.
- Three shires have the Crag, an island with no sail. It's billed and casts shade like any other.
- A hint costs a crown for that try only, so Restart forgives it.

## The code

| In site/src | What it has |
|-|-|
| rules/ | The rules and their claims, the navigator and the levels, with no vars or views |
| picture/ | The drawing, which reads a game and never changes it |
| play.stet, saved.stet | The game in progress, and what's kept between visits |
| The rest | The views, the keys, swipes and sound |

It uses Stet's look, icons, dialog, shortcuts, tooltips, extra/data_table and extra/gestures. It leaves out extra/undo, since a flight already records every position and the proofs are about that record. It also leaves out toasts, since a hint or a refusal has to stay until the position changes, and go the moment that it does.
