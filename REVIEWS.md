# Reviews

## 2027-01-09, at 371bf39

The built site was tried in Chromium, by mouse, keys and touch. Figures are the bill, the treasury and the days left.

- 200 random handmade lands with random winds in their links, against a model written apart from the code. All 130 refusals were right. So were the figures, Share's link, the hints and the crowns in the 70 that opened.
- Odd endings and addresses, dates from 0000 to 9999, and names with invisible, control and four-byte characters.
- Links over each dialog, Back and Forward, several tabs, a frozen tab, and storage that's full or refused.
- Double presses on the atlas's cards and on Forget, replacing the draft and undoing that, and copying each shire into the workshop.

No wind, bill, treasury, hint or crown was wrong. There are two bugs.

### 1. "Keep mine" doesn't give the game that it offered to keep, and the next wind loses it

In a fresh browser, open tab A and leave it at the start of shire 1. In tab B blow E E E E N, to 3, 0, 3, and close B. In A paste `#shire=1&winds=EE`. The page says "You have an unfinished game here". Press Keep mine.

- **Right:** the player gets the game that they were asked about and chose to keep, at 3, 0, 3. It's the only unfinished game there is.
- **Seen:** the start, at 24, 0, 8, with nothing to undo. A reload gives the same. So does shire 1's card in the atlas, though it says "3 days left". The five winds are still saved, but one wind or hint in A replaces them for good, with no warning. README.md lets a plain link show the tab's own game, but here the page has just offered to keep another.

The question can also be untrue. With A idle as above, open `#shire=1&winds=EE` in a new tab, and then paste it in A. It says that "the link has other winds", though they're the very winds of the saved game.

### 2. On a phone, Hint shows nothing if it's asked again after Share

At 375x667 or 844x390, open `#shire=1&winds=EWEWEW`. Tap Hint, Share, and Hint again.

- **Right:** "The navigator can't pay from here in time. Undo 3 winds." comes back into sight. README.md says that a hint or a refusal stays in sight on a small screen.
- **Seen:** Share's link goes on covering it, however often Hint is tapped, until the link is hidden. The same goes for a refusal: from the start of shire 1, tap west twice, Share, and west again.

### For the owner to decide

- **A link with winds doesn't show its position if the place has another unfinished game,** though the ticket says that it does. The page asks first, and either answer drops one of the two positions. So a player can't look at a friend's reply and then go back to their own game, unless they've kept a link to it.
- **Following a hint to undo pauses at every Undo on a heavy land.** On the one below, opening took under 2 seconds and Hint took 3. Each of the 13 Undos that it asks for then took 1.5 to 2.8, or 30 seconds in all. Is that within the "second or two" that you accepted? This land has 149,212 arrangements, where README.md gives 117,951 as the most found.

      #land=AQ0FKSAfHh4FSGVhdnkgIGAggAAAAICAQGBAYEBgYIBAQCCGJyMAQCCAYER5VVOAQCBAYCSGJ2MAYGAAIGAAIGAggACAAAAAQAAAAGA&winds=NENSEWNEWESSE

- **A game that couldn't be saved is lost by a reload and then a trip.** In shire 1 blow E, fill the browser's storage, and blow E E E. The page says that it couldn't save. A reload shows 11, 0, 4, and no warning. Go to shire 2 and back, and it's at 20, 0, 7.
- **A small phone held sideways doesn't fit.** At 667x375 the game opens with half the land, the account and every wind's button off the screen, and the workshop's seventh row is cut off. README.md promises only 375x667 and 844x390.
- **The proofs stop short of the code that saves games and counts hints.** In a scratch copy, `stet prove` still passed with three slips: a link's winds replacing an unfinished game unasked, Forget also dropping shire 1's game, and a hint that wasn't counted. The page has none of them, and the tests weren't run on that copy. README.md called all three rules proved, and now says which part is.

## 2027-01-09, a second look, at 5abd54b

The code is the same as above, so those two bugs still stand. This review looked elsewhere, on the released site in Chromium.

- The picture, where the islands come nearest to the land, and the layout at 22 sizes of screen.
- The next 75 daily lands and 75 uncharted ones, each copied into the workshop, surveyed and paid, against a model written apart from the code. Every bill, ledger, treasury and crown was right.
- Real builds of three earlier releases (57c037c, 087cbc0 and b0da85a), each upgraded, rolled back and upgraded again. No game or crown was lost.
- Keys after the focused control has gone, behind each dialog, held down and with modifiers. Swipes that are cancelled, pinched or let go outside the picture. Quick taps on the winds, Undo and Next shire.
- The workshop with an input method, full storage, no network and a missing worker script. A site on plain HTTP, and a killed browser.
- 3,749 random clicks, keys, resizes and reloads in two tabs, with no panic.

There's one bug, and it's in the picture alone.

### 1. A low island hides fields in the top row, with their coins and tokens

Open this land, at 1280x800, 375x667 or 844x390. It has three islands, and the lowest covers D4 to E7. The Castle shades the tulips at D1 and E1, and has its sail at E1.

    #land=AQYDBBMfBFJvY2sgICCBgSAgICAgICAgICAgICAgIiAgICAgICAgICAkJCAgICAgICAkJCAgICAgICAkJCAgICAgICAkJCAgACA

- **Right:** D1 and E1 each show a coin of 5, and E1 shows the Castle's token, as the other shaded fields do. README.md says that the whole land is in sight, and the coins are how a player reads the bill.
- **Seen:** the rock under the lowest island is drawn over most of both fields. E1's coin is a sliver with no numeral, and D1's coin and the Castle's token are half hidden. Those two fields are 10 of the bill's 19. The account and the ledger are right.

In the shires, the worst that was found only clips a coin's edge, as at `#shire=11&winds=SNNWWW`.

### For the owner to decide

- **On a short upright phone, trying to scroll to the controls spends a day.** At 375x553, which is about what a browser's bars leave of 375x667, the winds' buttons are cut off, and Undo, Restart and Hint are off the screen. The picture fills most of the rest. In shire 1, dragging it upwards doesn't scroll, and blows north, from 24, 0, 8 to 26, 0, 7. Shire 12 also cuts off Undo at 360x640 and 768x1024.
- **With forced colors, as in a high-contrast theme, the workshop doesn't show which tool is chosen.** Choose Wheat and paint a field: all seven tools look alike, and the tip says only "Press a field to paint it."
- **At 844x390 the roster covers islands in the west of the sky.** Shire 6 opens with most of the Castle behind it. No field is covered.
- **A killed browser can lose a whole new game,** as README.md warns. Pay shire 1, blow S W E S in shire 12, and kill the browser 0.3 seconds later. The crowns are kept, and the game is gone. Killed after 3 seconds, it kept both.
