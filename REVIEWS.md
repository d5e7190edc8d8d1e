# Reviews

## 2027-01-08, of b922af9

The built page was driven in Chromium by mouse, touch and keys. No fault turned up in the rules, and no stored lot or score was lost in ordinary use. There are three small bugs.

### Tried, and found right

- 1,080 random flights, tugs, undos and reloads on 12 random lots, and 110 random edits and undos of landed drafts, against a model written for this review.
- The 60 Daily Specials from 2027-01-08. Each opened in about 2 seconds or less, and its hints landed it in par.
- Two tabs on one draft, Back to a page whose draft had changed, full storage that's then freed, the same link twice, and deleting one lot of three.
- Names with emoji, control characters or markup, and one typed through an input method. Double clicks, keys under an open dialog, a drag off the canvas, and three sizes of phone.

### Bugs

A square is (column, row), counted from 1. Tiny is as in TICKET.md.

1. **A hint on a large, crowded lot takes half a minute or more.**
   - Input: make the draft 12 by 9, with one-square cars on all of rows 1 and 2 and on (1, 3) and (2, 3). Land it and Save. Then press Up, Up, S and H. To skip the building, store this under `draft` in local storage, reload, and choose Save in the workshop:

         {"name":"Big","ship":"nibbler","rows":"abcdefghijkl\nmnopqrstuvwx\nyz..........\n............\n............\n............\n............\n............\n............\n---^--------","steps":"0 1 down, 0 2 down, 5 0 down, 6 0 down, -1 1 down, 7 6 land"}

   - Right: an answer in a few seconds. README.md says that a hint uses "a quick search", and the lot is within the workshop's limits.
   - Seen: "Our navigator is thinking…" for 29 seconds on a 4-core machine, and then "Undo a tug, and ask again." On two other lots of 26 packed cars, hints took up to 24 and 47 seconds, and with 26 scattered cars at most 3. The page still responds, but any move throws the hint away.
2. **Fly again flies a draft that's gone, and its landing is dropped without a word.**
   - Input: build Tiny, and choose Test flight. In a second tab's workshop, put a car on (7, 5). In the first, press W and L, choose Fly again, press W and L, and choose Save.
   - Right: the second flight began after the edit, and all tabs share one draft, so it should be flown on that draft and count. Failing that, the page should say that the draft has changed.
   - Seen: both flights are on the old layout, and both say "Landed in 1 tug." and offer Save. Save then says "Land a test flight first, in at most 50 tugs.", and both tabs show "No test landing yet".
3. **The button on the notice about full storage can't be read.**
   - Input: fill the site's local storage, and land lot 1 by W and L.
   - Right: a legible "Dismiss" beside "Your changes couldn't be saved on this device."
   - Seen: near-black letters on dark purple, rgb(20, 20, 22) on rgb(38, 32, 72).

### For the owner to decide

Each of these was seen, and may be as it's meant to be.

- **Should an out-of-the-way edit that spoils the flight cost the landing?** On Tiny, fly W and L, and put a lamppost on (3, 1). TICKET.md says that the landing is kept, but it's lost, as README.md says, and Undo doesn't bring it back. Keeping it would give a par that can't be made. Nothing tells the builder why it went.
- **Should a held Z repeat in the workshop?** In play it undoes once. In the workshop it goes on undoing, and there's no Redo, so a press that's a little too long emptied Tiny and cost its landing for good.
- **Should Save say when the lot is there already?** Save Tiny with par 2, then land it in 1 tug, rename it, and Save. The workshop shows "Test landing: 1 tug", and the old lot opens with its old name and par 2, and no message.
- **Should merely flying in an older tab replace a newer game?** One tab is 1 tug into a lot, and another goes on to 2. An arrow key in the first, and a reload of the second, leave both at 1.
- **Should damaged scores be mentioned?** With the end cut off the stored `scores`, Lots shows "0 of 45 stars", with no message. Unlike games and lots, all the scores share one entry.

## 2027-01-08, second review, of 21b20ef

This one looked where the first didn't: at the browser's settings, real failures, odd links and the calendar. It drove the built page in Chromium, with the screens, colors, languages and clock emulated. No score, saved lot or draft was lost. There are three small bugs, all in what's shown. The code hasn't changed, so the first review's bugs and questions still stand.

### Tried, and found right

- The 3,600 Daily Specials from 2027-01-08, made by the generator outside the page. None panicked, repeated or could be landed in one tug, and each has a par of 3 to 6. The slowest, 2027-12-23, takes about 3 seconds on the page. The date is right in five locales, from UTC−12 to UTC+14.
- 2,400 random keys, buttons, links and reloads in three tabs that share a browser. None panicked, made a score worse or changed a saved lot.
- Failures that the tests only stand in for: a worker's script that's missing or cut off and then comes back, and a browser that blocks all storage. Copy link also says "Link copied." over plain HTTP.
- Links with huge numbers, 100,000 tugs, a 700 by 700 plan, deeply nested JSON, half an emoji or bad percent signs.
- Back to a page whose scores and lots another tab has changed, storage cleared while Lots is open, and a Daily Special that opens under Delete's question.
- A held Enter on a tug, Land and Edit, Caps Lock, refused changes of width by keys, and six slow hints canceled in a row. A list of 405 of My lots opens in under a second.

### Bugs

1. **The lot all but vanishes in a small window that's wider than it's tall.**
   - Input: open the page at 390 by 350 CSS pixels, which is about half of a phone's split screen. Or at 360 by 320, or at 320 by 256, which is a window of 1280 by 1024 zoomed to 400%.
   - Right: a lot that can be seen and played, even if the page has to scroll. At 390 by 400 it does scroll, and the canvas is 390 wide.
   - Seen: at 390 by 350 the canvas is 30 pixels wide, so a square is under 4. At the other two sizes it's 0 wide, and there's no lot to scroll to. The workshop's squares are 10, 7 and 0 pixels.
2. **With a high-contrast theme, every lot shows three stars.**
   - Input: turn on forced colors, as a Windows contrast theme does, or emulate `forced-colors: active`. Open Lots in a fresh browser. Then, on lot 1, press Left, Left, Down, D, A, D, A, Right, Right, Up, W and L.
   - Right: no stars on a lot with no landing, and one for 5 tugs on a par of 1, as Help says.
   - Seen: all fifteen lots have three solid stars, under "0 of 45 stars", so there's no telling which are done. The landing shows three solid stars too. What a screen reader is given is right.
3. **If Lots is open over midnight, the Daily Special keeps yesterday's mark.**
   - Input: at 23:50 on 2027-01-08, choose the Daily Special, and press H and S. Open Lots, and at 00:10 choose "Play the Daily Special".
   - Right: no mark after midnight, since README.md says that choosing a marked lot brings its game back, and this game's date is over.
   - Seen: the button still says "1 tug in", and opens 2027-01-09 with 0 tugs. That replaces the game which could have played on, and there's no way back to it.

### For the owner to decide

- **Should the letter keys work on a keyboard that isn't Latin?** With a Russian layout, the D key types "в" and doesn't tug. The buttons are then the only way.
- **Should a second finger take the ship from the first?** Touch the canvas during a drag, and the ship jumps there. After that finger lifts, the first one no longer moves it. It costs no tug.
- **Should a name have to be visible?** A link whose name is one zero-width space (U+200B) is accepted, and opens a lot with a blank title.
