# Reviews

## 2027-01-08, of b922af9

The built page was driven in Chromium by mouse, touch and keys. No fault turned up in the rules, and no stored lot or score was lost in ordinary use. There are three small bugs.

### Tried, and found right

- 1,080 random flights, tugs, undos and reloads on 12 random lots, and 110 random edits and undos of landed drafts, against a model written for this review.
- The 60 Daily Specials from 2027-01-08. Each opened in about 2 seconds or less, and its hints landed it in par.
- Two tabs on one draft, Back to a page whose draft had changed, full storage that's then freed, the same link twice, and deleting one lot of three.
- Names with emoji, control characters or markup, and one typed through an input method. Double clicks, keys under an open dialog, a drag off the canvas, and three sizes of phone.

### Bugs

A square is (column, row), counted from 1. Tiny is as in TICKET.md.

1. **A hint on a large, crowded lot takes half a minute or more.**
   - Input: make the draft 12 by 9, with one-square cars on all of rows 1 and 2 and on (1, 3) and (2, 3). Land it and Save. Then press Up, Up, S and H. To skip the building, store this under `draft` in local storage, reload, and choose Save in the workshop:

         {"name":"Big","ship":"nibbler","rows":"abcdefghijkl\nmnopqrstuvwx\nyz..........\n............\n............\n............\n............\n............\n............\n---^--------","steps":"0 1 down, 0 2 down, 5 0 down, 6 0 down, -1 1 down, 7 6 land"}

   - Right: an answer in a few seconds. README.md says that a hint uses "a quick search", and the lot is within the workshop's limits.
   - Seen: "Our navigator is thinking…" for 29 seconds on a 4-core machine, and then "Undo a tug, and ask again." On two other lots of 26 packed cars, hints took up to 24 and 47 seconds, and with 26 scattered cars at most 3. The page still responds, but any move throws the hint away.
2. **Fly again flies a draft that's gone, and its landing is dropped without a word.**
   - Input: build Tiny, and choose Test flight. In a second tab's workshop, put a car on (7, 5). In the first, press W and L, choose Fly again, press W and L, and choose Save.
   - Right: the second flight began after the edit, and all tabs share one draft, so it should be flown on that draft and count. Failing that, the page should say that the draft has changed.
   - Seen: both flights are on the old layout, and both say "Landed in 1 tug." and offer Save. Save then says "Land a test flight first, in at most 50 tugs.", and both tabs show "No test landing yet".
3. **The button on the notice about full storage can't be read.**
   - Input: fill the site's local storage, and land lot 1 by W and L.
   - Right: a legible "Dismiss" beside "Your changes couldn't be saved on this device."
   - Seen: near-black letters on dark purple, rgb(20, 20, 22) on rgb(38, 32, 72).

### For the owner to decide

Each of these was seen, and may be as it's meant to be.

- **Should an out-of-the-way edit that spoils the flight cost the landing?** On Tiny, fly W and L, and put a lamppost on (3, 1). TICKET.md says that the landing is kept, but it's lost, as README.md says, and Undo doesn't bring it back. Keeping it would give a par that can't be made. Nothing tells the builder why it went.
- **Should a held Z repeat in the workshop?** In play it undoes once. In the workshop it goes on undoing, and there's no Redo, so a press that's a little too long emptied Tiny and cost its landing for good.
- **Should Save say when the lot is there already?** Save Tiny with par 2, then land it in 1 tug, rename it, and Save. The workshop shows "Test landing: 1 tug", and the old lot opens with its old name and par 2, and no message.
- **Should merely flying in an older tab replace a newer game?** One tab is 1 tug into a lot, and another goes on to 2. An arrow key in the first, and a reload of the second, leave both at 1.
- **Should damaged scores be mentioned?** With the end cut off the stored `scores`, Lots shows "0 of 45 stars", with no message. Unlike games and lots, all the scores share one entry.
