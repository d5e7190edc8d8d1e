# Parking for a Starship

Parking for a Starship is a puzzle that you play in a web browser. An alien ship shaped like a lopsided pretzel wants to park at the mall, and you have to clear a space for it. Its tractor beam moves every car under the hull at once. The beam has the same shape as the space that the ship needs, so a careless tug fills the gaps again.

There are three ships and fifteen lots, and each date has a Daily Special of its own. You can also build a lot and send it to a friend as a link.

## How to start

The game is written in Stet, so you need `stet`, and node 22.15 or later. Stet's pages are experimental, and this one has only been tried in Chromium.

1. Run this command in the project's top folder, and leave it running.

       stet run --watch

2. Open http://127.0.0.1:8080 in your browser. On your first visit it shows lot 1, First Contact, and says "2 cars are under the hull."
3. Press W to tug both cars up. The beam turns green, and the page says "Clear to land! Every car can reach the exit."
4. Press L to land. The page says "Landed in 1 tug, right on par.", and gives you three stars.

On later lots you'll have to fly the ship first, by dragging it or with the arrow keys. You tug with W, A, S and D, or with the four arrow buttons. If you point at one of those, or tab to it, the picture shows what it would move. Undo (Z), Restart (R) and Hint (H) cost nothing.

Each lot has a par, which is the number of tugs to aim for. Fewer tugs earn more stars, and the browser keeps your best. You can leave when you like, since each lot keeps its unfinished game. The Lots button shows every lot with its stars, and leads to the workshop, where you build your own.

## What's proved

The compiler proves these for any lot, for calls that return. It isn't proved that the code never panics, or that a search ends. The numbered rules are the four at the top of [The rules](#the-rules).

- **Cars.** No car ever shares a square with another car or a lamppost, or leaves the lot.
- **Tugs.** A tug moves exactly the cars that rules 1 to 3 say, each by one square and in one piece, and loses none. It's counted just when it moves something.
- **Flying.** The ship goes where it's sent, or to the nearest spot that keeps some of the box around it over the lot. That moves no car and costs no tug.
- **Landing.** A hovering ship's landing is allowed just when rule 4 holds, so a fair one is never refused. A ship that has landed isn't on any car, and no move changes that game again.
- **Refusals.** The reason is the first that applies of the fence, lampposts, cars under the hull and boxed-in cars. It names all the lampposts or cars that it applies to, and no others.
- **Undo.** Each undo brings back the cars, the count and the ship's spot from before the latest tug that still counts, even if the ship has flown since. That goes for up to 1,000 in a row.
- **Kept games.** Whatever was stored, a game that comes back is one that the rules reach from that lot's start, in just the number of tugs that it counts. That a game does come back, as it was left, is only tested.
- **Hints.** Whoever makes a hint's tug gets another hint with fewer tugs to go, apart from at most one switch onto the lot's own solution. So hints can't go round in circles. Every hint's plan ends with room to land, provided that the lot's own solution does. That the ship can fly to each spot in a plan is only tested.
- **Going back.** The undos that a hint asks for are the fewest that reach the lot's solution or the latest hint's plan, and Undo can make them all. It asks for a restart only if there's no such number. After either, asking again finds a way.
- **Scores.** Recording a score keeps the better of the new and the old for that lot, and changes no other lot's. Par or better earns three stars, up to three more tugs two, and any other landing one. That two different lots never share a score is only tested.
- **My lots.** Save, a link and storage put a lot through the same check. One that passes can be landed in just its par, which is 1 to 50, and nowhere without a tug. Its size, gate and number of cars are within the workshop's limits, its lampposts are inside the fence, and its name is at most 2,000 bytes. That a good lot does pass is only tested.
- **Test flights.** A flight sets the test landing's count just when it began on the draft's present layout, landed, and took fewer tugs than any landing that's kept. If the draft then passes Save's check, that count is the new lot's par. That the tugs and spots which are kept are the ones that were flown is only tested.
- **Edits.** An edit of the layout keeps the test landing just when it's out of the ship's way and a replay of the flight succeeds. A landing that's kept is unchanged, and still lands in the same count. A reset or a copy that changes the layout always costs it, a new name never does, and no edit brings one back. That the replay accepts every good flight is only tested.
- **The page.** The code that deletes one of My lots runs only after a yes to a question, and only the code for Land calls the code that records a score. That Delete removes the lot that it asked about is only tested. So is that a test flight, or building, receiving or deleting a lot, leaves the scores alone.

The words that these rules share with the code, such as a car's squares, "caught", "empty", "beside" and "blocked", are each proved to match a separate definition in plain coordinates.

Otherwise the proofs stop at the page. None says that it passes the rules the right lot, score or earlier hint, that it tells an edit from a reset or a copy, or that it draws and says what the rules answer, such as the test landing's count. None says that what's stored or put in a link is read back the same, and the draft is stored and read back at every edit. They also take each ship's shape as given, and the reading of a lot from its text plan.

## What's only tested

- **The rules.** Tugs, boxed-in cars, the green dots and runs of tugs, flights and undos agree with slow, separate models on random lots. The ships' shapes are pinned. Whatever character is typed anywhere in a sample plan, it's refused or shows in the lot.
- **The lots.** Each of the fifteen can be solved in par. Par needs every one of its tugs, there and on random dates. Seven dates are pinned to their Daily Specials, and no lot repeats in a sample month. Each Daily Special's solution is also checked as the game runs, and the generator panics if it doesn't end in a landing.
- **Hints.** Doing as they say lands the ship after random play on any of the fifteen, and on random players' lots whose solutions waste tugs. On the built page, a hint comes within 5 seconds on ten crowded lots of the largest size. The slowest takes about 2 on a 4-core machine.
- **What's stored or sent.** Random games come back as they were left, as do ones of over 1,000 tugs. Links give back the same lot, name and par, and one that's cut short anywhere is refused. One link is pinned, so that those already sent go on working. Each lot has its own best, game and mark, and adding or deleting one leaves the rest alone. The page is tried with reloads, several tabs, midnight in three time zones, damaged data and full storage.
- **The workshop.** Random edits agree with separate models, in what they do, when they're refused and when they keep the test landing. A lot is the same in whatever order it's built. Save, Fly again and Restart are tried while another tab edits at random. That an edit leaves a saved lot alone is tried on one lot.
- **The page.** It's worked by mouse, touch and keys, each shortcut but the arrows is held down on each screen, and what it says is read back. Its layout is measured in 62 windows from 320 by 256 up. Tests stand in for the speaker, a failed download and a refusal to copy, so none hears the tones themselves.
- **The picture.** The cars, lampposts and gate of all fifteen lots are read back from the canvas's pixels, as are each ship's dough, beam and outline. Forecasts, halos, warnings and the landing are each read on a lot or two. The view holds the whole lot and ship at random sizes and spots, and every car's way home from the fifteen landings touches nothing. The rest of the artwork was checked by eye.

These commands run the checks. The page tests need Chromium.

    stet prove
    stet test
    stet test --scripts    # also times hints on the built page

## Known limits

- The Dismiss button on the notice about full storage can hardly be read, since its letters are near-black on dark purple.
- With forced colors, as in a high-contrast theme, every star looks earned. A screen reader is still told the right number.
- A browser that's killed may lose its last minute of scores and tugs.

## The rules

1. A car is caught if any of its squares is under the hull. The pretzel's holes aren't hull.
2. A tug moves each caught car one square, as one piece, and it shunts whatever it meets.
3. A chain of cars that ends at a lamppost or the fence stays put, and shunts nothing.
4. The ship lands only if its hull is inside the fence and clear of cars and lampposts, and every car has an open path to the exit.

The brief in SPEC.md leaves some things open, and the rest of this section gives the choices that were made here.

### Playing

- An open path is a line of empty squares from either end of a car to the exit, with no diagonal steps. Cars can turn any corner. The ship, lampposts and other cars all block a path, even if those cars could leave first. A car that stands on the exit needs no path.
- The gate is shut until the ship lands, so no car can be tugged out of the lot.
- The ship may hover anywhere, and may hang over the fence while it tugs. Flying is free, and so is a tug that moves nothing.
- Par is the shortest solution that a search found, so it may be possible to beat it, above all in the Daily Special. None of its tugs can just be left out. A player's lot takes its solution and its par from its test landing instead.
- Undo goes back up to 1,000 tugs, and can't take back a landing.
- A held arrow key repeats. Any other shortcut acts once, however long it's held, in play and in the workshop.

### Hints

- A hint follows the lot's own solution, but skips any tugs that only bring the cars back to where they were. Off that solution it uses a quick search, which often misses a way that exists.
- On one of My lots, a hint comes within 5 seconds on an ordinary computer. To do that, its search stops after a fixed effort, so on a crowded lot it may give up sooner. There's no such limit on the fifteen lots or the Daily Special.
- A hint that finds no way gives the fewest undos that put the cars back on the lot's own solution, or on the plan of the latest hint since the lot was opened. If Undo can't go back that far, it says to restart. It undoes nothing itself.

### Unfinished games

A game is unfinished if it has a counted tug and no landing.

- Each lot keeps its own, and Lots marks it, as in "2 tugs in". Choosing the lot brings back its cars, the ship's spot, the count and every undo.
- The page opens on the lot that was last open, if its game is unfinished, and otherwise on the first lot that has no landing. With several tabs, the last lot to be chosen or played in any of them counts as last open.
- Landing, Restart or undoing every tug drops that lot's game, and no other.
- A tab never changes the game that another is showing. On the same lot, the latest change is kept. Flying is a change, but nothing that a tab does before its first counted tug is.
- Choosing the lot that's being played goes back to this tab's game, and its mark shows that count. If this tab has no tugs there, or has landed, it takes up any game that another has kept.
- A kept game that can't be read, or no longer fits its lot, is dropped. If the browser refuses to save, play goes on, and games last until the page is closed or reloaded.

### The Daily Special

- It goes by the player's own calendar, and a date has the same lot everywhere.
- Its game comes back only on its own date. One that's open at midnight plays on.
- To open on it, the page first bakes its lot again, and Build a lot can't be pressed meanwhile. If the lot can't be loaded, the page says so, opens on the first lot that has no landing, and keeps the game.
- If Lots is open at midnight, its mark and "Your best today" change with the date. In a hidden tab, they change when it's shown.

### The workshop

- Build a lot, in Lots, opens it. A reload leaves it.
- There's one draft, which all tabs share, and which survives reloads and Save. It begins as "My lot": the Nibbler, 7 by 5, empty, with the gate in column 4. It can be reset to that, or replaced by the open lot's start and name.
- A lot is 7 to 12 wide and 5 to 9 high, with up to 26 cars. An edit that would overlap two things, or leave a car, a lamppost or the gate outside the fence, is refused with its reason.
- Choose a tool (keys 1 to 8), and then a square, by a click, a tap, or the arrow keys and Enter. A car starts on that square. To move a thing, drag it, or choose Move, the thing and its new square.
- Undo (Z) takes back up to 1,000 edits, resets, copies and renamings, until the page is reloaded or another tab changes the draft.
- Save refuses if the ship could land anywhere without a tug. Otherwise it needs a test landing of at most 50 tugs.
- Save also needs a name of 1 to 30 characters, as a reader counts them, so an accented letter or an emoji is one. Spaces at its ends are dropped, and the rest may take up to 2,000 bytes of UTF-8.

### The test landing

- A test flight goes by the usual rules, with no par, Hint, score or kept game. The open lot's game waits meanwhile. A flight plays on if another tab edits the draft, but Fly again and Restart begin on the draft as it is now.
- A landing counts only if the layout is then the one that the flight began on, whatever the name. If it isn't, or if another tab's edit costs the landing while that's still shown, the page says so, and offers no Save.
- The draft keeps its shortest landing, even one that wastes tugs, and the first wins a tie. It survives reloads and Save. The workshop shows its count, even one over 50, or "No test landing yet".
- An edit keeps the landing, with its count, if it's out of the ship's way and the same flight would still land in the same count. A new lamppost may block a tugged car, say, or a moved gate box one in, and Save could then make a lot that can't be landed in its par.
- An edit is out of the ship's way if it changes the gate's column, or a car or lamppost that has no square, before or after, that was under the hull at one of that flight's tugs or at its landing. Squares that were only flown over don't count, and nor does a tug that moved nothing or was undone.
- Any other edit costs the landing, including a change of ship, width or height, and a reset or a copy, however little that changes. Nothing costs it that changes only the name, or changes nothing.
- Undoing an edit goes by the same rules as making it. A landing that's lost doesn't come back.

### My lots

- Saving a lot or opening its link adds it to My lots, newest first, and opens it. It never changes after that.
- Lots with the same ship, size, gate, lampposts and cars are one lot, and a one-square car has no direction. Adding it again opens the one that's there, with its name, par and place in the list.
- Each has its own best, stars, unfinished game and mark, whatever its name. Its stars aren't among the 45.
- A link holds the whole lot after its `#`, which is taken off the address once it's read. One that can't be read, or whose lot Save would refuse, changes nothing, and the page says so. If copying a link is refused, it's shown.
- Delete asks first, and removes the lot and its game, but not its best. If it's open, the first lot that has no landing opens. Another tab that has it open plays on, but keeps no game.
- A stored lot that's damaged is left out, until it's added again. If the browser refuses to store one, the page says so, and it can be played and shared for this visit.

### The picture

- The tug buttons lie beside the canvas, and cover none of it.
- In any window of at least 320 by 256 CSS pixels, the canvas is at least 200 each way, and the first draft's squares at least 24. The page may scroll down, but not sideways. A finger on the lot doesn't scroll it, so there's always room for one elsewhere.
- The view slides and shrinks as far as it must to keep the whole ship in it, once that has flown in.
- The hull's squares are lit and its holes are dark. A caught car has a yellow ring, and cars and lampposts show through the dough.

### What must always hold

- A game that comes back is one that the rules reach from that lot's start, in just the number of tugs that it shows.
- Choosing a marked lot brings back a game with just that many tugs.
- Whoever does as Hint says, from any position, ends by landing.
- No best score is lost or made worse.
- Every one of My lots, wherever it came from, can be landed in just its par, and not without a tug.
- The count that the workshop shows is the par that Save gives a new lot.
- A test landing that offers Save was flown on the draft as it then stood.
- No edit changes a lot that's already saved.
- A copied link gives a fresh browser the same lot, name and par.
- Building, receiving or deleting a lot never changes a best score, or another lot's game.

## The code

The code is in site/src, and the styles are in site/style.css. These four folders have no vars or views.

- **rules/** has the rules and their claims. moves.stet there has all that concerns a run of tugs, from its replay to its text form.
- **puzzles/** has the fifteen lots, the Daily Special's generator, the searches behind hints, the scores and the form in which a game is kept.
- **building/** has layouts, the draft, the check of a player's lot and its link.
- **picture/** draws on the canvas.

The files beside those folders are the page.

- **State.** open_lot.stet has the open lot and its game, drafting.stet the draft, and test_flight.stet the game on the draft. piloting.stet works whichever of the two games is on the screen, and advice.stet has the replies and hints. session.stet moves between screens and lots.
- **Storage.** saves.stet keeps unfinished games, progress.stet the scores, and my_lots.stet the player's lots.
- **Views.** app.stet is the frame. panel.stet and stage.stet are the play screen, workshop.stet and board.stet the workshop, picker.stet and shelf.stet the Lots dialog, and help.stet the Help. They share badges.stet and tugs_in.stet.
- **The rest.** keyboard.stet has the keys, links.stet the links, sounds.stet the sounds and wording.stet the sentences. bakery.stet gets a Daily Special, and background.stet runs that and the hints off the page's thread.

Most tests lie beside the file that they try, in a .tests file of the same name. windows.tests, midnight.tests and kept_landing.tests each follow one subject across several files. The page tests share the helpers in driver.tests, builder.tests, calendar.tests and picture/reader.tests, and the sample lots are in rules/samples.tests and building/sample_layouts.tests. The script that times hints is in test/, at the project's top.

The page uses Stet's look, icons, dialog, shortcuts, toasts and extra/undo. Toasts are only for links and storage, since any other message belongs to the position or the draft, and stays in one status line. It leaves out tooltips, since they would cover the forecast that an arrow shows. extra/undo serves the workshop but not the game, since a kept game needs every tug from the start, and a History neither shows its steps nor holds them all.
