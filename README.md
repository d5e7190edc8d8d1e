# Parking for a Starship

A puzzle on a canvas. An alien ship shaped like a lopsided pretzel wants to park at the mall, and its tractor beam has the same shape as the space that it needs. There are three ships, fifteen lots, and a Daily Special that's generated from the date.

- **Drag** the ship to hover anywhere, or use the arrow keys.
- **Tug** with the four arrow buttons, or W, A, S and D. Pointing at a button, or tabbing to it, shows what it would move.
- **Land** (L) when the beam turns green. Fewer tugs earn more stars, and the browser keeps your best, which Lots shows.
- Undo (Z), Restart (R) and Hint (H) cost nothing.
- **Leave** when you like. Each lot keeps its unfinished game.
- **Build** a lot of your own from Lots, and send it to a friend as a link.

It's written in Stet, whose pages are experimental, and it has only been tried in Chromium.

    stet run --watch    # serves the page
    stet test           # the page tests need Chromium
    stet test --scripts # also times hints on the built page
    stet prove

## The rules

1. A car is caught if any of its squares is under the hull. The pretzel's holes aren't hull.
2. A tug moves each caught car one square, as one piece, and it shunts whatever it meets.
3. A chain of cars that ends at a lamppost or the fence stays put, and shunts nothing.
4. The ship lands only if its hull is inside the fence and clear of cars and lampposts, and every car has an open path to the exit.

The brief leaves some things open, and these are the choices made here.

- An open path is a line of empty squares from either end of a car to the exit, with no diagonal steps. Cars can turn any corner. The ship, lampposts and other cars all block a path, even if those cars could leave first. A car that stands on the exit needs no path.
- The gate is shut until the ship lands, so no car can be tugged out of the lot.
- The ship may hang over the fence while it tugs. Flying is free, and so is a tug that moves nothing.
- Par is the shortest solution that a search found, so it may be possible to beat it, above all in the Daily Special. None of its tugs can just be left out. Off that solution, a hint uses a quick search, which often misses a way that exists.
- A hint on one of My lots comes within 5 seconds on an ordinary computer. To do that, its search stops after a fixed effort, so on a crowded lot it may give up sooner, and ask for undos. There's no such limit on the fifteen lots or the Daily Special.
- The Daily Special goes by the player's own calendar, and a date has the same lot everywhere.
- Undo goes back up to 1,000 tugs, and can't take back a landing.
- A held arrow key repeats. Any other shortcut acts once, however long it's held, in play and in the workshop.
- A hint that finds no way gives the fewest undos that put the cars back on the lot's own solution, or on the plan of the latest hint since the lot was opened. If Undo can't go back that far, it says to restart. It undoes nothing itself.

### Unfinished games

A game is unfinished if it has a counted tug and no landing.

- Each lot keeps its own, and Lots marks it, as in "2 tugs in". Choosing the lot brings back its cars, the ship's spot, the count and every undo.
- The page opens on the lot that was last open, if its game is unfinished, and otherwise on the first lot that has no landing. With several tabs, the last lot to be chosen or played in any of them counts as last open.
- Landing, Restart or undoing every tug drops that lot's game, and no other.
- A Daily Special's game comes back only on its own date. One that's open at midnight plays on. To open on it, the page first bakes its lot again. If that can't be loaded, it says so, opens on the first lot that has no landing, and keeps the game.
- If Lots is open at midnight, the Daily Special's mark and "Your best today" change with the date. In a hidden tab, they change when it's shown.
- A tab never changes the game that another is showing. On the same lot, the latest change is kept. Flying is a change, but nothing that a tab does before its first counted tug is.
- Choosing the lot that's being played goes back to this tab's game, and its mark shows that count. If this tab has no tugs there, or has landed, it takes up any game that another has kept.
- A kept game that can't be read, or no longer fits its lot, is dropped. If the browser refuses to save, play goes on, and games last until the page is closed or reloaded.

### The workshop

- Build a lot, in Lots, opens it, except while the page is still baking the Daily Special that it opens on. A reload leaves it.
- There's one draft, which all tabs share. It survives reloads and Save, and so does its test landing. It begins as "My lot": the Nibbler, 7 by 5, empty, with the gate in column 4. It can be reset to that, or replaced by the open lot's start and name.
- A lot is 7 to 12 wide and 5 to 9 high, with up to 26 cars. An edit that would overlap two things, or leave a car, a lamppost or the gate outside the fence, is refused with its reason.
- Choose a tool (keys 1 to 8), and then a square, by a click, a tap, or the arrow keys and Enter. A car starts on that square. To move a thing, drag it, or choose Move, the thing and its new square.
- Undo (Z) takes back up to 1,000 edits, resets, copies and renamings, until the page is reloaded or another tab changes the draft.
- A test flight goes by the usual rules, with no par, Hint, score or kept game. The open lot's game waits meanwhile.
- A flight plays on if another tab edits the draft, but Fly again and Restart begin on the draft as it is now. A landing doesn't count if the layout is then not the one that the flight began on. The page says so, and offers no Save. It does the same if another tab's edit costs the landing while that's still shown. A new name changes none of this.
- Save refuses if the ship could land anywhere without a tug. Otherwise it needs a test landing of at most 50 tugs.
- The shortest landing is kept and sets par, even if it wastes tugs, and the first wins a tie. Hints follow it, but skip any tugs that only bring the cars back to where they were.
- The workshop shows that landing's count, even one over 50, or "No test landing yet".
- Save also needs a name of 1 to 30 characters, as a reader counts them, so an accented letter or an emoji is one. Spaces at its ends are dropped, and the rest may take up to 2,000 bytes of UTF-8.

### Edits and the test landing

- An edit that's out of the ship's way keeps the landing, with its count. That's a change of the gate's column, or of a car or lamppost that has no square, before or after, that was under the hull at one of that flight's tugs or at its landing. Holes aren't hull. Squares that were only flown over don't count, and nor does a tug that moved nothing or was undone.
- **Even such an edit costs the landing if the same flight would no longer land in the same count.** A new lamppost may block a tugged car, say, or a moved gate box one in. Otherwise Save could make a lot that can't be landed in its par.
- Any other edit costs it, including a change of ship, width or height, and a reset or a copy, however little that changes. Nothing costs it that changes only the name, or changes nothing.
- Undoing an edit goes by the same rules as making it. A landing that's lost doesn't come back.

### My lots

- Saving a lot or opening its link adds it to My lots, newest first, and opens it. It never changes after that.
- Lots with the same ship, size, gate, lampposts and cars are one lot, and a one-square car has no direction. Adding it again opens the one that's there, with its name, par and place in the list.
- Each has its own best, stars, unfinished game and mark, whatever its name. Its stars aren't among the 45.
- A link holds the whole lot after its `#`, which is taken off the address once it's read. One that can't be read, or whose lot Save would refuse, changes nothing, and the page says so. If copying a link is refused, it's shown.
- Delete asks first, and removes the lot and its game, but not its best. If it's open, the first lot that has no landing opens. Another tab that has it open plays on, but keeps no game.
- A stored lot that's damaged is left out, until it's added again. If the browser refuses to store one, the page says so, and it can be played and shared for this visit.

### The picture

- The tug buttons lie beside the canvas, and cover none of it.
- In any window of at least 320 by 256 CSS pixels, the canvas is at least 200 each way, and the first draft's squares at least 24. The page may scroll down, but not sideways. A finger on the lot doesn't scroll it, so there's always room for one elsewhere.
- The view slides and shrinks as far as it must to keep the whole ship in it, once that has flown in.
- The hull's squares are lit and its holes are dark. A caught car has a yellow ring, and cars and lampposts show through the dough.

### What must always hold

- A game that comes back is one that the rules reach from that lot's start, in just the number of tugs that it shows.
- Choosing a marked lot brings back a game with just that many tugs.
- Whoever does as Hint says, from any position, ends by landing.
- No best score is lost or made worse.
- Every one of My lots, wherever it came from, can be landed in just its par, and not without a tug.
- The count that the workshop shows is the par that Save gives a new lot.
- A test landing that offers Save was flown on the draft as it then stood.
- No edit changes a lot that's already saved.
- A copied link gives a fresh browser the same lot, name and par.
- Building, receiving or deleting a lot never changes a best score, or another lot's game.

## What's proved

These hold for any lot, for calls that return. It isn't proved that the code never panics, or that a search ends.

- **Cars.** No car ever shares a square with another car or a lamppost, or leaves the lot.
- **Tugs.** A tug moves exactly the cars that rules 1 to 3 say, each by one square and in one piece, and loses none. It's counted just when it moves something.
- **Flying.** The ship goes where it's sent, or to the nearest spot that keeps some of the box around it over the lot. That moves no car and costs no tug.
- **Landing.** A hovering ship's landing is allowed just when rule 4 holds, so a fair one is never refused. A ship that has landed isn't on any car, and no move changes that game again.
- **Refusals.** The reason is the first that applies of the fence, lampposts, cars under the hull and boxed-in cars. It names all the lampposts or cars that it applies to, and no others.
- **Undo.** Each undo brings back the cars, the count and the ship's spot from before the latest tug that still counts, even if the ship has flown since. That goes for up to 1,000 in a row.
- **Kept games.** Whatever was stored, a game that comes back is one that the rules reach from that lot's start, in just the number of tugs that it counts. That a game does come back, as it was left, is only tested.
- **Hints.** Whoever makes a hint's tug gets another hint with fewer tugs to go, apart from at most one switch onto the lot's own solution. So hints can't go round in circles. Every hint's plan ends with room to land, provided that the lot's own solution does. That the ship can fly to each spot in a plan is only tested.
- **Going back.** The undos that a hint asks for are the fewest that reach the lot's solution or the latest hint's plan, and Undo can make them all. It asks for a restart only if there's no such number. After either, asking again finds a way.
- **Scores.** Recording a score keeps the better of the new and the old for that lot, and changes no other lot's. Par or better earns three stars, up to three more tugs two, and any other landing one. That two different lots never share a score is only tested.
- **My lots.** Save, a link and storage put a lot through the same check. One that passes can be landed in just its par, which is 1 to 50, and nowhere without a tug. Its size, gate and number of cars are within the workshop's limits, its lampposts are inside the fence, and its name is at most 2,000 bytes. That a good lot does pass is only tested.
- **Test flights.** A flight sets the test landing's count just when it began on the draft's present layout, landed, and took fewer tugs than any landing that's kept. If the draft then passes Save's check, that count is the new lot's par. That the tugs and spots which are kept are the ones that were flown is only tested.
- **Edits.** An edit of the layout keeps the test landing just when it's out of the ship's way and a replay of the flight succeeds. A landing that's kept is unchanged, and still lands in the same count. A reset or a copy that changes the layout always costs it, a new name never does, and no edit brings one back. That the replay accepts every good flight is only tested.
- **The page.** The code that deletes one of My lots runs only after a yes to a question, and only the code for Land calls the code that records a score. That Delete removes the lot that it asked about is only tested. So is that a test flight, or building, receiving or deleting a lot, leaves the scores alone.

The words that these rules share with the code, such as a car's squares, "caught", "empty", "beside" and "blocked", are each proved to match a separate definition in plain coordinates.

Otherwise the proofs stop at the page. None says that it passes the rules the right lot, score or earlier hint, that it tells an edit from a reset or a copy, or that it draws and says what the rules answer, such as the test landing's count. None says that what's stored or put in a link is read back the same, and the draft is stored and read back at every edit. They also take each ship's shape as given, and the reading of a lot from its text plan.

## What's checked as it runs

Each Daily Special's solution is replayed by the rules before the lot is given out. If it didn't end in a landing, the generator would panic.

## What's only tested

- Tugs, boxed-in cars and the green dots agree with slow, separate models on random lots, and so does a run of tugs, flights and undos.
- The ships' shapes, and that each of the fifteen lots can be solved in par.
- That par needs every one of its tugs, on the fifteen lots and on random dates.
- Seven dates are pinned to their Daily Specials, and one is read back from the page in two time zones. No lot repeats in a sample month.
- Doing as the hints say lands the ship, from the start of a few lots, and after random tugs, undos and hints on any of the fifteen.
- That a hint comes within 5 seconds, on the built page, for ten crowded lots of the largest size. The slowest takes about 2 seconds on a 4-core machine.
- Whatever character is typed anywhere in a sample plan, it's refused or shows in the lot.
- Saving scores, including two tabs that play at once, and that each lot shows its own best. A browser that's killed may still lose its last minute of scores and tugs.
- Keeping games: random ones come back as they were left, and so do ones of over 1,000 tugs. The page is tried with reloads, several tabs, midnight, damaged games and full storage, and its marks are read back. Lots is left open over midnight, shown and hidden, in three time zones.
- Random edits agree with a separate model, in what they do and when they're refused. A lot is the same in whatever order it's built. The workshop is tried by mouse, touch and keys, in two tabs, and on a phone.
- Random edits and undos of the fifteen lots keep the test landing just when a separate model does. A kept landing is tried with reloads and two tabs, and then saved. That an edit leaves a saved lot alone is tried on one lot.
- When a test landing offers Save, and which draft Fly again and Restart begin on, with another tab's edits at random before, during and after flights.
- Links give back the same lot, name and par, for random lots and names, and one that's cut short anywhere is refused. One link is pinned, so that those already sent go on working. Hints land random lots whose solutions waste tugs.
- That each of My lots has its own best and game, and that adding or deleting one leaves the rest alone. They're tried with two tabs, damaged lots and full storage. Delete is tried only on a list of one lot.
- That sounds are played unless they're muted, and what's said when a hint or a Daily Special can't be loaded, or a link can't be copied. These tests stand in for the speaker, the failed download and the refusal.
- The page: dragging, touch, keys, small screens and what it says. Each shortcut but the arrows is held down on each screen.
- The picture, from the canvas's pixels: the cars, lampposts and gate of all fifteen lots, and each ship's dough, beam and outline. Forecasts, halos, warnings and the landing are each read on a lot or two.
- The canvas's size, and that no control overlaps another or spills sideways, in 62 windows from 320 by 256 up. Scrolling by touch is tried in the smallest.
- That the view holds the whole lot and ship, for random sizes and spots, and that the tug buttons stay off the canvas.
- After each lot's landing, every car's way home keeps off the ship, the lampposts and the parked cars.

No test hears the tones themselves. The rest of the artwork was checked by eye.

## The code

It's all in site/src. rules/ has the rules and their claims. puzzles/ has the lots, the solver, the generator, the scores and the form in which a game is kept, building/ has layouts, the draft, the check of a player's lot and its link, and picture/ draws. None of those has vars or views. session.stet has the state of play and drafting.stet the workshop's, saves.stet stores unfinished games and my_lots.stet the player's lots, and the other files beside them are the page. test/ has the script that times hints.

The page uses Stet's look, icons, dialog, shortcuts, toasts and extra/undo. Toasts are only for links and storage, since any other message belongs to the position or the draft, and stays in one status line. It leaves out tooltips, since they would cover the forecast that an arrow shows. extra/undo serves the workshop but not the game, since a kept game needs every tug from the start, and a History neither shows its steps nor holds them all.
