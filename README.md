# Parking for a Starship

A puzzle on a canvas. An alien ship shaped like a lopsided pretzel wants to park at the mall, and its tractor beam has the same shape as the space that it needs. There are three ships, fifteen lots, and a Daily Special that's generated from the date.

- **Drag** the ship to hover anywhere, or use the arrow keys.
- **Tug** with the four arrow buttons, or W, A, S and D. Pointing at a button shows what it would move.
- **Land** (L) when the beam turns green. Fewer tugs earn more stars, and the browser keeps your best.
- Undo (Z), Restart (R) and Hint (H) cost nothing.

It's written in Stet, whose pages are experimental, and it has only been tried in Chromium.

    stet run --watch    # serves the page
    stet test           # the page tests need Chromium
    stet prove

## The rules

1. A car is caught if any of its squares is under the hull. The pretzel's holes aren't hull.
2. A tug moves each caught car one square, as one piece, and it shunts whatever it meets.
3. A chain of cars that ends at a lamppost or the fence stays put, and shunts nothing.
4. The ship lands only if its hull is inside the fence and clear of cars and lampposts, and every car has an open path to the exit.

The brief leaves some things open, and these are the choices made here.

- An open path is a line of empty squares from either end of a car to the exit, with no diagonal steps. Cars can turn any corner. The ship, lampposts and other cars all block a path, even if those cars could leave first. A car that stands on the exit needs no path.
- The gate is shut until the ship lands, so no car can be tugged out of the lot.
- The ship may hang over the fence while it tugs. Flying is free, and so is a tug that moves nothing.
- Par is the shortest solution that a search found, so it may be possible to beat it, above all in the Daily Special. Off that solution, a hint uses a quick search, which can miss a way that exists.

## What's proved

These hold for any lot, for calls that return. It isn't proved that the code never panics.

- No car ever shares a square with another car or a lamppost, or leaves the lot.
- A tug moves exactly the cars that rules 1 to 3 say, each by one square and in one piece, and loses none. It's counted just when it moves something, and flying moves no car.
- A hovering ship's landing is allowed just when rule 4 holds, so a fair one is never refused. A ship that has landed isn't on any car.
- Recording a score never drops an earlier one or makes it worse.

The proofs take the squares of each car and of each hull as given. Working those out is only tested.

## What's only tested

- Tugs and boxed-in cars agree with slow, separate models on random lots.
- Each of the fifteen lots can be solved in par. A Daily Special is built backward from a landing, and the tests replay the solutions of a few.
- Hints, undo, stars and saving.
- The page: dragging, touch, keys, small screens and what it says. The cars, the beam and the marks are read back from the canvas's pixels, on the smallest lots.

No test hears the sounds, and the rest of the artwork was checked by eye.

## The code

It's all in site/src. rules/ has the rules and their claims. puzzles/ has the lots, the solver, the generator and the scores, and picture/ draws. None of those has vars or views. session.stet has the state of play, and the other files beside it are the page.

The page uses Stet's look, icons, dialog, shortcuts and extra/undo. It leaves out toasts, since every message belongs to the current position and stays in one status line, and tooltips, since they would cover the forecast that an arrow shows.
