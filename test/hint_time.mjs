#!/usr/bin/env node
// Asks the built page for hints on the largest lots, and gives each 5 seconds.
// To draw more lots by hand: SITE=site/tmp/site test/hint_time.mjs 100
import { withSite } from "./chromium.mjs";

const big = {
  name: "Big",
  ship: "nibbler",
  rows: `abcdefghijkl\nmnopqrstuvwx\nyz..........\n${"............\n".repeat(6)}---^--------`,
  steps: "0 1 down, 0 2 down, 5 0 down, 6 0 down, -1 1 down, 7 6 land",
};

const ships = [["nibbler", 5, 3], ["lopside", 6, 4], ["mother_dough", 7, 5]];

let seed = 1;
function below(count) {
  seed = seed * 48271 % 2147483647;
  return seed % count;
}

// Whether each car has a path from one of its ends to the gate, which is at the bottom left.
function canAllLeave(grid, cars) {
  const beside = ([x, y]) => [[x - 1, y], [x + 1, y], [x, y - 1], [x, y + 1]];
  const reached = new Map([["0,8", [0, 8]]]);
  for (const square of reached.values()) {
    for (const [x, y] of beside(square)) if (grid[y]?.[x] == ".") reached.set(`${x},${y}`, [x, y]);
  }

  const hasPath = end => beside(end).some(square => reached.has(`${square}`));
  return cars.every(car => hasPath(car[0]) || hasPath(car.at(-1)));
}

// Draws a lot of 12 by 9 that a link allows. Car b boxes in car a at the top left, until one tug
// moves it right. The rest keep off the first column and the ship's corner, which is marked `#`.
function drawLot(number) {
  const [ship, width, height] = ships[number % 3];
  let grid = Array.from({ length: 9 }, (_, y) =>
    Array.from({ length: 12 }, (_, x) => x >= 12 - width && y >= 9 - height ? "#" : "."));
  [grid[0][0], grid[0][1], grid[1][1]] = ["a", "*", "b"];
  const cars = [[[0, 0]], [[1, 1]]];

  function tryToPut(mark, length, rows) {
    const [left, top, down] = [1 + below(11), below(rows), below(2)];
    const squares = Array.from({ length }, (_, i) => down ? [left, top + i] : [left + i, top]);
    if (!squares.every(([x, y]) => grid[y]?.[x] == ".")) return;
    const fuller = structuredClone(grid);
    for (const [x, y] of squares) fuller[y][x] = mark;
    if (!canAllLeave(fuller, mark == "*" ? cars : [...cars, squares])) return;
    grid = fuller;
    if (mark != "*") cars.push(squares);
  }

  const [longest, rows, lampposts] = [1 + below(3), 4 + below(6), [0, 0, 4, 40][below(4)]];
  for (let tries = 0; tries < 2000 && cars.length < 26; tries++) {
    tryToPut(String.fromCharCode(97 + cars.length), 1 + below(longest), rows);
  }

  for (let tries = 0; tries < lampposts; tries++) tryToPut("*", 1, 9);
  [grid[1][0], grid[1][1]] = ["b", "."];
  const plan = grid.map(row => row.join("").replaceAll("#", ".")).join("\n");
  const steps = `${1 - width} 0 right, ${12 - width} ${9 - height} land`;
  return { name: `Lot ${number}`, ship, rows: `${plan}\n^-----------`, steps };
}

// Tugs that mostly go up pack the cars together, which makes for a long search.
function drawKeys() {
  const keys = ["ArrowUp", "ArrowDown", "ArrowLeft", "ArrowRight", "w", "w", "w", "a", "s", "d"];
  return Array.from({ length: 60 }, () => keys[below(keys.length)]);
}

const cases = [{ lot: big, keys: ["ArrowUp", "ArrowUp", "s"] }];
for (let number = 0; number < (process.argv[2] ?? 9); number++) {
  cases.push({ lot: drawLot(number), keys: drawKeys() });
}

await withSite(process.env.SITE, async open => {
  for (const { lot, keys } of cases) {
    const tab = await open(`/#lot=${Buffer.from(JSON.stringify(lot)).toString("base64url")}`);
    await tab.waitFor(".briefing h2", RegExp(`^${lot.name}$`), 30);
    for (const key of keys) await tab.press(key);
    const asked = performance.now();
    await tab.press("h");
    try {
      const answer = await tab.waitFor(".helm [role=status]", /^Hint:|^Clear|sees no way/, 5);
      console.log(`${lot.name}, in ${Math.round(performance.now() - asked)} ms: ${answer}`);
    } catch (error) {
      console.log(`${lot.name} FAILED ${error.message}`);
      process.exitCode = 1;
    }
    await tab.close();
  }
});
