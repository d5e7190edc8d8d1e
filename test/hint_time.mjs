#!/usr/bin/env node
// Asks the built page for hints on the largest lots, and gives each 5 seconds.
import { withSite } from "./chromium.mjs";

const big = {
  name: "Big",
  ship: "nibbler",
  rows: `abcdefghijkl\nmnopqrstuvwx\nyz..........\n${"............\n".repeat(6)}---^--------`,
  steps: "0 1 down, 0 2 down, 5 0 down, 6 0 down, -1 1 down, 7 6 land",
};

const cases = [{ lot: big, keys: ["ArrowUp", "ArrowUp", "s"] }];

await withSite(process.env.SITE, async open => {
  for (const { lot, keys } of cases) {
    const tab = await open(`/#lot=${Buffer.from(JSON.stringify(lot)).toString("base64url")}`);
    await tab.waitFor(".briefing h2", RegExp(`^${lot.name}$`), 30);
    for (const key of keys) await tab.press(key);
    const asked = performance.now();
    await tab.press("h");
    try {
      const answer = await tab.waitFor(".helm [role=status]", /^Hint:|^Clear|sees no way/, 5);
      console.log(`${lot.name}, in ${Math.round(performance.now() - asked)} ms: ${answer}`);
    } catch (error) {
      console.log(`${lot.name} FAILED ${error.message}`);
      process.exitCode = 1;
    }
    await tab.close();
  }
});
