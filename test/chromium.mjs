// Serves the built site, and opens it in Chromium on the real clock, which a page test doesn't have.
import { spawn } from "node:child_process";
import { once } from "node:events";
import { mkdtemp, readFile, rm } from "node:fs/promises";
import { createServer } from "node:http";
import { tmpdir } from "node:os";
import { extname, join } from "node:path";
import { setTimeout as sleep } from "node:timers/promises";

const types = { ".html": "text/html", ".js": "text/javascript", ".svg": "image/svg+xml" };

async function serve(site) {
  const server = createServer(async (request, response) => {
    const path = join(site, request.url == "/" ? "index.html" : request.url);
    const body = await readFile(path).catch(() => null);
    response.writeHead(body ? 200 : 404, { "content-type": types[extname(path)] ?? "text/plain" });
    response.end(body);
  });
  await once(server.listen(0, "127.0.0.1"), "listening");
  return server;
}

// Gives a function that sends a command of the DevTools protocol, and waits for its answer.
function connect(browser) {
  const waiting = [];
  let unread = "";
  browser.stdio[4].setEncoding("utf8").on("data", data => {
    const messages = (unread + data).split("\0");
    unread = messages.pop();
    for (const message of messages.map(text => JSON.parse(text))) waiting[message.id]?.(message);
  });
  return (method, params, sessionId) => new Promise((resolve, reject) => {
    const id = waiting.length;
    waiting.push(({ result, error }) => error ? reject(Error(error.message)) : resolve(result));
    browser.stdio[3].write(JSON.stringify({ id, method, params, sessionId }) + "\0");
  });
}

async function openTab(send, url) {
  const { targetId } = await send("Target.createTarget", { url });
  const { sessionId } = await send("Target.attachToTarget", { targetId, flatten: true });
  return {
    close: () => send("Target.closeTarget", { targetId }),

    async press(key) {
      for (const type of ["keyDown", "keyUp"]) {
        await send("Input.dispatchKeyEvent", { type, key }, sessionId);
      }
    },

    // Waits until an element's text matches, and gives that text.
    async waitFor(selector, pattern, seconds) {
      const expression = `document.querySelector(${JSON.stringify(selector)})?.textContent ?? ""`;
      const deadline = performance.now() + 1000 * seconds;
      for (;;) {
        const { result } = await send("Runtime.evaluate", { expression }, sessionId);
        if (performance.now() > deadline) throw Error(`after ${seconds} s: "${result.value}"`);
        if (pattern.test(result.value)) return result.value;
        await sleep(50);
      }
    },
  };
}

// `steps` is given a function that opens a tab at a path.
export async function withSite(site, steps) {
  const server = await serve(site);
  const profile = await mkdtemp(join(tmpdir(), "starship-"));
  const flags = ["--headless", "--remote-debugging-pipe", `--user-data-dir=${profile}`];

  // Chromium's sandbox won't start for root.
  if (process.getuid?.() == 0) flags.push("--no-sandbox");
  const stdio = ["ignore", "ignore", "ignore", "pipe", "pipe"];
  const browser = spawn(process.env.CHROME_PATH ?? "chromium", flags, { stdio });
  const send = connect(browser);
  try {
    await steps(path => openTab(send, `http://127.0.0.1:${server.address().port}${path}`));
  } finally {
    send("Browser.close");
    await once(browser, "exit");
    server.close();
    await rm(profile, { recursive: true, force: true, maxRetries: 5 });
  }
}
