// Serves the built site on the loopback address, and opens it in a headless Chromium.
import { spawn, spawnSync } from "node:child_process";
import { once } from "node:events";
import { mkdtempSync, readFileSync, rmSync, writeFileSync } from "node:fs";
import { createServer } from "node:http";
import { tmpdir } from "node:os";
import { extname, join } from "node:path";
import { pageHelpers } from "./in_page.mjs";

const types = { ".html": "text/html", ".js": "text/javascript", ".svg": "image/svg+xml" };

function findChromium() {
  const names = [process.env.CHROME_PATH, process.env.CHROME, "chromium", "google-chrome"];
  return names.find((name) => name && spawnSync(name, ["--version"]).status === 0);
}

async function serve(folder) {
  const server = createServer((request, response) => {
    const { pathname } = new URL(request.url, "http://localhost");
    const file = join(folder, pathname === "/" ? "index.html" : pathname);
    try {
      const body = readFileSync(file);
      response.writeHead(200, { "content-type": types[extname(file)] ?? "text/plain" }).end(body);
    } catch {
      response.writeHead(404).end();
    }
  });
  await once(server.listen(0, "127.0.0.1"), "listening");
  return server;
}

// Returns a function that sends a DevTools command, and waits for its answer.
function connect(browser) {
  const waiting = new Map();
  let unread = "";
  let lastId = 0;
  browser.stdio[4].setEncoding("utf8").on("data", (text) => {
    const messages = (unread + text).split("\0");
    unread = messages.pop();
    for (const message of messages.map((each) => JSON.parse(each))) waiting.get(message.id)?.(message);
  });
  return async (method, params, sessionId) => {
    const id = ++lastId;
    browser.stdio[3].write(JSON.stringify({ id, method, params, sessionId }) + "\0");
    const { result, error } = await new Promise((resolve) => waiting.set(id, resolve));
    if (error) throw new Error(`${method}: ${error.message}`);
    return result;
  };
}

function launch(chromium, profile) {
  const flags = ["--headless", "--no-sandbox", "--remote-debugging-pipe", `--user-data-dir=${profile}`];
  flags.push("--window-size=1400,1000");
  const stdio = ["ignore", "ignore", "ignore", "pipe", "pipe"];

  // In a group of its own, it can be killed along with the processes that keep its storage.
  const child = spawn(chromium, flags, { stdio, detached: true, timeout: 400_000 });
  return { group: -child.pid, exited: once(child, "exit"), send: connect(child) };
}

// Each option may be left out:
// - `tune` is as a link names it, such as "hymn-12".
// - `screen` is `{ width, height, isPhone }`. A phone has a touch screen, and zooms out to show a page
//   that's too wide for it.
// - `isSameVisitor` shares storage with the other tabs that set it. Otherwise each is a new visitor.
// - `mutesChords` is true unless it's given.
async function openTab(browser, site, { tune, screen, isSameVisitor = false, mutesChords = true } = {}) {
  const { browserContextId } = isSameVisitor ? {} : await browser.send("Target.createBrowserContext");
  const { targetId } = await browser.send("Target.createTarget", { url: "about:blank", browserContextId });
  const { sessionId } = await browser.send("Target.attachToTarget", { targetId, flatten: true });
  const send = (method, params) => browser.send(method, params, sessionId);

  async function setScreen({ width, height, isPhone = false }) {
    await send("Emulation.setDeviceMetricsOverride", { width, height, deviceScaleFactor: 1, mobile: isPhone });
    if (isPhone) await send("Emulation.setTouchEmulationEnabled", { enabled: true });
  }

  // Runs a function in the page, and gives its result. It gets in_page.mjs's helpers, and then `values`.
  async function run(script, ...values) {
    const expression = `(${script})((${pageHelpers})(), ...${JSON.stringify(values)})`;
    const options = { expression, awaitPromise: true, returnByValue: true };
    const { result, exceptionDetails } = await send("Runtime.evaluate", options);
    if (exceptionDetails) throw new Error(result.description);
    return result.value;
  }

  if (screen) await setScreen(screen);
  await send("Page.navigate", { url: tune ? `${site}?tune=${tune}` : site });

  // A script presses pitches far faster than a player does. If each sang its chord, they would load the
  // browser, swell the notes that are being measured, and spoil a recording. So this turns that off.
  if (mutesChords) await run(({ press }) => press("Sound as I choose"));
  return { run, send, setScreen, close: () => browser.send("Target.closeTarget", { targetId }) };
}

// Calls `use` with an object that has three functions:
// - `open(options)` gives a new tab, as `openTab` does.
// - `visit(options, script, ...values)` opens a tab, runs one script in it, and closes it.
// - `crash()` kills the browser, and starts it again.
export async function withBuiltPage(use) {
  const chromium = findChromium();
  if (!chromium) return writeFileSync(process.env.SKIP_FILE, "Chromium wasn't found.");
  const server = await serve(process.env.SITE);
  const profile = mkdtempSync(join(tmpdir(), "four-shapes-"));
  let browser = launch(chromium, profile);

  const open = (options) => openTab(browser, `http://127.0.0.1:${server.address().port}/`, options);

  async function visit(options, script, ...values) {
    const tab = await open(options);
    const result = await tab.run(script, ...values);
    await tab.close();
    return result;
  }

  async function crash() {
    process.kill(browser.group, "SIGKILL");
    await browser.exited;
    browser = launch(chromium, profile);
  }

  try {
    await use({ open, visit, crash });
  } finally {
    browser.send("Browser.close").catch(() => {});
    await browser.exited;
    server.close();
    rmSync(profile, { recursive: true, force: true, maxRetries: 5 });
  }
}
