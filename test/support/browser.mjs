// Serves the built site on the loopback address, and opens it in a headless Chromium.
import { spawn, spawnSync } from "node:child_process";
import { once } from "node:events";
import { mkdtempSync, readFileSync, rmSync, writeFileSync } from "node:fs";
import { createServer } from "node:http";
import { tmpdir } from "node:os";
import { extname, join } from "node:path";

const types = { ".html": "text/html", ".js": "text/javascript", ".svg": "image/svg+xml" };

function findChromium() {
  const names = [process.env.CHROME_PATH, process.env.CHROME, "chromium", "google-chrome"];
  return names.find((name) => name && spawnSync(name, ["--version"]).status === 0);
}

async function serve(folder) {
  const server = createServer((request, response) => {
    const { pathname } = new URL(request.url, "http://localhost");
    const file = join(folder, pathname === "/" ? "index.html" : pathname);
    try {
      const body = readFileSync(file);
      response.writeHead(200, { "content-type": types[extname(file)] ?? "text/plain" }).end(body);
    } catch {
      response.writeHead(404).end();
    }
  });
  await once(server.listen(0, "127.0.0.1"), "listening");
  return server;
}

// Returns a function that sends a DevTools command, and waits for its answer.
function connect(browser) {
  const waiting = new Map();
  let unread = "";
  let lastId = 0;
  browser.stdio[4].setEncoding("utf8").on("data", (text) => {
    const messages = (unread + text).split("\0");
    unread = messages.pop();
    for (const message of messages.map((each) => JSON.parse(each))) waiting.get(message.id)?.(message);
  });
  return async (method, params, sessionId) => {
    const id = ++lastId;
    browser.stdio[3].write(JSON.stringify({ id, method, params, sessionId }) + "\0");
    const { result, error } = await new Promise((resolve) => waiting.set(id, resolve));
    if (error) throw new Error(`${method}: ${error.message}`);
    return result;
  };
}

// This runs in the page. It presses each of these buttons, and waits for one that isn't there yet.
async function press(...labels) {
  const pause = () => new Promise((resolve) => setTimeout(resolve, 5));
  for (const label of labels) {
    const find = () => [...document.querySelectorAll("button")].find(
      (button) => (button.ariaLabel ?? button.textContent.trim()) === label,
    );
    for (let tries = 0; tries < 4000 && !find(); tries++) await pause();
    if (!find()) throw new Error(`there's no button called ${label}`);
    find().click();
    await pause();
  }
}

// Calls `use` with a function that loads the page afresh, runs a function in it, and gives its
// result. That function gets `press` as its first argument. Each run is a new visitor, unless
// `isSameVisitor` is set. `use` also gets a function that kills the browser and starts it again,
// and one that opens a tab to take several steps in.
// `viewport` is the width and height to show the page at, if those matter.
export async function withBuiltPage(use, { isSameVisitor = false, viewport } = {}) {
  const chromium = findChromium();
  if (chromium) await withPage(chromium, process.env.SITE, use, isSameVisitor, viewport);
  else writeFileSync(process.env.SKIP_FILE, "Chromium wasn't found.");
}

function launch(chromium, profile) {
  const flags = ["--headless", "--no-sandbox", "--remote-debugging-pipe", `--user-data-dir=${profile}`];
  flags.push("--window-size=1400,1000");
  const stdio = ["ignore", "ignore", "ignore", "pipe", "pipe"];

  // In a group of its own, it can be killed along with the processes that keep its storage.
  const child = spawn(chromium, flags, { stdio, detached: true, timeout: 400_000 });
  return { group: -child.pid, exited: once(child, "exit"), send: connect(child) };
}

async function withPage(chromium, folder, use, isSameVisitor, viewport) {
  const server = await serve(folder);
  const profile = mkdtempSync(join(tmpdir(), "four-shapes-"));
  let browser = launch(chromium, profile);

  // A phone has a touch screen, and zooms out to show a page that's too wide for it.
  async function open({ address = "/", size = viewport, isPhone = false } = {}) {
    const { browserContextId } = isSameVisitor ? {} : await browser.send("Target.createBrowserContext");
    const { targetId } = await browser.send("Target.createTarget", { url: "about:blank", browserContextId });
    const { sessionId } = await browser.send("Target.attachToTarget", { targetId, flatten: true });
    const send = (method, params) => browser.send(method, params, sessionId);
    if (size) await send("Emulation.setDeviceMetricsOverride", { ...size, deviceScaleFactor: 1, mobile: isPhone });
    if (isPhone) await send("Emulation.setTouchEmulationEnabled", { enabled: true });
    await send("Page.navigate", { url: `http://127.0.0.1:${server.address().port}${address}` });

    async function run(script, ...values) {
      const expression = `(${script})(${press}, ...${JSON.stringify(values)})`;
      const options = { expression, awaitPromise: true, returnByValue: true };
      const { result, exceptionDetails } = await send("Runtime.evaluate", options);
      if (exceptionDetails) throw new Error(result.description);
      return result.value;
    }

    return { run, send, close: () => browser.send("Target.closeTarget", { targetId }) };
  }

  async function run(script, ...values) {
    const tab = await open();
    const result = await tab.run(script, ...values);

    // Closing a tab saves its storage, which would hide what a crash does.
    if (!isSameVisitor) await tab.close();
    return result;
  }

  async function crash() {
    process.kill(browser.group, "SIGKILL");
    await browser.exited;
    browser = launch(chromium, profile);
  }

  try {
    await use(run, crash, open);
  } finally {
    browser.send("Browser.close").catch(() => {});
    await browser.exited;
    server.close();
    rmSync(profile, { recursive: true, force: true, maxRetries: 5 });
  }
}
