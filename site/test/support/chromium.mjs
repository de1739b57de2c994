// Serves the built site and opens it in Chromium, for what a page test can't see.
import { spawn } from "node:child_process";
import { once } from "node:events";
import { mkdtemp, readFile, rm } from "node:fs/promises";
import { createServer } from "node:http";
import { tmpdir } from "node:os";
import { extname, join } from "node:path";
import { setTimeout as sleep } from "node:timers/promises";

const types = { ".html": "text/html", ".js": "text/javascript", ".svg": "image/svg+xml" };

async function serve(folder) {
  const server = createServer(async (request, response) => {
    const { pathname } = new URL(request.url, "http://127.0.0.1");
    const file = join(folder, pathname.endsWith("/") ? "index.html" : pathname);
    const body = await readFile(file).catch(() => undefined);
    response.writeHead(body ? 200 : 404, { "content-type": types[extname(file)] ?? "text/plain" });
    response.end(body);
  });

  await once(server.listen(0, "127.0.0.1"), "listening");
  return server;
}

// Returns a function that sends one command of the DevTools protocol, and waits for its reply.
function connect(browser) {
  const waiting = new Map();
  let unread = "", lastId = 0;
  browser.stdio[4].setEncoding("utf8").on("data", text => {
    const messages = (unread + text).split("\0");
    unread = messages.pop();
    for (const message of messages.map(JSON.parse)) waiting.get(message.id)?.(message);
  });

  return (method, params = {}, sessionId) => new Promise((resolve, reject) => {
    waiting.set(++lastId, ({ error, result }) => {
      if (error) reject(new Error(`${method}: ${error.message}`));
      else resolve(result);
    });

    browser.stdio[3].write(JSON.stringify({ id: lastId, method, params, sessionId }) + "\0");
  });
}

async function openPage(send, origin) {
  const { targetId } = await send("Target.createTarget", { url: "about:blank" });
  const { sessionId } = await send("Target.attachToTarget", { targetId, flatten: true });
  const command = (method, params) => send(method, params, sessionId);
  // The window itself keeps its size, since now and then Chromium never finishes changing that.
  const resize = (width, height) => command("Emulation.setDeviceMetricsOverride", {
    width, height, deviceScaleFactor: 1, mobile: false, dontSetVisibleSize: true,
  });

  await resize(1280, 1500);
  await command("Emulation.setEmulatedMedia", {
    features: [{ name: "prefers-reduced-motion", value: "reduce" }],
  });

  // The function runs in the page, so it can use nothing but its arguments.
  async function run(action, ...args) {
    const { result, exceptionDetails } = await command("Runtime.evaluate", {
      expression: `(${action})(...${JSON.stringify(args)})`,
      awaitPromise: true,
      returnByValue: true,
      userGesture: true,
    });

    if (exceptionDetails) throw new Error(exceptionDetails.exception.description);
    return result.value;
  }

  // Presses the mouse at one point of the window, and lets it go at another.
  async function drag(from, to) {
    const held = { button: "left", buttons: 1, clickCount: 1 };
    await command("Input.dispatchMouseEvent", { type: "mousePressed", ...held, ...from });
    await command("Input.dispatchMouseEvent", { type: "mouseMoved", ...held, ...to });
    await command("Input.dispatchMouseEvent", { type: "mouseReleased", ...held, ...to });
    await settle();
  }

  async function waitFor(selector) {
    while (!await run(wanted => document.querySelector(wanted) !== null, selector)) await sleep(20);
  }

  // Waits until the page has drawn all that has happened so far.
  const settle = () => run(async () => {
    for (let frame = 0; frame < 2; frame++) await new Promise(requestAnimationFrame);
  });

  // Takes a step that leaves this page, and waits for the next one.
  async function leave(step) {
    await run(() => addEventListener("pagehide", () => window.isLeaving = false));
    await run(() => window.isLeaving = true);
    await step();
    const hasArrived = () => !window.isLeaving && document.querySelector(".road") !== null;
    while (!await run(hasArrived).catch(() => false)) await sleep(20);
    await settle();
  }

  async function press(keys) {
    for (const key of keys.split(" ")) {
      await command("Input.dispatchKeyEvent", { type: "keyDown", key });
      await command("Input.dispatchKeyEvent", { type: "keyUp", key });
      await settle();
    }
  }

  async function click(selector) {
    await waitFor(selector);
    await run(wanted => document.querySelector(wanted).click(), selector);
    await settle();
  }

  return {
    run,
    click,
    waitFor,
    press,
    drag,
    resize,
    actAsPhone: async () => {
      await command("Emulation.setTouchEmulationEnabled", { enabled: true });
      await command("Emulation.setScrollbarsHidden", { hidden: true });
    },
    setTextSize: pixels => command("Page.setFontSizes", { fontSizes: { standard: pixels } }),
    allowClipboard: isAllowed => send("Browser.setPermission", {
      permission: { name: "clipboard-write" }, setting: isAllowed ? "granted" : "denied",
    }),
    visit: address => leave(() => command("Page.navigate", { url: origin + address })),
    back: () => leave(() => run(() => history.back())),
    screenshot: async () => (await command("Page.captureScreenshot")).data,
  };
}

// Calls `work` with a page. Chromium keeps its sandbox unless the page tests' has been turned off.
export async function withPage(work) {
  const { CHROME, CHROME_PATH, SITE, STET_NO_BROWSER_SANDBOX } = process.env;
  const server = await serve(SITE);
  const profile = await mkdtemp(join(tmpdir(), "lunch-"));
  const flags = ["--headless", "--remote-debugging-pipe", `--user-data-dir=${profile}`];
  if (STET_NO_BROWSER_SANDBOX) flags.push("--no-sandbox");
  const browser = spawn(CHROME ?? CHROME_PATH ?? "chromium", flags, {
    stdio: ["ignore", "ignore", "ignore", "pipe", "pipe"], timeout: 120_000,
  });

  const closed = once(browser, "close");
  try {
    await Promise.race([
      openPage(connect(browser), `http://127.0.0.1:${server.address().port}`).then(work),
      closed.then(() => { throw new Error("Chromium stopped, or ran out of time"); }),
    ]);
  } finally {
    browser.kill();
    await closed.catch(() => {});
    server.close();
    await rm(profile, { recursive: true, force: true, maxRetries: 10 });
  }
}
