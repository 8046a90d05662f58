// Opens the built site in Chromium, for what a page test can't do: press a key on another keyboard
// layout, read a real clock, force the colors, or measure a line of text.
import { spawn } from "node:child_process";
import { once } from "node:events";
import { mkdtemp, readFile, rm } from "node:fs/promises";
import { createServer } from "node:http";
import { tmpdir } from "node:os";
import { extname, join } from "node:path";

const types = { ".html": "text/html", ".css": "text/css", ".js": "text/javascript" };

async function serveSite() {
  const server = createServer(async (request, response) => {
    const path = request.url.split("?")[0].slice(1) || "index.html";
    const body = await readFile(join(process.env.SITE, path)).catch(() => null);
    response.writeHead(body ? 200 : 404, { "content-type": types[extname(path)] ?? "text/plain" });
    response.end(body);
  });
  await once(server.listen(0, "127.0.0.1"), "listening");
  return server;
}

// Chromium reads commands from descriptor 3 and answers on 4, each ended by a zero byte.
function connect(browser) {
  const waiting = new Map();
  let unread = "";
  browser.stdio[4].setEncoding("utf8").on("data", (text) => {
    const messages = (unread + text).split("\0");
    unread = messages.pop();
    for (const message of messages.map((json) => JSON.parse(json))) waiting.get(message.id)?.(message);
  });
  return async (method, params, sessionId) => {
    const id = waiting.size + 1;
    browser.stdio[3].write(JSON.stringify({ id, method, params, sessionId }) + "\0");
    const { result, error } = await new Promise((resolve) => waiting.set(id, resolve));
    if (error || result.exceptionDetails) throw new Error(JSON.stringify(error ?? result));
    return result;
  };
}

export async function withTab(use) {
  const server = await serveSite();
  const profile = await mkdtemp(join(tmpdir(), "low-wires-"));
  const flags = ["--headless", "--remote-debugging-pipe", `--user-data-dir=${profile}`];
  if (process.getuid() === 0) flags.push("--no-sandbox"); // It won't start as root otherwise.
  const browser = spawn(process.env.CHROME_PATH ?? "chromium", flags, {
    stdio: ["ignore", "ignore", "ignore", "pipe", "pipe"],
  });
  const call = connect(browser);
  try {
    const { targetId } = await call("Target.createTarget", { url: "about:blank" });
    const { sessionId } = await call("Target.attachToTarget", { targetId, flatten: true });
    const send = (method, params) => call(method, params, sessionId);
    const evaluate = async (expression) =>
      (await send("Runtime.evaluate", { expression, awaitPromise: true, returnByValue: true })).result.value;
    const text = (selector) => evaluate(`document.querySelector("${selector}")?.textContent`);
    const visit = (query) => send("Page.navigate", { url: `http://127.0.0.1:${server.address().port}/${query}` });
    const resize = (width, height, { mobile = false, deviceScaleFactor = 1 } = {}) =>
      send("Emulation.setDeviceMetricsOverride", { width, height, deviceScaleFactor, mobile });
    const setMedia = (media) =>
      send("Emulation.setEmulatedMedia", { features: Object.entries(media).map(([name, value]) => ({ name, value })) });

    // Runs this code in the page, and waits for the next frame.
    const run = (code) => evaluate(`${code}; new Promise(requestAnimationFrame)`);

    // How many milliseconds it is from running this code to the next frame.
    const time = (code) =>
      evaluate(`(async () => {
        const start = performance.now();
        ${code};
        await new Promise(requestAnimationFrame);
        return performance.now() - start;
      })()`);

    await use({ send, evaluate, text, visit, resize, setMedia, run, time });
  } finally {
    browser.stdio[3].end();
    await once(browser, "exit");
    server.close();
    await rm(profile, { recursive: true, force: true, maxRetries: 10 });
  }
}
