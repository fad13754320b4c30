// Opens the built site in Chromium, for what a page test can't set up.
import { spawn, spawnSync } from "node:child_process";
import { once } from "node:events";
import fs from "node:fs";
import http from "node:http";
import os from "node:os";
import path from "node:path";
import { setTimeout as sleep } from "node:timers/promises";

const { SITE, SKIP_FILE, CHROME, CHROME_PATH, STET_NO_BROWSER_SANDBOX } = process.env;
const program = CHROME_PATH || CHROME || "chromium";
const types = { ".html": "text/html", ".js": "text/javascript", ".wasm": "application/wasm" };

function serve(request, response) {
  const name = new URL(request.url, "http://site").pathname.replace(/\/$/, "/index.html");
  fs.readFile(path.join(SITE, name), (error, body) => {
    response.writeHead(error ? 404 : 200, { "content-type": types[path.extname(name)] ?? "" });
    response.end(body);
  });
}

// Gives a function that sends a command of the DevTools protocol, and waits for its answer.
function connect(browser) {
  const waiting = [];
  let unread = "";
  browser.stdio[4].setEncoding("utf8").on("data", text => {
    const messages = (unread + text).split("\0");
    unread = messages.pop();
    for (const message of messages.map(it => JSON.parse(it))) waiting[message.id]?.(message);
  });

  return (method, params, sessionId) => new Promise((resolve, reject) => {
    const answer = ({ error, result }) => error ? reject(new Error(error.message)) : resolve(result);
    const id = waiting.push(answer) - 1;
    browser.stdio[3].write(JSON.stringify({ id, method, params, sessionId }) + "\0");
  });
}

// Each tab has its own storage, and the clipboard is refused to it.
async function openTab(sendToBrowser, url, { width = 1300, height = 800, media = {} } = {}) {
  const { browserContextId } = await sendToBrowser("Target.createBrowserContext");
  const refusal = { permission: { name: "clipboard-write" }, setting: "denied" };
  await sendToBrowser("Browser.setPermission", { ...refusal, browserContextId });
  const { targetId } = await sendToBrowser("Target.createTarget", { url: "", browserContextId });
  const { sessionId } = await sendToBrowser("Target.attachToTarget", { targetId, flatten: true });
  const send = (method, params) => sendToBrowser(method, params, sessionId);

  const tab = {
    // Calls a function in the page.
    async ask(question, ...args) {
      const expression = `(${question})(...${JSON.stringify(args)})`;
      const answer = await send("Runtime.evaluate", { expression, returnByValue: true });
      if (answer.exceptionDetails) throw new Error(answer.result.description);
      return answer.result.value;
    },

    // Waits until there are this many matches, and nothing is moving.
    async waitFor(selector, count = 1) {
      const isThere = (selector, count) => document.querySelectorAll(selector).length === count
        && document.getAnimations().every(it => it.playState !== "running");
      for (let tries = 0; tries < 600; tries++) {
        if (await tab.ask(isThere, selector, count)) return;
        await sleep(50);
      }
      throw new Error(`the page never showed ${count} of ${selector}`);
    },

    async clickAt({ x, y }, clickCount = 1) {
      for (const type of ["mousePressed", "mouseReleased"]) {
        await send("Input.dispatchMouseEvent", { type, x, y, button: "left", clickCount });
      }
    },

    async click(selector) {
      await tab.clickAt(await tab.ask(selector => {
        const element = document.querySelector(selector);
        element.scrollIntoView({ block: "center" });
        const box = element.getBoundingClientRect();
        return { x: box.x + box.width / 2, y: box.y + box.height / 2 };
      }, selector));
    },
  };

  const features = Object.entries(media).map(([name, value]) => ({ name, value }));
  await send("Emulation.setEmulatedMedia", { features });
  await send("Emulation.setDeviceMetricsOverride", { width, height, deviceScaleFactor: 1, mobile: false });
  await send("Page.navigate", { url });
  await tab.waitFor(".scene");
  return tab;
}

// Runs `checks`, which is given a function that opens a tab.
export async function inChromium(checks) {
  if (spawnSync(program, ["--version"]).error) {
    return fs.writeFileSync(SKIP_FILE, "Chromium isn't on the PATH, or named by CHROME_PATH");
  }

  const server = http.createServer(serve).listen(0, "127.0.0.1");
  await once(server, "listening");
  const origin = `http://127.0.0.1:${server.address().port}`;

  const profile = fs.mkdtempSync(path.join(os.tmpdir(), "piano-"));
  const flags = ["--headless", "--remote-debugging-pipe", `--user-data-dir=${profile}`];
  if (STET_NO_BROWSER_SANDBOX === "1") flags.push("--no-sandbox");
  const stdio = ["ignore", "ignore", "ignore", "pipe", "pipe"];
  const browser = spawn(program, flags, { stdio, timeout: 240_000 });
  const ended = once(browser, "exit");
  const send = connect(browser);
  try {
    const cutShort = ended.then(() => { throw new Error("Chromium ended before the checks did"); });
    const open = (address, options) => openTab(send, origin + address, options);
    await Promise.race([checks(open), cutShort]);
  } finally {
    // If it were killed, its other processes would go on writing to the profile.
    await Promise.race([ended, send("Browser.close")]);
    await ended;
    server.close();
    await fs.promises.rm(profile, { recursive: true, force: true, maxRetries: 10 });
  }
}
