// Drives one tab of Chromium. A scene's tab can't say where each letter is drawn, and this can.
import { spawn } from "node:child_process";
import { once } from "node:events";
import { mkdtempSync, rmSync } from "node:fs";
import { tmpdir } from "node:os";
import { join } from "node:path";
import { waitFor } from "./server.mjs";

export async function openTab() {
  const profile = mkdtempSync(join(tmpdir(), "chromium-"));
  const flags = ["--headless", "--no-sandbox", "--remote-debugging-pipe", "--window-size=1400,1000"];
  const browser = spawn(process.env.CHROME_PATH ?? "chromium", [...flags, `--user-data-dir=${profile}`], {
    stdio: ["ignore", "ignore", "ignore", "pipe", "pipe"],
    timeout: 300_000,
  });
  await once(browser, "spawn");

  // Each message of the DevTools protocol ends with a zero byte.
  const waiting = [];
  let unread = "", sessionId;
  browser.stdio[4].setEncoding("utf8").on("data", (text) => {
    const messages = (unread + text).split("\0");
    unread = messages.pop();
    for (const message of messages.map((it) => JSON.parse(it))) waiting[message.id]?.(message);
  });

  async function send(method, params = {}) {
    const { result, error } = await new Promise((answer) => {
      browser.stdio[3].write(JSON.stringify({ id: waiting.push(answer) - 1, sessionId, method, params }) + "\0");
    });
    if (error) throw new Error(`${method}: ${error.message}`);
    return result;
  }

  const { targetId } = await send("Target.createTarget", { url: "about:blank" });
  ({ sessionId } = await send("Target.attachToTarget", { targetId, flatten: true }));

  // Calls a function in the page, where it can use only its arguments.
  async function run(code, ...args) {
    const expression = `(${code})(...${JSON.stringify(args)})`;
    const { result, exceptionDetails } = await send("Runtime.evaluate", { expression, returnByValue: true, awaitPromise: true });
    if (exceptionDetails) throw new Error(exceptionDetails.exception.description);
    return result.value;
  }

  const has = (selector) => run((it) => document.querySelector(it)?.checkVisibility(), selector);
  const shows = (selector) => waitFor(selector, () => has(selector));

  return {
    run,
    shows,
    setMedia: (media) => send("Emulation.setEmulatedMedia", { media }),
    async visit(path) {
      await send("Page.navigate", { url: process.env.URL + path });
      await waitFor(path, () => run((it) => location.pathname === it && document.readyState === "complete", path));
    },
    async click(selector) {
      await shows(selector);
      await run((it) => document.querySelector(it).click(), selector);
    },
    async type(selector, text) {
      await shows(selector);
      await run((it) => document.querySelector(it).focus(), selector);
      await send("Input.insertText", { text });
    },
    async close() {
      browser.kill();
      await once(browser, "close");
      rmSync(profile, { recursive: true, force: true, maxRetries: 10 });
    },
  };
}
