// Drives one tab of Chromium. A scene's tab can't say where each letter is drawn, and this can.
import { spawn } from "node:child_process";
import { once } from "node:events";
import { waitFor } from "./server.mjs";

export async function openTab() {
  const flags = ["--headless", "--no-sandbox", "--remote-debugging-pipe", "--window-size=1400,1000"];
  const browser = spawn(process.env.CHROME_PATH ?? "chromium", [...flags, "--user-data-dir=chromium"], {
    stdio: ["ignore", "ignore", "ignore", "pipe", "pipe"],
    timeout: 300_000,
  });
  await once(browser, "spawn");

  // Each message of the DevTools protocol ends with a zero byte.
  const waiting = [];
  let unread = "", sessionId;
  browser.stdio[4].setEncoding("utf8").on("data", (text) => {
    const messages = (unread + text).split("\0");
    unread = messages.pop();
    for (const message of messages.map((it) => JSON.parse(it))) (waiting[message.id] ?? hear)(message);
  });

  // The server draws a screen first. Once its script has taken over, it begins to follow changes.
  const takenOver = new Set();
  function hear({ method, params }) {
    if (method === "Network.requestWillBeSent" && params.request.url.endsWith("/_calls/live")) takenOver.add(params.loaderId);
    if (method === "Page.javascriptDialogOpening") send("Page.handleJavaScriptDialog", { accept: true });
  }

  async function send(method, params = {}) {
    const { result, error } = await new Promise((answer) => {
      browser.stdio[3].write(JSON.stringify({ id: waiting.push(answer) - 1, sessionId, method, params }) + "\0");
    });
    if (error) throw new Error(`${method}: ${error.message}`);
    return result;
  }

  const { targetId } = await send("Target.createTarget", { url: "about:blank" });
  ({ sessionId } = await send("Target.attachToTarget", { targetId, flatten: true }));
  for (const events of ["Page", "Network"]) await send(`${events}.enable`);

  // Calls a function in the page, where it can use only its arguments.
  async function run(code, ...args) {
    const expression = `(${code})(...${JSON.stringify(args)})`;
    const { result, exceptionDetails } = await send("Runtime.evaluate", { expression, returnByValue: true, awaitPromise: true });
    if (exceptionDetails) throw new Error(exceptionDetails.exception.description);
    return result.value;
  }

  // Waits until something matches, is visible and holds still, and returns where its middle is.
  const shows = (selector) => waitFor(selector, () => run(async (selector) => {
    const element = [...document.querySelectorAll(selector)].find((it) => it.checkVisibility());
    if (!element) return null;
    element.scrollIntoView({ block: "center", behavior: "instant" });
    const first = element.getBoundingClientRect();
    for (const _ of [1, 2]) await new Promise(requestAnimationFrame);
    const { x, y, width, height } = element.getBoundingClientRect();
    return x === first.x && y === first.y && { x: x + width / 2, y: y + height / 2 };
  }, selector));

  async function click(selector) {
    const press = { ...(await shows(selector)), button: "left", clickCount: 1 };
    for (const type of ["mousePressed", "mouseReleased"]) await send("Input.dispatchMouseEvent", { type, ...press });
  }

  return {
    run,
    shows,
    click,
    setMedia: (media) => send("Emulation.setEmulatedMedia", { media }),
    async visit(path) {
      const { loaderId } = await send("Page.navigate", { url: process.env.URL + path });
      await waitFor(path, () => takenOver.has(loaderId));
    },
    async signInAs(person) {
      const [name, value] = person.cookie.split("=");
      await send("Network.setCookie", { url: process.env.URL, name, value });
    },
    async type(selector, text) {
      await click(selector);
      await send("Input.insertText", { text });
    },
    async close() {
      send("Browser.close");
      await once(browser, "close");
    },
  };
}
