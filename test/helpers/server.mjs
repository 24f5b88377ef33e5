// Starts the built server, and calls it as the page would.
import { spawn } from "node:child_process";
import { setTimeout as sleep } from "node:timers/promises";

const login = (name) => ({ email: `${name.toLowerCase()}@example.com`, password: "a-long-password" });

const settings = { SMTP: "log", ADMIN_EMAIL: login("Admin").email, ADMIN_PASSWORD: login("Admin").password };
export const server = spawn(process.env.PROGRAM, { env: { ...process.env, ...settings }, timeout: 300_000 });
let log = "";
for (const stream of [server.stdout, server.stderr]) stream.on("data", (text) => (log += text));

export async function waitFor(what, find) {
  for (let tries = 0; tries < 1200; tries++) {
    const found = await find();
    if (found) return found;
    await sleep(50);
  }
  throw new Error(`Gave up waiting for ${what}:\n${log.slice(-2000)}`);
}

export const started = () => waitFor("the server", () => fetch(`${process.env.URL}/healthz`).catch(() => null));

function client() {
  const call = async (name, args) => {
    const reply = await fetch(`${process.env.URL}/_calls/${name}`, {
      method: "POST",
      headers: { "content-type": "application/json", "idempotency-key": crypto.randomUUID(), cookie: call.cookie },
      body: JSON.stringify(args),
    });
    if (!reply.ok) throw new Error(`${name}: ${await reply.text()}`);
    call.cookie = reply.headers.get("set-cookie")?.split(";")[0] ?? call.cookie;
    return reply.json();
  };
  return Object.assign(call, { cookie: "" });
}

// With SMTP=log, the server prints each code that it would have mailed.
export async function signUp(name) {
  const call = client();
  const account = { name, ...login(name) };
  const since = log.length;
  await call("account/join", account);
  const [, code] = await waitFor("a code", () => log.slice(since).match(/mail: +(\w{4}-\w{4}-\w{4})/));
  await call("account/join", { ...account, code });
  return call;
}

export async function signIn(name) {
  const call = client();
  await call("account/sign_in", login(name));
  return call;
}
