// Starts the built server that the script was given, on an empty data folder.
import { spawn } from "node:child_process";
import { once } from "node:events";
import { mkdtempSync, rmSync } from "node:fs";
import { createServer } from "node:net";
import { tmpdir } from "node:os";
import { join } from "node:path";
import { setTimeout as sleep } from "node:timers/promises";

const probe = createServer().listen(0, "127.0.0.1");
await once(probe, "listening");
const port = probe.address().port;
await once(probe.close(), "close");

export const origin = `http://127.0.0.1:${port}`;
const folder = mkdtempSync(join(tmpdir(), "hearing-"));
const env = { ...process.env, PORT: port, DATA: join(folder, "data"), SMTP: "log" };
const server = spawn(process.argv[2], { env, timeout: 120_000 });
let log = "";
for (const stream of [server.stdout, server.stderr]) stream.on("data", (text) => (log += text));

export async function until(attempt) {
  for (let tries = 0; tries < 300; tries++) {
    const found = await attempt();
    if (found) return found;
    await sleep(100);
  }
  throw new Error(`Gave up waiting. The server's log:\n${log}`);
}

// Creates an account, with the code that the server prints, and returns a way to call as them.
export async function joined(name) {
  let cookie = "";
  async function call(path, args = {}) {
    const headers = { "content-type": "application/json", origin, cookie };
    const body = JSON.stringify(args);
    const reply = await fetch(`${origin}/_calls/${path}`, { method: "POST", headers, body });
    cookie = reply.headers.getSetCookie().map((it) => it.split(";")[0]).join("; ") || cookie;
    const text = await reply.text();
    if (!reply.ok) throw new Error(`${path}: ${text}`);
    return text && JSON.parse(text);
  }

  const account = { name, email: `${name}@example.com`, password: "a-password" };
  const seen = log.length;
  await call("account/join", account);
  const [, code] = await until(() => log.slice(seen).match(/code to join"\nmail: +(\S+)\n/));
  await call("account/join", { ...account, code });
  return Object.assign(call, { cookie });
}

// Runs a script's steps once the server is up, and then stops it.
export async function serving(run) {
  const stopped = once(server, "exit");
  try {
    await until(() => fetch(`${origin}/healthz`).catch(() => null));
    await run();
  } finally {
    server.kill();
    await stopped;
    rmSync(folder, { recursive: true });
  }
}
