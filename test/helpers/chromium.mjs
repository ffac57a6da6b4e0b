// Drives Chromium, for what a scene can't see.
import { spawn, spawnSync } from "node:child_process";
import { once } from "node:events";
import { mkdtempSync, writeFileSync } from "node:fs";
import { rm } from "node:fs/promises";
import { tmpdir } from "node:os";
import { join } from "node:path";
import { origin, until } from "./server.mjs";

const chromium = [process.env.CHROME_PATH, "chromium", "chromium-browser", "google-chrome"]
  .find((name) => name && spawnSync(name, ["--version"]).status === 0);

// Gives `run` a tab. The script is skipped on a machine that has no Chromium.
export async function browsing(run) {
  if (!chromium) return writeFileSync(process.env.SKIP_FILE, "Chromium wasn't found.");

  const profile = mkdtempSync(join(tmpdir(), "chromium-"));
  const flags = ["--headless", "--remote-debugging-pipe", `--user-data-dir=${profile}`];
  if (process.env.STET_NO_BROWSER_SANDBOX) flags.push("--no-sandbox");
  const stdio = ["ignore", "ignore", "ignore", "pipe", "pipe"];
  const browser = spawn(chromium, flags, { stdio, timeout: 120_000 });
  const stopped = once(browser, "exit");

  let targetId, sessionId;

  // Each message is JSON, and ends with a zero byte.
  const waiting = [];
  let unread = "", isLive = false;
  browser.stdio[4].setEncoding("utf8").on("data", (text) => {
    const messages = (unread + text).split("\0");
    unread = messages.pop();
    for (const message of messages.map((it) => JSON.parse(it))) {
      waiting[message.id]?.(message);
      const isFollowing = message.params?.request?.url === `${origin}/_calls/live`;
      if (isFollowing && message.sessionId === sessionId) isLive = true;
    }
  });

  async function send(method, params) {
    const replied = new Promise((resolve) => waiting.push(resolve));
    const message = { id: waiting.length - 1, method, params, sessionId };
    browser.stdio[3].write(`${JSON.stringify(message)}\0`);
    const reply = await Promise.race([replied, stopped]);
    if (!reply.result) throw new Error(`${method}: ${reply.error?.message ?? "Chromium stopped"}`);
    return reply.result;
  }

  // Calls a function in the page.
  async function evaluate(fn, ...args) {
    const expression = `(${fn})(...${JSON.stringify(args)})`;
    const reply = await send("Runtime.evaluate", { expression, returnByValue: true });
    if (reply.exceptionDetails) throw new Error(reply.exceptionDetails.exception.description);
    return reply.result.value;
  }

  // Opens a screen in a new tab, as someone who has joined, and waits until it's drawn.
  async function open(person, path) {
    sessionId = undefined;
    if (targetId) await send("Target.closeTarget", { targetId });
    ({ targetId } = await send("Target.createTarget", { url: "about:blank" }));
    ({ sessionId } = await send("Target.attachToTarget", { targetId, flatten: true }));
    for (const [, name, value] of person.cookie.matchAll(/([^=; ]+)=([^;]*)/g)) {
      await send("Network.setCookie", { name, value, url: origin });
    }

    // The server draws it first, and the script has replaced that once it follows changes.
    isLive = false;
    await send("Network.enable");
    await send("Page.navigate", { url: origin + path });
    await until(() => isLive && evaluate(() => document.querySelector(".shell h1") !== null));
  }

  try {
    await run({ send, evaluate, open });
  } finally {
    // If it were killed, its helpers would go on writing to the profile.
    browser.stdio[3].write(`${JSON.stringify({ id: waiting.length, method: "Browser.close" })}\0`);
    await stopped;
    await rm(profile, { recursive: true, maxRetries: 10 });
  }
}
