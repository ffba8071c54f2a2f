// Serves the built site, and opens it in a Chromium of its own.
import assert from "node:assert/strict";
import { spawn } from "node:child_process";
import { once } from "node:events";
import { mkdtempSync, readFileSync } from "node:fs";
import { rm } from "node:fs/promises";
import { createServer } from "node:http";
import { tmpdir } from "node:os";
import { extname, join } from "node:path";
import { setTimeout as sleep } from "node:timers/promises";

const types = { ".html": "text/html", ".css": "text/css", ".js": "text/javascript" };
const server = createServer((request, response) => {
  const path = request.url === "/" ? "index.html" : request.url;
  try {
    const body = readFileSync(join(process.env.SITE, path));
    response.writeHead(200, { "content-type": types[extname(path)] ?? "image/svg+xml" }).end(body);
  } catch {
    response.writeHead(404).end();
  }
}).listen(0, "127.0.0.1");
await once(server, "listening");

// Chromium's sandbox can't start as root.
const profile = mkdtempSync(join(tmpdir(), "printout-"));
const flags = ["--headless", "--remote-debugging-pipe", `--user-data-dir=${profile}`];
if (process.getuid?.() === 0) flags.push("--no-sandbox");
const browser = spawn(process.env.CHROME || process.env.CHROME_PATH || "chromium", flags, {
  stdio: ["ignore", "ignore", "ignore", "pipe", "pipe"],
  timeout: 120_000,
});

// Each message to or from Chromium is JSON, and ends in a zero byte.
const waiting = new Map();
let unread = "", lastId = 0, sessionId;
browser.stdio[4].setEncoding("utf8").on("data", (text) => {
  const messages = (unread + text).split("\0");
  unread = messages.pop();
  for (const message of messages.map((each) => JSON.parse(each))) waiting.get(message.id)?.(message);
});

const stopped = once(browser, "exit");

export async function send(method, params = {}, { toBrowser = false } = {}) {
  const id = ++lastId;
  const answered = new Promise((resolve) => waiting.set(id, resolve));
  const message = { id, method, params, sessionId: toBrowser ? undefined : sessionId };
  browser.stdio[3].write(`${JSON.stringify(message)}\0`);
  const { result, error } = await Promise.race([answered, stopped]);
  assert(result, `${method} failed: ${error?.message ?? "Chromium stopped"}`);
  return result;
}

export async function inPage(action, argument = null) {
  const expression = `(${action})(${JSON.stringify(argument)})`;
  const reply = await send("Runtime.evaluate", { expression, returnByValue: true, awaitPromise: true });
  assert.ifError(reply.exceptionDetails);
  return reply.result.value;
}

// Each visit starts from this yearbook, or else from the example, and waits for the winners.
export async function visit(yearbook = null) {
  if (sessionId) await send("Page.close");
  sessionId = undefined;
  const { browserContextId } = await send("Target.createBrowserContext");
  const { targetId } = await send("Target.createTarget", { url: "about:blank", browserContextId });
  ({ sessionId } = await send("Target.attachToTarget", { targetId, flatten: true }));
  if (yearbook) {
    const source = `localStorage.yearbook = ${JSON.stringify(JSON.stringify(yearbook))}`;
    await send("Page.enable");
    await send("Page.addScriptToEvaluateOnNewDocument", { source });
  }

  await send("Page.navigate", { url: `http://127.0.0.1:${server.address().port}/` });
  while (!(await inPage(() => document.querySelector(".award") !== null))) await sleep(50);
}

export async function close() {
  browser.stdio[3].end();  // Chromium quits when its pipe closes.
  await stopped;
  server.close();
  await rm(profile, { recursive: true, force: true, maxRetries: 10 });
}
