// Opens the built server's pages in Chromium, each over a line that a script can slow or cut.
import assert from "node:assert/strict";
import { spawn } from "node:child_process";
import { EventEmitter, once } from "node:events";
import { mkdtempSync, rmSync } from "node:fs";
import { createServer, request } from "node:http";
import { tmpdir } from "node:os";
import { pipeline } from "node:stream";
import { setTimeout as sleep } from "node:timers/promises";
import { origin } from "./server.mjs";

// A proxy. For each new request, `fate` gives its reply's delay in milliseconds, "hang" or "fail".
async function openLine(fate) {
  const proxy = createServer((asked, answer) => {
    const delay = fate(asked.url.split("?")[0]);
    if (delay === "hang") return;
    if (delay === "fail") return answer.destroy();
    const { method, headers } = asked;
    const passed = request(origin + asked.url, { method, headers, agent: false }, async (reply) => {
      reply.on("error", () => answer.destroy());
      await sleep(delay);
      answer.writeHead(reply.statusCode, reply.headers).flushHeaders();
      pipeline(reply, answer, () => {});
    });
    asked.pipe(passed.on("error", () => answer.destroy()));
  });
  await once(proxy.listen(0, "127.0.0.1"), "listening");
  return proxy;
}

// Returns a function that sends Chromium a command of its debugging protocol.
function commandsTo(chromium) {
  const replies = new EventEmitter();
  let [unread, lastId] = ["", 0];
  chromium.stdio[4].setEncoding("utf8").on("data", (text) => {
    const messages = (unread + text).split("\0");
    unread = messages.pop();
    for (const message of messages.map((it) => JSON.parse(it))) replies.emit(message.id, message);
  });
  return async (method, params = {}, sessionId) => {
    const id = ++lastId;
    chromium.stdio[3].write(JSON.stringify({ id, method, params, sessionId }) + "\0");
    const [reply] = await once(replies, id, { signal: AbortSignal.timeout(60_000) });
    assert.ok(reply.result, `${method}: ${JSON.stringify(reply.error)}`);
    return reply.result;
  };
}

// `work` is given a function that opens a path as some caller, in a browser with nothing cached.
export async function withBrowser(work) {
  const profile = mkdtempSync(`${tmpdir()}/passes-browser-`);
  const flags = ["--headless", "--no-sandbox", "--remote-debugging-pipe"];
  const chromium = spawn(
    process.env.CHROME_PATH ?? "chromium",
    [...flags, `--user-data-dir=${profile}`],
    { stdio: ["ignore", "ignore", "ignore", "pipe", "pipe"], timeout: 600_000 },
  );
  const [send, exited, proxies] = [commandsTo(chromium), once(chromium, "exit"), []];

  async function openPage(caller, path, fate = () => 0) {
    const proxy = await openLine(fate);
    proxies.push(proxy);
    const url = `http://127.0.0.1:${proxy.address().port}${path}`;
    const { browserContextId } = await send("Target.createBrowserContext");
    const cookies = caller.cookies().map(([name, value]) => ({ name, value, url, path: "/" }));
    await send("Storage.setCookies", { cookies, browserContextId });
    const { targetId } = await send("Target.createTarget", { url, browserContextId });
    const { sessionId } = await send("Target.attachToTarget", { targetId, flatten: true });
    const run = async (expression) =>
      (await send("Runtime.evaluate", { expression, returnByValue: true }, sessionId)).result.value;
    return { look: async () => (await run(`(${look})()`)) ?? { text: "", toolsDown: [] } };
  }

  try {
    await work(openPage);
  } finally {
    for (const proxy of proxies) proxy.close().closeAllConnections();
    await send("Browser.close");
    await exited;
    rmSync(profile, { recursive: true, maxRetries: 5 });
  }
}

// This runs in the page.
function look() {
  return {
    title: document.title,
    text: document.body.innerText,
    isGreen: document.querySelector(".ticket.go") !== null,
    toolsDown: [...document.querySelectorAll(".tools-down strong")].map((it) => it.innerText),
  };
}

export async function becomes(page, seconds, isRight) {
  const end = Date.now() + seconds * 1000;
  for (let seen; !isRight((seen = await page.look())); await sleep(50)) {
    assert.ok(Date.now() < end, `never ${isRight}, in ${JSON.stringify(seen)}`);
  }
}

export async function stays(page, seconds, isRight) {
  for (const end = Date.now() + seconds * 1000; Date.now() < end; await sleep(50)) {
    const seen = await page.look();
    assert.ok(isRight(seen), `not always ${isRight}, in ${JSON.stringify(seen)}`);
  }
}
