// Sends requests 20 at a time to the real server, which has several cores taking them, and then
// checks half of the leaders out at once.
import assert from "node:assert/strict";
import { spawn } from "node:child_process";
import { once } from "node:events";
import { mkdtempSync, rmSync } from "node:fs";
import { createServer } from "node:net";
import { tmpdir } from "node:os";
import { setTimeout as sleep } from "node:timers/promises";

const [toolCount, leaderCount, limit, volunteerCount, batchSize] = [10, 40, 6, 400, 20];
const admin = { email: "admin@example.com", password: "a-long-test-password" };
const port = await freePort();
const origin = `http://127.0.0.1:${port}`;
let cookie = "";

async function freePort() {
  const probe = createServer().listen(0, "127.0.0.1");
  await once(probe, "listening");
  const { port } = probe.address();
  await once(probe.close(), "close");
  return port;
}

async function waitForServer() {
  for (let tries = 0; tries < 300; tries++) {
    if (await fetch(`${origin}/healthz`).then((reply) => reply.ok, () => false)) return;
    await sleep(100);
  }
  assert.fail("the server didn't start");
}

async function call(name, args = {}) {
  const headers = { origin, cookie, "content-type": "application/json" };
  const body = JSON.stringify(args);
  const reply = await fetch(`${origin}/_calls/${name}`, { method: "POST", headers, body });
  const text = await reply.text();
  assert.ok(reply.ok, `${name}: ${reply.status} ${text}`);
  cookie ||= reply.headers.getSetCookie().map((line) => line.split(";")[0]).join("; ");
  return text && JSON.parse(text);
}

const atOnce = (count, work) => Promise.all(Array.from({ length: count }, (_, i) => work(i)));

// Every tool is in demand, so each leader who is present should be exactly full.
async function expectFullCrews() {
  const { leaders, passes } = await call("board/current");
  assert.equal(passes.length, volunteerCount);
  for (const leader of leaders) {
    const watched = passes.filter((pass) => JSON.stringify(pass.status).includes(leader.id));
    assert.equal(watched.length, leader.is_checked_in ? limit : 0);
    assert.ok(watched.every((pass) => leader.tools.includes(pass.tool)));
  }
}

async function runBusyDay() {
  await call("account/sign_in", admin);
  const tools = await atOnce(toolCount, (i) => call("tools/add", { details: { name: `T${i}` } }));
  const leaders = await atOnce(leaderCount, async (i) => {
    const id = await call("people/add_walk_in", { name: `Leader ${i}` });
    const tool_ids = [0, 1, 3].map((offset) => tools[(i + offset) % toolCount]);
    await call("leaders/add", { person_id: id, training: { tool_ids, limit } });
    await call("shifts/check_in", { id });
    return id;
  });

  for (let first = 0; first < volunteerCount; first += batchSize) {
    await atOnce(batchSize, async (i) => {
      const person_id = await call("people/add_walk_in", { name: `Volunteer ${first + i}` });
      await call("passes/request", { person_id, tool_id: tools[i % toolCount] });
    });
  }
  await expectFullCrews();

  console.time("checking half of the leaders out");
  await atOnce(leaderCount / 2, (i) => call("shifts/check_out", { id: leaders[i] }));
  console.timeEnd("checking half of the leaders out");
  await expectFullCrews();
}

const data = mkdtempSync(`${tmpdir()}/crowd-`);
const env = { PORT: port, DATA: data, ADMIN_EMAIL: admin.email, ADMIN_PASSWORD: admin.password };
const server = spawn(process.argv[2], [], { env, stdio: "ignore", timeout: 300_000 });
const exited = once(server, "exit");
try {
  await waitForServer();
  await runBusyDay();
} finally {
  server.kill();
  await exited;
  rmSync(data, { recursive: true });
}
