// Starts the built server for a script, and calls it as the page would.
import assert from "node:assert/strict";
import { spawn } from "node:child_process";
import { randomUUID } from "node:crypto";
import { once } from "node:events";
import { mkdtempSync, rmSync } from "node:fs";
import { createServer } from "node:net";
import { tmpdir } from "node:os";
import { setTimeout as sleep } from "node:timers/promises";

export const admin = { email: "admin@example.com", password: "a-long-test-password" };
const port = await freePort();
export const origin = `http://127.0.0.1:${port}`;

async function freePort() {
  const probe = createServer().listen(0, "127.0.0.1");
  await once(probe, "listening");
  const { port } = probe.address();
  await once(probe.close(), "close");
  return port;
}

async function waitForServer() {
  for (let tries = 0; tries < 300; tries++) {
    if (await fetch(`${origin}/healthz`).then((reply) => reply.ok, () => false)) return;
    await sleep(100);
  }
  assert.fail("the server didn't start");
}

// Returns a function that makes one person's calls, and keeps their cookie. A refusal is thrown.
export function newCaller() {
  let cookie = "";
  const call = async (name, args = {}) => {
    const headers = { origin, cookie, "content-type": "application/json" };
    headers["idempotency-key"] = randomUUID(); // The server keeps these in memory for a day.
    const body = JSON.stringify(args);
    const reply = await fetch(`${origin}/_calls/${name}`, { method: "POST", headers, body });
    const text = await reply.text();
    assert.ok(reply.ok, `${name}: ${reply.status} ${text}`);
    cookie ||= reply.headers.getSetCookie().map((line) => line.split(";")[0]).join("; ");
    return text && JSON.parse(text);
  };
  call.cookies = () => cookie.split("; ").map((pair) => pair.split(/=(.*)/));
  return call;
}

export const atOnce = (count, work) =>
  Promise.all(Array.from({ length: count }, (_, i) => work(i)));

// `work` is given a function that kills the server, and starts it again on the same data. That may
// be passed a function to run on the data's folder in between.
export async function withServer(program, settings, work) {
  const data = mkdtempSync(`${tmpdir()}/passes-`);
  const env = { PORT: port, DATA: data, ADMIN_EMAIL: admin.email, ADMIN_PASSWORD: admin.password };
  const options = { env: { ...env, ...settings }, stdio: "ignore", timeout: 600_000 };
  let kill = () => {};
  const restart = async (meanwhile) => {
    await kill();
    meanwhile?.(data);
    const server = spawn(program, [], options);
    const exited = once(server, "exit");
    kill = () => (server.kill("SIGKILL"), exited);
    await waitForServer();
  };
  try {
    await restart();
    await work(restart);
  } finally {
    await kill();
    rmSync(data, { recursive: true });
  }
}
