// Sends requests 20 at a time to the real server, which has several cores taking them, and then
// checks half of the leaders out at once.
import assert from "node:assert/strict";
import { admin, atOnce, newCaller, withServer } from "./server.mjs";

const [toolCount, leaderCount, limit, volunteerCount, batchSize] = [10, 40, 6, 400, 20];
const call = newCaller();

// Every tool is in demand, so each leader who is present should be exactly full.
async function expectFullCrews() {
  const { leaders, passes } = await call("board/current");
  assert.equal(passes.length, volunteerCount);
  for (const leader of leaders) {
    const watched = passes.filter((pass) => JSON.stringify(pass.status).includes(leader.id));
    assert.equal(watched.length, leader.is_checked_in ? limit : 0);
    assert.ok(watched.every((pass) => leader.tools.includes(pass.tool)));
  }
}

async function runBusyDay() {
  await call("account/sign_in", admin);
  const tools = await atOnce(toolCount, (i) => call("tools/add", { details: { name: `T${i}` } }));
  const leaders = await atOnce(leaderCount, async (i) => {
    const id = await call("people/add_walk_in", { name: `Leader ${i}` });
    const tool_ids = [0, 1, 3].map((offset) => tools[(i + offset) % toolCount]);
    await call("leaders/add", { person_id: id, training: { tool_ids, limit } });
    await call("shifts/check_in", { id });
    return id;
  });

  for (let first = 0; first < volunteerCount; first += batchSize) {
    await atOnce(batchSize, async (i) => {
      const person_id = await call("people/add_walk_in", { name: `Volunteer ${first + i}` });
      await call("passes/request", { person_id, tool_id: tools[i % toolCount] });
    });
  }
  await expectFullCrews();

  console.time("checking half of the leaders out");
  await atOnce(leaderCount / 2, (i) => call("shifts/check_out", { id: leaders[i] }));
  console.timeEnd("checking half of the leaders out");
  await expectFullCrews();
}

await withServer(process.argv[2], {}, runBusyDay);
