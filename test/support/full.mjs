// Fills the memory of a server that's too small for a full log. New work is then refused, but a
// leader with a crew of ten can still check out, and their crew can still put their tools down.
// Another leader can still close an area that has a small crew.
import assert from "node:assert/strict";
import { join, mailSettings } from "./mail.mjs";
import { admin, atOnce, newCaller, withServer } from "./server.mjs";
import { checkIn } from "./site.mjs";

const longSuffix = "🔨".repeat(90); // Long names fill the log sooner.

// Returns a leader who is watching a full crew, and its first member. The others are walk-ins.
async function startCrew(desk, name, limit, suffix, area_id = "main") {
  const tool_id = await desk("tools/add", { details: { name } });
  const [leader, first] = [await join(name + suffix), await join(`${name}0${suffix}`)];
  await desk("leaders/add", { person_id: leader.id, training: { tool_ids: [tool_id], limit } });
  await checkIn(leader, area_id);
  await first.call("passes/request", { person_id: first.id, tool_id, area_id });
  await atOnce(limit - 1, async (i) => {
    const person_id = await desk("people/add_walk_in", { name: `${name}${i + 1}${suffix}` });
    await desk("passes/request", { person_id, tool_id, area_id });
  });
  return [leader, first];
}

// Leaders take turns with one crew, since each may only check in 200 times. A coordinator has no
// such limit, but Stet would let them use up the reserve that's being tested.
async function fillLog(desk, training) {
  for (let turn = 0; turn < 50; turn++) {
    const leader = await join(`relief${turn}${longSuffix}`);
    await desk("leaders/add", { person_id: leader.id, training });
    for (let round = 0; round < 200; round++) {
      await checkIn(leader, "main");
      await leader.call("shifts/check_out", { id: leader.id });
    }
  }
}

async function runFullDay() {
  const desk = newCaller();
  await desk("account/sign_in", admin);
  const [lena, ann] = await startCrew(desk, "lena", 10, " Surname");
  const [max] = await startCrew(desk, "max", 50, longSuffix);
  // Memory may run out with Max's 50 at work, so the small crew has an area to itself.
  const roof = await desk("areas/add", { name: "Roof" });
  const [noor] = await startCrew(desk, "noor", 5, " Surname", roof);
  const { training } = (await desk("leaders/list")).find((it) => it.id === max.id);
  await max.call("shifts/check_out", { id: max.id });
  const shown = async (number) =>
    (await desk("board/current")).passes.find((pass) => pass.number === number);
  const statusOf = async (number) => (await shown(number))?.status;

  await assert.rejects(fillLog(desk, training), /: 507 /);
  await lena.call("shifts/check_out", { id: lena.id });
  assert.deepEqual([await statusOf(1), await statusOf(10)], ["must_stop", "must_stop"]);
  const { last_stopped } = await shown(1);
  await lena.call("passes/confirm_tool_down", { number: 1, last_stopped });
  assert.equal(await statusOf(1), "paused");
  await noor.call("closures/close", { id: roof });
  assert.equal(await statusOf(61), "must_stop");
  await ann.call("passes/end", { number: 1 });
  assert.equal(await statusOf(1), undefined);
}

await withServer(process.argv[2], { ...mailSettings, STET_MEMORY: "96M" }, runFullDay);
