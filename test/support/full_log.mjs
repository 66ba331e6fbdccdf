// Fills the log twice over on a server with 256 MB, while Lena watches 50 people.
import assert from "node:assert/strict";
import { join, mailSettings } from "./mail.mjs";
import { admin, atOnce, newCaller, withServer } from "./server.mjs";

const [filler, nameLength, entryCount] = ["🔨", 100, 160_000];
const [crewSize, busyCrewCount, checkInsPerDay] = [50, 4, 200];
const padded = (name, length = nameLength) => name + filler.repeat(length - name.length);
const desk = newCaller();

// Returns a new tool, for which a full crew of walk-ins is waiting.
async function addCrew(name) {
  const tool_id = await desk("tools/add", { details: { name: padded(name, 40) } });
  await atOnce(crewSize, async (i) => {
    const person_id = await desk("people/add_walk_in", { name: padded(name + i) });
    await desk("passes/request", { person_id, tool_id });
  });
  return tool_id;
}

async function addLeader(name, tool_id) {
  const leader = await join(padded(name));
  const training = { tool_ids: [tool_id], limit: crewSize };
  await desk("leaders/add", { person_id: leader.id, training });
  return leader;
}

async function checkIn({ call, id }) {
  const { last_check_out } = (await call("board/current")).leaders.find((it) => it.id === id);
  await call("shifts/check_in", { id, last_check_out });
}

// Leaders take turns with each crew, since each may only check in so often.
async function fillLog() {
  const tools = await atOnce(busyCrewCount, (i) => addCrew(`c${i}-`));
  const entriesPerTurn = busyCrewCount * checkInsPerDay * 2 * (crewSize + 1);
  for (let turn = 0; turn * entriesPerTurn < entryCount; turn++) {
    const leaders = [];
    for (const [i, tool_id] of tools.entries()) leaders.push(await addLeader(`r${turn}-${i}`, tool_id));
    await atOnce(busyCrewCount, async (i) => {
      for (let round = 0; round < checkInsPerDay; round++) {
        await checkIn(leaders[i]);
        await leaders[i].call("shifts/check_out", { id: leaders[i].id });
      }
    });
  }
}

async function runLongDay() {
  await desk("account/sign_in", admin);
  const saw = await addCrew("saw");
  const lena = await addLeader("Lena", saw);
  await checkIn(lena);
  await fillLog();

  await lena.call("shifts/check_out", { id: lena.id });
  const crew = (await desk("board/current")).passes.filter((pass) => pass.tool_id === saw);
  assert.deepEqual(crew.map((pass) => pass.status), Array(crewSize).fill("must_stop"));
}

await withServer(process.argv[2], { ...mailSettings, STET_MEMORY: "256M" }, runLongDay);
