// Fills the log twice over on a server with 256 MB, while Lena watches 50 people.
import assert from "node:assert/strict";
import { join, mailSettings } from "./mail.mjs";
import { admin, atOnce, newCaller, withServer } from "./server.mjs";
import { checkIn } from "./site.mjs";

const { filler, entryCount, leastKept } = {
  longest: { filler: "🔨".repeat(100), entryCount: 160_000, leastKept: 50_000 },
  ordinary: { filler: "x".repeat(30), entryCount: 1_000_000, leastKept: 300_000 },
  shortest: { filler: "", entryCount: 2_000_000, leastKept: 320_000 },
}[process.argv[3]];
const [crewSize, busyCrewCount, checkInsPerDay] = [50, 4, 200];
const padded = (name, length = [...filler].length) =>
  name + [...filler, ...filler].slice(name.length, length).join("");
const desk = newCaller();
const today = { start: new Date(Date.now() - 3_600_000), end: new Date(Date.now() + 3_600_000) };

// Returns a new tool, for which a full crew of walk-ins is waiting.
async function addCrew(name) {
  const tool_id = await desk("tools/add", { details: { name: padded(name, 40) } });
  await atOnce(crewSize, async (i) => {
    const person_id = await desk("people/add_walk_in", { name: padded(name + i) });
    await desk("passes/request", { person_id, tool_id });
  });
  return tool_id;
}

async function addLeader(name, tool_id) {
  const leader = await join(padded(name));
  const training = { tool_ids: [tool_id], limit: crewSize };
  await desk("leaders/add", { person_id: leader.id, training });
  return leader;
}

// Leaders take turns with each crew, since each may only check in so often.
async function fillLog() {
  const tools = await atOnce(busyCrewCount, (i) => addCrew(`c${i}-`));
  const entriesPerTurn = busyCrewCount * checkInsPerDay * 2 * (crewSize + 1);
  for (let turn = 0; turn * entriesPerTurn < entryCount; turn++) {
    const leaders = [];
    for (const tool of tools) leaders.push(await addLeader(`r${turn}-${leaders.length}`, tool));
    await atOnce(busyCrewCount, async (i) => {
      for (let round = 0; round < checkInsPerDay; round++) {
        await checkIn(leaders[i]);
        await leaders[i].call("shifts/check_out", { id: leaders[i].id });
      }
    });
  }
}

// Each open screen asks again after every change, so a reply has to be small however large the day.
async function openLogAtManyDesks() {
  const replies = await atOnce(10, () => desk("site_log/for_day", today));
  for (const reply of replies) assert.ok(Buffer.byteLength(JSON.stringify(reply)) < 2_000_000);
}

// Returns all of today's entries, newest first.
async function readLog() {
  const entries = [];
  for (let place = "newest"; ; ) {
    const part = await desk("site_log/for_day", { ...today, place });
    assert.equal(part.newer_count, entries.length);
    entries.push(...part.entries);
    if (part.older_count === 0) return entries;
    const { at, id } = entries.at(-1);
    place = { before: [at, id] };
  }
}

async function expectNewestEntries(lena, veryFirst) {
  await openLogAtManyDesks();
  const entries = await readLog();
  assert.ok(leastKept <= entries.length && entries.length * 2 <= entryCount, `${entries.length}`);
  assert.ok(entries.every((entry, i) => entry.id > (entries[i + 1] ?? veryFirst).id));
  const oldest = await desk("site_log/for_day", { ...today, place: "oldest" });
  assert.deepEqual(oldest.entries.at(-1), entries.at(-1));
  const dropped = Date.parse(oldest.dropped_through);
  assert.ok(Date.parse(veryFirst.at) <= dropped && dropped <= Date.parse(entries.at(-1).at));

  const hers = entries.slice(0, crewSize + 1).filter((entry) => entry.caused_by === lena.name);
  const stops = Array(crewSize).fill("Told to stop");
  assert.deepEqual(hers.map((entry) => entry.event), [...stops, "Checked out"]);
}

// Leaves the board empty.
async function doEveryKindOfWork(lena, area, [first, second]) {
  const { number, last_stopped, tool_id } = first;
  await lena.call("passes/confirm_tool_down", { number, last_stopped });
  await checkIn(lena);
  await lena.call("passes/end", { number: second.number });
  await lena.call("shifts/preview_areas", { id: lena.id });
  await lena.call("closures/close", { id: area });
  await desk("closures/reopen", { id: area, close_count: 1 });

  const ann = await join(padded("Ann"));
  const request = () => ann.call("passes/request", { person_id: ann.id, tool_id });
  await ann.call("passes/end", { number: await request() });
  const other_id = (await desk("board/current")).tools.find((tool) => tool.id !== tool_id).id;
  await ann.call("passes/switch", { number: await request(), tool_id: other_id, area_id: area });
  await desk("people/set_disabled", { id: ann.id, is_disabled: true });

  const working = (await desk("board/current")).passes.filter((pass) => pass.status !== "paused");
  await desk("day/close", { working: working.map((pass) => pass.number) });
  assert.deepEqual((await desk("board/current")).passes, []);
}

async function runLongDay(restart) {
  await desk("account/sign_in", admin);
  const area = await desk("areas/add", { name: padded("Yard", Math.min(40, [...filler].length)) });
  await desk("areas/remove", { seen: { id: "main", name: "Main site" } });
  const saw = await addCrew("saw");
  const lena = await addLeader("Lena", saw);
  await checkIn(lena);
  const veryFirst = (await readLog()).at(-1);
  await fillLog();

  await lena.call("shifts/check_out", { id: lena.id });
  const crew = (await desk("board/current")).passes.filter((pass) => pass.tool_id === saw);
  assert.deepEqual(crew.map((pass) => pass.status), Array(crewSize).fill("must_stop"));
  await expectNewestEntries(lena, veryFirst);

  await restart();
  await expectNewestEntries(lena, veryFirst);
  await doEveryKindOfWork(lena, area, crew);
}

await withServer(process.argv[2], { ...mailSettings, STET_MEMORY: "256M" }, runLongDay);
