// Sends requests 20 at a time to the real server, which has several cores taking them, and then
// checks half of the leaders out at once. It then does a day of moves, closings and switches
// in 20 areas.
import assert from "node:assert/strict";
import { admin, atOnce, newCaller, withServer } from "./server.mjs";

const [toolCount, leaderCount, limit, volunteerCount, batchSize] = [10, 40, 6, 400, 20];
const areaCount = 20;
const call = newCaller();

// Every tool is in demand, so each leader who is present should be exactly full.
async function expectFullCrews() {
  const { leaders, passes } = await call("board/current");
  assert.equal(passes.length, volunteerCount);
  for (const leader of leaders) {
    const watched = passes.filter((pass) => JSON.stringify(pass.status).includes(leader.id));
    assert.equal(watched.length, leader.is_checked_in ? limit : 0);
    assert.ok(watched.every((pass) => leader.tools.includes(pass.tool)));
  }
}

async function runBusyDay() {
  await call("account/sign_in", admin);
  const tools = await atOnce(toolCount, (i) => call("tools/add", { details: { name: `T${i}` } }));
  const leaders = await atOnce(leaderCount, async (i) => {
    const id = await call("people/add_walk_in", { name: `Leader ${i}` });
    const tool_ids = [0, 1, 3].map((offset) => tools[(i + offset) % toolCount]);
    await call("leaders/add", { person_id: id, training: { tool_ids, limit } });
    await call("shifts/check_in", { id });
    return id;
  });

  for (let first = 0; first < volunteerCount; first += batchSize) {
    await atOnce(batchSize, async (i) => {
      const person_id = await call("people/add_walk_in", { name: `Volunteer ${first + i}` });
      await call("passes/request", { person_id, tool_id: tools[i % toolCount] });
    });
  }
  await expectFullCrews();

  console.time("checking half of the leaders out");
  await atOnce(leaderCount / 2, (i) => call("shifts/check_out", { id: leaders[i] }));
  console.timeEnd("checking half of the leaders out");
  await expectFullCrews();
}

async function timed(label, work) {
  console.time(label);
  const result = await work();
  console.timeEnd(label);
  return result;
}

// The areas are in a row, and each is in sight of the next.
async function expectCrewsInSight(areas) {
  const board = await call("board/current");
  for (const pass of board.passes) {
    const leader = board.leaders.find((it) => JSON.stringify(pass.status).includes(it.id));
    if (!leader) continue;
    assert.ok(Math.abs(areas.indexOf(pass.area_id) - areas.indexOf(leader.post.area_id)) <= 1);
    assert.ok(!board.areas.find((area) => area.id === pass.area_id).is_closed);
  }
  return board;
}

// The same people come back, to as many areas as a site can have.
async function runSpreadOutDay() {
  const yesterday = await call("board/current");
  const working = yesterday.passes.filter((pass) => pass.status !== "paused");
  await call("day/close", { working: working.map((pass) => pass.number) });
  const areas = [yesterday.areas[0].id];
  while (areas.length < areaCount) {
    areas.push(await call("areas/add", { name: `Plot ${areas.length}` }));
    const [one_id, other_id] = areas.slice(-2);
    await call("sight/mark_clear", { one_id, other_id, times_blocked: 0 });
  }

  for (const [i, { id, last_check_out }] of yesterday.leaders.entries()) {
    await call("shifts/check_in", { id, last_check_out, area_id: areas[i % areaCount] });
  }
  const volunteers = (await call("people/list")).filter((it) => it.name.startsWith("Volunteer"));
  for (let first = 0; first < volunteerCount; first += batchSize) {
    await atOnce(batchSize, (i) => {
      const tool_id = yesterday.tools[(i + first / batchSize) % toolCount].id;
      return call("passes/request", { person_id: volunteers[first + i].id, tool_id, area_id: areas[i] });
    });
  }

  const { leaders } = await timed("the board", () => expectCrewsInSight(areas));
  const choices = await timed("a move's preview", () => call("shifts/preview_areas", { id: leaders[0].id }));
  assert.equal(choices.length, areaCount);
  await timed("moving half of the leaders, and closing two areas", () =>
    Promise.all([
      atOnce(leaderCount / 2, (i) => {
        const { id, post } = leaders[i];
        return call("shifts/move", { id, from: post, area_id: areas[(i * 7) % areaCount] });
      }),
      atOnce(2, (i) => call("closures/close", { id: areas[i] })),
    ]),
  );
  await expectCrewsInSight(areas);

  const foretold = await call("closures/preview_reopening", { id: areas[0] });
  await call("closures/reopen", { id: areas[0], close_count: 1 });
  const { passes } = await expectCrewsInSight(areas);
  for (const { number, next_leader } of foretold) {
    assert.equal(passes.find((pass) => pass.number === number).status === "must_stop", !next_leader);
  }
  await switchPasses(areas);
}

// Each of the first switches picks a tool that's ready, or one that isn't, and has to end as foretold.
async function switchPasses(areas) {
  const switchable = async () => (await call("board/current")).passes.filter((it) => it.may_switch);
  const [first] = await switchable();
  await timed("a switch's preview", () => call("board/preview_switch", { number: first.number }));
  for (let turn = 0; turn < 20; turn++) {
    const { number, holder } = (await switchable())[turn * 13];
    const offers = (await call("board/preview_switch", { number })).flatMap((tool) =>
      tool.by_area.map((here) => ({ tool_id: tool.id, ...here })),
    );
    const wantsRoom = turn % 2 === 0;
    const { tool_id, area_id, outlook } =
      offers.findLast((it) => (it.outlook === "has_room") === wantsRoom) ?? offers[turn];
    await call("passes/switch", { number, tool_id, area_id });
    const pass = (await call("board/current")).passes.find((it) => it.holder === holder);
    assert.deepEqual([pass.tool_id, pass.area_id], [tool_id, area_id]);
    assert.equal(pass.status !== "paused", outlook === "has_room");
  }

  const crowd = await switchable();
  await timed("switching 20 passes at once", () =>
    atOnce(batchSize, (i) => {
      const { number, tool_id } = crowd[i];
      return call("passes/switch", { number, tool_id, area_id: areas[(i * 3) % areaCount] });
    }),
  );
  assert.equal((await expectCrewsInSight(areas)).passes.length, volunteerCount);
}

await withServer(process.argv[2], {}, async () => {
  await runBusyDay();
  await runSpreadOutDay();
});
