// The board and the wall display arrive, drawn by the server, and then some or all of the line goes.
// Lena checks out, and 15 seconds later each page has to show that, or else a warning.
import assert from "node:assert/strict";
import { setTimeout as sleep } from "node:timers/promises";
import { becomes, stays, withBrowser } from "./browser.mjs";
import { mailSettings } from "./mail.mjs";
import { withServer } from "./server.mjs";
import { lenaAndAnn } from "./site.mjs";

const isWarned = (seen) => seen.text.includes("may be out of date");
const saysToWork = (seen) => seen.isGreen || seen.text.includes("Work with Lena");
const isCall = (path) => path.startsWith("/_calls/");

// Returns the scripts that the page fetched before its first call.
async function loadOnGoodLine(openPage, caller, path, words) {
  const requests = [];
  const page = await openPage(caller, path, (asked) => (requests.push(asked), 0));
  const isAllClear = (seen) => seen.text.includes(words) && !isWarned(seen);
  await becomes(page, 60, (seen) => requests.some(isCall) && isAllClear(seen));
  await sleep(3000);
  await becomes(page, 60, isAllClear);
  await stays(page, 13, isAllClear);
  const scripts = requests.slice(0, requests.findIndex(isCall)).filter((it) => it.endsWith(".js"));
  assert.notEqual(scripts.length, 0);
  return scripts;
}

// Each gives the fate of any request but the document's.
const badLines = (scripts) => [
  ...["hang", "fail"].flatMap((loss) => [
    () => loss,
    (asked) => (isCall(asked) ? loss : 0),
    (asked) => (isCall(asked) ? loss : 7000), // The scripts start late, on a drawing that's old.
  ]),
  ...scripts.map((lost) => (asked) => (asked === lost ? "hang" : 0)),
];

async function loadOnBadLine(openPage, caller, path, fate) {
  const page = await openPage(caller, path, (asked) => (asked === path ? 0 : fate(asked)));
  await becomes(page, 60, (seen) => seen.text.includes("Lena"));
  return page;
}

async function loadEveryWay(openPage) {
  const { lena, ann } = await lenaAndAnn();
  const [forBoard, forWall] = await Promise.all([
    loadOnGoodLine(openPage, ann.call, "/", "Work with Lena"),
    loadOnGoodLine(openPage, ann.call, "/wall", "1 of 3"),
  ]);
  const loaded = await Promise.all([
    ...badLines(forBoard).map((fate) => loadOnBadLine(openPage, ann.call, "/", fate)),
    ...badLines(forWall).map((fate) => loadOnBadLine(openPage, ann.call, "/wall", fate)),
  ]);
  await lena.call("shifts/check_out", { id: lena.id });
  await sleep(15_000);
  const isSafe = (seen) => !saysToWork(seen) && (isWarned(seen) || seen.toolsDown.length === 1);
  await Promise.all(loaded.map((page) => stays(page, 2, isSafe)));
}

await withServer(process.argv[2], mailSettings, () => withBrowser(loadEveryWay));
