// Ann's board and a wall display each begin a refresh, whose replies arrive 4 seconds late. Her
// stop overtakes them, over the connection that's already open.
import { EventEmitter, once } from "node:events";
import { setTimeout as sleep } from "node:timers/promises";
import { becomes, stays, withBrowser } from "./browser.mjs";
import { mailSettings } from "./mail.mjs";
import { withServer } from "./server.mjs";
import { checkIn, lenaAndAnn } from "./site.mjs";

const [program, kindOfStop] = process.argv.slice(2);
const hasAlarm = (seen) => seen.title === "Put your tool down" && !seen.isGreen;
const lacksPass = (seen) => !seen.text.includes("#1");
const listsAnn = (seen) => seen.toolsDown.includes("Ann");

async function stopDuringRefresh(restart, openPage) {
  const { desk, lena, ann } = await lenaAndAnn();
  const requests = new EventEmitter();
  let delay = 0;
  const line = (name) => (path) => (requests.emit(`${name} ${path}`), delay);
  const [phone, wall] = await Promise.all([
    openPage(ann.call, "/", line("phone")),
    openPage(desk, "/wall", line("wall")),
  ]);
  const refresh = (name) =>
    once(requests, `${name} /_calls/board/current`, { signal: AbortSignal.timeout(30_000) });
  const bothRefresh = () => Promise.all([refresh("phone"), refresh("wall")]);
  await becomes(phone, 60, (seen) => seen.isGreen);
  await becomes(wall, 60, (seen) => seen.text.includes("#1"));

  // A page only takes a live change at once if there's been no refresh since the last one.
  await bothRefresh();
  await sleep(1000);
  await desk("tools/add", { details: { name: "Scaffold" } });
  await sleep(1500);

  delay = 4000;
  await bothRefresh();
  await sleep(200);
  const isEnded = kindOfStop === "end";
  if (isEnded) await lena.call("passes/end", { number: 1 });
  else await lena.call("shifts/check_out", { id: lena.id });

  const holds = async (page, isRight) => {
    await becomes(page, 20, isRight);
    await stays(page, 20, isRight);
  };
  await Promise.all([
    holds(phone, hasAlarm),
    holds(phone, isEnded ? lacksPass : (seen) => seen.toolsDown.length === 1),
    holds(wall, isEnded ? lacksPass : listsAnn),
  ]);
  if (isEnded) return;

  await restart();
  await checkIn(lena);
  await becomes(phone, 60, (seen) => seen.isGreen && seen.title === "Site board");
  await becomes(wall, 60, (seen) => !listsAnn(seen));
}

await withServer(program, mailSettings, (restart) =>
  withBrowser((openPage) => stopDuringRefresh(restart, openPage)),
);
