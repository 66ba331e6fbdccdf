// The board and the wall display arrive, drawn by the server, and then the line goes.
import { setTimeout as sleep } from "node:timers/promises";
import { becomes, lenaAndAnn, stays, withBrowser } from "./browser.mjs";
import { mailSettings } from "./mail.mjs";
import { withServer } from "./server.mjs";

const isWarned = (seen) => seen.text.includes("may be out of date");
const saysToWork = (seen) => seen.isGreen || seen.text.includes("Work with Lena");

// Each gives the fate of any request but the document's.
const badLines = [() => "hang", () => "fail"];

async function loadOnBadLine(openPage, caller, path, fate) {
  const page = await openPage(caller, path, (asked) => (asked === path ? 0 : fate(asked)));
  await becomes(page, 60, (seen) => seen.text.includes("Lena"));
  await sleep(14_500);
  await becomes(page, 0.5, (seen) => isWarned(seen) && !saysToWork(seen));
}

async function loadOnGoodLine(openPage, caller) {
  const page = await openPage(caller, "/");
  const isAllClear = (seen) => seen.isGreen && saysToWork(seen) && !isWarned(seen);
  await becomes(page, 60, isAllClear);
  await stays(page, 20, isAllClear);
}

await withServer(process.argv[2], mailSettings, () =>
  withBrowser(async (openPage) => {
    const { ann } = await lenaAndAnn();
    await Promise.all([
      loadOnGoodLine(openPage, ann.call),
      ...["/", "/wall"].flatMap((path) =>
        badLines.map((fate) => loadOnBadLine(openPage, ann.call, path, fate)),
      ),
    ]);
  }),
);
