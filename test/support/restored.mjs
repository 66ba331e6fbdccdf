// The server goes back to a backup in which Ann must stop, under pages that have since heard that
// she's covered. Its news is older than theirs, and they still have to follow it.
import { cpSync, mkdtempSync, rmSync } from "node:fs";
import { tmpdir } from "node:os";
import { becomes, withBrowser } from "./browser.mjs";
import { mailSettings } from "./mail.mjs";
import { withServer } from "./server.mjs";
import { checkIn, lenaAndAnn } from "./site.mjs";

async function restoreUnderOpenPages(restart, openPage, backup) {
  const { desk, lena, ann } = await lenaAndAnn();
  await lena.call("shifts/check_out", { id: lena.id });
  await restart((data) => cpSync(data, backup, { recursive: true }));
  await checkIn(lena);
  const [phone, wall] = [await openPage(ann.call, "/"), await openPage(desk, "/wall")];
  await becomes(phone, 60, (seen) => seen.isGreen);
  await becomes(wall, 60, (seen) => seen.text.includes("1 of 3") && !seen.text.includes("out of"));

  await restart((data) => {
    rmSync(data, { recursive: true });
    cpSync(backup, data, { recursive: true });
  });
  await becomes(phone, 30, (seen) => seen.title === "Put your tool down" && !seen.isGreen);
  for (const page of [phone, wall]) await becomes(page, 30, (seen) => seen.toolsDown.length === 1);
}

const backup = mkdtempSync(`${tmpdir()}/passes-backup-`);
await withServer(process.argv[2], mailSettings, (restart) =>
  withBrowser((openPage) => restoreUnderOpenPages(restart, openPage, backup)),
).finally(() => rmSync(backup, { recursive: true }));
