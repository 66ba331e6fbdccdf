// What several scripts do on the site.
import { join } from "./mail.mjs";
import { admin, newCaller } from "./server.mjs";

// This brings back the last check-out that the board shows. With one area, leave out `area_id`.
export async function checkIn({ call, id }, area_id) {
  const { last_check_out } = (await call("board/current")).leaders.find((it) => it.id === id);
  await call("shifts/check_in", { id, last_check_out, area_id });
}

// Ann works with Lena on Saw #1.
export async function lenaAndAnn() {
  const desk = newCaller();
  await desk("account/sign_in", admin);
  const tool_id = await desk("tools/add", { details: { name: "Saw" } });
  const [lena, ann] = [await join("Lena"), await join("Ann")];
  await desk("leaders/add", { person_id: lena.id, training: { tool_ids: [tool_id], limit: 3 } });
  await checkIn(lena);
  await ann.call("passes/request", { person_id: ann.id, tool_id });
  return { desk, lena, ann };
}
