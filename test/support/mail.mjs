// Lets a script join people to the built server, by the codes that it mails.
import { once } from "node:events";
import { createServer } from "node:net";
import { createInterface } from "node:readline";
import { admin, newCaller, origin } from "./server.mjs";

// The mail relay accepts everything, and announces the first line of each message's body.
async function takeMail(socket) {
  let message = null;
  socket.write("220 ready\r\n");
  for await (const line of createInterface({ input: socket, crlfDelay: Infinity })) {
    if (!message) {
      if (line === "DATA") message = [];
      socket.write(message ? "354 go on\r\n" : "250 ok\r\n");
    } else if (line !== ".") {
      message.push(line);
    } else {
      relay.emit("mail", message[message.indexOf("") + 1]);
      message = null;
      socket.write("250 ok\r\n");
    }
  }
}

// The server may hang up without reading the last reply. If a mail were lost, `join` would time out.
const relay = createServer((socket) =>
  takeMail(socket).catch((error) => {
    if (error.code !== "ECONNRESET") throw error;
  }),
);
await once(relay.listen(0, "127.0.0.1").unref(), "listening");

export const mailSettings = {
  SMTP: `127.0.0.1:${relay.address().port}`,
  MAIL_FROM: "app@example.com",
  SITE_URL: origin,
};

let joinedCount = 0;

export async function join(name) {
  const call = newCaller();
  const details = { name, email: `person${joinedCount++}@example.com`, password: admin.password };
  const mail = once(relay, "mail", { signal: AbortSignal.timeout(60_000) });
  await call("account/join", details);
  await call("account/join", { ...details, code: (await mail)[0] });
  return { call, name, id: (await call("account/me")).id };
}
