// Records what an earlier release saves, for src/respelling.tests. No test runs this.
//
//     node test/old_data/record.mjs NAME PROGRAM
//
// For first_release, build PROGRAM at 6bd1a41. For the other names below, build it at f363601,
// the last release before the spellings of src/respelling.stet.
import { spawn } from "node:child_process";
import { once } from "node:events";
import fs from "node:fs";
import net from "node:net";
import os from "node:os";
import readline from "node:readline";
import { setTimeout as sleep } from "node:timers/promises";
import { signIn } from "../support/client.mjs";

const stories = {
  async first_release() {
    await shelve("Day book", ["Blacksmiths"]);
    await shelve("Map", ["Rose Cottage\u200e"]);
    await leaveWaiting("Black\u00adsmiths");
    await leaveWaiting("Wheel\u00adwrights");
  },

  async before_respelling() {
    await shelve("Rate book", ["Water\u2011Mill"]);
    await leaveWaiting("Water-Mill");
    await call("asking/withdraw", { id: await leaveWaiting("Water-Mill") });
    await shelve("Day book", ["Forge"]);
    await leaveWaiting("Forge");

    // This one had its lead all along, under the second of two names that are now the same.
    await shelve("Plan", ["Toll-House", "Toll\u2011House"]);
    await leaveWaiting("Toll\u2011House");

    const parish = await enter("St Marys", ["St Mary\u02bcs"]);
    await enter("Glebe\u2010Farm", [], parish);
    await shelve("Register", ["St Mary`s"]);
    await leaveWaiting("Glebe Farm");

    const id = await ask("Inn");
    await call("messages/send", { id, text: "Was it Hale?" });
    await call("messages/mark_read", { seen: (await call("research/dossier", { id })).unread });
    await sleep(10);
    for (const text of ["Or Hall?", "Or Hill?"]) await call("messages/send", { id, text });

    await call("people/invite", { name: "Cy", email: "cy@example.com", role: "admin" });
  },

  async shared_name() {
    await enter("Water-Mill", []);
    await enter("Corn Mill", ["Water\u2011Mill"]);
  },
};

const shelve = (title, subjects) => call("catalog/add", { details: { title, subjects, years: { first: 1800, last: 1900 } } });
const enter = (heading, other_names, part_of = null) => call("indexing/add", { details: { heading, other_names, part_of } });
const ask = subject => call("asking/ask", { letter: { subject, years: { first: 1850, last: 1860 }, question: "Who was there?" } });

async function leaveWaiting(subject) {
  const { standing } = await call("research/dossier", { id: await ask(subject) });
  await call("replies/send", { seen: standing, kind: "nothing_found", text: "Sorry." });
  return standing.id;
}

// A relay that takes any mail, so that none is left waiting in the data.
net.createServer(socket => {
  let isInMail = false;
  socket.on("error", () => {}).write("220 ready\r\n");
  readline.createInterface(socket).on("line", line => {
    if (isInMail && line != ".") return;
    isInMail = line == "DATA";
    socket.write(isInMail ? "354 go on\r\n" : "250 ok\r\n");
  });
}).listen(8098, "127.0.0.1").unref();

const [name, program] = process.argv.slice(2);
const env = {
  DATA: fs.mkdtempSync(`${os.tmpdir()}/old_data`),
  PORT: "8097",
  ADMIN_EMAIL: "edith@example.com",
  ADMIN_PASSWORD: "a-long-password",
  SMTP: "127.0.0.1:8098",
  MAIL_FROM: "app@example.com",
  SITE_URL: "https://app.example",
};
const server = spawn(program, { env, stdio: "inherit", timeout: 60_000 });
const call = await signIn(`http://127.0.0.1:${env.PORT}`, env);
await stories[name]();
await sleep(3000);
server.kill();
await once(server, "exit");

// The journal is all that a start needs. It ends in spare room, which is all zeros.
const journal = fs.readFileSync(`${env.DATA}/state.1`);
const size = journal.findLastIndex(byte => byte != 0) + 64;
fs.copyFileSync(`${env.DATA}/state.0`, `${import.meta.dirname}/${name}.0`);
fs.writeFileSync(`${import.meta.dirname}/${name}.1`, journal.subarray(0, size));
fs.rmSync(env.DATA, { recursive: true });
