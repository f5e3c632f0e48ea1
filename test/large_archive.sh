#!/bin/sh
# Fills the built server with 2,000 sources and 2,000 waiting inquiries, each with a find. It adds
# one more source, and checks that just the right inquiries come back. Then it floods the desk with
# inquiries and messages, and that has to stay usable.
set -eu
. "$(dirname "$0")/support/start_server.sh"

node --input-type=module <<'END'
import assert from "node:assert";

const { signIn, withTimeLimit } = await import(process.env.CLIENT);
const call = await signIn(process.env.URL, process.env);

// Each timed call takes a second or two at most, so only work that grows too fast comes near the limit.
const timed = withTimeLimit(call, 10_000);

async function addDeedAndInquiry(subject, year) {
  const source_id = await call("catalog/add", { details: { title: "Old deed", subjects: [subject], years: { first: 1700, last: 1799 } } });
  const letter = { subject, years: { first: year, last: year }, question: "Who lived there? ".repeat(30) };
  const { standing } = await call("research/dossier", { id: await call("asking/ask", { letter }) });
  await call("replies/send", { seen: standing, kind: "nothing_found", text: "Nothing so far." });
  await call("searching/log", { inquiry_id: standing.id, source_id, notes: { outcome: "found", text: "📜".repeat(5000) } });
}

for (let house = 0; house < 100; house++) {
  await Promise.all(Array.from({ length: 20 }, (_, i) => addDeedAndInquiry(`House ${house}`, 1800 + i)));
}

// This covers 50 of the houses, for 5 of the years.
const subjects = Array.from({ length: 50 }, (_, i) => `house ${i}`);
await timed("catalog/add", { details: { title: "Rate book", subjects, years: { first: 1815, last: 1900 } } });
assert.equal((await timed("desk/list", { tray: "on_desk", query: {} })).inquiries.total, 250);
assert.equal((await timed("desk/list", { tray: "waiting", query: {} })).inquiries.total, 1750);
assert.equal((await timed("desk/list", { tray: "on_desk", query: {} })).waiting_finds.length, 1750);

// A run of magazines that all mention the mill, so that each inquiry about it has 1,000 leads.
for (let year = 1801; year <= 1900; year++) {
  const details = { title: "Magazine", subjects: ["Mill", ...subjects.slice(1).map(name => `${name}a`)], years: { first: year, last: year } };
  await Promise.all(Array.from({ length: 10 }, () => call("catalog/add", { details })));
}

// As many as 160 strangers could send in a day, with the longest question that's accepted.
const flood = { subject: "Mill", years: { first: 1800, last: 1900 }, question: "🏠".repeat(5000) };
const floodIds = [];
for (let stranger = 0; stranger < 160; stranger++) {
  floodIds.push(...await Promise.all(Array.from({ length: 50 }, () => call("asking/ask", { letter: flood }))));
}

const dayBook = { title: "Day book", subjects: ["Mill"], years: flood.years };
await timed("catalog/known_subjects", {});
await timed("catalog/would_return", { id: null, subjects: dayBook.subjects, years: dayBook.years });
const dayBookId = await timed("catalog/add", { details: dayBook });
assert.equal((await timed("source_uses/of_source", { id: dayBookId })).to_search.length, 8000);
assert.equal((await timed("wanted/list", {})).length, 100);
assert.equal((await timed("desk/list", { tray: "on_desk", query: {} })).inquiries.total, 8250);

// This puts the mill's 8,000 inquiries in the index, and brings back the 20 about one house.
const mill = { heading: "Mill", other_names: ["House 99"], part_of: null };
assert.equal((await timed("unindexed/list", {})).length, 150);
await timed("indexing/would_return", { id: null, details: mill });
await timed("indexing/add", { details: mill });
assert.equal((await timed("desk/list", { tray: "on_desk", query: {} })).inquiries.total, 8270);

// Each of the 8,000 is flagged, and 500 of them get as many messages as they take, at full length.
for (let at = 0; at < floodIds.length; at += 50) {
  const texts = at < 500 ? Array(10).fill("🪟".repeat(1992) + " Tapsell") : ["A bakery?"];
  for (const text of texts) await Promise.all(floodIds.slice(at, at + 50).map(id => call("messages/send", { id, text })));
}

assert.equal((await timed("desk/list", { tray: "on_desk", query: { search: "tapsell" } })).inquiries.total, 500);
await timed("messages/mark_read", { seen: (await timed("research/dossier", { id: floodIds[0] })).unread });
assert.equal((await timed("desk/list", { tray: "on_desk", query: {} })).unread.length, 7999);

// The page would stop these itself, so only a script can show that the server does.
for (const text of ["   ", "🪟".repeat(2001)]) {
  await assert.rejects(call("messages/send", { id: floodIds.at(-1), text }), /400 .*up to 2,000 characters/);
}

// This one waits with 1,001 leads, so a message brings it back.
const id = floodIds.at(-1);
await timed("replies/send", { seen: (await call("research/dossier", { id })).standing, kind: "nothing_found", text: "Sorry." });
await timed("messages/send", { id, text: "Or an inn?" });
assert.equal((await timed("asking/one", { id })).status, "returned");
END
