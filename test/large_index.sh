#!/bin/sh
# Fills the built server with 2,000 entries, 2,000 sources and 2,000 inquiries, with as many names
# and subjects as they can have. It times the saves that weigh every source for every inquiry.
set -eu
. "$(dirname "$0")/support/start_server.sh"

node --input-type=module <<'END'
import assert from "node:assert";

const { signIn, withTimeLimit } = await import(process.env.CLIENT);
const call = await signIn(process.env.URL, process.env);

// Each timed call should take under a second. The limit leaves room for a slow or busy machine.
const timed = withTimeLimit(call, 5_000);

async function inBatches(count, make) {
  const made = [];
  for (let start = 0; start < count; start += 20) {
    made.push(...await Promise.all(Array.from({ length: Math.min(20, count - start) }, (_, i) => make(start + i))));
  }
  return made;
}

const aliases = heading => Array.from({ length: 20 }, (_, i) => `${heading}, name ${i}`);
const entry = (heading, part_of = null) => ({ heading, other_names: aliases(heading), part_of });
const enter = async details => ({ details, id: await call("indexing/add", { details }) });

async function revise(saved, changes) {
  const details = { ...saved.details, ...changes };
  await timed("indexing/would_return", { id: saved.id, details });
  await timed("indexing/correct", { id: saved.id, change: { was: saved.details, now: details } });
  saved.details = details;
}

async function expectDesk(total, leadCount) {
  const { inquiries } = await timed("desk/list", { tray: "on_desk", query: {} });
  assert.equal(inquiries.total, total);
  for (const row of inquiries.rows) assert.equal(row.lead_count, leadCount);
}

const [ashby, norton] = [await enter(entry("Ashby")), await enter(entry("Norton"))];
const street = await enter(entry("High Street"));
await inBatches(1997, i => enter(entry(`House ${i}`, street.id)));

// Each source is on both parishes, under most of their names. The newest is the best lead.
await inBatches(2000, i => {
  const subjects = [...aliases("Ashby"), ...aliases("Norton"), ...aliases(`Farm ${i}`).slice(10)];
  return call("catalog/add", { details: { title: "Rate book", subjects, years: { first: 1 + Math.floor(i * 0.9), last: 1900 } } });
});

async function reportNothing(id) {
  const { standing } = await call("research/dossier", { id });
  await call("replies/send", { seen: standing, kind: "nothing_found", text: "Nothing so far." });
}

const asked = await inBatches(2000, async i => {
  const letter = { subject: `House ${i % 1997}, name 7`, years: { first: 1850, last: 1859 }, question: "Who lived there?" };
  const id = await call("asking/ask", { letter });
  await reportNothing(id);
  return id;
});

// Every inquiry gains 2,000 leads, keeps them by another parish, and then loses them.
await revise(street, { part_of: ashby.id });
await expectDesk(2000, 2000);
assert.equal((await timed("research/dossier", { id: asked[0] })).leads.length, 2000);
await revise(street, { part_of: norton.id });
await expectDesk(2000, 2000);
await revise(street, { part_of: null });
await expectDesk(0);

await timed("indexing/add", { details: entry("Pound") });
assert.equal((await timed("indexing/list", {})).length, 2001);
assert.equal((await timed("unindexed/list", {})).length, 20_000);
assert.equal((await timed("wanted/list", {})).length, 1997);
await timed("catalog/known_subjects", {});
const sourceId = await timed("catalog/add", { details: { title: "Survey", subjects: [...aliases("Farm"), ...aliases("Field"), "High Street"], years: { first: 1850, last: 1850 } } });
assert.equal((await timed("source_uses/of_source", { id: sourceId })).to_search.length, 2000);
END
