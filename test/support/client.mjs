// Calls a built server as its page would.
import assert from "node:assert";
import { setTimeout as sleep } from "node:timers/promises";

// Waits for the server to start, and returns a function that makes calls as its first admin.
export async function signIn(site, { ADMIN_EMAIL, ADMIN_PASSWORD }) {
  let cookie = "";

  async function call(name, args) {
    const reply = await fetch(`${site}/_calls/${name}`, {
      method: "POST",
      headers: { "content-type": "application/json", origin: site, cookie, "idempotency-key": crypto.randomUUID() },
      body: JSON.stringify(args),
    });
    const body = await reply.text();
    assert(reply.ok, `${name}: ${reply.status} ${body}`);
    cookie ||= reply.headers.getSetCookie().map(line => line.split(";")[0]).join("; ");
    return body && JSON.parse(body);
  }

  for (let tries = 0; tries < 300 && !(await fetch(`${site}/healthz`).catch(() => false)); tries++) {
    await sleep(100);
  }
  await call("account/sign_in", { email: ADMIN_EMAIL, password: ADMIN_PASSWORD });
  return call;
}

// Returns a function like `call`, which also prints how long each took, and fails at the limit.
export function withTimeLimit(call, limitMs) {
  return async (name, args) => {
    const started = Date.now();
    const result = await call(name, args);
    const ms = Date.now() - started;
    console.log(`${name}: ${ms} ms`);
    assert(ms < limitMs, `${name} is too slow`);
    return result;
  };
}
