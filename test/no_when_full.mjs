#!/usr/bin/env node
// Fills the built server's memory, and checks that a caregiver can still record a no. A scene can't
// show this, since a simulated shortage goes past the reserve that the store keeps for such changes.
import assert from "node:assert/strict";
import { spawn } from "node:child_process";
import { randomUUID } from "node:crypto";
import { setTimeout as sleep } from "node:timers/promises";

const password = "a-long-password-1";
const server = spawn(process.env.PROGRAM, {
  env: {
    ...process.env,
    STET_MEMORY: "40M", // With less, an unoptimized build may have no room to hash a password.
    SMTP: "log",
    ADMIN_EMAIL: "devi@example.com",
    ADMIN_PASSWORD: password,
  },
  timeout: 180_000,
});

let printed = "";
for (const stream of [server.stdout, server.stderr]) stream.on("data", (text) => (printed += text));

function post(cookie, name, args = {}) {
  return fetch(`${process.env.URL}/_calls/${name}`, {
    method: "POST",
    headers: { cookie, "content-type": "application/json", "idempotency-key": randomUUID() },
    body: JSON.stringify(args),
  });
}

async function call(cookie, name, args) {
  const response = await post(cookie, name, args);
  const body = await response.text();
  assert.equal(response.status, 200, `${name}: ${body}`);
  return JSON.parse(body);
}

async function signIn(email) {
  const response = await post("", "account/sign_in", { email, password });
  assert.equal(response.status, 200);
  return response.headers.getSetCookie().map((cookie) => cookie.split(";")[0]).join("; ");
}

async function waitFor(what, find) {
  for (let tries = 0; tries < 600; tries++, await sleep(50)) {
    const found = await find();
    if (found) return found;
  }
  assert.fail(`gave up waiting for ${what}`);
}

// Adds children with long replies until the server has refused 20 calls in a row.
async function fill(staff, wording_id) {
  const reply = { other: "அ".repeat(300) };
  let child_id;
  for (let calls = 0, refusals = 0; refusals < 20; calls++) {
    assert.ok(calls < 100_000, "the server never filled up");
    const isEnrolling = calls % 10 === 0;
    const response = isEnrolling
      ? await post(staff, "families/enrol", family(`Parent ${calls}`))
      : await post(staff, "consent/record_reply", { child_id, wording_id, reply });
    const body = await response.text();

    // Near the limit, the runtime also stops a call that needs memory to run, which gets 503.
    assert.ok([200, 503, 507].includes(response.status), body);
    refusals = response.ok ? 0 : refusals + 1;
    if (response.ok && isEnrolling) child_id = JSON.parse(body);
    if (!response.ok) await sleep(20);
  }
}

function family(name) {
  return { family: { child_name: "Kavin", parent: { name, home: "Line 4", language: "tamil" } } };
}

try {
  await waitFor("the server", () => fetch(`${process.env.URL}/healthz`).catch(() => false));
  const office = await signIn("devi@example.com");
  await call(office, "sections/add_suggested");
  await call(office, "people/invite", { name: "Ann", email: "ann@example.com", role: "caregiver" });
  const code = await waitFor("the invitation", () => printed.match(/reset#([\w.-]+)/)?.[1]);
  await call("", "reset/set_password", { code, password });

  const ann = await signIn("ann@example.com");
  const item = {
    child_id: await call(ann, "families/enrol", family("Selvi")),
    section_id: (await call(office, "sections/list"))[0].id,
  };

  await fill(ann, (await call(ann, "prompts/sitting", item)).tamil.wording_id);
  await call(ann, "consent/record_no", item);
  assert.deepEqual((await call(ann, "prompts/sitting", item)).progress.stage, { waiting: "no" });
} finally {
  server.kill();
}
