#!/usr/bin/env node
// Whoever watches Bo's traffic sees how large it is, even over HTTPS. So that mustn't depend on
// whether someone else's words match his figures. Only the built server draws pages and compresses
// them, so no scene can test this.
import assert from "node:assert/strict";
import { spawn } from "node:child_process";
import { randomUUID } from "node:crypto";
import http from "node:http";
import { setTimeout as sleep } from "node:timers/promises";

const { PROGRAM, URL: site } = process.env;
const server = spawn(PROGRAM, { env: { ...process.env, SMTP: "log" } });
let log = "";
for (const output of [server.stdout, server.stderr]) output.on("data", (text) => (log += text));
process.on("exit", () => server.kill());
setTimeout(() => assert.fail(`This took too long. The server said:\n${log}`), 60_000).unref();

// Asks as a browser does when an address is typed, and leaves the reply's body as it was sent.
function request(cookie, path, args) {
  const headers = { cookie, "accept-encoding": "gzip, deflate, br, zstd" };
  Object.assign(headers, args
    ? { origin: site, "content-type": "application/json", "idempotency-key": randomUUID() }
    : { accept: "text/html", "sec-fetch-site": "none", "sec-fetch-mode": "navigate", "sec-fetch-dest": "document" });
  return new Promise((resolve, reject) => {
    http.request(site + path, { method: args ? "POST" : "GET", headers }, async (reply) => {
      const body = Buffer.concat(await reply.toArray());
      assert.equal(reply.statusCode, 200, `${path}: ${body}`);
      resolve({ headers: reply.headers, body });
    }).on("error", reject).end(args && JSON.stringify(args));
  });
}

async function call(cookie, name, args) {
  return JSON.parse((await request(cookie, `/_calls/${name}`, args)).body);
}

// Returns the new account's cookie.
async function joined(name) {
  const account = { name, email: `${name}@example.com`, password: "a-password-of-theirs" };
  const since = log.length;
  const mailedCode = () => log.slice(since).match(/\b\w{4}-\w{4}-\w{4}\b/)?.[0];
  await call("", "account/join", { ...account, code: null });
  while (!mailedCode()) await sleep(20);
  const reply = await request("", "/_calls/account/join", { ...account, code: mailedCode() });
  return reply.headers["set-cookie"].map((cookie) => cookie.split(";")[0]).join("; ");
}

while (!(await fetch(`${site}/healthz`).catch(() => false))) await sleep(20);
const [ann, bo, cy] = [await joined("ann"), await joined("bo"), await joined("cy")];
const rooms = ["Attic", "Garden", "Box"].map((name, id) => ({ id, name, note: "" }));
const terms = { total: 3000, currency: "usd", rooms };
const elmStreet = { name: "Elm Street", terms, method: "equal_gain", is_rounded: false };
const id = await call(ann, "houses/create", { details: elmStreet });
const code = (await call(ann, "houses/one", { id })).invitation_code;
for (const person of [bo, cy]) await call(person, "housemates/join", { code });

// Ann makes this change to the house as it began.
async function edit(change) {
  const [was, now] = [await call(ann, "houses/to_edit", { id }), structuredClone(elmStreet)];
  change(now);
  await call(ann, "houses/update", { id, change: { was, now } });
}

async function boSeals(figures) {
  const house = await call(bo, "houses/one", { id });
  await call(bo, "figures/seal", {
    id,
    seen: house.details.terms,
    shown_revision: house.own_revision,
    shown_ids: house.housemates.map((person) => person.id),
    shown_method: house.details.method,
    figures,
    shown_rounded: false,
  });
}

async function sizes() {
  const replies = [await request(bo, `/houses/${id}`), await request(bo, "/")];
  return replies.map((reply) => reply.body.length);
}

await edit((house) => (house.name = "[130000,120000,50000]"));
await boSeals([130000, 120000, 50000]);
const ifRight = await sizes();
await boSeals([120000, 130000, 50000]);
assert.deepEqual(await sizes(), ifRight);
process.exit();
