#!/usr/bin/env node
// Whoever watches Bo's traffic sees how large it is, even over HTTPS. So that mustn't depend on
// whether someone else's words match his figures. Only the built server draws pages and compresses
// them, so no scene can test this.
import assert from "node:assert/strict";
import { spawn } from "node:child_process";
import { randomUUID } from "node:crypto";
import http from "node:http";
import { setTimeout as sleep } from "node:timers/promises";
import zlib from "node:zlib";

const { PROGRAM, URL: site } = process.env;
const server = spawn(PROGRAM, { env: { ...process.env, SMTP: "log" } });
let log = "";
for (const output of [server.stdout, server.stderr]) output.on("data", (text) => (log += text));
process.on("exit", () => server.kill());
setTimeout(() => assert.fail(`This took too long. The server said:\n${log}`), 60_000).unref();

const unpackers = { gzip: zlib.gunzipSync, br: zlib.brotliDecompressSync, zstd: zlib.zstdDecompressSync };

// Asks as a browser does when an address is typed, and leaves the reply's body as it was sent.
function request(cookie, path, args) {
  const headers = { cookie, "accept-encoding": "gzip, br, zstd" };
  Object.assign(headers, args
    ? { origin: site, "content-type": "application/json", "idempotency-key": randomUUID() }
    : { accept: "text/html", "sec-fetch-site": "none", "sec-fetch-mode": "navigate", "sec-fetch-dest": "document" });
  return new Promise((resolve, reject) => {
    http.request(site + path, { method: args ? "POST" : "GET", headers }, async (reply) => {
      const body = Buffer.concat(await reply.toArray());
      resolve({ status: reply.statusCode, headers: reply.headers, body });
    }).on("error", reject).end(args && JSON.stringify(args));
  });
}

async function call(cookie, name, args) {
  const { status, body } = await request(cookie, `/_calls/${name}`, args);
  assert.equal(status, 200, `${name}: ${body}`);
  return JSON.parse(body);
}

// Returns the new account's cookie.
async function joined(mailbox, name = mailbox) {
  const account = { name, email: `${mailbox}@example.com`, password: "a-password-of-theirs" };
  const since = log.length;
  const mailedCode = () => log.slice(since).match(/\b\w{4}-\w{4}-\w{4}\b/)?.[0];
  await call("", "account/join", { ...account, code: null });
  while (!mailedCode()) await sleep(20);
  const reply = await request("", "/_calls/account/join", { ...account, code: mailedCode() });
  return reply.headers["set-cookie"].map((cookie) => cookie.split(";")[0]).join("; ");
}

while (!(await fetch(`${site}/healthz`).catch(() => false))) await sleep(20);
const [ann, bo, cy] = [await joined("ann"), await joined("bo"), await joined("cy")];
const rooms = ["Attic", "Garden", "Box"].map((name, id) => ({ id, name, note: "" }));
const terms = { total: 3000, currency: "usd", rooms };
const elmStreet = { name: "Elm Street", terms, method: "equal_gain", is_rounded: false };
const id = await call(ann, "houses/create", { details: elmStreet });
const code = (await call(ann, "houses/one", { id })).invitation_code;
for (const person of [bo, cy]) await call(person, "housemates/join", { code });

// Ann makes this change to the house as it began.
async function edit(change) {
  const [was, now] = [await call(ann, "houses/to_edit", { id }), structuredClone(elmStreet)];
  change(now);
  await call(ann, "houses/update", { id, change: { was, now } });
}

async function boSeals(figures) {
  const house = await call(bo, "houses/one", { id });
  await call(bo, "figures/seal", {
    id,
    seen: house.details.terms,
    shown_revision: house.own_revision,
    shown_ids: house.housemates.map((person) => person.id),
    shown_method: house.details.method,
    figures,
    shown_rounded: false,
  });
}

// Every screen that has Bo's figures or could, and each query that does.
const screens = ["/", "/new", "/account", `/join/${code}`, "/nowhere"]
  .concat(["", "/again", "/edit"].map((path) => `/houses/${id}${path}`));
const queries = [["/_calls/houses/one", { id }], ["/_calls/houses/mine", {}]];

async function sizes() {
  const found = {};
  for (const [path, args] of [...screens.map((path) => [path]), ...queries]) {
    const { headers, body } = await request(bo, path, args);
    found[path] = body.length;

    // Sizes could agree by chance. But nothing that's compressed may have his figures in it at all.
    const unpack = unpackers[headers["content-encoding"]];
    assert.ok(!unpack?.(body).includes("173500"), `${path} has Bo's figures, and is compressed`);
  }
  return found;
}

// All have the same number of digits, and Ann's guess is the first.
const answers = [[130000, 120000, 50000], [120000, 130000, 50000], [50000, 130000, 120000], [173500, 101000, 25500]];
const guess = JSON.stringify(answers[0]);
const waysToGuess = {
  "the house's name": () => edit((house) => (house.name = guess)),
  "a room's name": () => edit((house) => (house.terms.rooms[0].name = guess)),
  "a room's notes": () => edit((house) => (house.terms.rooms[2].note = `${guess} $1,300 $1,200`)),
  "a housemate's name, in another house": async () => {
    await edit(() => {});
    const host = await joined("mal", guess);
    const other = await call(host, "houses/create", { details: { ...elmStreet, name: guess } });
    await call(bo, "housemates/join", { code: (await call(host, "houses/one", { id: other })).invitation_code });
  },
};

// Bo is also sent a count of his sealings, which from here on has two digits.
for (let count = 0; count < 10; count++) await boSeals(answers[0]);
for (const [place, putGuess] of Object.entries(waysToGuess)) {
  await putGuess();
  let ifRight;
  for (const figures of answers) {
    await boSeals(figures);
    const found = await sizes();
    assert.deepEqual(found, (ifRight ??= found), `a guess in ${place} is told from ${figures}`);
  }
}
process.exit();
