#!/usr/bin/env node
// Fills the built server with a large rental house and the most sets that one person may have. It
// checks every pick against a plain search, retires all the ratings, and prints how long the
// heaviest calls take.
import assert from "node:assert/strict";
import { spawn } from "node:child_process";
import { setTimeout as sleep } from "node:timers/promises";

const { PROGRAM, URL: address } = process.env;
const password = "a-long-password";
const lengths = Array.from({ length: 40 }, (_, i) => 10 + 5 * i);
const longestNote = "🎥".repeat(1000);
const qualities = ["warmth", "contrast", "softness"];

let log = "";
const server = spawn(PROGRAM, {
  env: { ...process.env, SMTP: "log", ADMIN_EMAIL: "boss@example.com", ADMIN_PASSWORD: password },
  timeout: 300_000,
});
for (const stream of [server.stdout, server.stderr]) stream.on("data", (text) => (log += text));

async function until(find) {
  for (let tries = 0; tries < 600; tries++) {
    const found = await find();
    if (found) return found;
    await sleep(100);
  }
  assert.fail(`Gave up waiting. The server printed:\n${log}`);
}

// Each person has a function that calls the server with their own cookie.
function person() {
  let cookie = "";
  return async (name, args = {}) => {
    const headers = { "content-type": "application/json", origin: address, cookie };
    const reply = await fetch(`${address}/_calls/${name}`, { method: "POST", headers, body: JSON.stringify(args) });
    const body = await reply.text();
    assert.equal(reply.status, 200, `${name}: ${body}`);
    cookie = reply.headers.getSetCookie().map((it) => it.split(";")[0]).join("; ") || cookie;
    return JSON.parse(body);
  };
}

async function hireTechnician(boss) {
  const tess = person();
  await boss("account/sign_in", { email: "boss@example.com", password });
  await boss("people/invite", { name: "Tess", email: "tess@example.com", role: "technician" });
  const code = await until(() => log.match(/\/reset#([\w.-]+)/)?.[1]);
  await tess("reset/set_password", { code, password });
  await tess("account/sign_in", { email: "tess@example.com", password });
  return tess;
}

let seed = 1;
const randomScore = () => (seed = (seed * 48271) % 2147483647) % 11;

// Adds 50 series of 40 lenses, and leaves every seventh lens unrated.
async function addStock(tess) {
  const stock = [];
  for (let series = 0; series < 50; series++) {
    const barrels = lengths.map((length) => ({ focal_length: length, t_stop: 2, serial: `${length}` }));
    const ids = await tess("lenses/add", { series: `Series ${series}`, barrels });
    await Promise.all(ids.map((id, i) => {
      if ((series + i) % 7 === 6) return;
      const scores = Object.fromEntries(qualities.map((quality) => [quality, randomScore()]));
      stock.push({ id, length: lengths[i], scores });
      return tess("workshop/rate", { lens_id: id, tested_in: 0, change: { now: { scores, note: longestNote } } });
    }));
  }
  return stock;
}

function checkPicks(slots, favorite, rated) {
  const worst = (lens) => Math.max(...qualities.map((it) => Math.abs(lens.scores[it] - favorite.scores[it])));
  assert.equal(slots.length, lengths.length - 1);
  for (const slot of slots) {
    const rivals = rated.filter((lens) => lens.length === slot.focal_length);
    assert.equal(worst(rivals.find((lens) => lens.id === slot.pick.id)), Math.min(...rivals.map(worst)));
  }
}

async function timed(caller, name, args) {
  console.time(name);
  const reply = await caller(name, args);
  console.timeEnd(name);
  return reply;
}

try {
  await until(() => fetch(`${address}/healthz`).then((reply) => reply.ok, () => false));
  const boss = person();
  const tess = await hireTechnician(boss);
  const rated = await addStock(tess);
  for (const favorite of rated.slice(0, 100)) {
    const { slots } = await tess("matching/propose", { favorite_id: favorite.id });
    checkPicks(slots, favorite, rated);
    await tess("sets/save", {
      favorite_id: favorite.id,
      camera: "super_35",
      seen: slots.map((slot) => ({ focal_length: slot.focal_length, lens_id: slot.pick.id })),
      name: "A film",
      note: "",
    });
  }

  assert.equal((await timed(tess, "lenses/list")).length, 2000);
  assert.equal((await timed(tess, "sets/mine")).length, 100);

  const { id } = (await boss("people/list")).find((it) => it.name === "Tess");
  await boss("people/set_disabled", { id, is_disabled: true });
  assert.equal((await timed(boss, "people/list")).find((it) => it.id === id).retirable_count, rated.length);
  await timed(boss, "people/retire_ratings", { id, seen: rated.length });
  assert.ok((await boss("lenses/list")).every((lens) => lens.ratings.length === 0));
} finally {
  server.kill();
}
