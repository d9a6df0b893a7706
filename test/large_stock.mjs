#!/usr/bin/env node
// Fills the built server with a large rental house and the most sets that one person may have. It
// checks every pick against a plain search, has people hold most of the stock for a year, retires
// all the ratings, puts the most holds in a set's way, and prints how long the heaviest calls take.
import assert from "node:assert/strict";
import { spawn } from "node:child_process";
import { setTimeout as sleep } from "node:timers/promises";

const { PROGRAM, URL: address } = process.env;
const password = "a-long-password";
const lengths = Array.from({ length: 40 }, (_, i) => 10 + 5 * i);
const longestNote = "🎥".repeat(1000);
const dates = { first: "2400-01-01", last: "2400-12-31" }; // A leap year.
const qualities = ["warmth", "contrast", "softness"];

let log = "";
const server = spawn(PROGRAM, {
  env: { ...process.env, SMTP: "log", ADMIN_EMAIL: "boss@example.com", ADMIN_PASSWORD: password },
  timeout: 300_000,
});
for (const stream of [server.stdout, server.stderr]) stream.on("data", (text) => (log += text));

async function until(find) {
  for (let tries = 0; tries < 600; tries++) {
    const found = await find();
    if (found) return found;
    await sleep(100);
  }
  assert.fail(`Gave up waiting. The server printed:\n${log}`);
}

// Each person has a function that calls the server with their own cookie.
function person() {
  let cookie = "";
  return async (name, args = {}, status = 200) => {
    const headers = { "content-type": "application/json", origin: address, cookie };
    const reply = await fetch(`${address}/_calls/${name}`, { method: "POST", headers, body: JSON.stringify(args) });
    const body = await reply.text();
    assert.equal(reply.status, status, `${name}: ${body.slice(0, 1000)}`);
    cookie = reply.headers.getSetCookie().map((it) => it.split(";")[0]).join("; ") || cookie;
    return JSON.parse(body);
  };
}

let invitedCount = 0;
async function invite(boss, name, role) {
  const [guest, email, since] = [person(), `person${invitedCount++}@example.com`, log.length];
  await boss("people/invite", { name, email, role });
  const code = await until(() => log.slice(since).match(/\/reset#([\w.-]+)/)?.[1]);
  await guest("reset/set_password", { code, password });
  await guest("account/sign_in", { email, password });
  return guest;
}

let seed = 1;
const randomScore = () => (seed = (seed * 48271) % 2147483647) % 11;

// Adds 50 series of 40 lenses, and leaves every seventh lens unrated.
async function addStock(tess) {
  const stock = [];
  for (let series = 0; series < 50; series++) {
    const barrels = lengths.map((length) => ({ focal_length: length, t_stop: 2, serial: `${length}` }));
    const ids = await tess("lenses/add", { series: `Series ${series}`, barrels });
    await Promise.all(ids.map((id, i) => {
      if ((series + i) % 7 === 6) return;
      const scores = Object.fromEntries(qualities.map((quality) => [quality, randomScore()]));
      stock.push({ id, length: lengths[i], scores });
      return tess("workshop/rate", { lens_id: id, tested_in: 0, change: { now: { scores, note: longestNote } } });
    }));
  }
  return stock;
}

function checkPicks(slots, favorite, rated) {
  const worst = (lens) => Math.max(...qualities.map((it) => Math.abs(lens.scores[it] - favorite.scores[it])));
  assert.equal(slots.length, lengths.length - 1);
  for (const slot of slots) {
    const rivals = rated.filter((lens) => lens.length === slot.focal_length);
    assert.equal(worst(rivals.find((lens) => lens.id === slot.pick.id)), Math.min(...rivals.map(worst)));
  }
}

async function timed(caller, name, args, status) {
  console.time(name);
  const reply = await caller(name, args, status);
  console.timeEnd(name);
  return reply;
}

// Eight operators each hold five sets of 40, and every pick has to be the best that's left.
async function holdMost(boss, rated) {
  let free = rated;
  for (let number = 0; number < 8; number++) {
    const owner = await invite(boss, `Operator${number}`, "operator");
    for (let count = 0; count < 5; count++) {
      const call = number === 7 && count === 4 ? (name, args) => timed(owner, name, args) : owner;
      const [favorite] = free;
      const { slots } = await call("matching/propose", { favorite_id: favorite.id, dates });
      checkPicks(slots, favorite, free);
      const picks = slots.map((slot) => ({ focal_length: slot.focal_length, lens_id: slot.pick.id }))
        .concat({ focal_length: favorite.length, lens_id: favorite.id })
        .sort((a, b) => a.focal_length - b.focal_length);
      const id = await call("sets/save", { favorite_id: favorite.id, camera: "super_35", seen: picks, name: "A film", note: "", dates });
      await call("holds/place", { id, seen: { dates, picks } });
      free = free.filter((lens) => !picks.some((pick) => pick.lens_id === lens.id));
    }
  }
  return free;
}

// The largest set is held on each day of a year, by people with the longest names. A technician then
// asks for that whole year.
async function blockEveryDay(boss) {
  const tom = await invite(boss, "Tom", "technician");
  const picks = [];
  for (let focal_length = 300; focal_length <= 400; focal_length++) {
    const [lens_id] = await tom("lenses/add", { series: "Long", barrels: [{ focal_length, t_stop: 2, serial: `${focal_length}` }] });
    await tom("workshop/rate", { lens_id, tested_in: 0, change: { now: { scores: { warmth: 5, contrast: 5, softness: 5 }, note: "" } } });
    picks.push({ focal_length, lens_id });
  }

  const favorite_id = picks[0].lens_id;
  async function hold(owner, day) {
    const first = day.toISOString().slice(0, 10);
    const dates = { first, last: first };
    const id = await owner("sets/save", { favorite_id, camera: "super_35", seen: picks, name: "A film", note: "", dates });
    await owner("holds/place", { id, seen: { dates, picks } });
    return id;
  }

  const phrases = [];
  let name, owner;
  for (let number = 0; number < 366; number++) {
    if (number % 5 === 0) owner = await invite(boss, (name = `${1000 + number}${"🎥".repeat(96)}`), "operator");
    const day = new Date(Date.UTC(2400, 0, 1 + number));
    await hold(owner, day);
    phrases.push(`by “${name}” on ${day.toLocaleDateString("en-US", { dateStyle: "medium", timeZone: "UTC" })}`);
  }

  assert.equal((await timed(tom, "matching/propose", { favorite_id, dates })).in_the_way.length, 366);
  const id = await hold(tom, new Date("2401-01-01"));
  const { plan } = await tom("sets/one", { id });
  const { message } = await timed(tom, "sets/update", { id, change: { was: plan, now: { ...plan, dates } } }, 400);
  const lines = picks.map(({ focal_length: mm }) => `Long ${mm} mm #${mm}, ${phrases.join(", and ")}.`);
  assert.ok(message === ["Held for another film on those days:", ...lines].join("\n"), message.slice(0, 1000));
}

try {
  await until(() => fetch(`${address}/healthz`).then((reply) => reply.ok, () => false));
  const boss = person();
  await boss("account/sign_in", { email: "boss@example.com", password });
  const tess = await invite(boss, "Tess", "technician");
  const rated = await addStock(tess);
  for (const favorite of rated.slice(0, 100)) {
    const { slots } = await tess("matching/propose", { favorite_id: favorite.id });
    checkPicks(slots, favorite, rated);
    await tess("sets/save", {
      favorite_id: favorite.id,
      camera: "super_35",
      seen: slots.map((slot) => ({ focal_length: slot.focal_length, lens_id: slot.pick.id })),
      name: "A film",
      note: "",
    });
  }

  assert.equal((await timed(tess, "lenses/list")).length, 2000);
  assert.equal((await timed(tess, "sets/mine")).length, 100);

  const free = await holdMost(boss, rated);
  for (const { id, plan } of await tess("sets/mine")) {
    await tess("sets/update", { id, change: { was: plan, now: { ...plan, dates } } });
  }
  for (const { proposal } of await timed(tess, "sets/mine")) {
    const favorite = rated.find((lens) => lens.id === proposal.favorite.id);
    checkPicks(proposal.slots.filter((slot) => slot.focal_length !== favorite.length), favorite, free);
  }
  assert.equal((await timed(tess, "desk/list")).length, 40);
  assert.deepEqual(await timed(tess, "desk/dates_of", { lens_id: rated[0].id }), [dates]);

  const { id } = (await boss("people/list")).find((it) => it.name === "Tess");
  await boss("people/set_disabled", { id, is_disabled: true });
  assert.equal((await timed(boss, "people/list")).find((it) => it.id === id).retirable_count, rated.length);
  await timed(boss, "people/retire_ratings", { id, seen: rated.length });
  assert.ok((await boss("lenses/list")).every((lens) => lens.ratings.length === 0));
  await blockEveryDay(boss);
} finally {
  server.kill();
}
