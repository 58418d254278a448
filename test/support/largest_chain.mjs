import assert from "node:assert/strict";
import { spawn } from "node:child_process";
import { once } from "node:events";
import { mkdtempSync, rmSync } from "node:fs";
import { createServer } from "node:net";
import { tmpdir } from "node:os";
import { setTimeout as sleep } from "node:timers/promises";

const password = "a long test password";

async function freePort() {
  const probe = createServer().listen(0, "127.0.0.1");
  await once(probe, "listening");
  const { port } = probe.address();
  await once(probe.close(), "close");
  return port;
}

// Returns the first answer of `look` that's truthy.
async function waitFor(what, look) {
  for (let tries = 0; tries < 300; tries++) {
    const found = await look();
    if (found) return found;
    await sleep(100);
  }
  throw new Error(`Gave up waiting for ${what}. The server logged:\n${log}`);
}

function post(cookie, name, args) {
  const headers = { "content-type": "application/json", origin: site, cookie };
  return fetch(`${site}/_calls/${name}`, { method: "POST", headers, body: JSON.stringify(args) });
}

async function call(cookie, name, args) {
  const reply = await post(cookie, name, args);
  const text = await reply.text();
  assert.equal(reply.status, 200, `${name}: ${text}`);
  return JSON.parse(text);
}

async function signIn(email) {
  const reply = await post("", "account/sign_in", { email, password });
  return reply.headers.getSetCookie().map((cookie) => cookie.split(";")[0]).join("; ");
}

// JSON takes six bytes for each control character, and memory takes four for each emoji.
async function commentUntilRefused(cookie, place) {
  for (let count = 0; count < 15_000; count++) {
    const text = (count % 2 ? "\u0001" : "😀").repeat(5000);
    const reply = await post(cookie, "history/comment", { place, text });
    const body = await reply.text();
    if (!reply.ok) return assert.match(body, /history .* is full/);
  }
}

async function fillWithLateParts(director, manager, request, below) {
  const { today } = await call(director, "desk/mine", {});
  const plan = (day) => ({ needed_by: new Date(day * 86_400_000).toISOString().slice(0, 10), review_days: 1 });
  const chain_id = await call(director, "delegating/assign", { request, plan: plan(today + 2), counting: "calendar_days" });
  const part = { place: { chain_id, number: 0 }, request: below, review_days: 60 };
  for (let count = 1; count < 200; count++) await call(manager, "delegating/hand_down", part);
  await call(director, "scheduling/set_plan", { chain_id, change: { was: plan(today + 2), now: plan(today + 3) } });

  const [chain] = (await call(manager, "desk/mine", {})).chains;
  const last = chain.cards[199];
  assert.equal(chain.cards[0].holder.causes.length, 199);
  assert.equal(last.days_late, chain.today - (today - 58));
  assert.equal(last.own_days, chain.today - last.handed_on);  // That's 0, unless midnight has just passed.
}

// Every deadline has to step over 500 holidays, and then all of them are taken up under new names.
async function fillWithHolidays(admin, manager, request, below) {
  const dateOf = (day) => new Date(day * 86_400_000);
  const weekdays = [];  // These run back from Thursday, December 31, 2099.
  for (let day = 47_481; weekdays.length < 621; day--) if (dateOf(day).getUTCDay() % 6) weekdays.push(day);
  const closed = weekdays.slice(100, 600).reverse();
  const [before, after] = ["\u0001", "\u0002"].map((letter) => closed.map((day) => ({ day, name: letter.repeat(60) })));
  const add = ({ day, name }) => call(admin, "holidays/add", { date: dateOf(day).toISOString().slice(0, 10), name });
  for (const holiday of before) await add(holiday);

  const plan = { needed_by: "2099-12-31", review_days: 60 };
  const chain_id = await call(admin, "delegating/assign", { request, plan, counting: "working_days" });
  const place = { chain_id, number: 0 };
  for (let count = 1; count < 200; count++) await call(manager, "delegating/hand_down", { place, request: below, review_days: 60 });
  const lastDeadline = async () => (await call(manager, "outlines/around", { place })).cards[199].holder.due;
  assert.equal(await lastDeadline(), weekdays[620]);

  for (const seen of before) await call(admin, "holidays/remove", { seen });
  for (const holiday of after) await add(holiday);
  const seen = before.flatMap((holiday, i) => [{ holiday, is_added: false }, { holiday: after[i], is_added: true }]);
  const change = { was: plan, now: { ...plan, review_days: 59 } };
  await call(admin, "scheduling/take_up_holidays", { chain_id, seen, change });
  assert.equal(await lastDeadline(), weekdays[619]);
}

async function fillAndTakeBack() {
  const admin = await signIn("admin@example.com");
  const invite = (name) => call(admin, "people/invite", { name, email: `${name}@example.com`, role: "member" });
  await invite("marco");
  const [, code] = await waitFor("an invitation", () => log.match(/\/reset#([\w.-]+)/));
  await call("", "reset/set_password", { code, password });
  await invite("sam");
  const manager = await signIn("marco@example.com");
  const [marco, sam] = await call(admin, "delegating/colleagues", { below: null });

  const ask = (holder) => ({ title: "t".repeat(120), brief: "b".repeat(5000), holder_id: holder.id });
  await fillWithLateParts(admin, manager, ask(marco), ask(sam));
  await fillWithHolidays(admin, manager, ask(marco), ask(sam));

  const plan = { needed_by: "2099-12-31", review_days: 60 };
  const place = { chain_id: await call(admin, "delegating/assign", { request: ask(marco), plan, counting: "calendar_days" }), number: 0 };
  const part = { place, request: ask(sam), review_days: 60 };
  for (let count = 1; count < 200; count++) await call(manager, "delegating/hand_down", part);
  assert.match(await (await post(manager, "delegating/hand_down", part)).text(), /more than 200 parts/);
  await commentUntilRefused(manager, place);

  const { people } = await call(manager, "workloads/visible", {});
  assert.deepEqual(people.map((it) => [it.next.holder_id, it.part_count]), [[marco.id, 3], [sam.id, 3 * 199]]);
  assert.ok(people[1].next.days_late >= 58);

  await call(admin, "people/withdraw", { id: sam.id });
  const { chains } = await call(manager, "desk/mine", {});
  assert.deepEqual(chains.map((chain) => chain.cards.filter((card) => card.holder.has_left).length), [199, 199, 199]);

  const { version } = await call(admin, "parts/details", { place });
  await call(admin, "delegating/take_back", { seen: version, note: "" });
  const { cards, director } = await call(admin, "outlines/around", { place });
  assert.equal(cards.filter((card) => card.status === "taken_back").length, 200);
  assert.equal(cards[199].holder.due, director.due - 120);
}

const port = await freePort();
const site = `http://127.0.0.1:${port}`;
const folder = mkdtempSync(`${tmpdir()}/largest-chain-`);
const env = { PORT: port, DATA: folder, SMTP: "log", ADMIN_EMAIL: "admin@example.com", ADMIN_PASSWORD: password };
const server = spawn(process.env.PROGRAM, { env, timeout: 120_000 });
const exited = once(server, "exit");
let log = "";
for (const stream of [server.stdout, server.stderr]) stream.on("data", (text) => (log += text));

try {
  await waitFor("the server", () => fetch(`${site}/healthz`).then((reply) => reply.ok, () => false));
  await fillAndTakeBack();
} finally {
  server.kill();
  await exited;
  rmSync(folder, { recursive: true });
}
