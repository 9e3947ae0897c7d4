#!/usr/bin/env node
// Writes a play that's at every limit through the built server, and checks that it can still be
// changed, that one more of anything is refused, and that it's all there after a restart.
// Only a few scenes get entrances and exits, unless slow/every_scene_staged.sh asks for more.
import assert from "node:assert/strict";
import { spawn } from "node:child_process";
import { once } from "node:events";
import { mkdtempSync, rmSync } from "node:fs";
import { tmpdir } from "node:os";
import { join } from "node:path";
import { setTimeout as sleep } from "node:timers/promises";

const { PROGRAM, URL, STAGED_SCENES = 3 } = process.env;
const folder = mkdtempSync(join(tmpdir(), "largest-play-"));
const login = { email: "admin@example.com", password: "a-long-enough-password" };
const settings = { DATA: join(folder, "data"), ADMIN_EMAIL: login.email, ADMIN_PASSWORD: login.password };
let server;
let cookie = "";

async function start() {
  server = spawn(PROGRAM, { env: { ...process.env, ...settings }, stdio: "ignore" });
  for (let tries = 0; tries < 600; tries++) {
    if (await fetch(`${URL}/healthz`).then(reply => reply.ok, () => false)) return;
    await sleep(100);
  }

  assert.fail("the server didn't start");
}

async function stop() {
  if (server.exitCode !== null) return;
  server.kill();
  await once(server, "exit");
}

function post(name, args) {
  const headers = { "content-type": "application/json", origin: URL, cookie };
  return fetch(`${URL}/_calls/${name}`, { method: "POST", headers, body: JSON.stringify(args) });
}

async function call(name, args) {
  const reply = await post(name, args);
  const body = await reply.text();
  assert.equal(reply.status, 200, `${name}: ${body}`);
  return JSON.parse(body);
}

// Makes a call as often as its limit allows, and then once more. Returns the answers.
async function fill(name, limit, argsFor) {
  const answers = [];
  for (let i = 0; i < limit; i++) answers.push(await call(name, argsFor(i)));
  const refusal = await (await post(name, argsFor(limit))).json();
  assert.match(refusal.message, new RegExp(`only room for ${limit} `));
  return answers;
}

const longest = (length, i) => `${i} `.padEnd(length, "words ");

// Half of the cast leave, and then tell one secret from offstage. That's the slowest kind of scene
// to check, since their exit is behind all the other entrances.
async function stage(play_id, scene_id, cast, secret) {
  const add = details => ({ play_id, scene_id, details });
  const [tellers, others] = [cast.slice(0, 20), cast.slice(20)];
  await fill("beats/add", 30, i => add(i === 0 ? { kind: "exit", named: tellers } : { kind: "hidden_entrance", named: others }));
  await fill("beats/add", 20, i => add({ manner: "aside", named: cast, secret, character: tellers[i % 20], description: longest(300, i) }));
}

// Those with a moment hear nothing until the last scene, so each moment before that is a gap.
async function writePlay(play_id) {
  const add = details => ({ play_id, details });
  const cast = await fill("characters/add", 40, i => add({ name: longest(40, i), description: longest(300, i) }));
  const secrets = await fill("secrets/add", 40, i => add({ title: longest(80, i), holders: [] }));
  const scenes = await fill("scenes/add", 120, i => add({ title: longest(80, i), summary: longest(300, i), present: cast }));
  const staged = scenes.slice(0, -1).slice(-STAGED_SCENES);
  for (const scene_id of scenes) {
    if (staged.includes(scene_id)) {
      await stage(play_id, scene_id, cast, secrets[0]);
      continue;
    }

    const kind = scene_id === scenes.at(-1) ? "revealed" : "acted_on";
    await fill("beats/add", 20, i => {
      const character = kind === "revealed" ? null : cast[i];
      return { scene_id, ...add({ kind, secret: secrets[i], character, description: longest(300, i) }) };
    });
  }

  await fill("notes/add", 300, i => ({ play_id, scene_id: scenes[i % 120], text: longest(1000, i) }));
  return scenes;
}

// Takes the longest kind of moment from the end of the play to its start, and back.
async function moveAMoment(play_id) {
  const open = async () => (await call("plays/open", { play_id })).script;
  const { scenes } = await open();
  const [first, staged] = [scenes[0], scenes.at(-2)];
  const moment = staged.beats.at(-1);
  const away = { play_id, scene_id: staged.id, id: moment.id, to: first.id };
  assert.match((await (await post("beats/transfer", away)).json()).message, /only room for 20 /);

  await call("beats/remove", { play_id, scene_id: first.id, seen: first.beats.at(-1) });
  const before = await open();
  await call("beats/transfer", away);
  assert.deepEqual((await open()).scenes[0].beats.at(-1), moment);
  await call("beats/transfer", { ...away, scene_id: first.id, to: staged.id });
  assert.deepEqual(await open(), before);
}

// Cuts every scene, and then restores them oldest first, which is the most work.
async function cutAndRestoreAll(play_id, scenes) {
  const before = await call("plays/open", { play_id });
  for (const is_cut of [true, false]) {
    for (const id of scenes) await call("scenes/set_cut", { play_id, id, is_cut });
  }

  assert.deepEqual(await call("plays/open", { play_id }), before);
}

// Takes everyone who doesn't tell out of a scene, which drops them from most of its beats.
async function untickHalf(play_id, { id, title, when, summary, present, beats }) {
  const was = { title, when, summary, present };
  const [stayers, leavers] = [present.slice(0, 20), present.slice(20)];
  const agreed = beats.flatMap(beat => beat.named.filter(who => leavers.includes(who)).map(who => ({ who, beat: beat.id })));
  const edit = { play_id, id, change: { was, now: { ...was, present: stayers } } };
  assert.match((await (await post("scenes/update", { ...edit, agreed: agreed.slice(1) })).json()).message, /nothing was saved/);
  await call("scenes/update", { ...edit, agreed });
}

const gapCount = async () => (await call("plays/list", {}))[0].gap_count;

try {
  await start();
  const signedIn = await post("account/sign_in", login);
  cookie = signedIn.headers.getSetCookie().map(line => line.split(";")[0]).join("; ");

  const play_id = await call("plays/start", { title: "The Longest Night" });
  const scenes = await writePlay(play_id);
  assert.equal(await gapCount(), 119 * 20);
  const effect = await call("scenes/move", { play_id, order: "story", id: scenes.at(-1), before: scenes[1] });
  assert.deepEqual(effect, { closed: 118 * 20, opened: 0 });
  assert.equal(await gapCount(), 20);
  await moveAMoment(play_id);
  await cutAndRestoreAll(play_id, scenes);

  // Deleting a scene sends the whole of it back, and removing a character goes through every scene.
  const { script, notes } = await call("plays/open", { play_id });
  const scene = script.scenes.at(-2);
  const note_ids = notes.filter(note => note.scene_id === scene.id).map(note => note.id);
  await call("scenes/set_cut", { play_id, id: scene.id, is_cut: true });
  await call("scenes/delete", { play_id, seen: { scene, note_ids } });
  await untickHalf(play_id, script.scenes.at(-3));
  await call("characters/remove", { play_id, seen: script.characters.at(-1) });

  const written = await call("plays/open", { play_id });
  await stop();
  await start();
  assert.deepEqual(await call("plays/open", { play_id }), written);
} finally {
  await stop();
  rmSync(folder, { recursive: true });
}
