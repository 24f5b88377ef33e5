#!/usr/bin/env node
// Gives things names that run from right to left or hide a change of direction, and checks where
// Chromium draws each letter.
import assert from "node:assert/strict";
import { writeFileSync } from "node:fs";
import { openTab } from "./helpers/chromium.mjs";
import { server, signIn, signUp, started } from "./helpers/server.mjs";

// This runs in the page. It gives each line of text in the matching elements, as its visible
// characters in the order that they were written, each with its distance from the left.
function drawnLines(selector) {
  const lines = new Map();
  for (const element of document.querySelectorAll(selector)) {
    const texts = document.createTreeWalker(element, NodeFilter.SHOW_TEXT);
    for (let text; (text = texts.nextNode()); ) {
      let block = text.parentElement;
      while (["inline", "contents"].includes(getComputedStyle(block).display)) block = block.parentElement;
      if (!lines.has(block)) lines.set(block, []);
      for (const { 0: letter, index } of text.data.matchAll(/[^\p{Default_Ignorable_Code_Point}\p{Cc}]/gu)) {
        const range = new Range();
        range.setStart(text, index);
        range.setEnd(text, index + letter.length);
        const { x, width, top, bottom } = range.getBoundingClientRect();
        if (width === 0) continue;
        const middle = (top + bottom) / 2;
        if (!(middle < lines.get(block).at(-1)?.bottom)) lines.get(block).push({ bottom, letters: [] });
        lines.get(block).at(-1).letters.push({ letter, x: x + width / 2 });
      }
    }
  }
  return [...lines.values()].flat().map((line) => line.letters);
}

const spell = (letters) => letters.map((it) => it.letter).join("");
const fromTheLeft = (letters) => spell(letters.toSorted((a, b) => a.x - b.x));
const backward = (text) => [...text].reverse().join("");

async function read(selector) {
  await tab.shows(selector);
  return (await tab.run(drawnLines, selector)).map(fromTheLeft);
}

async function rename(person, now) {
  await person("account/rename", { change: { was: await person("account/my_name", {}), now } });
}

// The sample show of src/sample_show.tests, with every name passed through `named`.
async function theCellar(named = (name) => name) {
  const band_id = await ann("bands/start", { name: named("Night Owls") });
  const code = await ann("players/invitation_code", { band_id });
  const details = { name: named("The Cellar"), date: "2099-03-05" };
  const show_id = await ann("shows/add", { band_id, details });
  async function addSong(title, length) {
    const song_id = await ann("songs/add", { band_id, details: { title: named(title), length, note: named("Slow") } });
    await ann("orders/add_song", { band_id, show_id, song_id });
    return song_id;
  }

  const songs = [];
  for (const [title, length] of Object.entries({ Anchor: "3:00", Bramble: "0:50", Cinder: "4:00", Dusk: "2:30", Ember: "3:20" })) {
    songs.push(await addSong(title, length));
  }

  for (const [player, name, own, choices] of [
    [ann, "Ann", { Piano: 8, Organ: 10 }, "0010-"],
    [bo, "Bo", { Tele: 20, Banjo: 40, "Drop D": 35 }, "01021"],
    [cy, "Cy", { Bass: 15, Upright: 120 }, "0-111"],
  ]) {
    await rename(player, named(name));
    await player("players/join", { band_id, code });
    const ids = [];
    for (const [setup, seconds] of Object.entries(own)) ids.push(await player("setups/add", { band_id, name: named(setup), seconds }));
    for (const [at, song_id] of songs.entries()) {
      await player("parts/set", { band_id, song_id, part: choices[at] === "-" ? "sits_out" : { plays: ids[choices[at]] } });
    }
  }

  const show = `/bands/${band_id}/shows/${show_id}`;
  const sheets = (await ann("players/list", { band_id })).map((player) => `${show}/sheets/${player.id}`);
  return { band_id, show_id, code, songs, addSong, show, sheets };
}

async function checkTheSampleShow() {
  const { band_id, addSong, show, sheets } = await theCellar();
  const [tele] = await bo("setups/mine", { band_id });
  await bo("setups/update", { band_id, id: tele.id, change: { was: tele.details, now: { ...tele.details, name: "عود" } } });
  const [, bramble] = await ann("songs/list", { band_id });
  await ann("songs/update", { band_id, id: bramble.id, change: { was: bramble.details, now: { ...bramble.details, title: "הבה נגילה" } } });

  await tab.visit(sheets[1]);
  for (const media of ["print", "screen"]) {
    await tab.setMedia(media);
    assert.deepEqual(await read("header .summary"), [`Start with ${backward("عود")} · 4 changes`]);
  }

  await tab.visit(show);
  await tab.click("[aria-label='Swap for… (Anchor)']");
  assert.equal((await read("dialog [role=option] .titled")).at(-1), `${backward("הבה נגילה")} (0:50)`);

  await rename(bo, "Bo\u202e");
  for (let number = 1; number <= 12; number++) await addSong(`Song ${number}`, "3:00");
  await tab.visit(show);
  assert.equal(
    (await read(".alert span")).join(" "),
    "Parts are missing from Ann for 12 songs, Bo for 12 songs, and Cy for 12 songs, so these figures may change.",
  );

  await rename(bo, "Bo");
  for (const name of ["Bo\u200b", "Bo\u202e", "B\u00ado"]) {
    await rename(cy, name);
    await tab.visit(`/bands/${band_id}/players`);
    assert.deepEqual(await read(".players strong"), ["Ann", "Bo", "Bo (2)"]);
  }
}

// Writes a name's letters in Hebrew ones.
const inHebrew = (name) => name.toLowerCase().replace(/[a-z]/g, (it) => String.fromCharCode(it.charCodeAt(0) - 97 + 0x5d0));

const oddNames = [
  (name) => ` ${inHebrew(name)} `,
  (name) => `${name} ٣٠`,
  (name) => `\u202e${name}\u202e`,  // overrides
  (name) => `${name}!\u202b\u2067\u2067`,  // an embedding and isolates that are left open
  (name) => `\u2069${inHebrew(name)}\u2069\u202c`,  // the ends of ones that weren't opened
  (name) => `א\u2029ב\u0085ג\u001c${inHebrew(name)}`,  // the ends of paragraphs
  (name) => `\u200f${name}!\u061c`,  // invisible right-to-left characters
  (name) => ["\u202d", ...inHebrew(name)].join("\u200e\u3164"),  // invisible left-to-right ones
];

// Hebrew words read from right to left, and everything else in the line from left to right. A control
// character in such a word is shown as U+FFFD.
function assertUsualOrder(letters, where) {
  const drawn = fromTheLeft(letters).trim();
  const expected = spell(letters).replace(/[א-ת]+([ \ufffd]+[א-ת]+)*/g, backward).trim();
  assert.equal(drawn, expected, `At ${where}, "${expected}" is drawn as "${drawn}".`);
}

// This runs in the page. It opens all that's folded, and writes out the text that the browser or a
// tooltip would show.
function unfold() {
  for (const details of document.querySelectorAll("details")) details.open = true;
  const tips = [...document.querySelectorAll("[title], [data-tip]")].map((it) => it.title || it.dataset.tip);
  for (const tip of new Set([document.title, ...tips])) {
    document.body.append(Object.assign(document.createElement("p"), { textContent: tip }));
  }
}

// A step is something to click, a field and what to type in it, or a function. The last is only
// waited for.
async function check(path, ...steps) {
  await tab.visit(path);
  for (const step of steps.slice(0, -1)) {
    await (Array.isArray(step) ? tab.type(...step) : typeof step === "function" ? step() : tab.click(step));
  }

  await tab.shows(steps.at(-1) ?? "h1");
  await tab.run(unfold);
  for (const line of await tab.run(drawnLines, "body")) assertUsualOrder(line, `${path} ${steps}`);
}

async function checkEveryKindOfName() {
  for (const named of oddNames) {
    const { show, sheets, addSong } = await theCellar(named);
    await addSong("Gale", "3:00");
    await rename(cy, named("Bo"));
    for (const path of [show, sheets[2]]) await check(path);
  }
}

async function checkEveryScreen() {
  const named = (name) => `\u202e${name}-${inHebrew(name)}`;
  const { band_id, show_id, code, songs, addSong, show, sheets } = await theCellar(named);
  await addSong("Gale", "3:00");
  const interval = { name: named("Interval"), length: "0:05" };
  const break_id = await ann("breaks/add", { band_id, show_id, song_id: songs[3], details: interval });
  await rename(cy, named("Bo"));
  const [piano, organ] = await ann("setups/mine", { band_id });
  const now = { ...organ.details, origins: [{ id: piano.id, seconds: 9 }] };
  await ann("setups/update", { band_id, id: organ.id, change: { was: organ.details, now } });

  const [band, item] = [`/bands/${band_id}`, (number) => `[role=menuitem]:nth-child(${number})`];
  for (const path of ["/account", band, ...sheets]) await check(path);
  await check("/", ".strip");
  await check(show, "[aria-label^='Swap for']", "dialog [role=option]");
  await check(show, "[aria-label^='Add a break']", "dialog h2");
  await check(show, "[aria-label='More for this show']", item(3), "dialog");
  await check(`${band}/songs`, "[aria-label^=Delete]", "dialog");
  await check(`${band}/songs`, ["#new-title", named("Dusk")], ["[placeholder='3:45']", "1:00"], "form .primary", ".form-error");
  await check(`${band}/parts`, "button.small.end", item(1));
  await check(`${band}/parts`, "[aria-label^=Edit]", "dialog h2");
  await check(`${band}/parts`, "[aria-label^=Delete]", "#notices *");
  await check(`${band}/parts`, ["[name=name]", named("Piano")], ["[name=seconds]", "5"], "form .primary", ".form-error");
  await check(`${band}/players`, "form .ghost", "dialog");
  for (const number of [1, 2]) await check(`${band}/players`, "li:last-child [aria-label^=More]", item(number), "dialog");
  await ann("orders/remove_row", { band_id, show_id, row_id: songs[0] });
  await check(show, ["[aria-label='Add a song']", " "], "[role=option]");

  // Each name is changed elsewhere while it's being edited, and the form quotes the new one.
  const theirs = named("Theirs");
  const change = (was, field) => ({ change: { was, now: field ? { ...was, [field]: theirs } : theirs } });
  const [anchor] = await ann("songs/list", { band_id });
  const [setup] = await ann("setups/mine", { band_id });
  const details = await ann("shows/one", { band_id, id: show_id });
  for (const [path, opening, call, args] of [
    ["/account", [], "account/rename", change(named("Ann"))],
    [`${band}/players`, [], "bands/rename", change(named("Night Owls"))],
    [`${band}/songs`, ["[aria-label^=Edit]"], "songs/update", { id: anchor.id, ...change(anchor.details, "title") }],
    [`${band}/parts`, ["[aria-label^=Edit]"], "setups/update", { id: setup.id, ...change(setup.details, "name") }],
    [show, ["[aria-label^=Edit]"], "breaks/update", { show_id, id: break_id, ...change(interval, "name") }],
    [show, ["[aria-label='More for this show']", item(1)], "shows/update", { id: show_id, ...change(details, "name") }],
  ]) {
    const form = opening.length > 0 ? "dialog form" : "main form";
    const meanwhile = () => ann(call, call === "account/rename" ? args : { band_id, ...args });
    await check(path, ...opening, [`${form} input`, "!"], meanwhile, `${form} button:not([type=button])`, `${form} [role=alert] button`);
  }

  // What was typed in that last dialog is quoted on coming back.
  await check(show, ".floating-notices");

  await tab.signInAs(admin);
  for (const path of ["/people", `/join/${band_id}/${code}`]) await check(path);
  await tab.signInAs(bo);
  await check(`${band}/players`, "aside button", "dialog");
  await tab.signInAs(ann);
}

let tab, admin, ann, bo, cy;
try {
  await started();
  [admin, ann, bo, cy] = [await signIn("Admin"), await signUp("Ann"), await signUp("Bo"), await signUp("Cy")];
  tab = await openTab();
  await tab.signInAs(ann);
  await checkEveryScreen();
  await checkEveryKindOfName();
  await checkTheSampleShow();
} catch (error) {
  if (tab || error.code !== "ENOENT" || !process.env.SKIP_FILE) throw error;
  writeFileSync(process.env.SKIP_FILE, "Chromium wasn't found.");
} finally {
  server.kill();
  await tab?.close();
}
