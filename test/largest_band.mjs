#!/usr/bin/env node
// Starts the built server, fills one band to every limit, and checks that its
// screens' queries still give the right answers. It prints how long each takes.
import assert from "node:assert/strict";
import { server, signUp, started } from "./helpers/server.mjs";

async function inTurn(count, make) {
  const results = [];
  for (let number = 0; number < count; number++) results.push(await make(number));
  return results;
}

async function fillToLimit(limit, make) {
  const ids = await inTurn(limit, make);
  await assert.rejects(make(limit), new RegExp(`up to ${limit} `));
  return ids;
}

async function timed(call, name, args) {
  const start = performance.now();
  const result = await call(name, args);
  console.log(`${name}: ${Math.round(performance.now() - start)} ms`);
  return result;
}

try {
  await started();
  const players = await inTurn(20, (number) => signUp(`player${number}`));
  const [leader] = players;
  const band_id = await leader("bands/start", { name: "Big Band" });
  const code = await leader("players/invitation_code", { band_id });
  const songs = await fillToLimit(300, (number) =>
    leader("songs/add", { band_id, details: { title: `Song ${number}`, length: "3:00", note: "" } }),
  );

  // Everyone goes round their twelve setups, so there's a 30-second change before each song.
  await Promise.all(players.map(async (player) => {
    await player("players/join", { band_id, code });
    const setups = await fillToLimit(12, (number) =>
      player("setups/add", { band_id, name: `Horn ${number}`, seconds: 30 }),
    );
    await inTurn(60, (at) => player("parts/set", { band_id, song_id: songs[at], part: { plays: setups[at % 12] } }));
    await player("parts/fill_in", { band_id, song_ids: songs, part: { plays: setups[0] } });
  }));

  const details = { name: "The Ballroom", date: "2030-01-01" };
  const show = { band_id, show_id: await leader("shows/add", { band_id, details }) };
  await leader("suggestions/keep_end", { ...show, end: "closer", is_kept: true });
  await fillToLimit(60, (at) => leader("orders/add_song", { ...show, song_id: songs[at] }));
  const copyShow = () => leader("shows/add", { band_id, copy_of: show.show_id, details });
  await inTurn(199, copyShow);
  await assert.rejects(copyShow(), /up to 200 shows/);

  // Everyone takes the same name, which is as long as it may be.
  const name = "É".repeat(100);
  await inTurn(20, (number) => players[number]("account/rename", { change: { was: `player${number}`, now: name } }));
  const listed = await timed(leader, "players/list", { band_id });
  assert.deepEqual(listed.map((player) => player.name), players.map((_, at) => (at ? `${name} (${at + 1})` : name)));

  const list = await timed(leader, "set_lists/of_show", show);
  assert.equal(list.silence, 59 * 30);
  assert.deepEqual(list.entries.map((entry) => entry.id), [...songs.slice(1, 60), songs[0]]);
  assert.equal((await timed(leader, "suggestions/for_show", show)).suggestion.saving, 30);
  assert.equal((await timed(leader, "overviews/of_shows", { band_id })).length, 200);
  assert.equal((await timed(leader, "overviews/of_parts", { band_id })).length, 20);

  // Five breaks go in each show. The first four are at the very end, which leaves the most moves to try.
  const rest = { name: "É".repeat(30), length: "59:59" };
  const addBreak = (show_id, at) => leader("breaks/add", { band_id, show_id, song_id: songs[at], details: rest });
  const breaks = await fillToLimit(5, (number) => addBreak(show.show_id, number < 4 ? 0 : 1));
  for (const { id } of await leader("overviews/of_shows", { band_id })) {
    if (id !== show.show_id) await inTurn(5, (number) => addBreak(id, number * 10));
  }

  const change = { was: rest, now: { ...rest, length: "0:10" } };
  await timed(leader, "breaks/update", { ...show, id: breaks[4], change });
  await timed(leader, "orders/remove_row", { ...show, row_id: songs[30] });
  await timed(leader, "orders/add_song", { ...show, song_id: songs[30], set: { after: breaks[4] } });
  const inSets = await timed(leader, "set_lists/of_show", show);
  assert.equal(inSets.entries.length, 65);
  assert.equal(inSets.silence, 59 * 30 - 10);
  assert.equal(inSets.running_time, 60 * 180 + inSets.silence + 4 * 3599 + 10);
  const { suggestion } = await timed(leader, "suggestions/for_show", show);
  assert.equal(suggestion.set_number, 2);
  await timed(leader, "suggestions/accept", { ...show, seen: suggestion });
  const tiles = await timed(leader, "overviews/of_shows", { band_id });
  assert.ok(tiles.every((tile) => tile.stretches.filter((stretch) => stretch.is_break).length === 5));

  // On the full list, two songs trade places across a break, and then a third is replaced.
  const rowIds = async () => (await leader("set_lists/of_show", show)).entries.map((entry) => entry.id);
  const seen = await rowIds();
  await timed(leader, "orders/swap_song", { ...show, seen, old_id: seen[0], chosen_id: seen[60] });
  await timed(leader, "orders/swap_song", { ...show, seen, old_id: seen[3], chosen_id: songs[299] });
  assert.deepEqual(await rowIds(), seen.with(0, seen[60]).with(60, seen[0]).with(3, songs[299]));

  const heir = players[1];
  const player_id = (await heir("players/list", { band_id })).find((player) => player.is_me).id;
  await timed(leader, "players/hand_over", { band_id, player_id });
  await timed(heir, "bands/delete", { seen: await heir("bands/one", { band_id }) });
} finally {
  server.kill();
}
