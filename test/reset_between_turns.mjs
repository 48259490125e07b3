#!/usr/bin/env node
// The graphics reset at the verdict, and again in the middle of the next turn.
import assert from "node:assert/strict";
import { play } from "./support/game.mjs";

for (const density of [2, 1]) {
  await play(density, async (game) => {
    await game.press("Start the picture");
    await game.call("Mina");
    const emptyHouse = await game.pictures();
    await game.layTwoLayers();
    const twoLayers = await game.pictures();
    await game.layTumbledFire();
    await game.light();
    await game.press("Skip to dawn");
    await game.press("Hear the verdict");
    const verdict = await game.pictures();

    await game.resetGraphics();
    await game.expectPictures("Mina's paper", verdict);
    assert.deepEqual(await game.texts(".sleep-column"), ["6 h 46 min"]);
    await game.press("Another challenger");
    await game.call("Joon");
    await game.expectPictures("the empty house", emptyHouse);
    await game.layTwoLayers();

    await game.resetGraphics();
    await game.expectPictures("Joon's two layers", twoLayers);
    assert.deepEqual(await game.piles(), [64, 78, 27, 14]);
    await game.layTumbledFire();
    await game.light();
    await game.press("Skip to dawn");
    await game.press("Hear the verdict");
    assert.deepEqual(await game.texts("h2"), ["“Mina and Joon may share the persimmon.”"]);
  });
}
