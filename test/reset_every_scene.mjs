#!/usr/bin/env node
// In every scene, a reset of the graphics leaves each canvas on the page as it was, and all else too.
import assert from "node:assert/strict";
import { play } from "./support/game.mjs";

// Once a fire is lit, its flames and smoke move, and Grandmother rolls.
const alight = 0.1;

await play(2, async (game) => {
  const words = () => game.texts("h1, h2, dd, td, .tools small, option:checked");
  async function expectSurvival(scene, moving) {
    const [pictures, before] = [await game.pictures(), await words()];
    await game.resetGraphics();
    await game.expectPictures(scene, pictures, moving);
    assert.deepEqual(await words(), before);
  }

  await expectSurvival("the opening", alight);
  await game.press("Start the picture");
  await expectSurvival("the call");
  await game.call("Mina");
  await game.setDamper("10:15 pm");
  await game.layTwoLayers();
  await game.layTumbledFire();
  await expectSurvival("the worksite");

  // The night's clock runs on meanwhile, so it's the morning's score that shows it was unharmed.
  await game.light();
  const night = await game.pictures();
  await game.resetGraphics();
  await game.expectPictures("the night", night, alight);
  await game.press("Skip to dawn");
  await expectSurvival("the morning");
  assert.deepEqual(await game.texts("dd"), ["8 h 31 min", "cooked", "10:15 pm"]);

  await game.press("Next grandchild");
  await game.call("Joon");
  await game.light();
  await game.press("Skip to dawn");
  await game.press("Hear the verdict");
  await expectSurvival("the verdict");

  // These papers are first drawn while the graphics are gone.
  const verdict = await game.pictures();
  await game.press("A new night");
  await game.resetGraphics(() => game.press("Back to the verdict"));
  await game.expectPictures("the verdict that was had back", verdict);

  // On the GPU, a paper loses its top half in only about one such reset in twenty, so the line above
  // would seldom notice that they were back there.
  assert.deepEqual(await game.areOffGpu(".floor-column canvas"), [true, true]);
});
