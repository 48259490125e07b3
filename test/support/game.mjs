// Plays the built game, and resets the browser's graphics under it.
import assert from "node:assert/strict";
import { setTimeout as sleep } from "node:timers/promises";
import { withPage } from "./chromium.mjs";

// The page gets a frame only when the script gives it one, so a slow machine plays the same game.
function prepare() {
  let [now, waiting] = [0, []];
  const requestRealFrame = window.requestAnimationFrame.bind(window);
  window.requestAnimationFrame = (callback) => waiting.push(callback);

  // It goes inside one of the browser's own. Otherwise a copy of a canvas that has just been cleared
  // may still show what was there before.
  window.giveFrame = async (ms) => {
    await new Promise(requestRealFrame);
    now += ms;
    for (const callback of waiting.splice(0)) callback(now);
    await new Promise(requestRealFrame);
  };

  window.restored = 0;
  window.addEventListener("contextrestored", () => window.restored++, true);
}

// Each canvas on the page, as the red and the opacity at 64 by 36 places. It reads a copy, since
// Chromium takes a canvas that's read off the GPU, where a reset can't reach it.
function readPictures() {
  return [...document.querySelectorAll("canvas")].map((canvas) => {
    const pen = new OffscreenCanvas(64, 36).getContext("2d");
    pen.drawImage(canvas, 0, 0, 64, 36);
    const { data } = pen.getImageData(0, 0, 64, 36);
    return Array.from({ length: 64 * 36 }, (_, i) => [data[4 * i], data[4 * i + 3]]);
  });
}

function shareChanged(picture, other) {
  const differs = (levels, i) => levels.some((level, j) => Math.abs(level - other[i][j]) > 24);
  return picture.filter(differs).length / picture.length;
}

async function until(what, isSo) {
  for (let tries = 0; !(await isSo()); tries++) {
    assert(tries < 600, `gave up waiting until ${what}`);
    await sleep(50);
  }
}

class Game {
  constructor(page) {
    this.page = page;
  }

  frame(ms = 30) {
    return this.page.run((ms) => window.giveFrame(ms), ms);
  }

  texts(selector) {
    return this.page.run((selector) => [...document.querySelectorAll(selector)].map((found) => found.textContent), selector);
  }

  async piles() {
    return (await this.texts(".tools small")).slice(0, 4).map((text) => parseInt(text));
  }

  async press(label) {
    const click = (label) => {
      const buttons = [...document.querySelectorAll("button:not(:disabled, [aria-disabled=true])")];
      const button = buttons.find((button) => button.textContent.includes(label));
      button?.click();
      return button !== undefined;
    };

    await until(`"${label}" can be pressed`, () => this.page.run(click, label));
  }

  async call(name) {
    await this.page.run(() => document.querySelector("input").focus());
    await this.page.send("Input.insertText", { text: name });
    await this.press("Roll up your sleeves");
  }

  setDamper(time) {
    return this.page.run((time) => {
      const damper = document.querySelector("#damper");
      damper.selectedIndex = [...damper.options].findIndex((option) => option.text === time);
      damper.dispatchEvent(new Event("change", { bubbles: true }));
    }, time);
  }

  async stroke(tool, from, to) {
    await this.press(tool);
    const film = await this.page.run(() => document.querySelector("#film").getBoundingClientRect().toJSON());
    const scale = film.width / 1280;
    for (const [type, [column, row]] of [["mousePressed", from], ["mouseMoved", to], ["mouseReleased", to]]) {
      const [x, y] = [film.x + (35 + 22 * column) * scale, film.y + (451 + 22 * row) * scale];
      await this.page.send("Input.dispatchMouseEvent", { type, x, y, button: "left", clickCount: 1 });
    }
  }

  async layTwoLayers() {
    await this.stroke("Clay", [13, 3], [48, 3]);
    await this.stroke("Stone", [13, 2], [48, 2]);
  }

  async layTumbledFire() {
    for (const [row, last] of [[10, 9], [9, 10], [8, 8]]) await this.stroke("Logs", [1, row], [last, row]);
    await this.stroke("Needles", [2, 7], [5, 7]);
  }

  async light() {
    await this.press("Light the fire");
    for (let frames = 0; frames < 3; frames++) await this.frame(250);
  }

  async pictures() {
    await this.frame();
    return this.page.run(readPictures);
  }

  areOffGpu(selector) {
    return this.page.run((selector) => {
      const pens = [...document.querySelectorAll(selector)].map((canvas) => canvas.getContext("2d"));
      return pens.map((pen) => pen.getContextAttributes().willReadFrequently);
    }, selector);
  }

  // Returns once the browser has given its graphics back. The game goes on while they're gone.
  async resetGraphics(meanwhile = () => {}) {
    await this.page.run(() => (window.restored = 0));
    await this.page.crashGpu();
    const isLost = () => document.querySelector("#film").getContext("2d").isContextLost() || window.restored > 0;
    await until("the graphics are lost", () => this.page.run(isLost));
    await meanwhile();
    await this.frame();
    await until("the graphics are back", () => this.page.run(() => window.restored > 0));
  }

  // Allows two seconds. `moving` is the share of a picture that changes by itself between frames.
  async expectPictures(what, expected, moving = 0.02) {
    let changed;
    for (let tries = 0; tries <= 8; tries++) {
      const shown = await this.pictures();
      assert.equal(shown.length, expected.length);
      changed = Math.max(...shown.map((picture, i) => shareChanged(picture, expected[i])));
      if (changed <= moving) return;
      await sleep(250);
    }

    assert.fail(`${what} didn't come back: ${Math.round(100 * changed)}% of a picture is different`);
  }
}

export function play(density, steps) {
  return withPage({ width: 1366, height: 768, density, prepare }, async (page) => {
    const game = new Game(page);
    await until("the page has started", async () => (await game.texts("button")).length > 0);
    await game.frame();
    await steps(game);
  });
}
