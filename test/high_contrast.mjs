#!/usr/bin/env node
// Reads the strips off the screen with forced colors, both dark and light.
import assert from "node:assert/strict";
import { withDevTools } from "./support/browser.mjs";

// The rest of these run in the browser. This one saves marks as another tab would.
function mark(marks) {
  const entry = { case: { level: "cottage", night: 1 }, is_solved: false, marks };
  localStorage.notebook = JSON.stringify({ entries: [entry] });
  dispatchEvent(new StorageEvent("storage", { key: "notebook", newValue: localStorage.notebook, storageArea: localStorage }));
}

// Returns the box around the strips, once they've stopped changing.
async function select(beat) {
  document.querySelectorAll("[role=tab]")[beat - 1].click();
  await new Promise(requestAnimationFrame);
  await Promise.allSettled(document.getAnimations().map((it) => it.finished));
  const { x, y, width, height } = document.querySelector("#beats").getBoundingClientRect();
  return { x, y, width, height };
}

// For each beat, the contrast of its number and of each sign, and how much of a ring is round the number.
async function measure(png, area) {
  const picture = await createImageBitmap(new Blob([Uint8Array.from(atob(png), (it) => it.charCodeAt())]));
  const pen = new OffscreenCanvas(picture.width, picture.height).getContext("2d", { willReadFrequently: true });
  pen.drawImage(picture, 0, 0);
  const scale = picture.width / area.width;

  // Relative luminance, plus the 0.05 that WCAG adds before it divides one by another.
  function lights(x, y, width, height) {
    const { data } = pen.getImageData((x - area.x) * scale, (y - area.y) * scale, width * scale, height * scale);
    const linear = (at) => (data[at] <= 10 ? data[at] / 3295 : ((data[at] / 255 + 0.055) / 1.055) ** 2.4);
    return Array.from({ length: data.length / 4 }, (_, pixel) =>
      0.05 + 0.2126 * linear(4 * pixel) + 0.7152 * linear(4 * pixel + 1) + 0.0722 * linear(4 * pixel + 2));
  }

  const contrast = (seen) => Math.max(...seen) / Math.min(...seen);
  return [...document.querySelectorAll("[role=tab]")].map((tab) => {
    const number = tab.querySelector(".number").getBoundingClientRect();
    const [x, y] = [number.x + number.width / 2, number.y + number.height / 2];
    const [backdrop] = lights(number.x - 3, y, 0.4, 0.4);
    const radius = number.height / 2 - 0.75;
    const ring = Array.from({ length: 100 }, (_, turn) =>
      lights(x + radius * Math.cos(turn), y + radius * Math.sin(turn), 0.4, 0.4)[0]);
    const signs = [...tab.querySelectorAll(".sign")].map((it) => it.getBoundingClientRect());
    return {
      contrasts: [lights(x - 6, y - 6, 12, 12), ...signs.map((it) => lights(it.x, it.y, it.width, it.height))].map(contrast),
      ring: ring.filter((light) => contrast([light, backdrop]) >= 3).length,
    };
  });
}

const square = (name) => ({ x: name.charCodeAt() - 65, y: name[1] - 1 });
const numbered = (name) => ({ numbered: square(name) });
const penciled = (name) => ({ penciled: [square(name)] });
const look = ({ ring }) => (ring < 5 ? "blank" : ring > 90 ? "numbered" : ring > 25 ? "penciled" : "unclear");

// Between them these have every kind of beat and reading. The step from B3 to C3 goes against the
// glasses, and the solved walk fills in the gaps.
const boards = [
  ["blank", numbered("C5"), penciled("D4"), "blank", "blank", "blank", "blank", numbered("B3"), numbered("C3"), penciled("D2"), "blank"],
  ["blank", ..."C5 D4 E4 F3 F2 F1 E1 E2 D2 C1".split(" ").map(numbered)],
];

for (const scheme of ["dark", "light"]) {
  await withDevTools("house=cottage&night=1", async (send) => {
    const run = async (code, ...given) => (await send("Runtime.evaluate", {
      expression: `(${code})(...${JSON.stringify(given)})`, awaitPromise: true, returnByValue: true,
    })).result.value;

    async function beatsWith(selected) {
      const area = await run(select, selected);
      const { data } = await send("Page.captureScreenshot", { clip: { ...area, scale: 1 } });
      return run(measure, data, area);
    }

    await send("Emulation.setEmulatedMedia", {
      features: [{ name: "forced-colors", value: "active" }, { name: "prefers-color-scheme", value: scheme }],
    });

    await run(mark, ["blank", numbered("C5"), penciled("D4")]);
    const [, second, third, fourth, fifth] = await beatsWith(4);
    assert.equal(fourth.contrasts.length, 3);
    assert.ok(
      Math.min(...fourth.contrasts) >= 0.9 * Math.min(...fifth.contrasts),
      `${scheme}: beat 4 has contrasts of ${fourth.contrasts.map(Math.round)}, and 5 has ${fifth.contrasts.map(Math.round)}`,
    );
    assert.deepEqual([second, third, fifth].map(look), ["numbered", "penciled", "blank"]);

    // Whichever beat is selected, everything has the contrast that WCAG's highest level asks of text.
    for (const marks of boards) {
      await run(mark, marks);
      const kinds = marks.slice(1).map((it) => (it === "blank" ? it : Object.keys(it)[0]));
      for (let selected = 1; selected <= 12; selected++) {
        const beats = await beatsWith(selected);
        const where = `${scheme}, with beat ${selected} selected`;
        assert.equal(beats.flatMap((it) => it.contrasts).length, 12 + (marks === boards[0] ? 24 : 33));
        const faint = beats.flatMap((it, beat) => (Math.min(...it.contrasts) < 7 ? [beat + 1] : []));
        assert.deepEqual(faint, [], `${where}: beats ${faint} are faint`);
        assert.deepEqual(beats.map(look), ["numbered", ...kinds, "numbered"], `${where}: ${beats.map(look)}`);
      }
    }
  });
}
