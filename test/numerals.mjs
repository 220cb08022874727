#!/usr/bin/env node
// Reads the numerals on the paws and the pencil marks back from the built page. A page test can only
// look at pixels, which depend on the font, so this listens to what's written on the canvas, and
// then checks that the ink of each text stands out and hasn't been painted over.
import assert from "node:assert/strict";
import { reportFrom } from "./support/browser.mjs";

// The first night in each house, as generator.tests pins it.
const houses = [
  {
    level: "cottage", columns: 7, rows: 5, glasses: "A5 B1 E3",
    walk: "B5 C5 D4 E4 F3 F2 F1 E1 E2 D2 C1 C2",
  },
  {
    level: "townhouse", columns: 8, rows: 6, glasses: "D6 F2 G6",
    walk: "C6 B5 B4 B3 A2 B2 C1 B1 C2 D2 E3 E2 F1 G2 G3 G4 F5 F6 G5 H4",
  },
  {
    level: "manor", columns: 10, rows: 7, glasses: "C1 C5 G4 H7",
    walk: "E7 D6 C6 C7 B6 A6 A5 B5 B4 A3 A2 B3 C3 D3 E3 F3 F4 F5 F6 G6 H6 I7 I6 J5 I5 I4 J3 I2 H2 G1",
  },
];

const letter = (x) => String.fromCharCode(65 + x);
const square = (name) => ({ x: name.charCodeAt(0) - 65, y: Number(name.slice(1)) - 1 });

// Every footstep is numbered but the last before the print, so the creature covers none of them.
function withPaws(walk) {
  const gap = walk.length - 2;
  return {
    marks: walk.map((name, beat) => (beat === gap ? "blank" : { numbered: square(name) })),
    wanted: walk.flatMap((name, beat) => (beat === gap ? [] : [`${name}: ${beat + 1}`])),
  };
}

// The squares get the last 1, 4, 5, 9 and 10 beats, which are the ends of each layout, and one gets
// every beat. Those under the first print are hidden. The page opens on footstep 2, so a crowded
// square shows its earliest.
function withPencilMarks(walk) {
  const last = walk.length - 1;
  const counts = [1, 4, 5, 9, 10, last - 1];
  const marks = walk.map((_, beat) => {
    const names = walk.slice(1, 7).filter((_, index) => beat >= last - counts[index]);
    return { penciled: [walk[0], ...names].map(square) };
  });

  const penciled = counts.map((count, index) => {
    const numbers = Array.from({ length: count }, (_, at) => last - count + at + 1);
    const shown = count > 9 ? [...numbers.slice(0, 8), `+${count - 8}`] : numbers;
    return `${walk[index + 1]}: ${shown.join(" ")}`;
  });

  return { marks, wanted: [`${walk[0]}: 1`, `${walk[last]}: ${last + 1}`, ...penciled] };
}

// The names of the rows and columns, which the sentences rely on, and the glasses' initials.
function alwaysWanted({ columns, rows, glasses }) {
  return [
    ...Array.from({ length: columns }, (_, x) => `above ${letter(x)}: ${letter(x)}`),
    ...Array.from({ length: rows }, (_, y) => `beside ${y + 1}: ${y + 1}`),
    ...glasses.split(" ").map((name, index) => `${name}: ${"BPGV"[index]}`),
  ];
}

// This runs in the browser, before the page does, and reports on its first painting. If there are
// keys, it presses them after that, and reports on the painting that follows the last.
function spy({ notebook, keys }) {
  localStorage.setItem("notebook", JSON.stringify(notebook));
  async function pressKeys() {
    while (keys.length > 0) {
      for (let frame = 0; frame < 3; frame++) await new Promise(requestAnimationFrame);
      const press = new KeyboardEvent("keydown", { key: keys.shift(), bubbles: true });
      document.querySelector(".plan").dispatchEvent(press);
    }
  }

  let pressing;
  const written = [];
  const fillText = CanvasRenderingContext2D.prototype.fillText;
  CanvasRenderingContext2D.prototype.fillText = function (text, x, y) {
    pressing ??= pressKeys();
    if (keys.length > 0) return;

    const transform = this.getTransform();
    const at = transform.transformPoint({ x, y });
    const reach = Math.ceil(30 * transform.a);
    const look = () => this.getImageData(at.x - reach, at.y - reach, 2 * reach, 2 * reach).data;
    const before = look();
    fillText.call(this, text, x, y);
    const after = look();

    const ink = [...after.keys()].filter((i) => Math.abs(after[i] - before[i]) > 60);
    const isLegible = (now) => ink.length > 0 && ink.every((i) => Math.abs(now[i] - after[i]) < 30);
    const { width } = this.canvas;
    const size = Number(this.font.match(/([\d.]+)px/)[1]);
    const found = { text, size, x: at.x / width, y: at.y / width };
    written.push(() => ({ ...found, isLegible: isLegible(look()) }));
    if (written.length > 1) return;

    // The page's content policy may not allow a fetch.
    queueMicrotask(() => {
      location = `/report?${encodeURIComponent(JSON.stringify(written.map((read) => read())))}`;
    });
  };
}

function textsPainted(level, marks, night = 1, keys = "") {
  const notebook = { entries: [{ case: { level, night }, marks, is_solved: false }] };
  return reportFrom(`house=${level}&night=${night}`, spy, { notebook, keys: [...keys] });
}

// What's written in each place, as in "C5: 2 3", from left to right and then down.
function byPlace(texts, columns) {
  const places = new Map();
  for (const { text, x, y, isLegible } of texts.toSorted((a, b) => a.y - b.y || a.x - b.x)) {
    // The rooms' names are decoration, which a trail may cross.
    if (/^[A-Z]{2,}$/.test(text)) continue;

    // There's a margin of 0.44 squares on each side.
    const [column, row] = [x, y].map((part) => Math.floor(part * (columns + 0.88) - 0.44));
    let place = `${letter(column)}${row + 1}`;
    if (row < 0) place = `above ${letter(column)}`;
    if (column < 0) place = `beside ${row + 1}`;
    places.set(place, [...(places.get(place) ?? []), isLegible ? text : `(hidden ${text})`]);
  }

  return [...places].map(([place, found]) => `${place}: ${found.join(" ")}`);
}

for (const house of houses) {
  for (const board of [withPaws, withPencilMarks]) {
    const { marks, wanted } = board(house.walk.split(" "));
    const found = byPlace(await textsPainted(house.level, marks), house.columns);
    console.log(`${house.level}, ${board.name}`);
    assert.deepEqual(found.sort(), [...wanted, ...alwaysWanted(house)].sort());
  }
}

// Pencil shaded goes through beats 2 to 29 and stays on the last, and each comma goes back a beat.
for (const [beat, wanted] of [[20, "7 8 9 10 11 12 19 20 +3"], [12, "5 6 7 8 9 10 11 12 +3"]]) {
  const texts = await textsPainted("manor", [], 3, "s".repeat(28) + ",".repeat(29 - beat));
  const on = (name) => byPlace(texts, 10).find((line) => line.startsWith(`${name}: `)).slice(4);
  console.log(`manor, crowded, beat ${beat}`);
  assert.equal(on("F4"), wanted);
  assert.match(on("G3"), /^\d+( \d+){8}$/);

  // A square is 100 units wide, and nine marks on one are 14.69 high.
  assert.deepEqual(texts.filter(({ text, size }) => /\d/.test(text) && size < 14.69), []);
}
