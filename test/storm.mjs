#!/usr/bin/env node
// Watches the rain in real time: it falls, unless less motion is asked for, and nothing flashes.
import assert from "node:assert/strict";
import { reportFrom } from "./support/browser.mjs";

// Reports the properties that are animated, and whether the rain moves from one frame to the next.
async function spy() {
  const frame = () => new Promise(requestAnimationFrame);
  while (!document.querySelector(".rain")) await frame();
  const places = new Set();
  for (let count = 0; count < 5; count++) {
    await frame();
    places.add(document.querySelector(".rain").getBoundingClientRect().y);
  }

  const endless = document.getAnimations().filter((it) => it instanceof CSSAnimation);
  const animated = endless.flatMap((it) => {
    const { offset, computedOffset, easing, composite, ...styles } = it.effect.getKeyframes().at(-1);
    return Object.keys(styles);
  });

  location = `/report?${encodeURIComponent(JSON.stringify({ animated, moves: places.size > 1 }))}`;
}

const address = "house=cottage&night=1&weather=storm";
const flags = ["--force-device-scale-factor=1"];
assert.deepEqual(
  await reportFrom(address, spy, null, flags),
  { animated: ["transform", "transform"], moves: true },
);
assert.deepEqual(
  await reportFrom(address, spy, null, [...flags, "--force-prefers-reduced-motion"]),
  { animated: [], moves: false },
);
