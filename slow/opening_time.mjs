#!/usr/bin/env node
// Times the stormy nights that take the most tries to make up, from the request to the first paint
// of the plan. It needs a quiet machine, so the gate doesn't run it:
//
//     stet build && SITE=site/tmp/site slow/opening_time.mjs
import assert from "node:assert/strict";
import { reportFrom } from "../test/support/browser.mjs";

function spy() {
  CanvasRenderingContext2D.prototype.fillText = () => {
    CanvasRenderingContext2D.prototype.fillText = () => {};
    location = `/report?${Math.round(performance.now())}`;
  };
}

// These take 28, 12 and 8 tries.
for (const [house, night] of [["cottage", 5046], ["townhouse", 7156], ["manor", 498]]) {
  const time = await reportFrom(`house=${house}&night=${night}&weather=storm`, spy, null);
  console.log(`${house}, night ${night}: ${time} ms`);
  assert.ok(time < 1000);
}
