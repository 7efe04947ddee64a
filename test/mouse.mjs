#!/usr/bin/env node
// What the mouse does in the street with its other buttons, and with Ctrl and its wheel.
import assert from "node:assert/strict";
import { withPhone } from "./support/chromium.mjs";

const [stripC, popcorn] = [3, 11];
const friday = moves => ({ evening: "friday", number: 253, moves, has_calls: true });
const ctrl = 2;

async function turnWheel(phone, deltaX, deltaY, modifiers = 0) {
  const point = await phone.middle("#street");
  await phone.send("Input.dispatchMouseEvent", { type: "mouseWheel", ...point, deltaX, deltaY, modifiers });
  await phone.settle();
}

async function onlyTheLeftButtonMakesAMove(phone) {
  const [holding, plug] = [[{ pick_up: popcorn }], `[data-plug='${stripC}'] .casing`];
  await phone.save(friday(holding));
  const [from, to] = [await phone.middle(plug), await phone.middle("#street")];
  await turnWheel(phone, from.x - to.x, from.y - to.y);

  const point = await phone.middle(plug);
  for (const button of ["right", "middle"]) {
    await phone.click(point, button);
    assert.deepEqual(await phone.saved(), friday(holding), `the ${button} button made a move`);
  }

  await phone.click(point, "left");
  assert.deepEqual(await phone.saved(), friday([...holding, { touch_plug: stripC }]));
  assert.equal((await phone.boxes(".tally li", "1 wrong plug")).length, 1);
}

async function zoomStopsAtItsLimits(phone) {
  await phone.save(friday([]));
  const width = async () => (await phone.boxes(".world"))[0].width;
  const first = await width();
  for (const [turn, limit] of [[-200, 2], [200, 0.8]]) {
    for (let i = 0; i < 20; i++) await turnWheel(phone, 0, turn, ctrl);
    const zoom = await width() / first;
    assert(Math.abs(zoom - limit) < 0.001, `the zoom stopped at ${zoom}, and not at ${limit}`);
  }

  assert.deepEqual(await phone.saved(), friday([]));
}

await withPhone(async phone => {
  await phone.resize(1280, 800);
  await onlyTheLeftButtonMakesAMove(phone);
  await zoomStopsAtItsLimits(phone);
});
