#!/usr/bin/env node
// In both diagrams, a tap does just what a mouse's click at its middle does, however broad the
// finger. This tries both at each point, and compares what comes of them.
import assert from "node:assert/strict";
import { setTimeout as sleep } from "node:timers/promises";
import { withPhone } from "./support/chromium.mjs";
import { sunday, toLastPlug } from "./support/games.mjs";

const drawnPoints = 10;

// She holds the robot's cord, so the bar offers a tug, which would cost a hint.
const game = sunday([...toLastPlug, { pick_up: 11 }]);

let seed = 1;
const between = (low, high) => Math.round(low + (high - low) * (seed = seed * 48271 % 0x7fffffff) / 0x7fffffff);

function drawnIn(box, count) {
  return Array.from({ length: count }, () => ({ x: between(box.left, box.right), y: between(box.top, box.bottom) }));
}

async function showDiagram(phone) {
  await phone.run(() => {
    if (document.querySelector("dialog")) return;
    [...document.querySelectorAll("button")].find(it => it.textContent === "Show the diagram").click();
  });
  await phone.settle();
}

// Makes one press, says what came of it, and puts everything back.
async function outcomeOf(phone, press, isWhole) {
  await press();
  const moves = (await phone.saved()).moves.slice(game.moves.length);
  const isOpen = (await phone.boxes("dialog")).length > 0;
  if (moves.length > 0) await phone.save(game);
  if (isWhole && !isOpen) await showDiagram(phone);
  return { moves, isOpen };
}

async function compare(phone, place, points, isWhole) {
  const clicks = [];
  for (const point of points) clicks.push(await outcomeOf(phone, () => phone.click(point), isWhole));
  assert(clicks.some(it => it.moves.length > 0) && clicks.some(it => it.moves.length === 0));
  for (const radius of [1, 15]) {
    for (const [i, point] of points.entries()) {
      // Two taps that are close together would be a double tap.
      const last = points.at(i - 1);
      if (i === 0 || Math.hypot(point.x - last.x, point.y - last.y) < 50) await sleep(550);
      const tap = await outcomeOf(phone, () => phone.tap(point, radius), isWhole);
      assert.deepEqual(tap, clicks[i], `in ${place}, a tap of radius ${radius} at ${point.x}, ${point.y} differs from a click`);
    }
  }
}

await withPhone(async phone => {
  await phone.save(game);
  for (const [width, height] of [[390, 844], [568, 320]]) {
    await phone.resize(width, height);
    await showDiagram(phone);
    const [[diagram], [close]] = [await phone.boxes("dialog .schematic"), await phone.boxes("dialog button")];
    const besideClose = {
      x: Math.round(Math.max(close.left, diagram.left + 1)),
      y: Math.round(Math.max(close.top, diagram.top + 1)),
    };
    await compare(phone, `the whole diagram at ${width} by ${height}`, [
      await phone.middle("dialog text", "E"),
      besideClose,
      await phone.middle("dialog [data-branch='22'] circle.body"),
      await phone.middle("dialog [aria-label='Unplug strip C'] .plug-symbol"),
      ...drawnIn(diagram, drawnPoints),
    ], true);
  }

  // The notebook is scrolled so that the diagram runs right up to the bar's buttons.
  await phone.click(await phone.middle("dialog button"));
  await phone.resize(390, 844);
  await phone.run(() => document.querySelector(".notebook").scrollTo(0, 330));
  await phone.settle();
  const [notebook] = await phone.boxes(".notebook");
  const edge = { left: 20, right: 370, top: notebook.top + 1, bottom: notebook.top + 20 };
  await compare(phone, "the notebook", [
    await phone.middle(".notebook text", "E"),
    ...drawnIn(edge, drawnPoints / 2),
    ...drawnIn({ ...edge, bottom: notebook.bottom - 1 }, drawnPoints),
  ], false);
});
