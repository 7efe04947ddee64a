#!/usr/bin/env node
// With fonts up to 24 px, the street keeps its room, and all of the bar can be reached.
import assert from "node:assert/strict";
import { setTimeout as sleep } from "node:timers/promises";
import { withPhone } from "./support/chromium.mjs";
import { sunday, toLastPlug, toThirdCall, toWin } from "./support/games.mjs";

const leastStreet = 120;

// Strip F's plug is out, and she holds the cotton candy's cord.
const inTheDark = [...toThirdCall, { touch_plug: 1 }, { pick_up: 22 }];

// These three run in the page. This gives the height of the part of the street that's in the window.
function streetHeight() {
  const box = document.querySelector("#street").getBoundingClientRect();
  return Math.min(box.bottom, innerHeight) - Math.max(box.top, 0);
}

// How much of the street's picture in the frame has nothing in front of it, from 0 to 1.
function shareUncovered() {
  const street = document.querySelector("#street");
  const [frame, picture] = [street, street.querySelector(".world")].map(it => it.getBoundingClientRect());
  const [left, right] = [Math.max(frame.left, picture.left), Math.min(frame.right, picture.right)];
  const [top, bottom] = [Math.max(frame.top, picture.top), Math.min(frame.bottom, picture.bottom)];
  const shares = [0.1, 0.3, 0.5, 0.7, 0.9];
  const points = shares.flatMap(x => shares.map(y => [left + x * (right - left), top + y * (bottom - top)]));
  return points.filter(point => street.contains(document.elementFromPoint(...point))).length / points.length;
}

// Tries each button of the bar, and each line of its words, and lists those that can't be brought
// into view. It scrolls only what a person could, and only up and down.
function outOfReach() {
  const linesOf = element => {
    if (element.matches("button")) return [element.getBoundingClientRect()];
    const range = document.createRange();
    range.selectNodeContents(element);
    return [...range.getClientRects()];
  };

  const isReached = (element, i) => {
    for (let frame = element; frame.closest(".stage"); frame = frame.parentElement) {
      if (!["auto", "scroll"].includes(getComputedStyle(frame).overflowY)) continue;
      const [line, box] = [linesOf(element)[i], frame.getBoundingClientRect()];
      frame.scrollTop += line.y + line.height / 2 - box.y - box.height / 2;
    }

    const { left, right, top, height } = linesOf(element)[i];
    const [x, y] = [(left + right) / 2, top + height / 2];
    return [[left + 2, y], [right - 2, y], [x, y - height / 4], [x, y + height / 4]]
      .every(point => element.contains(document.elementFromPoint(...point)));
  };

  return [...document.querySelectorAll(".talk :is(h2, p, button)")]
    .filter(element => !linesOf(element).every((_, i) => isReached(element, i)))
    .map(element => element.textContent);
}

async function expectRoom(phone, place) {
  const height = await phone.run(streetHeight);
  assert(height >= leastStreet, `${place}, the street is ${height} px high`);
  assert.deepEqual(await phone.run(outOfReach), [], `${place}, some of the bar is out of reach`);
  assert(await phone.run(shareUncovered) >= 0.5, `${place}, most of the street is covered`);
}

// The pause keeps this from being taken for the rest of a double tap.
async function press(phone, label) {
  await sleep(550);
  await phone.run(label => {
    const button = [...document.querySelectorAll("button")].find(it => it.textContent === label);
    button.scrollIntoView({ block: "nearest" });
  }, label);
  await phone.tap(await phone.middle("button", label));
}

await withPhone(async phone => {
  for (const [width, height] of [[375, 553], [390, 664], [568, 320]]) {
    for (const font of [16, 20, 24]) {
      await phone.resize(width, height, font);
      await phone.save(sunday(inTheDark));
      await expectRoom(phone, `at ${width} by ${height} with a font of ${font} px`);
      assert.equal((await phone.boxes(".talk .call")).length, 1);
      for (const label of ["My place", "Tug for a hint", "Plug back in"]) await press(phone, label);
      assert.deepEqual((await phone.saved()).moves, [...inTheDark, "tug", "push_all_back"]);
    }
  }

  // The scenes with the most words or buttons, and the one with a banner in front of the street.
  const scenes = {
    "on arriving": [],
    "after a wrong plug": [...toLastPlug, { pick_up: 11 }, { touch_plug: 17 }],
    "between calls": toThirdCall.slice(0, -1),
    "with a cord after the win": [...toWin, { pick_up: 11 }],
    "in the finale": [{ pick_up: 21 }, "tug", ...toWin],
  };
  const windows = [[320, 480], [480, 320], [640, 320], [719, 720], [1280, 320], [1280, 800]];
  for (const [scene, moves] of Object.entries(scenes)) {
    await phone.save(sunday(moves));
    if (scene === "in the finale") await press(phone, "See it all");
    for (const [width, height] of windows) {
      for (const font of [16, 24]) {
        await phone.resize(width, height, font);
        await expectRoom(phone, `${scene}, at ${width} by ${height} with a font of ${font} px`);
      }
    }

    // The divider squeezes the fair as far as it will go.
    await phone.run(() => document.querySelector("[role=separator]").focus());
    for (const [width, height] of [[375, 667], [568, 320]]) {
      await phone.resize(width, height, 24);
      await phone.send("Input.dispatchKeyEvent", { type: "keyDown", key: "Home" });
      await phone.settle();
      await expectRoom(phone, `${scene}, squeezed at ${width} by ${height}`);
    }

    await phone.open();
  }

  // Even with the most buttons in the least room, she can go on, or start over.
  for (const [width, height] of [[320, 480], [480, 320]]) {
    await phone.resize(width, height, 24);
    await phone.save(sunday([...toWin, { pick_up: 11 }]));
    await phone.run(() => document.querySelector(".bar").scrollTo(0, 9999));
    await press(phone, "On to street 254");
    const [[dialog], [button]] = [await phone.boxes("dialog"), await phone.boxes("button", "Go on")];
    assert(dialog.height > button.height, "the question has no room");
    await press(phone, "Go on");
    assert.deepEqual(await phone.saved(), { ...sunday([]), number: 254 });

    await phone.save(sunday(toWin));
    for (const label of ["Sunday on street 253", "Start over"]) await press(phone, label);
    assert.deepEqual(await phone.saved(), sunday([]));
  }
});
