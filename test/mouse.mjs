#!/usr/bin/env node
// Only the mouse's left button holds a pad, and it keeps hold of that pad wherever the mouse goes.
// In play, the browser gets neither the wheel nor a menu.
import assert from "node:assert/strict";
import { withChromium } from "./support/chromium.mjs";

const ready = ["Hold to lift", "Hold to lift"];
const leftUp = ["Let go to stamp", "Pinned"];

// Which of those are kept from the browser on the staircase, and which on a pad.
function keptFromBrowser(tab) {
  return tab.run(`["canvas", ".pad"].map((place) => ["wheel", "contextmenu"].filter((type) => {
    const Kind = type === "wheel" ? WheelEvent : PointerEvent;
    return !all(place)[0].dispatchEvent(new Kind(type, { bubbles: true, cancelable: true }));
  }))`);
}

await withChromium(async (open) => {
  for (const elsewhere of [".pad.right", "canvas"]) {
    const tab = await open(1280, 800, false);
    await tab.startMatch();
    for (const [type, button, place, advice] of [
      ["mousePressed", "right", ".pad.left", ready],
      ["mouseReleased", "right", ".pad.left", ready],
      ["mousePressed", "left", ".pad.left", leftUp],
      ["mouseMoved", "left", elsewhere, leftUp],
      ["mouseReleased", "left", elsewhere, ["Stamp!", "Hold to lift"]],
    ]) {
      await tab.send("Input.dispatchMouseEvent", { type, button, ...(await tab.middle(place)) });
      await tab.run("runFrames(200)");
      const said = await tab.run(`all(".advice").map((it) => it.textContent)`);
      assert.deepEqual(said, advice, `After ${type} (${button}) on ${place}, the pads say ${said}.`);
    }
  }

  const tab = await open(1280, 800, false);
  await tab.startMatch();
  assert.deepEqual(await keptFromBrowser(tab), [["wheel", "contextmenu"], ["wheel", "contextmenu"]]);
  await tab.press("Pause");
  assert.deepEqual(await keptFromBrowser(tab), [[], ["contextmenu"]]);
});
