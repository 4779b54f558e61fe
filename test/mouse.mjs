#!/usr/bin/env node
// Only the mouse's left button holds a pad, and it keeps hold of that pad wherever the mouse goes.
import assert from "node:assert/strict";
import { withChromium } from "./support/chromium.mjs";

const ready = ["Hold to lift", "Hold to lift"];
const leftUp = ["Let go to stamp", "Pinned"];

await withChromium(async (open) => {
  const tab = await open(1280, 800, false);
  await tab.startMatch();
  for (const [type, button, pad, advice] of [
    ["mousePressed", "right", ".pad.left", ready],
    ["mouseReleased", "right", ".pad.left", ready],
    ["mousePressed", "left", ".pad.left", leftUp],
    ["mouseMoved", "left", ".pad.right", leftUp],
    ["mouseReleased", "left", ".pad.right", ["Stamp!", "Hold to lift"]],
  ]) {
    await tab.send("Input.dispatchMouseEvent", { type, button, ...(await tab.middle(pad)) });
    await tab.run("runFrames(200)");
    const said = await tab.run(`all(".advice").map((it) => it.textContent)`);
    assert.deepEqual(said, advice, `After ${type} (${button}) on ${pad}, the pads say ${said}.`);
  }
});
