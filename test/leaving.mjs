#!/usr/bin/env node
// However the page is left, the match is paused on the player's return, with nothing held.
import assert from "node:assert/strict";
import { withChromium } from "./support/chromium.mjs";

const key = (type) => (tab) => tab.send("Input.dispatchKeyEvent", { type, key: "a", code: "KeyA" });

const grips = {
  key: { hold: key("keyDown"), letGo: key("keyUp") },
  finger: {
    async hold(tab) {
      const touchPoints = [await tab.middle(".pad.left")];
      await tab.send("Input.dispatchTouchEvent", { type: "touchStart", touchPoints });
    },
    letGo: (tab) => tab.send("Input.dispatchTouchEvent", { type: "touchEnd", touchPoints: [] }),
  },
  nothing: { hold() {}, letGo() {} },
};

async function go(tab, step, path) {
  await tab.run(`void setTimeout(() => ${step})`);
  await tab.until(`location.pathname === "${path}" && !document.hidden`);
}

function setHidden(tab, isHidden) {
  return tab.run(`
    Object.defineProperties(document, {
      hidden: { value: ${isHidden}, configurable: true },
      visibilityState: { value: "${isHidden ? "hidden" : "visible"}", configurable: true },
    });
    document.dispatchEvent(new Event("visibilitychange", { bubbles: true }));
  `);
}

const ways = {
  "Back and Forward": {
    leave: (tab) => go(tab, "history.back()", "/other.html"),
    comeBack: (tab) => go(tab, "history.forward()", "/"),
  },
  "Another address, and Back": {
    leave: (tab) => go(tab, `location.assign("/other.html")`, "/other.html"),
    comeBack: (tab) => go(tab, "history.back()", "/"),
  },
  // A phone that goes to another app may hide the page without a blur, which Chromium can't act out.
  "Hidden": {
    leave: (tab) => setHidden(tab, true),
    comeBack: (tab) => setHidden(tab, false),
  },
};

// Each thing that Left's pad comes to say in this time.
async function advice(tab, ms) {
  const said = [];
  for (let passed = 0; passed < ms; passed += 100) {
    const words = await tab.run(`runFrames(100).then(() => all(".advice")[0].textContent)`);
    if (words !== said.at(-1)) said.push(words);
  }
  return said;
}

await withChromium(async (open) => {
  for (const [way, { leave, comeBack }] of Object.entries(ways)) {
    for (const [grip, { hold, letGo }] of Object.entries(grips)) {
      console.log(`${way}, holding ${grip}`);
      const tab = await open(844, 390, true);
      await tab.startMatch();
      await tab.run("runFrames(2000)");
      await hold(tab);
      await tab.run("runFrames(300)");
      await leave(tab);
      await letGo(tab);
      await comeBack(tab);
      await tab.run("runFrames(500)");
      assert(await tab.run(`Boolean(button("Carry on"))`), "The match isn't paused.");

      await tab.press("Carry on");
      assert.deepEqual(await advice(tab, 2000), grip === "nothing" ? ["Hold to lift"] : ["Stamp!", "Hold to lift"]);
      if (grip === "nothing") continue;

      await hold(tab);
      assert.equal((await advice(tab, 300)).at(-1), "Let go to stamp");
      await letGo(tab);
      assert.deepEqual(await advice(tab, 1000), ["Stamp!", "Hold to lift"]);
    }
  }
});
