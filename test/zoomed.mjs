#!/usr/bin/env node
// However a page was zoomed by a pinch, a match that's being played is in view.
import { withChromium } from "./support/chromium.mjs";

const isInView = `all("canvas, .pad").filter((element) => {
  const box = element.getBoundingClientRect(), view = visualViewport;
  const x = box.x - view.offsetLeft, y = box.y - view.offsetTop;
  return x > -1 && y > -1 && x + box.width < view.width + 1 && y + box.height < view.height + 1;
}).length === 3`;

async function zoomInOnGuide(tab, scale) {
  await tab.send("Emulation.setPageScaleFactor", { pageScaleFactor: scale });
  await tab.until(`visualViewport.scale === ${scale}`);
  await tab.run(`all(".guide dt")[0].scrollIntoView({ inline: "center" })`);
  await tab.until(`visualViewport.pageTop > 0`);
}

await withChromium(async (open) => {
  for (const [width, height, mobile] of [[390, 664, true], [844, 390, true], [1366, 768, false]]) {
    const tab = await open(width, height, mobile);
    await zoomInOnGuide(tab, 2);
    await tab.press("Drop the coin");
    await tab.until(isInView);

    await tab.press("Pause");
    await zoomInOnGuide(tab, 3);
    await tab.press("Carry on");
    await tab.until(isInView);

    // A pinch that began in the pause may still be going on.
    await tab.send("Emulation.setPageScaleFactor", { pageScaleFactor: 4 });
    await tab.until(`visualViewport.scale === 4 && ${isInView}`);
  }
});
