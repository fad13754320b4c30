#!/usr/bin/env node
// With the clipboard refused, a railway's link has to be read and copied from its notice.
import assert from "node:assert/strict";
import { inChromium } from "./support/chromium.mjs";

// Whether all of the notice's words, and its ×, are inside both the notice and the window.
function isAllInSight() {
  const notice = document.querySelector(".toast");
  const contents = document.createRange();
  contents.selectNodeContents(notice);
  const window = new DOMRect(0, 0, document.documentElement.clientWidth, innerHeight);
  return [window, notice.getBoundingClientRect()].every(outer => [...contents.getClientRects()].every(
    it => it.left >= outer.left && it.right <= outer.right && it.top >= outer.top && it.bottom <= outer.bottom,
  ));
}

// A point on the link's last character.
function endOfLink() {
  const words = document.createRange();
  words.selectNodeContents(document.querySelector(".toast span"));
  const line = [...words.getClientRects()].at(-1);
  return { x: line.right - 3, y: line.top + line.height / 2 };
}

async function expectWholeLink(tab, code, width) {
  await tab.click("[aria-label='Copy a link to this railway']");
  await tab.waitFor(".toast");
  assert.ok(await tab.ask(isAllInSight), `at ${width} pixels, the notice of ${code} is cut off`);
  await tab.clickAt(await tab.ask(endOfLink), 3);
  const [selected, origin] = await tab.ask(() => [getSelection().toString().trim(), location.origin]);
  assert.equal(selected, `${origin}/?plan=${code}`);
  await tab.click(".toast-dismiss");
  await tab.waitFor(".toast", 0);
}

const codes = [
  "meadow_37_75_113_150_188_225_262_200",
  // A browser may break a line at a minus sign.
  "meadow_-10_10_40_80_120_160_190_300_38_100",
  "staircase_67_89_205_212_273_318_374_1800_17_100_15_100_18_100",
  // No link is longer than this.
  "staircase_120_160_240_280_350_380_420_1800_99_1800_99_1800_99_1800",
];

await inChromium(async open => {
  for (const width of [1300, 390, 320]) {
    const tab = await open("/", { width });
    await tab.click("[role=tab]:last-of-type");
    await tab.click("section[tabindex] header button");
    await expectWholeLink(tab, "staircase_78_98_196_218_306_326_388_550_50_180", width);
  }

  for (const [width, height] of [[1300, 800], [844, 390], [390, 800], [320, 568], [280, 650]]) {
    for (const code of codes) {
      const tab = await open(`/?plan=${code}`, { width, height });

      // All but a first plan open with a notice of their own.
      if (code !== codes[0]) await tab.click(".toast-dismiss");
      await tab.waitFor(".toast", 0);
      await expectWholeLink(tab, code, width);
    }
  }
});
