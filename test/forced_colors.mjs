#!/usr/bin/env node
// A high-contrast theme forces its own colors on the page, in light or in dark.
import assert from "node:assert/strict";
import { inChromium } from "./support/chromium.mjs";

// Each piece of text in the matches, with its color and the color that's behind it.
function wordsIn(selector) {
  const backdrop = element => {
    const color = getComputedStyle(element).backgroundColor;
    return /^rgba.*, 0\)$/.test(color) ? backdrop(element.parentElement) : color;
  };

  return [...document.querySelectorAll(selector)].flatMap(element => {
    const text = [...element.childNodes].filter(it => it instanceof Text).map(it => it.data).join("");
    if (text.trim() === "" || !element.checkVisibility()) return [];
    return [{ text, color: getComputedStyle(element).color, behind: backdrop(element) }];
  });
}

// These two are as WCAG defines them.
function luminance(color) {
  const [red, green, blue] = color.match(/[\d.]+/g).map(it => it / 255)
    .map(it => it <= 0.04045 ? it / 12.92 : ((it + 0.055) / 1.055) ** 2.4);
  return 0.2126 * red + 0.7152 * green + 0.0722 * blue;
}

function contrast(...colors) {
  const levels = colors.map(it => luminance(it) + 0.05);
  return Math.max(...levels) / Math.min(...levels);
}

function expectReadable(words) {
  for (const { text, color, behind } of words) {
    assert.ok(contrast(color, behind) >= 4.5, `"${text}" is ${color} on ${behind}`);
  }
}

// Each mark in a graph's key, and the line of the same class in that graph.
function marksAndLines() {
  return [...document.querySelectorAll(".key")].map(key => {
    const kind = key.classList[1];
    const selector = kind ? `polyline.${kind}, .${kind} .trace` : ".trace";
    const line = getComputedStyle(key.closest("figure").querySelector(selector));
    const mark = getComputedStyle(key, "::before");
    return {
      name: key.textContent,
      mark: { color: mark.borderTopColor, isDashed: mark.borderTopStyle === "dashed" },
      line: { color: line.stroke, isDashed: line.strokeDasharray !== "none" },
    };
  });
}

await inChromium(async open => {
  for (const scheme of ["light", "dark"]) {
    const tab = await open("/", { media: { "forced-colors": "active", "prefers-color-scheme": scheme } });
    await tab.click(".release");
    await tab.waitFor(".verdict");

    const [opened, ...others] = await tab.ask(wordsIn, "[role=tab] *");
    assert.deepEqual([opened.text, others.length], ["Cowbell Meadow", 5]);
    expectReadable([opened, ...others]);
    assert.ok(others.every(it => contrast(it.behind, opened.behind) >= 3), "the open tab doesn't stand out");

    const [tank, piano] = await tab.ask(marksAndLines);
    assert.notEqual(tank.mark.color, piano.mark.color);
    assert.deepEqual([tank.mark, piano.mark], [tank.line, piano.line]);

    // With these the page has strips, a trip's row, and the last run's line in its key.
    await tab.click("#survey");
    await tab.click("section[tabindex] header button");
    await tab.waitFor(".key.earlier");
    for (const { name, mark, line } of await tab.ask(marksAndLines)) assert.deepEqual(mark, line, name);

    // The picture and the graphs are SVG, which keeps its own colors.
    for (let mountain = 1; mountain <= 6; mountain++) {
      await tab.click(`[role=tab]:nth-of-type(${mountain})`);
      await tab.waitFor(`[role=tab]:nth-of-type(${mountain})[aria-selected=true]`);
      expectReadable(await tab.ask(wordsIn, "body :not(svg *, :disabled)"));
    }
  }
});
