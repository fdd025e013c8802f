#!/usr/bin/env node
// What's on the screen with forced colors, as in a high contrast theme.
import assert from "node:assert/strict";
import { test } from "node:test";
import { withPage } from "./chromium.mjs";

function setColors(page, theme) {
  const features = {
    "forced-colors": theme === "none" ? "none" : "active",
    "prefers-color-scheme": theme === "dark" ? "dark" : "light",
    "prefers-reduced-motion": "reduce",
  };
  return page.send("Emulation.setEmulatedMedia", {
    features: Object.entries(features).map(([name, value]) => ({ name, value })),
  });
}

const difference = (a, b) => Math.max(...a.map((channel, i) => Math.abs(channel - b[i])));
const standsOut = (a, b) => difference(a, b) > 128;

async function flyToBellcombe(page) {
  await page.key(" ", true);
  await page.playUntil("7:01");
  await page.key(" ", false);
  await page.playUntil("7:37");
  await page.key(" ", true);
  await page.playUntil("7:50");
}

async function holdUntilSunset(page) {
  await page.key(" ", true);

  // A small window is much quicker to paint.
  await page.resize(320, 320);
  await page.playUntil("sunset");
  await page.resize(1280, 720);
  await page.run(() => nextFrame());
}

// The screen over a black scene, and over a white one.
async function lookOverPlainScenes(page) {
  const looks = [];
  for (const filter of ["brightness(0)", "brightness(0) invert(1)"]) {
    await page.run(it => void (document.querySelector("#sky").style.filter = it), filter);
    looks.push(await page.look());
  }

  await page.run(() => void (document.querySelector("#sky").style.filter = ""));
  return looks;
}

// Where the last thing that stands out from the paper is, as a percentage of the way along a bar.
function fullness(color, bar, paper) {
  let x = bar.right - 3;
  while (x > bar.left && !standsOut(color(x, bar.y + bar.height / 2), paper)) x--;
  return (100 * (x - bar.left)) / bar.width;
}

for (const theme of ["dark", "light"]) {
  test(`the instruments and the postcard can be read in a ${theme} theme`, () =>
    withPage({}, async page => {
      await setColors(page, theme);
      await page.resize(1280, 720);
      await page.open(8);
      await flyToBellcombe(page);
      let color = await page.look();
      const paper = color(2, 718);
      assert.deepEqual(paper, theme === "dark" ? [0, 0, 0] : [255, 255, 255]);

      const [scale, mark, daylight] = await Promise.all([".scale", ".float-mark", "progress"].map(it => page.box(it)));
      assert.equal(Math.round(fullness(color, scale, paper)), 93);
      assert.ok(Math.abs(fullness(color, daylight, paper) - 93) < 2);

      // The mark shows both across the bar and just below it.
      const middle = mark.x + mark.width / 2;
      for (const y of [scale.y + scale.height / 2, scale.bottom + 1.5]) {
        assert.ok([-2, -1, 0, 1, 2].some(step => standsOut(color(middle + step, y), color(middle - 10, y))));
      }

      const pouches = await page.boxes(".mailbag li");
      const dots = pouches.map(it => standsOut(color(it.x + it.width / 2, it.bottom + 7), paper));
      assert.deepEqual(dots, [false, false, true, true, true, true]);

      await holdUntilSunset(page);
      const card = await page.box(".postcard"), [overBlack, overWhite] = await lookOverPlainScenes(page);
      for (let y = card.top + 4; y < 720; y += 4) {
        for (let x = card.left + 4; x < card.right - 4; x += 4) assert.deepEqual(overBlack(x, y), overWhite(x, y));
      }

      // The map's ink and its coldest and warmest colors are those of paint/color.stet.
      color = await page.look();
      const key = await page.box(".warmth-key"), map = await page.box(".panels");
      assert.ok(difference(color(key.left + 2, key.y + key.height / 2), [0x24, 0x35, 0x8c]) < 12);
      assert.ok(difference(color(key.right - 2, key.y + key.height / 2), [0xa8, 0x12, 0x2e]) < 12);
      assert.ok(standsOut(color(map.left + 5, map.top + 5), [0x2b, 0x28, 0x38]));
    }));
}

// Whatever hides the scene in the usual colors, or nearly does, hides it wholly in forced ones.
async function leaks(page, theme) {
  const differenceIn = async theme => {
    await setColors(page, theme);
    const [overBlack, overWhite] = await lookOverPlainScenes(page);
    return (x, y) => difference(overBlack(x, y), overWhite(x, y));
  };
  const usual = await differenceIn("none"), forced = await differenceIn(theme);
  for (let y = 4; y < 716; y += 4) {
    for (let x = 4; x < 1276; x += 4) {
      const isCovered = [-4, 4].every(across => [-4, 4].every(down => usual(x + across, y + down) < 32));
      if (isCovered && forced(x, y) > 0) return [`the scene shows through at ${x}, ${y}`];
    }
  }

  return [];
}

// Whatever has no words, and is seen only by its background, is still seen in forced colors.
async function lostMarks(page, theme) {
  await setColors(page, "none");
  const marks = await page.run(() => {
    const top = document.querySelector("dialog") ?? document.querySelector("main");
    return [...top.querySelectorAll("*")].flatMap((element, index) => {
      element.dataset.place = `${top.tagName}${index}`;
      return ["", "::before", "::after"].flatMap(part => {
        const { content, backgroundColor, backgroundImage } = getComputedStyle(element, part);
        const isWordless = part ? content === '""' : element.textContent === "" && !element.children.length;
        const isPainted = backgroundImage !== "none" || backgroundColor !== "rgba(0, 0, 0, 0)";
        const { x, y, width, height, bottom } = element.getBoundingClientRect();
        if (!isWordless || !isPainted || width * height === 0 || bottom > innerHeight) return [];
        const name = `${element.localName}.${element.classList[0] ?? ""}${part}`;
        return { name, selector: `[data-place=${element.dataset.place}]${part}`, x, y, width, height };
      });
    });
  });

  await setColors(page, theme);
  const shown = await page.look(), lost = [];
  for (const mark of marks) {
    await page.run(it => {
      document.adoptedStyleSheets = [new CSSStyleSheet()];
      document.adoptedStyleSheets[0].insertRule(`${it} { visibility: hidden }`);
    }, mark.selector);
    const hidden = await page.look();
    let isSeen = false;
    for (let y = mark.y; y < Math.min(mark.y + mark.height + 12, 720); y++) {
      for (let x = mark.x; x < mark.x + mark.width; x++) isSeen ||= standsOut(shown(x, y), hidden(x, y));
    }

    if (!isSeen) lost.push(`${mark.name} can't be seen`);
  }

  await page.run(() => void (document.adoptedStyleSheets = []));
  return lost;
}

test("on every screen, forced colors leave each card opaque and each mark visible", () =>
  withPage({}, async page => {
    await page.resize(1280, 720);
    await page.open(8);
    const screens = {
      welcome: async () => {},
      flight: () => flyToBellcombe(page),
      pause: () => page.key("p", true),
      help: () => page.key("?", true),
      postcard: async () => {
        await page.run(() => document.querySelector("dialog .primary").click());
        await holdUntilSunset(page);
      },
    };
    const faults = [];
    for (const [screen, reach] of Object.entries(screens)) {
      await reach();
      for (const theme of ["dark", "light"]) {
        const found = [...await leaks(page, theme), ...await lostMarks(page, theme)];
        faults.push(...found.map(fault => `${screen}, ${theme}: ${fault}`));
      }
    }

    assert.deepEqual([...new Set(faults)], []);
  }));
