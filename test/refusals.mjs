#!/usr/bin/env node
// While the day runs, no message covers the anchor's button, whatever the browser refuses.
import assert from "node:assert/strict";
import { test } from "node:test";
import { withPage } from "./chromium.mjs";

const blocksStorage = { profile: { default_content_setting_values: { cookies: 2 } } };
const windows = [[320, 320], [320, 568], [390, 800], [568, 280], [844, 390], [1280, 610], [1280, 800]];

// Every kind of message is a popover: a toast, a tooltip, and a notice of Stet's own.
async function expectButtonClear(page) {
  for (const [width, height] of windows) {
    await page.resize(width, height);
    const button = await page.box(".anchor");
    const covering = (await page.boxes(":popover-open, :popover-open *")).filter(
      it => it.left < button.right && button.left < it.right && it.top < button.bottom && button.top < it.bottom,
    );
    assert.equal(covering.length, 0, `at ${width} by ${height}, with ${await page.texts(":popover-open")}`);
  }

  // A small window is much quicker to paint.
  await page.resize(320, 320);
}

test("with storage blocked, the sound goes off with no notice, and Bellcombe gets its letter", () =>
  withPage(blocksStorage, async page => {
    for (const [width, height, pointer] of [[390, 800, "finger"], [844, 390, "finger"], [1280, 800, "mouse"]]) {
      await page.resize(width, height);
      await page.open(8);
      let letGo = await page.press(pointer, ".anchor");
      await page.playUntil("7:01");
      await letGo();
      await page.playUntil("7:10");
      if (pointer === "finger") {
        letGo = await page.press(pointer, "[aria-label='Turn the sound off']");
        await letGo();
      } else {
        await page.key("m", true);
      }

      await page.playUntil("7:37");
      await page.waitFor("[aria-label='Turn the sound on']");
      assert.deepEqual(await page.texts("#notices p"), []);

      letGo = await page.press(pointer, ".anchor");
      await page.playUntil("7:41");
      await expectButtonClear(page);
      await page.playUntil("sunset");
      await letGo();
      assert.deepEqual(await page.texts(".best"), [
        "Your best on this day: 1 point with 1 letter by 7:40",
        "This browser wouldn’t save it.",
      ]);
    }
  }));

test("refusals to copy don't pile up over the next flight's button", () =>
  withPage(blocksStorage, async page => {
    await page.beforeEachLoad(() => {
      navigator.clipboard.writeText = () => Promise.reject(new DOMException("", "NotAllowedError"));
      document.execCommand = () => false;
    });
    await page.resize(320, 320);
    await page.open(8);
    await page.key(" ", true);
    await page.playUntil("sunset");
    await page.run(async () => {
      const [, again, copy] = document.querySelectorAll(".postcard .row button");
      for (const button of [...Array(15).fill(copy), again]) {
        button.click();
        await new Promise(done => setTimeout(done, 20));
      }
    });
    await page.key(" ", true);
    await page.playUntil("7:01");
    assert.match((await page.texts(".toast")).join(), /wouldn’t copy it/);
    await expectButtonClear(page);
  }));

// No code expects this refusal, so it stands for any that ends in Stet's own notice.
test("a notice that something went wrong stays off the button", () =>
  withPage({}, async page => {
    await page.beforeEachLoad(() => {
      AudioNode.prototype.disconnect = () => { throw new DOMException("", "InvalidAccessError") };
    });
    await page.open(8);
    await page.key(" ", true);
    await page.playUntil("7:05");
    await page.key("m", true);
    await page.playUntil("7:10");
    await page.waitFor("#notices p");
    assert.match((await page.texts("#notices")).join(), /Something went wrong/);
    await expectButtonClear(page);
  }));
