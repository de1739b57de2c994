#!/usr/bin/env node
// If the browser won't copy a link, a notice is the only way to get it. A page test can't deny the
// clipboard, or change the site's address.
import assert from "node:assert/strict";
import { withPage } from "./support/chromium.mjs";

const query = "?lunch=14&deal=9223372036854775807";

const countNotices = page => page.run(() => document.querySelectorAll(".toast").length);

async function waitForNotice(page) {
  await page.waitFor(".toast");
  await page.run(() => Promise.allSettled(document.getAnimations()
    .filter(it => it.effect.target.matches(".toast")).map(it => it.finished)));
}

async function askForLink(page) {
  await page.click("[aria-label='Copy a link to this carton']");
  await waitForNotice(page);
}

// Where the notice's × is, and which of the link's characters can be seen.
function readNotice() {
  const words = document.querySelector(".toast span"), text = words.firstChild;
  const middle = box => ({ x: box.x + box.width / 2, y: box.y + box.height / 2 });
  const shows = (element, { left, right, top, bottom }) =>
    [[left + 1, top + 4], [right - 1, bottom - 4]]
      .every(point => element.contains(document.elementFromPoint(...point)));

  const range = new Range();
  let link = "";
  for (let at = text.data.indexOf("http"); at < text.length; at++) {
    range.setStart(text, at);
    range.setEnd(text, at + 1);
    if (shows(words, range.getBoundingClientRect())) link += text.data[at];
  }

  const box = document.querySelector(".toast-dismiss").getBoundingClientRect();
  const { clientWidth, clientHeight } = document.documentElement;
  const isOnScreen =
    box.x >= 0 && box.y >= 0 && box.right <= clientWidth && box.bottom <= clientHeight;
  return { link, cross: isOnScreen && middle(box) };
}

async function expectToClose(page) {
  const { cross } = await page.run(readNotice);
  assert.ok(cross, "The × is off the screen.");
  await page.drag(cross, cross);
  assert.equal(await countNotices(page), 0);
}

await withPage(async page => {
  await page.allowClipboard(false);
  for (const folder of ["/", `/${"w".repeat(56)}/`]) {
    for (const size of [[320, 454], [360, 640], [1280, 800]]) {
      await page.resize(...size);
      await page.visit(folder + query);
      await page.press("f");
      for (let press = 0; press < 3; press++) await askForLink(page);
      assert.equal((await page.run(readNotice)).link, await page.run(() => location.href));
      assert.equal(await countNotices(page), 1);
      await expectToClose(page);

      await askForLink(page);
      await page.click("header [aria-haspopup]");
      await page.click("dialog li button");
      assert.equal(await countNotices(page), 0);
    }
  }
});

// If "Copy again" is refused too, the notice is still there, and there's no second one.
await withPage(async page => {
  await page.allowClipboard(false);
  await page.visit("/?lunch=3&deal=5");
  await askForLink(page);
  await page.click(".toast button");
  await waitForNotice(page);
  assert.equal(await countNotices(page), 1);
  assert.equal((await page.run(readNotice)).link, await page.run(() => location.href));
});

// A link that's too long for the screen is scrolled inside its notice, which can still be closed.
await withPage(async page => {
  await page.allowClipboard(false);
  for (const length of [1, 30, 56, 150, 2000]) {
    for (const [width, height] of [[320, 260], [320, 568], [568, 260], [700, 500], [1920, 1080]]) {
      await page.resize(width, height);
      await page.visit(`/${"a".repeat(length)}/${query}`);
      await askForLink(page);
      const address = await page.run(() => location.href);
      if (length <= (width * height < 150_000 ? 56 : 150)) {
        assert.equal((await page.run(readNotice)).link, address);
      } else {
        assert.ok((await page.run(readNotice)).link.startsWith(address.slice(0, 80)));
        await page.run(() => document.querySelector(".toast span").scrollTo(0, 100_000));
        assert.ok((await page.run(readNotice)).link.endsWith(query));
      }

      await expectToClose(page);
    }
  }
});

// Dragging over the link selects it. It's never left up for a carton that has gone, or been copied.
await withPage(async page => {
  await page.allowClipboard(false);
  await page.visit("/?lunch=1&deal=7");
  await askForLink(page);
  const box =
    await page.run(() => document.querySelector(".toast span").getBoundingClientRect().toJSON());
  await page.drag({ x: box.x + 1, y: box.y + 5 }, { x: box.right - 1, y: box.bottom - 5 });
  assert.match(await page.run(() => getSelection().toString()), /http:.*\?lunch=1&deal=7$/);
  await page.press("f b");
  assert.equal(await countNotices(page), 1);
  await page.press("n");
  assert.equal(await countNotices(page), 0);

  for (const button of ["[aria-label='Copy a link to this carton']", ".toast button"]) {
    await page.allowClipboard(false);
    await page.visit("/?lunch=1&deal=7");
    await askForLink(page);
    await page.allowClipboard(true);
    await page.click(button);
    await page.waitFor(".toast[data-kind=success]");
    assert.equal(await countNotices(page), 1);
  }
});
