#!/usr/bin/env node
// The page has to fit a phone whose browser is set to large text, which a page test can't set.
import assert from "node:assert/strict";
import { withPage } from "./support/chromium.mjs";

// Describes all that's cut off or covered, in the dialog if one is open and otherwise on the page.
function findMisfits() {
  const page = document.documentElement, dialog = document.querySelector("dialog");
  const scope = dialog ?? document.querySelector("main");
  const boxOf = element => element.getBoundingClientRect();
  const isShown = element => element.checkVisibility({ visibilityProperty: true });
  const nameOf = element => `"${element.ariaLabel ?? element.textContent}"`;
  const fitsAcross = (inner, outer) => inner.left > outer.left - 1 && inner.right < outer.right + 1;
  const fits = (inner, outer) =>
    fitsAcross(inner, outer) && inner.top > outer.top - 1 && inner.bottom < outer.bottom + 1;
  const overlap = (a, b) => Math.min(a.right, b.right) - Math.max(a.left, b.left) > 1
    && Math.min(a.bottom, b.bottom) - Math.max(a.top, b.top) > 1;

  const things = [...scope.querySelectorAll("button, input")].filter(isShown)
    .map(element => ({ element, name: nameOf(element), box: boxOf(element), isButton: true }));
  const found = [];
  const texts = document.createTreeWalker(scope, NodeFilter.SHOW_TEXT), range = new Range();
  while (texts.nextNode()) {
    const text = texts.currentNode, element = text.parentElement;
    if (!isShown(element) || element.closest("svg, .sr-only, [popover]")) continue;
    for (const word of text.data.matchAll(/[^\s-]+/g)) {
      range.setStart(text, word.index);
      range.setEnd(text, word.index + word[0].length);
      if (range.getClientRects().length > 1) found.push(`"${word[0]}" is broken in two`);

      // A line's box is taller than its letters, and reaches into the next line.
      const { x, y, width, height } = range.getBoundingClientRect();
      const box = new DOMRect(x, y + 0.15 * height, width, 0.7 * height);
      things.push({ element, name: `the word "${word[0]}"`, box });
    }
  }

  for (const it of [page, scope]) {
    if (it.scrollWidth > it.clientWidth) found.push(`${it.localName} scrolls sideways`);
  }

  for (const [at, { element, name, box, isButton }] of things.entries()) {
    const holder = element.closest(".road, dialog"), button = element.closest("button");
    const isHeld = !holder || (dialog ? fitsAcross : fits)(box, boxOf(holder));
    if (!fitsAcross(box, boxOf(page))) found.push(`${name} is off the screen`);
    if (!isHeld) found.push(`${name} is cut off`);
    if (button && !fits(box, boxOf(button))) found.push(`${name} spills out of its button`);
    for (const other of things.slice(0, at)) {
      if (other.isButton && other.element.contains(element)) continue;

      // A pattern's button is a clear area, much larger than its drawing.
      if (isButton && other.element.matches(".pattern")) continue;
      if (overlap(box, other.box)) found.push(`${name} and ${other.name} overlap`);
    }
  }

  // Larger words mustn't crowd out the drawings, or make the road too tall to be seen at once.
  const boxesOf = selector => [...scope.querySelectorAll(selector)].map(boxOf);
  const road = boxOf(document.querySelector(".road")), faces = boxesOf(".road .board");
  if (road.height > page.clientHeight) found.push("the road is taller than the window");
  if (!faces.every(face => fits(face, road))) found.push("a face is cut off");
  for (const { name, box } of things.filter(it => !it.element.closest(".pattern"))) {
    if (faces.some(face => overlap(face, box))) found.push(`${name} covers a face`);
  }

  if (boxesOf(".tag").some(tag => faces.some(face => overlap(face, tag)))) {
    found.push("a letter covers a face");
  }

  if (boxesOf("input").some(box => box.width < 60)) found.push("the slider is too short to use");
  const leastSizes = { "figure svg": 90, ".work": 100, ".sheet": 40, ".spare svg": 40 };
  for (const [drawing, least] of Object.entries(leastSizes)) {
    if (boxesOf(drawing).some(box => Math.min(box.width, box.height) < least)) {
      found.push(`${drawing} is under ${least} pixels`);
    }
  }

  return found;
}

const misfits = [];

async function check(page, where, screens) {
  for (const [width, height] of screens) {
    await page.resize(width, height);
    assert.deepEqual(await page.run(() => [innerWidth, innerHeight]), [width, height]);
    const found = await page.run(findMisfits);
    misfits.push(...found.map(it => `${where}, ${width} by ${height}: ${it}`));
  }
}

// Checks the tumble, and then the page after each step's keys, and last the menu and the help.
async function play(textSize, device, query, steps, screens) {
  await withPage(async page => {
    if (device === "phone") await page.actAsPhone();
    await page.setTextSize(textSize);
    await page.visit(`/?${query}`);
    assert.equal(await page.run(() => getComputedStyle(document.body).fontSize), `${textSize}px`);
    const where = `${query}, ${device} with text of ${textSize}`;
    await check(page, where, screens);
    for (const keys of steps) {
      await page.press(keys);
      await check(page, `${where}, after ${keys}`, screens);
    }

    for (const dialog of ["header [aria-haspopup]", "[aria-label='How to play']"]) {
      await page.click(dialog);
      await page.run(() => Promise.allSettled(document.querySelector("dialog").getAnimations()
        .map(it => it.finished)));
      await check(page, `${where}, ${dialog}`, screens);
      await page.click("dialog [aria-label=Close]");
    }
  });
}

const screens = [360, 376, 400, 480, 580, 720, 860, 1110, 1450]
  .flatMap(width => [260, 360, 480, 640, 740, 1000].map(height => [width, height]));

// A phone has larger buttons, and a desktop loses some width to its scroll bar.
await Promise.all([["phone", 20], ["desktop", 16]].map(async ([device, smallerText]) => {
  for (const textSize of [20, 24]) {
    const steps = ["f", "l", "s", "e", "Escape a", "Escape", "l", "Escape d"];
    await play(textSize, device, "lunch=3&deal=5", steps, [[360, 640], [390, 750]]);
  }

  // Wednesday has the longest name, and pattern B is right.
  for (const textSize of [smallerText, 24]) {
    const steps = ["f", "l", "Escape a", "Escape", "l", "x s e", "x Escape b", "Escape"];
    await play(textSize, device, "lunch=9&carton=6", steps, screens);
  }
}));

assert.ok(misfits.length === 0, misfits.join("\n"));
