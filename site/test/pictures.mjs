#!/usr/bin/env node
// Rule 1 allows for "any symmetry in its pictures", which the rules take from a table. This looks
// at the pixels, to see that each picture has just that symmetry and looks like no other. It also
// checks that no style changes how a picture lies on its face, which its bounding box can't show.
import assert from "node:assert/strict";
import { readFile } from "node:fs/promises";
import { withPage } from "./support/chromium.mjs";

// Two drawings differ by the share of their ink that has a plainly different color in the other.
const atMostIfAlike = 0.02;
const atLeastIfDifferent = 0.4;

const table = await readFile(new URL("../src/rules/pictures.stet", import.meta.url), "utf8");
const pictures = [...table.matchAll(/^ +(\w+) +\| ".+" +\| (\d+) +\| "(#\w+)"$/gm)]
  .map(([, name, period, color]) => ({ name, period: Number(period), color }));

// Covers the page with a row for each picture, and a column for each hour that it's turned by.
function drawSheet(pictures) {
  function add(parent, tag, attributes) {
    const child = document.createElementNS("http://www.w3.org/2000/svg", tag);
    for (const [name, value] of Object.entries(attributes)) child.setAttribute(name, value);
    return parent.appendChild(child);
  }

  const size = { width: 1200, height: 100 * pictures.length };
  const sheet = add(document.querySelector("main"), "svg", size);
  Object.assign(sheet.style, { position: "fixed", left: 0, top: 0, zIndex: 9, maxWidth: "none" });
  for (const [row, { name, color }] of pictures.entries()) {
    add(sheet, "rect", { y: 100 * row, width: 1200, height: 100, fill: color });
    for (let hours = 0; hours < 12; hours++) {
      const middle = `${100 * hours + 50} ${100 * row + 50}`;
      const transform = `translate(${middle}) rotate(${30 * hours}) scale(0.9)`;
      add(sheet, "use", { href: `#art-${name}`, transform });
    }
  }
}

// For each two rows, how much the first's upright picture differs from each turn of the second's.
async function compareCells(screenshot, rowCount) {
  const png = new Blob([Uint8Array.from(atob(screenshot), char => char.charCodeAt(0))]);
  const canvas = new OffscreenCanvas(1200, 100 * rowCount).getContext("2d");
  canvas.drawImage(await createImageBitmap(png), 0, 0);
  const upTo = length => [...Array(length).keys()];
  const cell = (row, hours) => canvas.getImageData(100 * hours, 100 * row, 100, 100).data;
  const rows = upTo(rowCount).map(row => upTo(12).map(hours => cell(row, hours)));

  const contrasts = (a, i, b, j) => [0, 1, 2].some(c => Math.abs(a[i + c] - b[j + c]) > 64);
  function difference(a, b) {
    let inked = 0, changed = 0;
    for (let at = 0; at < a.length; at += 4) {
      // A cell's first pixel is its background, which doesn't count toward telling two apart.
      if (!contrasts(a, at, a, 0) && !contrasts(b, at, b, 0)) continue;
      inked++;
      if (contrasts(a, at, b, at)) changed++;
    }

    // A picture that's too faint or too small to make out doesn't differ by much from anything.
    return changed / Math.max(inked, 2000);
  }

  return rows.map(first => rows.map(second => second.map(turned => difference(first[0], turned))));
}

// Names the pictures that a style has mirrored, or turned or moved on their faces.
function restyledFaces() {
  return [...document.querySelectorAll(".face use")].filter(use => {
    const board = use.parentNode.querySelector(".board").getScreenCTM();
    const wanted = board.multiply(use.transform.baseVal[0].matrix), shown = use.getScreenCTM();
    const isOff = [..."abcdef"].some(entry => Math.abs(shown[entry] - wanted[entry]) > 0.01);
    return isOff || shown.a * shown.d - shown.b * shown.c < 0;
  }).map(use => use.getAttribute("href"));
}

await withPage(async page => {
  await page.visit("/?lunch=15&carton=8");
  const stages = [[".carton", ".primary"], [".sheet", ".pattern:enabled"], [".refolded"]];
  for (const [drawing, button] of stages) {
    await page.waitFor(`${drawing} use`);
    assert.deepEqual(await page.run(restyledFaces), [], `a style moves pictures in ${drawing}`);
    if (button) await page.click(button);
  }

  const drawn = await page.run(() => [...document.querySelectorAll(".art")].map(art => art.id));
  assert.deepEqual(drawn, pictures.map(({ name }) => `art-${name}`));
  await page.run(drawSheet, pictures);
  const screenshot = await page.screenshot();
  const differences = await page.run(compareCells, screenshot, pictures.length);
  for (const [row, picture] of pictures.entries()) {
    for (const [otherRow, other] of pictures.entries()) {
      for (const [hours, difference] of differences[row][otherRow].entries()) {
        const isAlike = other === picture && hours % picture.period === 0;
        assert.ok(
          isAlike ? difference <= atMostIfAlike : difference >= atLeastIfDifferent,
          `The ${other.name}, turned by ${30 * hours} degrees, looks too ` +
            `${isAlike ? "unlike" : "like"} the ${picture.name} (${difference.toFixed(2)}).`,
        );
      }
    }
  }
});
