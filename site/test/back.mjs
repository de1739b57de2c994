#!/usr/bin/env node
// The Back button brings a page back just as it was left, having missed all that was saved since.
// That takes the real browser.
import assert from "node:assert/strict";
import { withPage } from "./support/chromium.mjs";

const link = "/?lunch=3&deal=5";

const shows = (page, selector) => page.run(it => document.querySelector(it) !== null, selector);
const words = page => page.run(() => document.body.innerText);

// Opens a fresh Monday 1, and finds the keys for its right pattern and a wrong one. Trying them on
// its link would save stars, so those are then removed.
async function openMonday(page) {
  await page.visit("/");
  const seed = await page.run(() => JSON.parse(localStorage["lunch-carton"]).order.seed);
  await page.visit(`/?lunch=1&deal=${seed}`);
  await page.press("f a Escape b Escape c Escape");
  const right = await page.run(() => document.querySelector(".right").innerText.toLowerCase()[0]);
  await page.run(() => localStorage.removeItem("lunch-progress"));
  await page.visit("/");
  await page.run(() => window.isFirstPage = true);
  return { right, wrong: right === "a" ? "b" : "a" };
}

async function goBack(page, steps) {
  for (let step = 0; step < steps; step++) await page.back();
  assert.ok(await page.run(() => window.isFirstPage), "The browser didn't keep the page.");
}

async function mondayStars(page) {
  await page.click("header [aria-haspopup]");
  await page.waitFor("dialog li");
  const stars = await page.run(() => document.querySelectorAll("li:first-child .earned").length);
  await page.click("dialog [aria-label=Close]");
  return stars;
}

// A round that's been solved since earns no more than it did.
for (const earned of [1, 2]) {
  await withPage(async page => {
    const { right, wrong } = await openMonday(page);
    await page.press("f");
    await page.visit(link);
    await page.visit("/");
    await page.press(earned === 1 ? `f ${wrong} Escape ${right}` : `f ${right}`);
    await goBack(page, 2);
    assert.doesNotMatch(await words(page), /costs a star/);
    assert.equal(await mondayStars(page), earned);
    await page.press(right);
    assert.match(await words(page), /That's your lunch!/);
    assert.equal(await mondayStars(page), earned);
    await page.visit("/");
    assert.equal(await mondayStars(page), earned);
  });
}

// Coming back to the patterns costs nothing.
await withPage(async page => {
  const { right } = await openMonday(page);
  await page.press("f");
  await page.visit(link);
  await goBack(page, 1);
  assert.ok(await shows(page, ".pattern") && !await shows(page, ".carton, .spare"));
  await page.press(right);
  assert.equal(await mondayStars(page), 3);
});

// Nor does coming back to a carton that's been flattened since, as only its patterns are shown.
// They're in view, even if the page was left scrolled down.
await withPage(async page => {
  await page.resize(320, 260);
  const { right } = await openMonday(page);
  await page.run(() => scrollTo(0, 1000));
  await page.visit(link);
  await page.visit("/");
  await page.press("f");
  await goBack(page, 2);
  assert.ok(await shows(page, ".pattern") && !await shows(page, ".carton, .spare"));
  assert.ok(await page.run(() => document.querySelector(".lane").getBoundingClientRect().top >= 0));
  assert.match(await words(page), /Peek \(costs a star\)/);
  await page.press(right);
  assert.equal(await mondayStars(page), 3);
});
