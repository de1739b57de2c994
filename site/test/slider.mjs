#!/usr/bin/env node
// The look colors a slider for a pale page, and this one lies on asphalt. Its knob has to stand
// out by 3 to 1, as WCAG asks of a control.
import assert from "node:assert/strict";
import { withPage } from "./support/chromium.mjs";

// A closed pattern has the knob at the slider's right-hand end.
async function knobContrast(screenshot) {
  const png = new Blob([Uint8Array.from(atob(screenshot), char => char.charCodeAt(0))]);
  const canvas = new OffscreenCanvas(innerWidth, innerHeight).getContext("2d");
  canvas.drawImage(await createImageBitmap(png), 0, 0);
  function luminance(x, y) {
    const [red, green, blue] = [...canvas.getImageData(x, y, 1, 1).data]
      .map(byte => ((byte / 255 + 0.055) / 1.055) ** 2.4);
    return 0.2126 * red + 0.7152 * green + 0.0722 * blue;
  }

  const { left, right, top, height } = document.querySelector("input").getBoundingClientRect();
  return (luminance(right - 8, top + height / 2) + 0.05) / (luminance(left, top - 4) + 0.05);
}

await withPage(async page => {
  await page.visit("/?lunch=1&carton=8");
  await page.click(".primary");
  await page.click(".pattern:enabled");
  await page.waitFor("input:enabled");
  const contrast = await page.run(knobContrast, await page.screenshot());
  assert.ok(contrast >= 3, `The knob stands out by only ${contrast.toFixed(1)} to 1.`);
});
