#!/usr/bin/env node
// The browser's graphics are reset on the menu, a report, an evening and a harvest.
import { test } from "./support/page.mjs"
import { expectSamePicturesAfterReset, upright } from "./support/resets.mjs"

async function finishDay(page, start) {
  await page.choose(start)
  await page.choose("Call home")
  await page.play(2)
}

await test("a reset leaves each screen between days as it was", upright, async page => {
  await expectSamePicturesAfterReset(page)
  await finishDay(page, "Open the gate")
  await expectSamePicturesAfterReset(page)
  await page.choose("Menu")
  await finishDay(page, "New season")
  await expectSamePicturesAfterReset(page)
  for (let day = 2; day <= 5; day++) await finishDay(page, "Next day")
  await page.choose("See the harvest")
  await expectSamePicturesAfterReset(page)
})
