#!/usr/bin/env node
// The browser's graphics are reset on the menu, a report, an evening and a harvest.
import { test } from "./support/page.mjs"
import { expectSamePicturesAfterReset, upright } from "./support/resets.mjs"

await test("a reset leaves each screen between days as it was", upright, async page => {
  await expectSamePicturesAfterReset(page)
  await page.finishDay("Open the gate")
  await expectSamePicturesAfterReset(page)
  await page.choose("Menu")
  await page.finishDay("New season")
  await expectSamePicturesAfterReset(page)
  for (let day = 2; day <= 5; day++) await page.finishDay("Next day")
  await page.choose("See the harvest")
  await expectSamePicturesAfterReset(page)
})
