#!/usr/bin/env node
// A pinch that's still in force when a day starts or resumes.
import assert from "node:assert/strict"
import { phone, test } from "./support/page.mjs"

const middle = [195, 420]

async function pinchIn(page) {
  await page.pinch(middle, 120, 280)
  assert.ok(await page.zoom() > 1.7, "the pinch didn't zoom in")
}

async function pinchBack(page) {
  await page.pinch(middle, 360, 40)
  assert.equal(await page.zoom(), 1, "pinching back didn't work")
}

// Whether the words are wholly on the part of the window that's on the screen.
function showsAdvice(page) {
  return page.run(() => {
    const words = [...document.querySelectorAll("p")].find(it => /pinch back/i.test(it.textContent))
    if (!words?.checkVisibility()) return false
    const box = words.getBoundingClientRect()
    const { offsetLeft: left, offsetTop: top, width, height } = visualViewport
    return left <= box.left && box.right <= left + width
      && top <= box.top && box.bottom <= top + height
  })
}

async function expectWaitUntilPinchedBack(page, stopped, twoSecondsOn) {
  await page.play(5)
  assert.equal(await page.clock(), stopped)
  assert.ok(await showsAdvice(page))
  await pinchBack(page)
  assert.equal(await page.clock(), stopped)
  await page.play(2)
  assert.equal(await page.clock(), twoSecondsOn)
  assert.ok(!await showsAdvice(page))
}

await test("a season that's begun on a pinched menu waits", phone, async page => {
  await pinchIn(page)
  await page.choose("New season")
  await expectWaitUntilPinchedBack(page, "1:30", "1:28")
})
