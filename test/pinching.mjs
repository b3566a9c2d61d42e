#!/usr/bin/env node
// A pinch that's still in force when a day starts or resumes.
import assert from "node:assert/strict"
import { laptop, phone, test } from "./support/page.mjs"

const middle = [195, 420]

async function pinchIn(page) {
  await page.pinch(middle, 120, 280)
  assert.ok(await page.zoom() > 1.7, "the pinch didn't zoom in")
}

async function pinchBack(page) {
  await page.pinch(middle, 360, 40)
  assert.equal(await page.zoom(), 1, "pinching back didn't work")
}

// Whether the words are wholly on the part of the window that's on the screen.
function showsAdvice(page) {
  return page.run(() => {
    const words = [...document.querySelectorAll("p")].find(it => /pinch back/i.test(it.textContent))
    if (!words?.checkVisibility()) return false
    const box = words.getBoundingClientRect()
    const { offsetLeft: left, offsetTop: top, width, height } = visualViewport
    return left <= box.left && box.right <= left + width
      && top <= box.top && box.bottom <= top + height
  })
}

async function expectWaitUntilPinchedBack(page, stopped, twoSecondsOn) {
  await page.play(5)
  assert.equal(await page.clock(), stopped)
  assert.ok(await showsAdvice(page))
  await pinchBack(page)
  assert.equal(await page.clock(), stopped)
  await page.play(2)
  assert.equal(await page.clock(), twoSecondsOn)
  assert.ok(!await showsAdvice(page))
}

async function pauseAfterThreeSeconds(page) {
  await page.choose("Open the gate")
  await page.play(3)
  await page.choose("Pause")
}

async function askToReplaceSeason(page) {
  await page.finishDay("New season")
  await page.choose("Menu")
  await page.choose("New season")
}

// Each button that starts or resumes a day, how to get to it, and the clock that it leads to.
for (const [button, getThere, stopped, twoSecondsOn] of [
  ["New season", () => {}, "1:30", "1:28"],
  ["Open the gate", () => {}, "1:30", "1:28"],
  ["Replace it", askToReplaceSeason, "1:30", "1:28"],
  ["Next day", page => page.finishDay("New season"), "1:21", "1:19"],
  ["Play again", page => page.finishDay("Open the gate"), "1:30", "1:28"],
  ["Next hillside", page => page.finishDay("Open the gate"), "2:00", "1:58"],
  ["Carry on", pauseAfterThreeSeconds, "1:27", "1:25"],
  ["Start over", pauseAfterThreeSeconds, "1:30", "1:28"],
]) {
  await test(`after a pinch and "${button}", the day waits`, phone, async page => {
    await getThere(page)
    await pinchIn(page)
    await page.choose(button)
    await expectWaitUntilPinchedBack(page, stopped, twoSecondsOn)
  })
}

await test("a day that's resumed by a key waits too", phone, async page => {
  await pauseAfterThreeSeconds(page)
  await pinchIn(page)
  await page.press("KeyP", "p")
  await expectWaitUntilPinchedBack(page, "1:27", "1:25")
})

// A trackpad can zoom in mid-day, whatever the page says about touch.
await test("at any zoom, and wherever it's dragged, the words are in sight", phone, async page => {
  await page.choose("Open the gate")
  for (const [width, height] of [[390, 844], [844, 390]]) {
    await page.resize(width, height)
    for (const pageScaleFactor of [1.02, 1.5, 3, 5]) {
      await page.send("Emulation.setPageScaleFactor", { pageScaleFactor })
      for (const corner of [[10, 130], [380, 380]]) {
        await page.touch("touchStart", [195, 250])
        await page.touch("touchMove", corner)
        await page.touch("touchEnd")
        await page.play(1)
        assert.equal(await page.clock(), "1:30")
        assert.ok(await showsAdvice(page), `at ${pageScaleFactor} times, ${width} wide`)
      }
    }
  }
})

await test("the fingers that pinch back don't aim the flag", phone, async page => {
  await pinchIn(page)
  await page.choose("Open the gate")
  await pinchBack(page)
  await page.press("KeyD", "d", 1)
  assert.equal(await page.flagIsOver(), "Long Terrace")
})

await test("with no pinch in force, two fingers on the hillside play", phone, async page => {
  await pinchIn(page)
  await page.choose("Open the gate")
  await pinchBack(page)
  await page.pinch([300, 480], 20, 160)
  await page.play(2)
  assert.deepEqual([await page.zoom(), await page.clock()], [1, "1:28"])
  assert.equal(await page.flagIsOver(), "Banana Terrace")
})

await test("a mouse aims at what's under it once a pinch is undone", laptop, async page => {
  await pauseAfterThreeSeconds(page)
  await page.send("Emulation.setPageScaleFactor", { pageScaleFactor: 2 })
  await page.settle()
  await page.pointAt(660, 660)
  await page.press("KeyP", "p")
  assert.ok(await showsAdvice(page))
  await page.send("Emulation.setPageScaleFactor", { pageScaleFactor: 1 })
  await page.settle()
  await page.play(1)
  assert.equal(await page.flagIsOver(), "Long Terrace")
})

await test("a pinch holds up only a day that's being played", phone, async page => {
  const words = "The day is waiting. Pinch back to see the whole window."
  const picture = () => page.run(() => document.querySelector("#playfield").toDataURL())
  await page.pinch(middle, 120, 300)
  assert.ok(await page.zoom() >= 2, "the pinch didn't zoom in")
  const behindTheMenu = await picture()
  await page.play(1)
  assert.ok(await picture() !== behindTheMenu, "the day behind the menu stood still")
  assert.equal(await page.text(".waiting"), undefined)

  await page.choose("Open the gate")
  assert.equal(await page.text(".waiting"), words)
  await page.press("KeyP", "p")
  assert.deepEqual([await page.isPaused(), await page.text(".waiting")], [true, undefined])
  await page.press("KeyP", "p")
  assert.equal(await page.text(".waiting"), words)
  await page.play(2)
  assert.equal(await page.clock(), "1:30")
})
