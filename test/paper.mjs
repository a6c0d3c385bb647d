#!/usr/bin/env node
// Checks the board on real sheets of paper. A page test has the print styles, but no sheets.
import assert from "node:assert/strict"
import { print, sheetsOf } from "./paper/pdf.mjs"

// This runs in the page.
async function bookIn(count) {
  const find = async selector => {
    await new Promise(resolve => setTimeout(resolve, 600))
    return document.querySelector(selector) ?? find(selector)
  }

  for (let car = 1; car <= count; car++) {
    ;(await find(".toolbar .primary")).click()
    for (const field of (await find("dialog")).querySelectorAll("input")) {
      field.value = `Car ${car}`
      field.dispatchEvent(new Event("input", { bubbles: true }))
    }

    ;(await find("dialog .primary")).click()
  }
}

const days = ["MON", "TUE", "WED", "THU", "FRI"]

// A row's promise is at its top, its ready time is in its head, and its wait is at its foot.
const parts = [/^Pickup \d/, /^Ready $/, /^(waits \d|no wait)/]

async function check(paper, cars, script) {
  const sheets = sheetsOf(await print(paper, script))
  let rows = 0
  for (const [index, runs] of sheets.entries()) {
    const where = `${cars} cars on ${paper}, sheet ${index + 1}`
    const all = pattern => runs.filter(run => pattern.test(run.text))
    const [promises, heads, waits] = parts.map(all)
    assert(promises.length === heads.length && heads.length === waits.length, `${where}: a row is split`)
    rows += promises.length
    if (promises.length === 0) continue

    const above = runs.filter(run => promises.every(promise => run.y > promise.y))
    const names = above.filter(run => days.includes(run.text))
    assert.deepEqual(names.map(run => run.text), days, `${where}: the days are missing`)

    // A day's column is its nine hours and two more for the night.
    const hourWidth = (names[1].x - names[0].x) / 11
    const isAt = (run, day, hour) => Math.abs(run.x - day.x - (hour - 8) * hourWidth) < 3
    for (const day of names) {
      for (const hour of [8, 10, 12, 14, 16]) {
        const isThere = above.some(run => run.text === `${hour}` && isAt(run, day, hour))
        assert(isThere, `${where}: ${hour} is missing from ${day.text}`)
      }
    }
  }

  assert.equal(rows, cars, `${cars} cars on ${paper}: a row is missing`)
}

for (const paper of ["A4", "letter"]) {
  for (const more of [0, 6]) await check(paper, 6 + more, `(${bookIn})(${more})`)
}
