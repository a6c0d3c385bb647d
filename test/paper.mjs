#!/usr/bin/env node
// Checks the board on real sheets of paper. A page test has the print styles, but no sheets.
import assert from "node:assert/strict"
import { print, sheetsOf } from "./paper/pdf.mjs"

// This runs in the page.
async function bookIn(count) {
  const find = async selector => {
    await new Promise(resolve => setTimeout(resolve, 600))
    return document.querySelector(selector) ?? find(selector)
  }

  for (let car = 1; car <= count; car++) {
    ;(await find(".toolbar .primary")).click()
    for (const field of (await find("dialog")).querySelectorAll("input")) {
      field.value = `Car ${car}`
      field.dispatchEvent(new Event("input", { bubbles: true }))
    }

    ;(await find("dialog .primary")).click()
  }
}

// These cars all clash with each other, so their clashes' numbers make the rows taller.
function pile(count, promise) {
  const cars = Array.from({ length: count }, (_, id) => ({
    id,
    vehicle: `Car ${id}`,
    customer: "Ms Ito",
    damage: "",
    repair: { start: 0, length: 24 },
    primer: { start: 26, length: 8 },
    paint: { start: 36, length: 8 },
    drying: { to_move: 8, to_harden: 48 },
    reassembly: { start: 72, length: 16 },
    promise,
  }))

  return `localStorage.setItem("plan", ${JSON.stringify(JSON.stringify({ cars }))})`
}

const days = ["MON", "TUE", "WED", "THU", "FRI"]

// A row's promise is at its top, its ready time is in its head, and its wait is at its foot.
const parts = [/^Pickup \d/, /^Ready $/, /^(waits \d|no wait)/]

async function check(paper, cars, script) {
  const sheets = sheetsOf(await print(paper, script))
  let rows = 0
  for (const [index, runs] of sheets.entries()) {
    const where = `${cars} cars on ${paper}, sheet ${index + 1}`
    const all = pattern => runs.filter(run => pattern.test(run.text))
    const [promises, heads, waits] = parts.map(all)
    assert(promises.length === heads.length && heads.length === waits.length, `${where}: a row is split`)
    rows += promises.length
    if (promises.length === 0) continue

    const above = runs.filter(run => promises.every(promise => run.y > promise.y))
    const names = above.filter(run => days.includes(run.text)).slice(0, days.length)
    assert.deepEqual(names.map(run => run.text), days, `${where}: the days are missing`)

    // A day's column is its nine hours, and two more for the night.
    const hourWidth = (names[1].x - names[0].x) / 11
    const isAt = (x, day, hour) => Math.abs(x - names[0].x - (day * 11 + hour - 8) * hourWidth) < 3
    const first = above.find(run => run.text === "8")
    const hours = above.filter(run => run.y === first?.y)
    for (const day of days.keys()) {
      for (const hour of [8, 10, 12, 14, 16]) {
        const isThere = hours.some(run => run.text === `${hour}` && isAt(run.x, day, hour))
        assert(isThere, `${where}: ${hour} is missing from ${days[day]}`)
      }
    }

    // Two digits are seven points wide, and need a gap after them.
    const areApart = hours.slice(1).every((run, before) => run.x - hours[before].x > 8.5)
    assert(areApart, `${where}: the hours run together`)

    // A promise's label begins 49 points before its time, in one of the board's ten days.
    for (const { text, x } of promises) {
      const isLinedUp = [...Array(10).keys()].some(day => isAt(x + 49, day, Number(text.slice(7, 9))))
      assert(isLinedUp, `${where}: "${text}" isn't under its hour`)
    }
  }

  assert.equal(rows, cars, `${cars} cars on ${paper}: a row is missing`)
}

for (const paper of ["A4", "letter"]) {
  for (const more of [0, 6]) await check(paper, 6 + more, `(${bookIn})(${more})`)

  // A promise for next Fri 14:00 gives the board the most days that it can have. 22 cars, promised
  // for Wed 14:00, make the booth's row too tall for a browser to repeat.
  for (const [cars, promise] of [[9, 1112], [22, 248]]) {
    await check(paper, cars, pile(cars, promise))
  }
}
