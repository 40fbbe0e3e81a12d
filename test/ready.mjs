#!/usr/bin/env node
// 202 films each have ten items under one agreement, and a waiting request. All must be cleared in
// one go and stay so after a restart, and each call must answer within ten seconds. Every text is
// the longest that's allowed. slow/ready.sh runs this with larger films.
import assert from "node:assert/strict"
import { escaped, longest, printSlowest, withDeadline } from "./support/calls.mjs"
import { invited, killAndRestart, play } from "./support/server.mjs"

// Each shape is one student's films.
const { SHAPES } = process.env
const shapes = SHAPES ? JSON.parse(SHAPES) : Array(2).fill({ films: 101, items: 10, requests: 1 })

const occasion = { territory: "japan", showing: "festival", first_day: "9999-06-10", last_day: "9999-06-12" }
const scope = { territories: ["worldwide"], showings: ["festival"], first_day: "2027-01-01", last_day: null }

async function addFilms(student, { films, items, requests }) {
  const details = { medium: "music", title: longest(200), holder: longest(200), usage: longest(2000) }
  for (let i = 0; i < films; i++) {
    const film_id = await student("films/add", { details: { title: escaped(200), logline: longest(2000) } })
    for (let j = 0; j < items; j++) await student("items/add", { film_id, details })
    for (let j = 0; j < requests; j++) {
      const event = String(j).padStart(3, "0") + longest(197)
      await student("screenings/ask", { film_id, request: { event, occasion, message: longest(2000) } })
    }
  }
}

await play(async adviser => {
  const timed = withDeadline(adviser)
  const students = []
  for (const i of shapes.keys()) students.push(await invited(adviser, escaped(100), `student${i}@example.com`))
  await Promise.all(students.map((student, i) => addFilms(student, shapes[i])))

  const terms = { grantor: longest(200), scope, conditions: longest(2000) }
  const id = await adviser("agreements/record", { name: longest(200), terms })
  for (let has_more = true, found; has_more;) {
    ({ found, has_more } = await adviser("agreements/search", { id, text: "" }))
    await adviser("agreements/apply", { id, revision: 0, chosen: found.map(it => it.item) })
  }

  const count = shapes.reduce((sum, shape) => sum + shape.films * shape.requests, 0)
  const listed = (await timed("desk/overview")).entries.flatMap(entry => entry.ready ?? [])
  assert.equal(listed.length, count)
  assert.deepEqual(await timed("ready/clear", { listed, remark: longest(2000) }), { cleared: count, left: [] })

  await killAndRestart()
  const { entries } = await timed("desk/overview")
  assert.deepEqual(entries.map(entry => entry.screening.status), Array(count).fill("cleared"))
  const again = await timed("ready/clear", { listed, remark: "" })
  assert.deepEqual([again.cleared, again.left.length], [0, count])
  printSlowest()
})
