#!/usr/bin/env node
// Students save all that the built server lets them, with the longest text in every field. After
// one has, the advisers' desk and their list of films must still open. However many have, disabling
// them must be enough. slow/flood.sh runs this with more.
import assert from "node:assert/strict"
import { longest } from "./support/calls.mjs"
import { invited, play } from "./support/server.mjs"

const { STRANGERS = 1 } = process.env
const occasion = { territory: "france", showing: "festival", first_day: "9999-12-31", last_day: "9999-12-31" }

async function addFilm(student) {
  const film_id = await student("films/add", { details: { title: longest(200), logline: longest(2000) } })
  for (let i = 0; i < 3; i++) {
    await student("screenings/ask", { film_id, request: { event: i + longest(199), occasion, message: longest(2000) } })
  }

  const details = { medium: "music", title: longest(200), holder: longest(200), usage: longest(2000) }
  for (let i = 0; i < 46; i++) await student("items/add", { film_id, details })
}

// Each film is 50 of a student's 2,000 records.
const filmsEach = 40

async function fillAllowance(student) {
  // This many would be more than the desk can hold.
  let films = 0
  try {
    for (; films < 300; films++) await addFilm(student)
  } catch (refusal) {
    assert.match(refusal.message, /used up your allowance/)
    assert.equal(refusal.status, 409)
  }

  assert.equal(films, filmsEach)
}

await play(async adviser => {
  const strangers = []
  for (let i = 0; i < STRANGERS; i++) strangers.push(await invited(adviser, longest(100), `stranger${i}@example.com`))

  await fillAllowance(strangers[0])
  assert.equal((await adviser("desk/overview")).chases.length, filmsEach * 46)
  assert.equal((await adviser("films/list")).length, filmsEach)

  await Promise.all(strangers.slice(1).map(fillAllowance))
  const ann = await invited(adviser, "Ann", "ann@example.com")
  const film_id = await ann("films/add", { details: { title: "Low Tide" } })
  await ann("screenings/ask", { film_id, request: { event: "Nuit Courte", occasion } })
  for (const { id, email } of await adviser("people/list")) {
    if (email.startsWith("stranger")) await adviser("people/set_disabled", { id, is_disabled: true })
  }

  const desk = await adviser("desk/overview")
  assert.deepEqual(desk.entries.map(entry => entry.screening.event), ["Nuit Courte"])
  assert.deepEqual(desk.chases, [])
  const films = await adviser("films/list")
  assert.equal(films.length, strangers.length * filmsEach + 1)
  assert.equal((await adviser("items/list", { film_id: films.at(-1).id })).length, 46)
})
