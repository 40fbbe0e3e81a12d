#!/usr/bin/env node
// A film has 500 items under an agreement with the longest conditions, which is corrected until
// that's refused. Whether a correction is saved or refused, the film must stay usable. A film of an
// ordinary size must take 200 corrections. slow/corrections.sh runs this with more.
import assert from "node:assert/strict"
import { amend, clear, longest } from "./support/calls.mjs"
import { invited, play } from "./support/server.mjs"

const { CORRECTIONS = 8 } = process.env
const occasion = { territory: "japan", showing: "festival", first_day: "9000-06-10", last_day: "9000-06-12" }

function terms(conditions, daysLater) {
  const last_day = new Date(Date.UTC(9001, 0, 1 + daysLater)).toISOString().slice(0, 10)
  const scope = { territories: ["worldwide"], showings: ["festival"], first_day: "2027-01-01", last_day }
  return { grantor: "Tern Library", scope, conditions }
}

await play(async adviser => {
  const student = await invited(adviser, "Ann", "ann@example.com")

  // Returns the ids of a new film, and of the agreement that all of its items have.
  async function filmUnder(name, itemCount, conditions) {
    const film_id = await student("films/add", { details: { title: name } })
    for (let i = 0; i < itemCount; i++) await student("items/add", { film_id, details: { title: `Cue ${i}` } })
    const id = await adviser("agreements/record", { name, terms: terms(conditions, 0) })
    const chosen = (await adviser("items/list", { film_id })).map(it => it.item)
    await adviser("agreements/apply", { id, revision: 0, chosen })
    return [film_id, id]
  }

  async function askAndClear(film_id, event) {
    const number = await student("screenings/ask", { film_id, request: { event, occasion } })
    await clear(adviser, film_id, number)
  }

  const [film_id, id] = await filmUnder("Large", 500, longest(2000))
  let saved = 0
  for (let i = 1; i <= CORRECTIONS; i++) {
    await amend(adviser, id, { correct: terms(longest(2000), i) }).then(
      () => saved++,
      refusal => assert.match(refusal.message, /“Large” has no room/),
    )
    await askAndClear(film_id, `Festival ${i}`)
  }

  assert.equal(saved, 6)
  await student("items/cut", { seen: (await student("items/list", { film_id }))[0].item })
  await amend(adviser, id, "withdraw")

  // The film can still be licensed afresh.
  const next = await adviser("agreements/record", { name: "Next", terms: terms(longest(2000), 0) })
  const chosen = (await adviser("items/list", { film_id })).slice(1).map(it => it.item)
  await adviser("agreements/apply", { id: next, revision: 0, chosen })
  await askAndClear(film_id, "Encore")

  const [, ordinary] = await filmUnder("Ordinary", 40, "x".repeat(300))
  for (let i = 1; i <= 200; i++) await amend(adviser, ordinary, { correct: terms("x".repeat(300), i) })
})
