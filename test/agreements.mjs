#!/usr/bin/env node
// Two hundred films each have ten items under one agreement, and a cleared festival. Withdrawing it
// must reopen them all, and each call must answer within ten seconds. Every text is the longest
// that's allowed, and the agreement is corrected first, which makes each film's row longer still.
// slow/corrections.sh runs this with more corrections.
import assert from "node:assert/strict"
import { amend, clear, escaped, longest, printSlowest, withDeadline } from "./support/calls.mjs"
import { invited, killAndRestart, play } from "./support/server.mjs"

// IS_FULL says that there's no room for a correction after those.
const { CORRECTIONS = 2, IS_FULL } = process.env
const filmCount = 200
const occasion = { territory: "japan", showing: "festival", first_day: "9999-06-10", last_day: "9999-06-12" }

function terms(version) {
  const scope = { territories: ["worldwide"], showings: ["festival"], first_day: "2027-01-01", last_day: null }
  return { grantor: longest(200), scope, conditions: String(version).padStart(4) + longest(1996) }
}

async function addFilms(student, count, text) {
  const details = { medium: "music", title: text(200), holder: "Tern" + text(196), usage: text(2000) }
  for (let i = 0; i < count; i++) {
    const film_id = await student("films/add", { details: { title: longest(200), logline: longest(2000) } })
    for (let j = 0; j < 10; j++) await student("items/add", { film_id, details })
    await student("screenings/ask", { film_id, request: { event: longest(200), occasion, message: longest(2000) } })
  }
}

await play(async adviser => {
  const timed = withDeadline(adviser)

  // One student's allowance wouldn't hold them all.
  const [ann, bo] = [await invited(adviser, "Ann", "ann@example.com"), await invited(adviser, "Bo", "bo@example.com")]
  await Promise.all([addFilms(ann, filmCount / 2, longest), addFilms(bo, filmCount / 2, longest)])
  const id = await adviser("agreements/record", { name: longest(200), terms: terms(0) })
  for (let left = filmCount * 10; left > 0; left -= 200) {
    const { revision, found, has_more } = await timed("agreements/search", { id, text: "tern" })
    assert.deepEqual([found.length, has_more], [200, left > 200])
    await timed("agreements/apply", { id, revision, chosen: found.map(it => it.item) })
  }

  const { films } = await timed("agreements/one", { id })
  assert.deepEqual(films.map(film => film.items.length), Array(filmCount).fill(10))
  for (const film of films) await clear(adviser, film.id, 0)

  for (let i = 1; i <= CORRECTIONS; i++) assert.equal(await amend(timed, id, { correct: terms(i) }), 0)
  if (IS_FULL) await assert.rejects(amend(timed, id, { correct: terms(0) }), /films have no room/)
  assert.equal((await ann("films/mine")).length, filmCount / 2)
  await timed("agreements/one", { id })
  assert.equal(await amend(timed, id, "withdraw"), filmCount)
  await killAndRestart()
  for (const film of films) {
    const [screening] = await adviser("screenings/list", { film_id: film.id })
    assert.deepEqual([screening.status, screening.gap_count], ["reopened", 10])
  }

  await timed("desk/overview")

  // The largest request that the page can send.
  await addFilms(ann, 20, escaped)
  const next = await adviser("agreements/record", { name: "Next", terms: terms(0) })
  const { found } = await timed("agreements/search", { id: next, text: "tern" })
  await timed("agreements/apply", { id: next, revision: 0, chosen: found.map(it => it.item) })
  printSlowest()
})
