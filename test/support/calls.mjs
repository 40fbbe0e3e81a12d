// What the scripts send to the server. A `caller` is a function that makes calls as one person.
import assert from "node:assert/strict"

const { SECONDS_ALLOWED = 10 } = process.env

// Text of this many characters that takes the most room when it's saved.
export const longest = count => "🎬".repeat(count)

// The same for when it's sent, since JSON takes six bytes for this character.
export const escaped = count => "\u0001".repeat(count)

const slowest = {}

// Returns a caller that also fails if an answer is late.
export const withDeadline = caller => async (name, input) => {
  const began = performance.now(), reply = await caller(name, input)
  const took = Math.round(performance.now() - began)
  slowest[name] = Math.max(slowest[name] ?? 0, took)
  assert.ok(took < SECONDS_ALLOWED * 1000, `${name} took ${took} ms`)
  return reply
}

export const printSlowest = () => console.log("The slowest replies, in ms:", slowest)

// Corrects or withdraws an agreement as its page does. Returns how many screenings that reopened.
export async function amend(caller, id, wanted) {
  const { terms: seen } = (await caller("agreements/one", { id })).agreement
  const { agreement, amendment, reopenings } = await caller("amendments/preview", { id, seen, wanted })
  await caller("amendments/confirm", { id, revision: agreement.revision, amendment, shown: reopenings.map(it => it.id) })
  return reopenings.length
}

export async function clear(caller, film_id, number) {
  const { review } = await caller("screenings/one", { film_id, number })
  await caller("decisions/clear", { seen: review, remark: "" })
}
