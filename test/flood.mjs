#!/usr/bin/env node
// Students save all that the built server lets them, with the longest text in every field. After
// one has, the advisers' desk and their list of films must still open. However many have, disabling
// them must be enough. slow/flood.sh runs this with more.
import assert from "node:assert/strict"
import { spawn } from "node:child_process"
import { mkdtempSync, rmSync } from "node:fs"
import { tmpdir } from "node:os"
import { join } from "node:path"
import { setTimeout as sleep } from "node:timers/promises"

const { PROGRAM, URL: site, STRANGERS = 1 } = process.env
const password = "a-long-password"
const folder = mkdtempSync(join(tmpdir(), "flood-"))
const settings = { DATA: folder, SMTP: "log", ADMIN_EMAIL: "admin@example.com", ADMIN_PASSWORD: password }
const server = spawn(PROGRAM, { env: { ...process.env, ...settings }, timeout: 600_000 })
const exited = new Promise(resolve => server.on("exit", resolve))
let log = ""
for (const stream of [server.stdout, server.stderr]) stream.on("data", text => { log += text })

async function eventually(find) {
  for (let tries = 0; tries < 300; tries++) {
    const found = await find()
    if (found) return found
    await sleep(100)
  }

  assert.fail(`gave up waiting for ${find}\n${log}`)
}

// Returns a function that makes calls as one person, and throws if one is refused.
function client() {
  let cookie = ""
  return async (name, input = {}) => {
    const headers = { "content-type": "application/json", origin: site, cookie }
    const reply = await fetch(`${site}/_calls/${name}`, { method: "POST", headers, body: JSON.stringify(input) })
    cookie = reply.headers.getSetCookie().map(line => line.split(";")[0]).join("; ") || cookie
    if (!reply.ok) throw Object.assign(new Error(`${name}: ${await reply.text()}`), { status: reply.status })
    return reply.json()
  }
}

const longest = count => "🎬".repeat(count)
const occasion = { territory: "france", showing: "festival", first_day: "9999-12-31", last_day: "9999-12-31" }

async function addFilm(student) {
  const film_id = await student("films/add", { details: { title: longest(200), logline: longest(2000) } })
  for (let i = 0; i < 3; i++) {
    await student("screenings/ask", { film_id, request: { event: i + longest(199), occasion, message: longest(2000) } })
  }

  const details = { medium: "music", title: longest(200), holder: longest(200), usage: longest(2000) }
  for (let i = 0; i < 46; i++) await student("items/add", { film_id, details })
}

async function invited(adviser, name, email) {
  const student = client(), since = log.length
  await adviser("people/invite", { name, email, role: "student" })
  const code = await eventually(() => log.slice(since).match(/reset#([\w-]+)/)?.[1])
  await student("reset/set_password", { code, password })
  await student("account/sign_in", { email, password })
  return student
}

// Each film is 50 of a student's 2,000 records.
const filmsEach = 40

async function fillAllowance(student) {
  // This many would be more than the desk can hold.
  let films = 0
  try {
    for (; films < 300; films++) await addFilm(student)
  } catch (refusal) {
    assert.match(refusal.message, /used up your allowance/)
    assert.equal(refusal.status, 409)
  }

  assert.equal(films, filmsEach)
}

try {
  await eventually(() => fetch(`${site}/healthz`).then(reply => reply.ok, () => false))
  const adviser = client(), strangers = []
  await adviser("account/sign_in", { email: settings.ADMIN_EMAIL, password })
  for (let i = 0; i < STRANGERS; i++) strangers.push(await invited(adviser, longest(100), `stranger${i}@example.com`))

  await fillAllowance(strangers[0])
  assert.equal((await adviser("desk/overview")).chases.length, filmsEach * 46)
  assert.equal((await adviser("films/list")).length, filmsEach)

  await Promise.all(strangers.slice(1).map(fillAllowance))
  const ann = await invited(adviser, "Ann", "ann@example.com")
  const film_id = await ann("films/add", { details: { title: "Low Tide" } })
  await ann("screenings/ask", { film_id, request: { event: "Nuit Courte", occasion } })
  for (const { id, email } of await adviser("people/list")) {
    if (email.startsWith("stranger")) await adviser("people/set_disabled", { id, is_disabled: true })
  }

  const desk = await adviser("desk/overview")
  assert.deepEqual(desk.entries.map(entry => entry.screening.event), ["Nuit Courte"])
  assert.deepEqual(desk.chases, [])
  const films = await adviser("films/list")
  assert.equal(films.length, strangers.length * filmsEach + 1)
  assert.equal((await adviser("items/list", { film_id: films.at(-1).id })).length, 46)
} finally {
  server.kill()
  await exited
  rmSync(folder, { recursive: true })
}
