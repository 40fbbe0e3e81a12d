// Runs the built server for a script, on data of its own.
import assert from "node:assert/strict"
import { spawn } from "node:child_process"
import { mkdtempSync, rmSync } from "node:fs"
import { tmpdir } from "node:os"
import { join } from "node:path"
import { setTimeout as sleep } from "node:timers/promises"

const { PROGRAM, URL: site } = process.env
const password = "a-long-password"
const folder = mkdtempSync(join(tmpdir(), "screen-it-"))
const settings = { DATA: folder, SMTP: "log", ADMIN_EMAIL: "admin@example.com", ADMIN_PASSWORD: password }
let server, exited, log = ""

async function eventually(find) {
  for (let tries = 0; tries < 300; tries++) {
    const found = await find()
    if (found) return found
    await sleep(100)
  }

  assert.fail(`gave up waiting for ${find}\n${log}`)
}

// Returns a function that makes calls as one person, and throws if one is refused.
function client() {
  let cookie = ""
  return async (name, input = {}) => {
    const headers = { "content-type": "application/json", origin: site, cookie }
    const reply = await fetch(`${site}/_calls/${name}`, { method: "POST", headers, body: JSON.stringify(input) })
    cookie = reply.headers.getSetCookie().map(line => line.split(";")[0]).join("; ") || cookie
    if (!reply.ok) throw Object.assign(new Error(`${name}: ${await reply.text()}`), { status: reply.status })
    return reply.json()
  }
}

export async function invited(adviser, name, email) {
  const student = client(), since = log.length
  await adviser("people/invite", { name, email, role: "student" })
  const code = await eventually(() => log.slice(since).match(/reset#([\w-]+)/)?.[1])
  await student("reset/set_password", { code, password })
  await student("account/sign_in", { email, password })
  return student
}

async function start() {
  server = spawn(PROGRAM, { env: { ...process.env, ...settings }, timeout: 600_000 })
  exited = new Promise(resolve => server.on("exit", resolve))
  for (const stream of [server.stdout, server.stderr]) stream.on("data", text => { log += text })
  await eventually(() => fetch(`${site}/healthz`).then(reply => reply.ok, () => false))
}

export async function killAndRestart() {
  server.kill("SIGKILL")
  await exited
  await start()
}

// `scene` is given an adviser who's signed in.
export async function play(scene) {
  try {
    await start()
    const adviser = client()
    await adviser("account/sign_in", { email: settings.ADMIN_EMAIL, password })
    await scene(adviser)
  } finally {
    server.kill()
    await exited
    rmSync(folder, { recursive: true })
  }
}
