#!/usr/bin/env node
// Times sorts and searches on Scores in Chromium, with a year's marks, while the class sends a try
// every two seconds. It fails if one takes a second. Run it on a quiet machine:
//
//     stet build && slow/scores_speed.mjs tmp/main [STUDENTS] [PROBLEMS]
import { spawn } from "node:child_process"
import { once } from "node:events"
import { mkdtempSync, rmSync } from "node:fs"
import { tmpdir } from "node:os"
import { setTimeout as sleep } from "node:timers/promises"

const [program, studentCount = 35, problemCount = 300] = process.argv.slice(2)
const port = process.env.PORT ?? "8097", site = `http://127.0.0.1:${port}`
const folder = mkdtempSync(`${tmpdir()}/scores-`), password = "a-long-password"

// The server prints each mail, which is where the codes to join come from.
let printed = ""
const server = spawn(program, {
  env: { PORT: port, DATA: `${folder}/data`, SMTP: "log", ADMIN_EMAIL: "admin@example.com", ADMIN_PASSWORD: password },
})
for (const stream of [server.stdout, server.stderr]) stream.on("data", text => { printed += text })

const browser = spawn(
  process.env.CHROME_PATH ?? "chromium",
  ["--headless", "--no-sandbox", "--remote-debugging-pipe", "--window-size=1280,800", `--user-data-dir=${folder}/browser`],
  { stdio: ["ignore", "ignore", "ignore", "pipe", "pipe"] },
)

async function until(find) {
  for (let i = 0; i < 600; i++, await sleep(100)) {
    const found = await find()
    if (found) return found
  }
  throw new Error(`gave up waiting for ${find}`)
}

// `user` is an object that keeps their cookie.
async function call(user, name, args) {
  const reply = await fetch(`${site}/_calls/${name}`, {
    method: "POST",
    headers: { "content-type": "application/json", "idempotency-key": crypto.randomUUID(), cookie: user.cookie ?? "" },
    body: JSON.stringify(args),
  })
  const body = await reply.text()
  if (reply.status === 429) return sleep(500).then(() => call(user, name, args))
  if (!reply.ok) throw new Error(`${name}: ${body}`)
  user.cookie = reply.headers.get("set-cookie")?.split(";")[0] ?? user.cookie
  return JSON.parse(body)
}

async function join(name) {
  const student = {}, form = { name, email: `${name}@example.com`, password }
  printed = ""
  await call(student, "account/join", form)
  const [code] = await until(() => printed.match(/\b\w{4}-\w{4}-\w{4}\b(?!-)/))
  await call(student, "account/join", { ...form, code })
  return student
}

const answer = (student, id, answer) => call(student, "answering/try_answer", { id, shown_worth: 100, answer })

// Returns a function that runs a script in a tab of the user's.
async function openTab(user, path) {
  const waiting = []
  let unread = ""
  browser.stdio[4].on("data", text => {
    const messages = (unread + text).split("\0")
    unread = messages.pop()
    for (const message of messages.map(it => JSON.parse(it))) waiting[message.id]?.(message)
  })
  const send = (method, params, sessionId) => new Promise((resolve, reject) => {
    const id = waiting.push(({ result, error }) => error || result.exceptionDetails
      ? reject(new Error(JSON.stringify(error ?? result))) : resolve(result)) - 1
    browser.stdio[3].write(`${JSON.stringify({ id, method, params, sessionId })}\0`)
  })

  const [name, value] = user.cookie.split("=")
  await send("Storage.setCookies", { cookies: [{ name, value, url: site }] })
  const { targetId } = await send("Target.createTarget", { url: site + path })
  const { sessionId } = await send("Target.attachToTarget", { targetId, flatten: true })
  return async expression =>
    (await send("Runtime.evaluate", { expression, awaitPromise: true, returnByValue: true }, sessionId)).result.value
}

// These run in the page. A step is over once the rows have changed, and have been painted.
async function finish(step) {
  const rows = () => [...document.querySelectorAll("tbody tr > :first-child")].map(it => it.textContent).join()
  const before = rows()
  step()
  while (rows() === before) await new Promise(requestAnimationFrame)
  await new Promise(done => requestAnimationFrame(() => setTimeout(done)))
}

const sort = `() => [...document.querySelectorAll("th button")].find(it => it.textContent.includes("Total")).click()`
const search = text => `() => {
  const field = document.querySelector("input[type=search]")
  field.value = "${text}"
  field.dispatchEvent(new InputEvent("input", { bubbles: true }))
}`

async function main() {
  await until(() => fetch(`${site}/healthz`).catch(() => {}))
  const teacher = {}, students = [], ids = []
  await call(teacher, "account/sign_in", { email: "admin@example.com", password })
  for (let i = 0; i < studentCount; i++) students.push(await join(`student${100 + i}`))
  for (let i = 1; i <= problemCount; i++) {
    const sheet = { title: `Problem ${i}`, question: "How many?", answer: 42, points: 100, hints: [] }
    const id = await call(teacher, "authoring/add", { sheet })
    await call(teacher, "authoring/set_status", { seen: { id, sheet, status: "draft" }, status: "open" })
    ids.push(id)
  }

  // Everyone has tried everything but the first problem, which they're working on.
  await Promise.all(students.map(async (student, i) => {
    for (const id of ids.slice(1)) await answer(student, id, Math.random() < 0.5 + i / 300 ? 42 : 7)
  }))

  const run = await openTab(teacher, "/scores")
  await until(() => run(`document.querySelectorAll("tbody .earned").length`).catch(() => {}))
  let tries = 0, slowest = 0
  const working = setInterval(() => answer(students[tries % students.length], ids[0], 100 + tries++), 2_000)
  for (let round = 0; round < 6; round++) {
    for (const [name, step] of [["sort", sort], ["search", search("student11")], ["clear", search("")]]) {
      await sleep(700)
      const began = performance.now()
      await run(`(${finish})(${step})`)
      const took = Math.round(performance.now() - began)
      console.log(`${name}: ${took} ms`)
      slowest = Math.max(slowest, took)
    }
  }

  clearInterval(working)
  console.log(`The slowest took ${slowest} ms.`)
  return slowest < 1_000
}

try {
  const late = sleep(600_000, null, { ref: false }).then(() => { throw new Error("it took over ten minutes") })
  process.exitCode = await Promise.race([main(), late]) ? 0 : 1
} catch (error) {
  console.error(error)
  process.exitCode = 1
}

await Promise.all([server, browser].map(child => child.kill() && once(child, "exit")))
rmSync(folder, { recursive: true, maxRetries: 5 })
process.exit()
