#!/usr/bin/env node
// Changes the song as the built page plays it in Chromium, and checks that the beat doesn't move.
// A page test can't, since its clock stands still while the page is working.
import assert from "node:assert/strict"
import { record } from "./browser.mjs"

// This runs in the page. It presses Play, makes each change after its pause, and returns when the
// changes were made and when the tones were to start, in milliseconds. The audio's clock is the
// page's own, so a machine with no sound card can't make the loop wait.
async function listen(changes) {
  const pause = ms => new Promise(resolve => setTimeout(resolve, ms))
  const tones = new Set(), changedAt = []
  window.AudioContext = class extends OfflineAudioContext {
    state = "running"
    constructor() { super(2, 44_100, 44_100) }
    get currentTime() { return performance.now() / 1000 }
    async resume() {}
  }
  AudioBufferSourceNode.prototype.start = seconds => tones.add(seconds * 1000)

  const named = name => document.querySelector(`[aria-label="${name}"]`)
    ?? [...document.querySelectorAll("button")].find(button => button.textContent === name)
  while (!document.querySelector(".play")) await pause(5)
  document.querySelector(".play").click()
  for (const { afterMs, swing, click } of changes) {
    await pause(afterMs)
    changedAt.push(performance.now())
    if (click) named(click).click()
    if (swing) {
      const field = document.querySelector("#swing")
      field.value = swing
      for (const name of ["input", "change"]) field.dispatchEvent(new Event(name, { bubbles: true }))
    }
  }

  await pause(2000)
  return { tones: [...tones].sort((a, b) => a - b), changedAt, endedAt: performance.now() }
}

// Every tone has to be on a beat or an "&", or one of the swings' share of the way to the next.
// Returns the time of each, and that share as a percentage.
async function keepsTime(name, song, changes) {
  const { tones, changedAt, endedAt } = await record(song, listen, changes)
  const eighthMs = 30_000 / song.tempo, shares = [0, 50, ...changes.flatMap(it => it.swing ?? [])]
  const heard = tones.map(at => {
    const into = (at - tones[0] + 0.5) % eighthMs - 0.5
    const share = shares.find(share => Math.abs(into - eighthMs * share / 100) < 0.5)
    assert(share !== undefined, `${name}: a tone was ${into.toFixed(1)} ms into its eighth`)
    return { at, share }
  })

  assert(tones.at(-1) > endedAt - 1000, `${name}: the loop should go on to the end`)
  const longestGapMs = Math.max(...tones.slice(1).map((at, index) => at - tones[index]))
  console.log(`${name}: ${tones.length} steps in time, at most ${longestGapMs.toFixed(0)} ms apart`)
  return { heard, changedAt, longestGapMs, eighthMs }
}

const fullGrid = Array(9).fill("x".repeat(32))
const octopus = [
  "X... ..x. .... x... X... ..x. .... ...x",
  "x..x ..x. .x.. x..x x..x ..x. .x.. x...",
  "xxxx xxxx xxxx xxxx xxxx xxxx xxxx xxxx",
  ".... .... ..x. .... .... .... xx.. ....",
  ".... .... .... .... .... .... .... ....",
  ".... X... .... X... .... X... .... X.xx",
  ".... ...x .... ..x. .... ...x ..xx ....",
  "x.xx ..x. x..x .... x.xx ..x. x..x ..xx",
  ".... .... .... .... .... .... .... ....",
].map(row => row.replaceAll(" ", ""))

for (const [name, tempo, rows, swing] of [["Full", 120, fullGrid, 75], ["Octopus", 140, octopus, 66]]) {
  const changes = [{ afterMs: 2000, swing }, { afterMs: 2000, click: "Mid tom 1.2" }]
  const { heard, changedAt, longestGapMs, eighthMs } = await keepsTime(name, { tempo, rows }, changes)
  assert(longestGapMs < eighthMs + 0.5, `${name}: no gap should be over an eighth`)
  assert(heard.some(tone => tone.share === swing), `${name}: the swing should be heard`)
  const lateMs = heard.findLast(tone => tone.share === 50).at - changedAt[0]
  console.log(`${name}: the last straight tone came ${lateMs.toFixed(0)} ms after the change`)
  assert(lateMs < 1000, `${name}: it was still straight ${lateMs.toFixed(0)} ms after the change`)
}

// The usual sticking of this beat has a stretch at these swings, so each change searches twice.
const rest = ".".repeat(32)
const rideBeat = [rest, "x".repeat(32), rest, rest, rest, "....x...".repeat(4), rest, rest, rest]
await keepsTime("Ride", { tempo: 96, rows: rideBeat }, [
  { afterMs: 700, swing: 62 },
  { afterMs: 400, click: "Crossed" },
  { afterMs: 400, swing: 66 },
])

let seed = 1
const below = limit => (seed = seed * 48_271 % 2_147_483_647) % limit
const pick = choices => choices[below(choices.length)]
const someChange = () => pick([
  { swing: 50 + below(26) },
  { click: `${pick(["Crash", "Hi-hat", "Snare", "Kick"])} ${pick([1, 2])}.${pick([1, 2, 3, 4])}e` },
  { click: pick(["Standard", "Left-handed", "Stadium"]) },
  { click: pick(["Beginner", "Gigging", "Virtuoso", "My own", "Open-handed", "Crossed"]) },
])

// A sparse beat can be slow to work out too, if it's fast and the hands are unequal. The last
// changes go from a dense beat to an empty one and back.
const unequal = "40.250_250.250_100.100_100.100_beginner~own"
for (const [percent, tempo, drummer] of [
  [15, 280, unequal],
  [35, 200, "gigging"],
  [70, 130, "crossed~gigging"],
  [100, 300, "crossed~virtuoso"],
]) {
  // Times are counted from the first tone, so the first step is full.
  const square = (_, step) => step === 0 || below(100) < percent ? "x" : "."
  const rows = fullGrid.map(row => row.replace(/x/g, square))
  const changes = [...Array.from({ length: 12 }, someChange), { click: "Clear" }, { click: "Undo" }]
  const timed = changes.map((change, index) => ({ afterMs: index ? 50 + below(600) : 1000, ...change }))
  await keepsTime(`${percent}% full`, { tempo, rows, drummer }, timed)
}
