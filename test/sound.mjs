#!/usr/bin/env node
// Plays the built page in Chromium, and measures the audio that comes out. A page test can't, since
// it hears only the calls of the Speaker port.
import assert from "node:assert/strict"
import { record } from "./browser.mjs"

const sampleRate = 44_100
const samplesIn = ms => Math.round(ms * sampleRate / 1000)

// This runs in the page. It presses Play, and returns the first second of audio and the grid's
// letters. The audio is rendered offline, and both clocks move only with the timers, so a busy
// machine can't make the loop wait.
async function listen(sampleRate) {
  const pause = () => new Promise(resolve => setTimeout(resolve, 5))
  let elapsedMs = 0, context
  performance.now = () => elapsedMs
  window.AudioContext = class extends OfflineAudioContext {
    state = "suspended"
    constructor() { context = super(2, sampleRate, sampleRate) }
    get currentTime() { return elapsedMs / 1000 }
    async resume() { this.state = "running" }
  }

  while (!document.querySelector(".play")) await pause()
  document.querySelector(".play").click()
  for (; elapsedMs < 1000; elapsedMs += 5) await pause()
  const audio = await context?.startRendering()
  return {
    channels: [0, 1].map(channel => [...audio?.getChannelData(channel) ?? []]),
    letters: [...document.querySelectorAll(".cell")].map(cell => cell.textContent).join(""),
  }
}

// A stroke starts where the level leaps above all that's rung in the last 10 ms.
function starts(wave) {
  const found = []
  for (let at = 0; at < wave.length; at++) {
    const ringing = wave.slice(Math.max(0, at - samplesIn(10)), at).map(Math.abs)
    if (Math.abs(wave[at]) > 0.02 + Math.max(0, ...ringing)) {
      found.push(at)
      at += samplesIn(20)
    }
  }

  return found
}

// The strongest pitch near that of the snare's shell, in a stroke's first 70 ms.
function pitchHz(wave, start) {
  const stroke = wave.slice(start, start + samplesIn(70))
  let best = { hz: 0, strength: 0 }
  for (let hz = 140; hz <= 260; hz += 0.25) {
    let real = 0, imaginary = 0
    stroke.forEach((sample, at) => {
      const faded = sample * Math.sin(Math.PI * at / stroke.length) ** 2
      real += faded * Math.cos(2 * Math.PI * hz * at / sampleRate)
      imaginary += faded * Math.sin(2 * Math.PI * hz * at / sampleRate)
    })

    const strength = Math.hypot(real, imaginary)
    if (strength > best.strength) best = { hz, strength }
  }

  return best.hz
}

// One bar of 4/4 at 200 bpm, with the snare on 1.1 and 1.1e, straight and then swung by 66.
const rows = Array(9).fill(".".repeat(16)).with(5, "xx".padEnd(16, "."))
for (const [swing, gapMs] of [[50, 75], [66, 99]]) {
  const { channels, letters } = await record({ tempo: 200, swing, rows }, listen, sampleRate)
  assert.match(letters, /^(LR|RL)$/, "each hand should play one stroke")

  for (const wave of channels) {
    const strokes = starts(wave).map(at => ({ ms: at * 1000 / sampleRate, hz: pitchHz(wave, at) }))
    console.log(`The grid shows ${letters}, and the audio has`, strokes)
    assert.equal(strokes.length, 2, "two strokes should be heard")
    assert(strokes[0].ms >= 150 && strokes[0].ms < 200, "the first should start just after 150 ms")
    assert(Math.abs(strokes[1].ms - strokes[0].ms - gapMs) < 1, `they should be ${gapMs} ms apart`)

    // The hands' pitches are 4% apart.
    const ratio = strokes[letters.indexOf("R")].hz / strokes[letters.indexOf("L")].hz
    assert(ratio > 1.02 && ratio < 1.06, "the left hand's should be a little lower")
  }
}
