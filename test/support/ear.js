// Runs in the page before its own script. It gives the synthesizer an AudioContext whose clock moves
// only when a test asks, and records what reaches the speakers. The oscillators, gains and limiter
// are all the browser's real ones.
const rate = 48000
const recorded = 32768
const block = 128

let context
let analyser
let isStarted = false
const startingPitches = []
const stopTimes = new Map()

window.AudioContext = class extends OfflineAudioContext {
  constructor() {
    super(1, 60 * rate, rate)
    context = this
    analyser = new AnalyserNode(this, { fftSize: recorded, smoothingTimeConstant: 0 })
    analyser.connect(super.destination)
  }

  get destination() { return analyser }

  // The page's calls mustn't move the clock.
  async resume() {}
}

const { start, stop } = AudioScheduledSourceNode.prototype
Object.assign(AudioScheduledSourceNode.prototype, {
  start(when) {
    startingPitches.push(this.frequency.value)
    stopTimes.set(this, Infinity)
    start.call(this, when)
  },
  stop(when = 0) {
    stopTimes.set(this, when)
    stop.call(this, when)
  },
})

// Plays on for a time that the analyser can hold, and returns those samples.
async function play(count) {
  const paused = context.suspend(context.currentTime + (count - 0.5) / rate)
  if (isStarted) OfflineAudioContext.prototype.resume.call(context)
  else context.startRendering()
  isStarted = true
  await paused
  const samples = new Float32Array(recorded)
  analyser.getFloatTimeDomainData(samples)
  return samples.slice(-count)
}

window.ear = {
  // Lets time pass, and returns the size of the largest sample in it.
  async peak(seconds) {
    let peak = 0
    for (let left = block * Math.ceil(seconds * rate / block); left > 0; left -= recorded) {
      for (const sample of await play(Math.min(left, recorded))) peak = Math.max(peak, Math.abs(sample))
    }
    return peak
  },

  // Lets the sound settle, and returns each sine wave in it as [hertz, decibels], lowest first.
  async partials() {
    await this.peak(1.5)
    const levels = new Float32Array(recorded / 2)
    analyser.getFloatFrequencyData(levels)
    const floor = Math.max(-90, Math.max(...levels) - 45)
    const found = []
    for (let bin = 1; bin < levels.length - 1; bin++) {
      const [below, level, above] = levels.subarray(bin - 1, bin + 2)
      if (level <= floor || level <= below || level < above) continue

      // A parabola through three bins has its top within a fiftieth of a hertz of the true peak.
      const offset = (below - above) / (below - 2 * level + above) / 2
      found.push([(bin + offset) * rate / recorded, level - (below - above) * offset / 4])
    }
    return found
  },

  // Lets the sound settle, and returns how strong it is at each of these frequencies, in decibels.
  // It listens for long enough to part two that are a hertz and a half apart.
  async levels(pitches) {
    await this.peak(1)
    const samples = new Float32Array(4 * recorded)
    for (let from = 0; from < samples.length; from += recorded) samples.set(await play(recorded), from)
    const tapered = samples.map((sample, at) => sample * Math.sin(Math.PI * at / samples.length) ** 2)
    return pitches.map(hertz => {
      const turn = 2 * Math.PI * hertz / rate
      const along = wave => tapered.reduce((sum, sample, at) => sum + sample * wave(turn * at), 0)
      return 20 * Math.log10(4 * Math.hypot(along(Math.cos), along(Math.sin)) / samples.length)
    })
  },

  // The pitch that each oscillator so far began on, and how many haven't stopped.
  started: () => startingPitches,
  running: () => [...stopTimes.values()].filter(time => time > context.currentTime).length,
}
