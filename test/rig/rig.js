// Runs before the page's own script. It gives the page a clock that only moves when a test says so,
// and an audio device that records what it's given, so that no answer depends on the machine's speed.
// Times are in milliseconds on the page's clock, unless they're Web Audio's own.
window.rig = (() => {
  let now = 5000

  // The clock

  let lastId = 0
  const timers = new Map()
  const schedule = (at, run) => (timers.set(++lastId, { at, run }), lastId)
  const nextFrame = () => (Math.floor(now / 50) + 1) * 50
  performance.now = () => now
  window.setTimeout = (run, ms = 0, ...args) => schedule(now + ms, () => run(...args))
  window.requestAnimationFrame = run => schedule(nextFrame(), () => run(now))
  window.clearTimeout = window.cancelAnimationFrame = id => timers.delete(id)

  const settle = () => new Promise(resolve => {
    const { port1, port2 } = new MessageChannel()
    port1.onmessage = resolve
    port2.postMessage(null)
  })

  async function waitUntil(end) {
    for (;;) {
      await settle()
      const [first] = [...timers].filter(([, it]) => it.at <= end).sort((a, b) => a[1].at - b[1].at)
      if (!first) break
      const [id, { at, run }] = first
      timers.delete(id)
      now = Math.max(now, at)
      run()
    }

    now = Math.max(now, end)
  }

  // The audio device

  // It takes `startup` to begin, and sound takes `latency` to reach the ear. Each reading of its
  // clock is off by up to `wobble`. The page is busy for `reading` over each of those, and for
  // `synthesis` over each sound that it makes.
  const device = { startup: 0, latency: 0, wobble: 0, reading: 0, synthesis: 0 }
  const sampleRate = 44100
  const starts = [], spans = new Map()
  let context, began, readings = 0, overdue = 0
  const earTime = seconds => began + seconds * 1000 + device.latency

  // The nodes and the mixing are the browser's own.
  window.AudioContext = class extends OfflineAudioContext {
    constructor() {
      super(1, 30 * sampleRate, sampleRate)
      context = this
      began = now + device.startup
    }

    get state() { return "running" }
    get currentTime() { return Math.max(now - began, 0) / 1000 }
    async resume() {}

    createBuffer(...size) {
      now += device.synthesis
      return super.createBuffer(...size)
    }

    getOutputTimestamp() {
      now += device.reading

      // Chromium's own gives these zeros too, though it says that it's running.
      if (now < began) return { contextTime: 0, performanceTime: 0 }
      const contextTime = Math.max(now - earTime(0), 0) / 1000
      const error = device.wobble * Math.sin(2.4 * readings++)
      return { contextTime, performanceTime: earTime(contextTime) + error }
    }
  }

  // As on a real device, a sound whose time has passed starts at once.
  const start = AudioBufferSourceNode.prototype.start
  AudioBufferSourceNode.prototype.start = function (asked = 0) {
    const when = Math.max(asked, context.currentTime)
    if (when > asked) overdue++
    starts.push(when)
    spans.set(this, { from: when, to: when + this.buffer.duration })
    start.call(this, when)
  }

  // The device works on a sound until it runs out or is stopped, however quiet it is.
  const stop = AudioBufferSourceNode.prototype.stop
  AudioBufferSourceNode.prototype.stop = function (asked = 0) {
    stop.call(this, asked)
    const span = spans.get(this)
    if (span.to <= context.currentTime) return
    span.to = Math.min(Math.max(asked, context.currentTime), span.from + this.buffer.duration)
  }

  let rendered
  const recording = async () => (rendered ??= (await context.startRendering()).getChannelData(0))

  // The loudest sample that reached the ear between two times.
  async function peak(from = 0, to = Infinity) {
    const isWithin = i => from <= earTime(i / sampleRate) && earTime(i / sampleRate) < to
    const louder = (most, sample, i) => isWithin(i) ? Math.max(most, Math.abs(sample)) : most
    return (await recording()).reduce(louder, 0)
  }

  // Plays back the recording, and says when each sound that follows a silence reached the ear.
  async function heard() {
    const samples = await recording()
    const times = []
    let lastLoud = -Infinity
    samples.forEach((sample, i) => {
      if (Math.abs(sample) < 0.001) return
      if (i - lastLoud > sampleRate / 20) times.push(earTime(i / sampleRate))
      lastLoud = i
    })

    return times
  }

  // The person

  const catchUp = () => waitUntil(now)

  async function press(label) {
    controls.press(label)
    await catchUp()
  }

  async function slide(label, value) {
    controls.slide(label, value)
    await catchUp()
  }

  const openSong = base64 => controls.openSong(controls.songFile(base64), catchUp)

  // The tap is made at `at`, but the page is busy for `busyFor` before it can handle it.
  async function tap(kind, at, busyFor) {
    await waitUntil(at)
    now += busyFor
    const event = kind === "key"
      ? new KeyboardEvent("keydown", { key: "j", bubbles: true, cancelable: true })
      : new PointerEvent("pointerdown", { isPrimary: true, bubbles: true })
    Object.defineProperty(event, "timeStamp", { value: at })
    document.querySelector(".pad").dispatchEvent(event)
  }

  async function load(settings) {
    Object.assign(device, settings)
    if (document.readyState !== "complete") await new Promise(done => addEventListener("load", done))
    await waitUntil(now + 1000)
  }

  return {
    load, press, slide, openSong, tap, heard, peak,
    flipSwitch: controls.flipSwitch,
    texts: controls.texts,
    wait: ms => waitUntil(now + ms),
    now: () => now,
    stall: ms => { now += ms },
    change: settings => { Object.assign(device, settings) },
    overdue: () => overdue,
    starts: () => starts.map(earTime),
    spans: () => [...spans.values()].map(it => [earTime(it.from), earTime(it.to)]),
  }
})()
