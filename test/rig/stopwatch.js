// Runs before the page's own script, and times what a person does by the real clock.
window.stopwatch = (() => {
  const sleep = ms => new Promise(done => setTimeout(done, ms))
  const frame = () => new Promise(done => requestAnimationFrame(done))

  let download, context, notesStarted = 0
  const createObjectURL = URL.createObjectURL
  URL.createObjectURL = blob => createObjectURL(download = blob)
  const start = AudioBufferSourceNode.prototype.start
  AudioBufferSourceNode.prototype.start = function (when) {
    notesStarted++
    context = this.context
    start.call(this, when)
  }

  // How many milliseconds it takes for the page to get round to a step, take it and draw the result.
  async function time(step) {
    const began = performance.now()
    await sleep(0)
    await step()
    await frame()
    await frame()
    return performance.now() - began
  }

  async function openSong(base64) {
    while (!controls.fileField()) await sleep(10)
    const file = controls.songFile(base64)
    return time(() => controls.openSong(file, () => sleep(10)))
  }

  const press = label => time(() => controls.press(label))
  const slide = (label, value) => time(() => controls.slide(label, value))
  const flipSwitch = () => time(controls.flipSwitch)

  // Waits for the first note, and then for this long.
  async function listen(ms) {
    while (notesStarted === 0) await sleep(10)
    await sleep(ms)
  }

  // Listens for this long. It says how many notes there have been, and how many seconds passed, were
  // played by the audio device, and found it with nothing to play.
  async function measure(ms) {
    const read = () => [performance.now() / 1000, context.currentTime, context.playbackStats.underrunDuration]
    await listen(0)
    const before = read()
    await sleep(ms)
    const [passed, played, dry] = read().map((after, i) => after - before[i])
    return { notes: notesStarted, passed, played, dry }
  }

  // The last download, in base64.
  const saved = () => new Promise(done => {
    const reader = new FileReader()
    reader.onload = () => done(reader.result.split(",")[1])
    reader.readAsDataURL(download)
  })

  return { openSong, press, slide, flipSwitch, listen, measure, saved, texts: controls.texts }
})()
