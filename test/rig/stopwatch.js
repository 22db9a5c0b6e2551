// Runs before the page's own script, and times what a person does by the real clock.
window.stopwatch = (() => {
  const sleep = ms => new Promise(done => setTimeout(done, ms))
  const frame = () => new Promise(done => requestAnimationFrame(done))

  let download, context, notesStarted = 0
  const createObjectURL = URL.createObjectURL
  URL.createObjectURL = blob => createObjectURL(download = blob)
  const start = AudioBufferSourceNode.prototype.start
  AudioBufferSourceNode.prototype.start = function (when) {
    notesStarted++
    context = this.context
    start.call(this, when)
  }

  // How many milliseconds it takes for the page to get round to a step, take it and draw the result.
  async function time(step) {
    const began = performance.now()
    await sleep(0)
    await step()
    await frame()
    await frame()
    return performance.now() - began
  }

  async function openSong(base64) {
    while (!document.querySelector("input[type=file]")) await sleep(10)
    const chosen = new DataTransfer()
    chosen.items.add(new File([Uint8Array.from(atob(base64), it => it.charCodeAt(0))], "tune.mid"))
    return time(async () => {
      const field = document.querySelector("input[type=file]")
      field.files = chosen.files
      field.dispatchEvent(new Event("change", { bubbles: true }))
      while (!document.querySelector("#song-title")) await sleep(10)
    })
  }

  const press = label => time(() => {
    const buttons = [...document.querySelectorAll("button")]
    buttons.find(it => (it.ariaLabel ?? it.textContent.trim()) === label).click()
  })

  const flipSwitch = () => time(() => document.querySelector("[role=switch]").click())

  const exaggerate = value => time(() => {
    const slider = document.querySelector('input[aria-label="Exaggerate"]')
    slider.value = value
    slider.dispatchEvent(new Event("input", { bubbles: true }))
  })

  // Waits for the first note, and then for this long.
  async function listen(ms) {
    while (notesStarted === 0) await sleep(10)
    await sleep(ms)
  }

  // Listens for this long. It says how many notes there have been, and how many seconds passed, were
  // played by the audio device, and found it with nothing to play.
  async function measure(ms) {
    const read = () => [performance.now() / 1000, context.currentTime, context.playbackStats.underrunDuration]
    await listen(0)
    const before = read()
    await sleep(ms)
    const [passed, played, dry] = read().map((after, i) => after - before[i])
    return { notes: notesStarted, passed, played, dry }
  }

  // The last download, in base64.
  const saved = () => new Promise(done => {
    const reader = new FileReader()
    reader.onload = () => done(reader.result.split(",")[1])
    reader.readAsDataURL(download)
  })

  return { openSong, press, flipSwitch, exaggerate, listen, measure, saved }
})()
