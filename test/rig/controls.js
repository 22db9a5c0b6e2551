// Finds and works the page's controls. It runs before rig.js, stopwatch.js or visitor.js, each of
// which then waits for the page in its own way.
window.controls = (() => {
  const text = element => element.textContent.replace(/\s+/g, " ").trim()
  const label = element => element.ariaLabel ?? text(element)

  // Each of these gives nothing if the page has no such control.
  const button = name => [...document.querySelectorAll("button")].find(it => label(it) === name)
  const slider = name => document.querySelector(`input[aria-label="${name}"]`)
  const fileField = () => document.querySelector("input[type=file]")

  function slide(name, value) {
    slider(name).value = value
    slider(name).dispatchEvent(new Event("input", { bubbles: true }))
  }

  const songFile = base64 =>
    new File([Uint8Array.from(atob(base64), it => it.charCodeAt(0))], "tune.mid")

  // It calls `pause` again and again until the song is showing.
  async function openSong(file, pause) {
    const chosen = new DataTransfer()
    chosen.items.add(file)
    fileField().files = chosen.files
    fileField().dispatchEvent(new Event("change", { bubbles: true }))
    while (!document.querySelector("#song-title")) await pause()
  }

  return {
    button, slider, fileField, slide, songFile, openSong,
    press: name => button(name).click(),
    flipSwitch: () => document.querySelector("[role=switch]").click(),
    texts: selector => [...document.querySelectorAll(selector)].map(text),
  }
})()
