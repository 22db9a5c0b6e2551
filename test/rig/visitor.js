// Runs before the page's own script, and does what a person does with links and saved dances.
window.visitor = (() => {
  const settle = () => new Promise(done => setTimeout(done, 10))
  const until = async isDone => { while (!isDone()) await settle() }

  // The page takes a link out of the address once it has dealt with it.
  const ready = () => until(() => controls.slider("Tempo") && !location.hash).then(settle)

  // Says whether there was such a button.
  async function press(name) {
    const found = controls.button(name)
    found?.click()
    await settle()
    return found !== undefined
  }

  async function setTempo(tempo) {
    controls.slide("Tempo", tempo)
    await settle()
  }

  async function follow(link) {
    location.hash = link
    await ready()
  }

  // Gives all that the page has said since this was last called.
  async function news() {
    const said = [...document.querySelectorAll(".toast")].map(it => it.textContent).join(" ")
    document.querySelectorAll(".toast button").forEach(it => it.click())
    await until(() => !document.querySelector(".toast"))
    return said
  }

  // Fills the site's storage, as another page on the same host could. Chromium allows 5 × 2^20
  // characters, keys and all. The bulk of them are only written once, since that's slow.
  function leaveRoom(characters) {
    const quota = 5 * 2 ** 20
    if (!("bulk" in localStorage)) localStorage.setItem("bulk", "x".repeat(quota - 20_000))
    localStorage.setItem("filler", "")
    const used = Object.entries(localStorage).flat().reduce((sum, it) => sum + it.length, 0)
    localStorage.setItem("filler", "x".repeat(quota - used - characters))
    try {
      localStorage.setItem("x".repeat(characters + 1), "")
    } catch {
      return
    }

    throw new Error("there's more room than was meant")
  }

  return {
    ready, press, setTempo, follow, news, leaveRoom,
    freeRoom: () => localStorage.removeItem("bulk"),
    tempo: () => Number(controls.slider("Tempo").value),
    isOn: name => controls.button(name).ariaPressed === "true",
    stored: key => JSON.parse(localStorage.getItem(key)),
  }
})()
