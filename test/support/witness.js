// Runs in the page before its own script. It notes how the latest finger or key landed, and what the
// page shows of what she hears. It knows a coast by scrollend, which the page itself doesn't use.
{
  let isMoving = false
  for (const source of [window, visualViewport]) {
    source.addEventListener("scroll", () => { isMoving = true })
    source.addEventListener("scrollend", () => { isMoving = false })
  }

  for (const press of ["pointerdown", "keydown"]) {
    addEventListener(press, event => { witness.landing = { isMoving, on: event.target } }, true)
  }

  const texts = selector => [...document.querySelectorAll(selector)].map(it => it.textContent)

  window.witness = {
    isMoving: () => isMoving,

    now: () => ({
      notes: texts(".swatch").join(" "),
      tuning: texts(".count strong")[0],
      caption: texts(".remark em")[0] ?? "",
      keyboard: Math.round(document.querySelector("#field").getBoundingClientRect().x),
    }),

    // From now on, `seen` has each different answer of `now`, however brief.
    watch() {
      const seen = this.seen = [this.now()]
      new MutationObserver(() => {
        if (JSON.stringify(this.now()) != JSON.stringify(seen.at(-1))) seen.push(this.now())
      }).observe(document.body, { subtree: true, childList: true, attributes: true, characterData: true })
    },

    // Keeps the page from hearing anything, as a slow phone's redrawing would.
    stall(milliseconds) {
      const end = Date.now() + milliseconds
      setTimeout(() => { while (Date.now() < end); })
    },

    // Waits for the page's next move, and says where a finger should land to meet a control that's
    // passing. `across` is from 0 at its left to 1 at its right.
    async aim(control, across) {
      const top = () => control.getBoundingClientRect().y - visualViewport.offsetTop
      const before = top()
      await new Promise(requestAnimationFrame)
      const { x, width, height } = control.getBoundingClientRect()
      const lead = Math.max(-height / 3, Math.min(top() - before, height / 3))
      return { x: x + width * across - visualViewport.offsetLeft, y: top() + height / 2 + lead }
    },
  }
}
