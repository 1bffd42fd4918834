// Runs in the page before its own script. It stops the page's clock, so that a progression goes on
// to its next chord only when a test says so, however long the measuring takes.
{
  const { setTimeout, clearTimeout } = window
  const waiting = new Map()
  let now = 0
  let lastId = 0

  performance.now = () => now

  window.setTimeout = (run, delay = 0) => {
    if (delay < 500) return setTimeout(run, delay)
    waiting.set(--lastId, { run, due: now + delay })
    return lastId
  }

  window.clearTimeout = id => waiting.delete(id) || clearTimeout(id)

  window.metronome = {
    pass(seconds) {
      now += 1000 * seconds
      for (const [id, { run, due }] of [...waiting]) {
        if (due <= now && waiting.delete(id)) run()
      }
    },
  }
}
