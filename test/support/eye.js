// Runs in the page before its own script. It reads screenshots, and asks the page only where its
// tiles are.

// Where the page has put an element, as a function from its own units to the screen's pixels.
function placing(element) {
  const matrix = element.getScreenCTM()
  return (x, y) => {
    const point = new DOMPoint(x, y).matrixTransform(matrix)
    return [Math.floor(point.x * devicePixelRatio), Math.floor(point.y * devicePixelRatio)]
  }
}

// A picture is a function from a pixel's place to its red, green and blue.
async function decode(base64) {
  const bytes = Uint8Array.from(atob(base64), letter => letter.charCodeAt(0))
  const bitmap = await createImageBitmap(new Blob([bytes]))
  const pen = new OffscreenCanvas(bitmap.width, bitmap.height).getContext("2d")
  pen.drawImage(bitmap, 0, 0)
  const { data, width } = pen.getImageData(0, 0, bitmap.width, bitmap.height)
  return ([x, y]) => [0, 1, 2].map(channel => data[4 * (y * width + x) + channel])
}

const brightness = ([red, green, blue]) => red + green + blue
const middle = colors => colors.sort((a, b) => brightness(a) - brightness(b))[colors.length >> 1]

// Each tile that's wholly in the window, as its name and its topmost drawing.
function stars() {
  const raised = [...document.querySelectorAll(".raised")]
  return [...document.querySelectorAll(".tile")].flatMap(tile => {
    const place = tile.getAttribute("transform")
    const star = raised.find(it => it.getAttribute("transform") == place) ?? tile
    const { left, right } = star.getBoundingClientRect()
    return left >= 0 && right <= document.documentElement.clientWidth ? [[tile.ariaLabel, star]] : []
  })
}

// The middle color of the part that even the smallest bright star covers, so its ink doesn't count.
function brightColor(picture, star) {
  const at = placing(star.querySelector(".face"))
  const found = []
  for (let x = -22; x <= 22; x += 2) {
    for (let y = -22; y <= 22; y += 2) {
      if (Math.hypot(x, y) <= 22) found.push(picture(at(x, y)))
    }
  }
  return middle(found)
}

// Whether a pixel of one star may be under the chord's line, or under another star that's raised.
function isCovered([x, y], star) {
  const line = document.querySelector(".constellation polyline")
  const point = new DOMPoint(x / devicePixelRatio, y / devicePixelRatio)
    .matrixTransform(line.getScreenCTM().inverse())
  const own = star.transform.baseVal[0].matrix
  const isOwn = it => Math.hypot(it.x - own.e, it.y - own.f) < 1
  return [...line.points].some(it => !isOwn(it) && Math.hypot(it.x - point.x, it.y - point.y) < 75)
    || [-6, -3, 0, 3, 6].some(dx => [-6, -3, 0, 3, 6].some(dy =>
      line.isPointInStroke(new DOMPoint(point.x + dx, point.y + dy))))
}

// The middle color of the deep star's points, or undefined if they're all hidden.
function deepColor(picture, star) {
  if (getComputedStyle(star.querySelector(".bright")).scale > 0.77) return undefined
  const deep = star.querySelector(".deep")
  const at = placing(deep)
  const tips = [...deep.points].filter((_, index) => index % 2 == 0)
  const pixels = tips.map(({ x, y }) => at(0.83 * x, 0.83 * y))
  return middle(pixels.filter(pixel => !isCovered(pixel, star)).map(picture))
}

window.eye = {
  // Each tile's bright and deep colors, by its name.
  async colors(screenshot) {
    const picture = await decode(screenshot)
    return Object.fromEntries(stars().map(([name, star]) =>
      [name, { bright: brightColor(picture, star), deep: deepColor(picture, star) }]))
  },
}
