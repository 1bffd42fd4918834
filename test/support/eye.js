// Runs in the page before its own script. It reads screenshots, and asks the page only where its
// tiles are.

// Where the page has put an element, as a function from its own units to the screen's pixels.
function placing(element) {
  const { a, b, c, d, e, f } = element.getScreenCTM()
  const density = devicePixelRatio
  return (x, y) => [a * x + c * y + e, b * x + d * y + f].map(it => Math.floor(it * density))
}

// A picture is a function from a pixel's place to its red, green and blue.
async function decode(base64) {
  const bytes = Uint8Array.from(atob(base64), letter => letter.charCodeAt(0))
  const bitmap = await createImageBitmap(new Blob([bytes]))
  const pen = new OffscreenCanvas(bitmap.width, bitmap.height).getContext("2d")
  pen.drawImage(bitmap, 0, 0)
  const { data, width } = pen.getImageData(0, 0, bitmap.width, bitmap.height)
  return ([x, y]) => [0, 1, 2].map(channel => data[4 * (y * width + x) + channel])
}

const brightness = ([red, green, blue]) => red + green + blue
const middle = colors => colors.sort((a, b) => brightness(a) - brightness(b))[colors.length >> 1]

// Each tile that's wholly in the window, as its name and its topmost drawing.
function stars() {
  const raised = [...document.querySelectorAll(".raised")]
  return [...document.querySelectorAll(".tile")].flatMap(tile => {
    const place = tile.getAttribute("transform")
    const star = raised.find(it => it.getAttribute("transform") == place) ?? tile
    const { left, right } = star.getBoundingClientRect()
    return left >= 0 && right <= document.documentElement.clientWidth ? [[tile.ariaLabel, star]] : []
  })
}

// The middle color of the part that even the smallest bright star covers, so its ink doesn't count.
function brightColor(picture, star) {
  const at = placing(star.querySelector(".face"))
  const found = []
  for (let x = -22; x <= 22; x += 2) {
    for (let y = -22; y <= 22; y += 2) {
      if (Math.hypot(x, y) <= 22) found.push(picture(at(x, y)))
    }
  }
  return middle(found)
}

// Whether a pixel of one star may be under the chord's line, or under another star that's raised.
function isCovered([x, y], star) {
  const line = document.querySelector(".constellation polyline")
  const point = new DOMPoint(x / devicePixelRatio, y / devicePixelRatio)
    .matrixTransform(line.getScreenCTM().inverse())
  const own = star.transform.baseVal[0].matrix
  const isOwn = it => Math.hypot(it.x - own.e, it.y - own.f) < 1
  return [...line.points].some(it => !isOwn(it) && Math.hypot(it.x - point.x, it.y - point.y) < 75)
    || [-6, -3, 0, 3, 6].some(dx => [-6, -3, 0, 3, 6].some(dy =>
      line.isPointInStroke(new DOMPoint(point.x + dx, point.y + dy))))
}

// The middle color of the deep star's points, or undefined if they're all hidden.
function deepColor(picture, star) {
  if (getComputedStyle(star.querySelector(".bright")).scale > 0.77) return undefined
  const deep = star.querySelector(".deep")
  const at = placing(deep)
  const tips = [...deep.points].filter((_, index) => index % 2 == 0)
  const pixels = tips.map(({ x, y }) => at(0.83 * x, 0.83 * y))
  return middle(pixels.filter(pixel => !isCovered(pixel, star)).map(picture))
}

const differ = (a, b) => a.some((channel, index) => Math.abs(channel - b[index]) > 8)

// Whether the line changes any of the ink in a star's middle, or anything within three units of it.
function isStruckOut(star, [whole, noLine, noInk]) {
  const at = placing(star.querySelector(".face"))
  for (let x = -36; x <= 36; x++) {
    for (let y = -36; y <= 36; y++) {
      if (!differ(noLine(at(x, y)), noInk(at(x, y)))) continue
      const near = [-3, 0, 3].flatMap(dx => [-3, 0, 3].map(dy => at(x + dx, y + dy)))
      if (near.some(pixel => differ(whole(pixel), noLine(pixel)))) return true
    }
  }
  return false
}

window.eye = {
  // Each tile's bright and deep colors, by its name.
  async colors(screenshot) {
    const picture = await decode(screenshot)
    return Object.fromEntries(stars().map(([name, star]) =>
      [name, { bright: brightColor(picture, star), deep: deepColor(picture, star) }]))
  },

  // The tiles whose writing the chord's line touches. It takes three screenshots: the whole page,
  // the page without the line, and that without the tiles' writing.
  async struckOut(screenshots) {
    const pictures = await Promise.all(screenshots.map(decode))
    return stars().filter(([_, star]) => isStruckOut(star, pictures)).map(([name]) => name)
  },

  // How many units show in white, of each stretch of the line whose stars have room for another
  // between them. It takes the first two of those screenshots.
  async lineShowing(screenshots) {
    const [whole, noLine] = await Promise.all(screenshots.map(decode))
    const line = document.querySelector(".constellation polyline")
    const at = placing(line)
    return [...line.points].slice(1).flatMap((to, index) => {
      const from = line.points[index]
      const length = Math.round(Math.hypot(to.x - from.x, to.y - from.y))
      if (length < 200) return []
      const along = (start, end, unit) => start + (end - start) * unit / length
      return [...Array(length).keys()]
        .map(unit => at(along(from.x, to.x, unit), along(from.y, to.y, unit)))
        .filter(pixel => brightness(whole(pixel)) > 720 && differ(whole(pixel), noLine(pixel)))
        .length
    })
  },
}
