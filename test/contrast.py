"""Measures how well things show, by comparing pictures of the page with and without them."""
import json

# For each box, gives the commonest colour among the pixels that differ by 3:1, which is WCAG's least
# contrast for a picture, and how many of the page's pixels those cover.
COMPARE = """async (pictures, boxes) => {
  const pens = await Promise.all(pictures.map(async text => {
    const bitmap = await createImageBitmap(new Blob([Uint8Array.from(atob(text), it => it.charCodeAt())]))
    const pen = new OffscreenCanvas(bitmap.width, bitmap.height).getContext("2d")
    pen.drawImage(bitmap, 0, 0)
    return pen
  }))
  const linear = byte => byte <= 10 ? byte / 3295 : ((byte / 255 + 0.055) / 1.055) ** 2.4
  const light = ([r, g, b]) => 0.2126 * linear(r) + 0.7152 * linear(g) + 0.0722 * linear(b) + 0.05
  return boxes.map(box => {
    if (box.width == 0) return {area: 0}
    const place = [box.x, box.y, box.width, box.height].map(it => it * devicePixelRatio)
    const [shown, hidden] = pens.map(pen => pen.getImageData(...place).data)
    const counts = new Map()
    let area = 0
    for (let at = 0; at < shown.length; at += 4) {
      const colour = shown.subarray(at, at + 3)
      const ratio = light(colour) / light(hidden.subarray(at, at + 3))
      if (Math.max(ratio, 1 / ratio) < 3) continue
      counts.set(`${colour}`, (counts.get(`${colour}`) ?? 0) + 1)
      area += devicePixelRatio ** -2
    }
    const commonest = [...counts].sort((a, b) => b[1] - a[1])[0]
    return {area, colour: commonest?.[0].split(",").map(Number)}
  })
}"""


def set_theme(tab, theme):
    """The theme is "dark" or "light", or None for no forced colours."""
    media = {"prefers-reduced-motion": "reduce"}
    if theme:
        media |= {"forced-colors": "active", "prefers-color-scheme": theme}
    features = [{"name": name, "value": value} for name, value in media.items()]
    tab.call("Emulation.setEmulatedMedia", features=features)


def ink(tab, selector, hiding="& { visibility: hidden !important }"):
    """What each match adds to the picture, where `hiding` is the CSS that takes it away."""
    tab.settle()
    boxes = tab.boxes(selector)
    assert boxes, f"nothing matches {selector}"
    pictures = [tab.call("Page.captureScreenshot", optimizeForSpeed=True)["data"]]
    tab.run(f"""{{
      const sheet = new CSSStyleSheet()
      sheet.replaceSync({json.dumps(f"{selector} {{ {hiding} }}")})
      document.adoptedStyleSheets.push(sheet)
    }}""")
    pictures.append(tab.call("Page.captureScreenshot", optimizeForSpeed=True)["data"])
    tab.run("document.adoptedStyleSheets.pop(), 0")
    return tab.run(f"({COMPARE})({json.dumps(pictures)}, {json.dumps(boxes)})")


def mesh_ink(tab, selector):
    """The same for just the borders of the cells in each match."""
    return ink(tab, selector, ".cell, .cells { stroke: none !important }")
