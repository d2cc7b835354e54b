// Lists what's wrong with the page's layout as it stands. layout.py runs this in the page.
function layoutFaults() {
  const panels = ".top-bar, .alert, .story, .oven-panel, .suggestion, .notebook, .workbench, .ticket, .parts-key"
  const faults = new Set()
  const all = selector => [...document.querySelectorAll(selector)].filter(each => each.checkVisibility())
  const box = element => element.getBoundingClientRect()
  const name = element => `${element.localName}.${element.classList[0] ?? ""} "${element.textContent.slice(0, 20)}"`

  // Edges are rounded to the pixel, so half of one is no fault.
  const fitsAcross = (inner, outer) => inner.left > outer.left - 0.5 && inner.right < outer.right + 0.5
  const fitsDown = (inner, outer) => inner.top > outer.top - 0.5 && inner.bottom < outer.bottom + 0.5
  const overlap = (a, b) =>
    Math.min(a.right, b.right) - Math.max(a.left, b.left) > 0.5 &&
    Math.min(a.bottom, b.bottom) - Math.max(a.top, b.top) > 0.5

  const page = document.documentElement
  if (page.scrollWidth > page.clientWidth) faults.add("the page scrolls sideways")
  if (all("dialog").some(each => each.scrollWidth > each.clientWidth)) faults.add("a dialog scrolls sideways")
  if (box(all(".bakehouse")[0]).width < 280) faults.add("the oven is too small to read")

  const expectApart = elements => elements.forEach((a, index) => {
    for (const b of elements.slice(0, index)) {
      if (overlap(box(a), box(b))) faults.add(`${name(a)} covers ${name(b)}`)
    }
  })

  expectApart(all(panels))
  for (const panel of all(`${panels}, .toasts`)) {
    if (!fitsAcross(box(panel), { left: 0, right: page.clientWidth })) faults.add(`${name(panel)} is off the page`)
    expectApart([...panel.querySelectorAll("button:not(.line), a")])

    // Each element and each run of text is inside its parent from side to side. From top to bottom
    // it's inside its button or its panel, unless it can be scrolled to.
    const walker = document.createTreeWalker(panel, NodeFilter.SHOW_ELEMENT | NodeFilter.SHOW_TEXT, node =>
      node.parentElement.closest("svg, .sr-only") ? NodeFilter.FILTER_REJECT : NodeFilter.FILTER_ACCEPT)
    const range = document.createRange()
    while (walker.nextNode()) {
      const node = walker.currentNode, parent = node.parentElement
      range.selectNode(node)
      const inner = node instanceof Text ? box(range) : box(node)
      if (inner.width == 0 || node.matches?.(".sr-only")) continue
      const holder = parent.closest("button, a, .pages") ?? panel
      if (!fitsAcross(inner, box(parent))) faults.add(`something spills out of ${name(parent)}`)
      if (!holder.matches(".pages") && !fitsDown(inner, box(holder))) {
        faults.add(`something spills over the top or bottom of ${name(holder)}`)
      }
    }
  }

  return [...faults]
}

// The same, both at the start and at the end of the animations that bring things onto the page.
function layoutFaultsWhileArriving() {
  const arrivals = document.getAnimations().filter(each => each.effect.target.matches("main :not(svg *)"))
  const atStart = arrivals.length > 0 ? layoutFaults() : []
  for (const each of arrivals) each.finish()
  const atEnd = layoutFaults()
  for (const each of arrivals) {
    each.pause()
    each.currentTime = 0
  }

  return atEnd.concat(atStart.filter(fault => !atEnd.includes(fault)).map(fault => `${fault}, as it arrives`))
}

// Holds the panels' animations at their start. Dialogs and toasts float, so theirs are skipped.
function holdArrivals() {
  const main = document.querySelector("main")
  main.style.display = "none"
  for (const each of document.getAnimations()) each.finish()
  main.style.display = ""
  for (const each of document.getAnimations()) each.pause()
}

// The widths on each side of every limit in the style sheets' media queries.
function widthsAtLimits() {
  const em = parseFloat(getComputedStyle(document.documentElement).fontSize)
  const rules = [...document.styleSheets].flatMap(sheet => [...sheet.cssRules]).map(rule => rule.cssText).join("\n")
  return [...rules.matchAll(/@media [^{]*width[^{\d]*([\d.]+)(px|r?em)/g)]
    .map(([, size, unit]) => Math.floor(size * (unit == "px" ? 1 : em)))
    .flatMap(limit => [limit, limit + 1])
}

// Opens an oven, presses some buttons, and returns each fault with the widths that have it. The page
// is in a frame, since Chromium now and then hangs if its window is resized thousands of times.
async function faultsAtWidths(number, labels, widths, heights) {
  const frame = Object.assign(document.createElement("iframe"), { src: `?oven=${number}`, width: 1280 })
  frame.style.cssText = "position: fixed; inset: 0; max-width: none; border: 0"
  document.documentElement.append(frame)
  const drawn = () => new Promise(done => setTimeout(done, 20))
  while (!frame.contentDocument?.querySelector(".oven-panel")) await drawn()
  const inside = frame.contentWindow
  for (const label of labels) {
    [...inside.document.querySelectorAll("button")].find(each => (each.ariaLabel ?? each.textContent) == label).click()
    await drawn()
  }

  inside.holdArrivals()
  const limits = inside.widthsAtLimits().filter(limit => limit >= widths[0])
  if (limits.length == 0) throw new Error("no limits were found in the style sheets")
  const found = {}
  for (const [turn, width] of [...new Set([...widths, ...limits])].sort((a, b) => a - b).entries()) {
    Object.assign(frame, { width, height: heights[turn % heights.length] })
    if (inside.innerWidth != width) throw new Error(`the frame is ${inside.innerWidth} wide, not ${width}`)
    for (const fault of inside.layoutFaultsWhileArriving()) (found[fault] ??= []).push(width)
  }

  frame.remove()
  return found
}
