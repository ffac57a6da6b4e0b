// Reads a screen as it's laid out on paper. A scene can't, since it doesn't see where a line ends.

// Lays out the tab's screen on A4 portrait, inside margins of 1 cm.
export async function onPaper(tab) {
  const paper = { width: 718, height: 1047, deviceScaleFactor: 1, mobile: false };
  await tab.send("Emulation.setScrollbarsHidden", { hidden: true });
  await tab.send("Emulation.setDeviceMetricsOverride", paper);
  await tab.send("Emulation.setEmulatedMedia", { media: "print" });
  return tab.evaluate(read);
}

// This runs in the page. A word ends at a space, or after a hyphen or a dash.
// - `tables` has the text of each table's cells, under its label.
// - `split` has the words that are on more than one line.
// - `cutOff` has those that leave the paper, their own cell or a box that would hide them.
// - `overlapping` has those that are printed on another.
function read() {
  const words = [];
  const texts = document.createTreeWalker(document.body, NodeFilter.SHOW_TEXT);
  for (let node; (node = texts.nextNode()); ) {
    const parent = node.parentElement;
    if (!parent.checkVisibility() || parent.closest(".sr-only")) continue;
    for (const { 0: text, index } of node.data.matchAll(/[^\s–—-]+[–—-]?/g)) {
      const range = new Range();
      range.setStart(node, index);
      range.setEnd(node, index + text.length);
      words.push({ text, parent, boxes: [...range.getClientRects()].filter((it) => it.width > 0) });
    }
  }

  const isSplit = ({ boxes }) => boxes.some((it) => it.top > boxes[0].top + it.height / 2);

  function isCutOff({ parent, boxes }) {
    for (let outer = parent; outer; outer = outer.parentElement) {
      if (!outer.matches("th, td, html") && getComputedStyle(outer).overflowX === "visible") continue;
      const { left, right } = outer.getBoundingClientRect();
      if (boxes.some((it) => it.left < left - 1 || it.right > right + 1)) return true;
    }

    return false;
  }

  // A heading's lines are set closer than its letters are high, so only their middles count.
  const meet = (a, b) =>
    Math.min(a.right, b.right) - Math.max(a.left, b.left) > 1
    && Math.min(a.bottom, b.bottom) - Math.max(a.top, b.top) > Math.min(a.height, b.height) / 3;
  const placed = words.flatMap(({ text, boxes }) => boxes.map((box) => ({ text, box })))
    .sort((a, b) => a.box.top - b.box.top);
  const overlapping = [];
  for (const [n, { text, box }] of placed.entries()) {
    for (let next = n + 1; placed[next]?.box.top < box.bottom; next++) {
      if (meet(box, placed[next].box)) overlapping.push([text, placed[next].text]);
    }
  }

  const cells = (row) => [...row.cells].map((it) => it.innerText.replace(/\s+/g, " ").trim());
  const tables = [...document.querySelectorAll("table")].map((it) => [it.ariaLabel, [...it.rows].map(cells)]);
  return {
    tables: Object.fromEntries(tables),
    split: words.filter(isSplit).map((it) => it.text),
    cutOff: words.filter(isCutOff).map((it) => it.text),
    overlapping,
  };
}
