// Runs in the page that visible.sh writes. A thing can be seen if the sheet looks different without
// it, so this catches one that's missing, pale, covered or out of place, whatever the cause.

const cellSize = 60;

// The sheets are drawn with this much room around them, to show what runs off the page.
const border = 100;

// The least difference in gray, out of 255, that counts. Site maps are often printed without color.
const leastContrast = 30;

// How many pixels each kind of thing has to change. These are about half of what the smallest does.
const leastPixels = {
  "text:not(.count)": 250,
  ".count": 65,
  "use": 400,
  ".rope": 55,
  "svg > path": 1000,
};

// Images that start loading now hold back the page's load event, which is when they're read.
function imageOf(svg, leftOut = []) {
  const copy = svg.cloneNode(true);
  const originals = [...svg.querySelectorAll("*")];
  copy.querySelectorAll("*").forEach((element, at) => {
    if (leftOut.includes(originals[at])) element.remove();
  });

  const width = svg.viewBox.baseVal.width + 2 * border;
  const height = svg.viewBox.baseVal.height + 2 * border;
  copy.setAttribute("viewBox", `${-border} ${-border} ${width} ${height}`);
  copy.setAttribute("width", width);
  copy.setAttribute("height", height);
  const image = new Image();
  image.src = "data:image/svg+xml," + encodeURIComponent(new XMLSerializer().serializeToString(copy));
  return image;
}

function onWhitePaper(image) {
  const context = new OffscreenCanvas(image.width, image.height).getContext("2d");
  context.fillStyle = "#fff";
  context.fillRect(0, 0, image.width, image.height);
  context.drawImage(image, 0, 0);
  return context.getImageData(0, 0, image.width, image.height);
}

// The pixels of one drawing that stand out from another's, in the sheet's coordinates.
function difference(shown, other) {
  const gray = (data, at) => 0.3 * data[at] + 0.59 * data[at + 1] + 0.11 * data[at + 2];
  const [data, otherData, width] = [shown.data, other.data, shown.width];
  const pixels = [];
  for (let at = 0; at < data.length; at += 4) {
    if (Math.abs(gray(data, at) - gray(otherData, at)) < leastContrast) continue;
    pixels.push({
      x: (at / 4) % width - border,
      y: Math.floor(at / 4 / width) - border,
      isGreen: data[at + 1] > data[at],
    });
  }

  return pixels;
}

const has = (box, { x, y }) => box.left <= x && x < box.right && box.top <= y && y < box.bottom;

function overlap(a, b) {
  return a.left < b.right && b.left < a.right && a.top < b.bottom && b.top < a.bottom;
}

function boxAround(pixels) {
  const [xs, ys] = [pixels.map(pixel => pixel.x), pixels.map(pixel => pixel.y)];
  const [left, right] = [Math.min(...xs), Math.max(...xs) + 1];
  return { left, right, top: Math.min(...ys), bottom: Math.max(...ys) + 1 };
}

function boxOf(rect) {
  const [left, top, width, height] = ["x", "y", "width", "height"].map(name => +rect.getAttribute(name));
  return { left, top, right: left + width, bottom: top + height };
}

function cellOf(element) {
  const [left, top] = ["x", "y"].map(name => element.getAttribute(name) - cellSize / 2);
  return { left, top, right: left + cellSize, bottom: top + cellSize };
}

const isTree = use => use.getAttributeNS("http://www.w3.org/1999/xlink", "href") === "#tree";

// Starts drawing a sheet, and returns a function that lists its faults once that's done.
function inspect(source) {
  const svg = new DOMParser().parseFromString(source, "image/svg+xml").documentElement;
  if (!(svg instanceof SVGSVGElement) || svg.querySelector("parsererror")) return () => ["isn't SVG"];

  const things = Object.entries(leastPixels).flatMap(([selector, least]) =>
    [...svg.querySelectorAll(selector)].map(element => ({ element, least, without: imageOf(svg, [element]) })));
  const [whole, blank] = [imageOf(svg), imageOf(svg, [...svg.children])];
  const page = { left: 0, top: 0, right: svg.viewBox.baseVal.width, bottom: svg.viewBox.baseVal.height };
  const grid = boxOf(svg.querySelector("rect[rx]"));

  return () => {
    const faults = [], sheet = onWhitePaper(whole), taken = [grid];
    const ink = difference(sheet, onWhitePaper(blank));
    if (!ink.every(pixel => has(page, pixel))) faults.push("runs off the page");

    for (const { element, least, without } of things) {
      const pixels = difference(sheet, onWhitePaper(without));
      const fault = problem => faults.push(`${problem}: ${element.outerHTML}`);
      if (pixels.length < least) fault(`shows only ${pixels.length} pixels`);
      if (element.matches("use, .count") && !pixels.every(pixel => has(cellOf(element), pixel))) {
        fault("strays from its cell");
      }

      if (element.matches("use")) {
        const isGreen = pixels.filter(pixel => pixel.isGreen).length > pixels.length / 2;
        if (isGreen !== isTree(element)) fault("has the wrong picture");
      }

      if (element.matches("text")) {
        const box = boxAround(pixels);
        if (taken.some(other => overlap(box, other))) fault("runs into the grid or other text");
        taken.push(box);
      }
    }

    // On a puzzle, any mark in a cell that has no tree could give a tent away.
    if (!svg.querySelector(".rope")) {
      const trees = [...svg.querySelectorAll("use")].filter(isTree).map(cellOf);
      const isClearOfLines = offset => 4 <= offset % cellSize && offset % cellSize < cellSize - 4;
      const isStray = pixel => has(grid, pixel)
        && isClearOfLines(pixel.x - grid.left)
        && isClearOfLines(pixel.y - grid.top)
        && !trees.some(tree => has(tree, pixel));
      if (ink.some(isStray)) faults.push("has a mark in an empty cell");
    }

    return faults;
  };
}

const sheets = [...document.querySelectorAll("script[data-name]")]
  .map(script => ({ name: script.dataset.name, faults: inspect(script.textContent) }));

window.onload = () => {
  const faults = sheets.flatMap(sheet => sheet.faults().map(fault => `${sheet.name} ${fault}`));
  document.body.textContent = faults.join("\n") || `${sheets.length} sheets can be seen`;
};
