// Runs in the page that visible.sh writes. A thing can be seen if the sheet looks different without
// it, so this catches one that's missing, pale, covered or out of place, whatever the cause.

const cellSize = 60;
const pixelsPerMm = 5;

// The sheets are drawn with this much room around them, to show what runs off their edges.
const border = 100;

// The least difference in gray, out of 255, that counts. Site maps are often printed without color.
const leastContrast = 30;

// How many pixels each kind of thing has to change. These are about half of what the smallest does.
const leastPixels = {
  "text:not(.count)": 250,
  ".count": 65,
  "use": 400,
  ".rope": 55,
  "svg > path": 1000,
};

const lengthInMm = (svg, side) => parseInt(svg.getAttribute(side));

// Images that start loading now hold back the page's load event, which is when they're read.
function imageOf(svg, leftOut = []) {
  const copy = svg.cloneNode(true);
  const originals = [...svg.querySelectorAll("*")];
  copy.querySelectorAll("*").forEach((element, at) => {
    if (leftOut.includes(originals[at])) element.remove();
  });

  const width = lengthInMm(svg, "width") * pixelsPerMm + 2 * border;
  const height = lengthInMm(svg, "height") * pixelsPerMm + 2 * border;
  const unitsPerPixel = svg.viewBox.baseVal.width / (width - 2 * border);
  copy.setAttribute("viewBox", [-border, -border, width, height].map(n => n * unitsPerPixel).join(" "));
  copy.setAttribute("width", width);
  copy.setAttribute("height", height);
  const image = new Image();
  image.src = "data:image/svg+xml," + encodeURIComponent(new XMLSerializer().serializeToString(copy));
  return image;
}

function onWhitePaper(image) {
  const context = new OffscreenCanvas(image.width, image.height).getContext("2d");
  context.fillStyle = "#fff";
  context.fillRect(0, 0, image.width, image.height);
  context.drawImage(image, 0, 0);
  return context.getImageData(0, 0, image.width, image.height);
}

// The pixels of one drawing that stand out from another's, in the sheet's coordinates.
function difference(shown, other) {
  const gray = (data, at) => 0.3 * data[at] + 0.59 * data[at + 1] + 0.11 * data[at + 2];
  const [data, otherData, width] = [shown.data, other.data, shown.width];
  const pixels = [];
  for (let at = 0; at < data.length; at += 4) {
    if (Math.abs(gray(data, at) - gray(otherData, at)) < leastContrast) continue;
    pixels.push({
      x: (at / 4) % width - border,
      y: Math.floor(at / 4 / width) - border,
      isGreen: data[at + 1] > data[at],
    });
  }

  return pixels;
}

const has = (box, { x, y }) => box.left <= x && x < box.right && box.top <= y && y < box.bottom;

function overlap(a, b) {
  return a.left < b.right && b.left < a.right && a.top < b.bottom && b.top < a.bottom;
}

function boxAround(pixels) {
  const [xs, ys] = [pixels.map(pixel => pixel.x), pixels.map(pixel => pixel.y)];
  const [left, right] = [Math.min(...xs), Math.max(...xs) + 1];
  return { left, right, top: Math.min(...ys), bottom: Math.max(...ys) + 1 };
}

function boxOf(rect) {
  const [left, top, width, height] = ["x", "y", "width", "height"].map(name => +rect.getAttribute(name));
  return { left, top, right: left + width, bottom: top + height };
}

function cellOf(element) {
  const [left, top] = ["x", "y"].map(name => element.getAttribute(name) - cellSize / 2);
  return { left, top, right: left + cellSize, bottom: top + cellSize };
}

const isTree = use => use.getAttributeNS("http://www.w3.org/1999/xlink", "href") === "#tree";

// Where a part of a page may put ink: the top 20 mm inside the margin, the bottom 20 mm, or between.
function roomFor(svg, part) {
  const [width, height] = [lengthInMm(svg, "width"), lengthInMm(svg, "height")];
  const strip = part.matches(".title, .name") ? [10, 30]
    : part.matches(".note") ? [height - 30, height - 10]
    : [30, height - 30];
  const [left, right, top, bottom] = [10, width - 10, ...strip].map(mm => mm * pixelsPerMm);
  return { left, right, top, bottom };
}

// A page's parts are its lines of words and its figures, each of which is a sheet's, scaled.
function inspectPage(svg) {
  const elements = [...svg.querySelectorAll("text:not(.count), g[transform]")];
  const parts = elements.map(element => ({ element, without: imageOf(svg, [element]) }));
  const [whole, bare, blank] = [[], elements, [...svg.children]].map(leftOut => imageOf(svg, leftOut));
  const unclipped = imageOf(svg, [...svg.querySelectorAll("clipPath")]);

  return () => {
    const faults = [], page = onWhitePaper(whole), taken = [];
    const inkOf = image => difference(onWhitePaper(image), onWhitePaper(blank));
    if (inkOf(bare).length > 0) faults.push("has a stray mark");

    const { left, right } = roomFor(svg, elements[0]);
    if (!inkOf(unclipped).every(({ x }) => left <= x && x < right)) faults.push("is too wide");

    for (const { element, without } of parts) {
      const pixels = difference(page, onWhitePaper(without));
      const [box, room] = [boxAround(pixels), roomFor(svg, element)];
      const fault = problem => faults.push(`${problem}: ${element.cloneNode().outerHTML}`);
      if (pixels.length < leastPixels["text:not(.count)"]) fault(`shows only ${pixels.length} pixels`);
      if (!pixels.every(pixel => has(room, pixel))) fault("leaves its part of the page");
      if (taken.some(other => overlap(box, other))) fault("runs into another part");
      taken.push(box);
    }

    return faults;
  };
}

// Starts drawing a sheet, and returns a function that lists its faults once that's done.
function inspect(name, source) {
  const svg = new DOMParser().parseFromString(source, "image/svg+xml").documentElement;
  if (!(svg instanceof SVGSVGElement) || svg.querySelector("parsererror")) return () => ["isn't SVG"];
  if (name.includes("tents-page-")) return inspectPage(svg);

  const things = Object.entries(leastPixels).flatMap(([selector, least]) =>
    [...svg.querySelectorAll(selector)].map(element => ({ element, least, without: imageOf(svg, [element]) })));
  const [whole, blank] = [imageOf(svg), imageOf(svg, [...svg.children])];
  const edges = { left: 0, top: 0, right: svg.viewBox.baseVal.width, bottom: svg.viewBox.baseVal.height };
  const grid = boxOf(svg.querySelector("rect[rx]"));

  return () => {
    const faults = [], sheet = onWhitePaper(whole), taken = [grid];
    const ink = difference(sheet, onWhitePaper(blank));
    if (!ink.every(pixel => has(edges, pixel))) faults.push("runs off the sheet");

    for (const { element, least, without } of things) {
      const pixels = difference(sheet, onWhitePaper(without));
      const fault = problem => faults.push(`${problem}: ${element.outerHTML}`);
      if (pixels.length < least) fault(`shows only ${pixels.length} pixels`);
      if (element.matches("use, .count") && !pixels.every(pixel => has(cellOf(element), pixel))) {
        fault("strays from its cell");
      }

      if (element.matches("use")) {
        const isGreen = pixels.filter(pixel => pixel.isGreen).length > pixels.length / 2;
        if (isGreen !== isTree(element)) fault("has the wrong picture");
      }

      if (element.matches("text")) {
        const box = boxAround(pixels);
        if (taken.some(other => overlap(box, other))) fault("runs into the grid or other text");
        taken.push(box);
      }
    }

    // On a puzzle, any mark in a cell that has no tree could give a tent away.
    if (!svg.querySelector(".rope")) {
      const trees = [...svg.querySelectorAll("use")].filter(isTree).map(cellOf);
      const isClearOfLines = offset => 4 <= offset % cellSize && offset % cellSize < cellSize - 4;
      const isStray = pixel => has(grid, pixel)
        && isClearOfLines(pixel.x - grid.left)
        && isClearOfLines(pixel.y - grid.top)
        && !trees.some(tree => has(tree, pixel));
      if (ink.some(isStray)) faults.push("has a mark in an empty cell");
    }

    return faults;
  };
}

const sheets = [...document.querySelectorAll("script[data-name]")]
  .map(script => ({ name: script.dataset.name, faults: inspect(script.dataset.name, script.textContent) }));

window.onload = () => {
  const faults = sheets.flatMap(sheet => sheet.faults().map(fault => `${sheet.name} ${fault}`));
  document.body.textContent = faults.join("\n") || `${sheets.length} sheets can be seen`;
};
