// The rules of a page, for claims to name. They're written from NOTES.md, in millimeters, and use
// none of the code that they judge.
import ./paper { Paper }
import ./puzzle { Site }

pub spec fn block_width(site: Site, cell: Int) -> Int { max((site.width + 1) * cell, 60) }

pub spec fn block_height(site: Site, cell: Int) -> Int { (site.height + 1) * cell + 8 }

// A band's top is measured from that of the first.
pub spec data Band { top: Int, width: Int, height: Int }

// The band that the last block is in, when they're set like words in this much room.
pub spec fn last_band(sites: [Site], cell: Int, room: Int) -> Band {
  site = sites.last() else return Band { top: 0, width: 0, height: 0 }
  (width, height) = (block_width(site, cell), block_height(site, cell))
  if sites.size == 1 { return Band { top: 0, width, height } }
  band = last_band(sites[..sites.size - 1], cell, room)
  if band.width + 8 + width <= room {
    Band { top: band.top, width: band.width + 8 + width, height: max(band.height, height) }
  } else {
    Band { top: band.top + band.height + 8, width, height }
  }
}

pub spec fn fits(paper: Paper, sites: [Site], cell: Int) -> Bool {
  band = last_band(sites, cell, paper.width - 20)
  band.top + band.height <= paper.height - 60
    and every site in sites { block_width(site, cell) <= paper.width - 20 }
}
