// Puzzles and layouts for tests to work on.
import ./maker { Edition, Grade, Recipe }
import ./page_layout { PageLayout }
import ./paper { Paper }
import ./puzzle { Site }

// These give both narrow sheets, whose words set their width, and wide ones, whose grid does.
pub type SheetSide = Int where 5 <= it <= 11

pub fn made(width: Int, height: Int, grade: Grade, seed: u64) -> Edition {
  maker.make(Recipe { site: Site { width, height }, grade, seed }) else panic("no puzzle was made")
}

pub fn arranged(paper: Paper, editions: [Edition]) -> PageLayout {
  page_layout.arrange(paper, editions.map(edition => edition.puzzle.site)) else panic("no fit")
}
