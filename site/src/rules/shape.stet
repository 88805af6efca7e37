// The chisel as a grid of cells. Row 0 is the head, which the hammer strikes, and the last row is
// the cutting edge.

pub const columns = 18
pub const rows = 64
pub const cell_count = 936

// The blade loses a cell from each side in every three rows.
pub const rows_per_taper = 3

// Cells are numbered in reading order, from the head to the edge.
pub type Cell = Int where 0 <= it < cell_count

pub data Site { column: Int, row: Int }

// Two cells that share a side.
pub data Link { first: Cell, second: Cell } where first != second

pub const sites: List<Site> = list_sites()
claim sites.size == cell_count and every site in sites { 0 <= site.row < rows }

pub const links: List<Link> = list_links(1, 0) + list_links(0, 1)

// The cells that have a side open to whatever surrounds the chisel.
pub const skin: List<Cell> = sites.filter(is_exposed).map(nearest_cell)

// These three cells are the ones that a smith keeps an eye on.
pub const edge: Cell = nearest_cell(Site { column: columns / 2, row: rows - 1 })
pub const core: Cell = nearest_cell(Site { column: columns / 2, row: rows / 3 })
pub const flank: Cell = nearest_cell(Site { column: 0, row: rows / 3 })

const row_starts: List<Int> = List.filled_by(rows, row => sites.count(site => site.row < row))

pub fn width(row: Int) -> Int { min(columns, 2 * (rows - row).ceil_div(rows_per_taper)) }

fn margin(row: Int) -> Int { (columns - width(row)) / 2 }

pub fn contains(site: Site) -> Bool {
  0 <= site.row < rows and margin(site.row) <= site.column < columns - margin(site.row)
}

// The cell at this site. For a site outside the steel, it's the closest cell in the closest row.
pub fn nearest_cell(site: Site) -> Cell {
  row = site.row.clamp(0, rows - 1)
  row_starts[row] + (site.column - margin(row)).clamp(0, width(row) - 1)
}

pub fn cells_in(row: Int) -> List<Cell> {
  require 0 <= row < rows
  claim never panics

  List.filled_by(width(row), k => Cell(row_starts[row] + k))
}

pub fn Site.shifted(self, across: Int, down: Int) -> Site {
  Site { column: @column + across, row: @row + down }
}

fn is_exposed(site: Site) -> Bool {
  [(1, 0), (-1, 0), (0, 1), (0, -1)].any(
    ((across, down)) => not contains(site.shifted(across, down))
  )
}

fn list_sites() -> List<Site> {
  List
    .filled_by(columns * rows, k => Site { column: k % columns, row: k / columns })
    .filter(contains)
}

// Links are used one after another. Listing every other link first, and then the rest, keeps heat
// from drifting toward one side of the chisel.
fn list_links(across: Int, down: Int) -> List<Link> {
  sites
    .filter(site => contains(site.shifted(across, down)))
    .sorted_by(site => (site.column * across + site.row * down) % 2)
    .map(site => Link {
      first: nearest_cell(site),
      second: nearest_cell(site.shifted(across, down)),
    })
}
