// How cells, their quarters and the units inside them are related to their sites.
part of cells

pub proof fn root_has_site() {
  claim root.is_at(Site { level: root_level, column: 0, row: 0 })
}

pub proof fn site_of_cell(cell: Cell, site: Site) {
  require cell.is_at(site)
  claim cell.site() == site, 0 <= site.level <= root_level, (site.level == 0) == (cell.width == 1)

  log2_of_power(site.level)
  holds_by_site(cell, site, Unit { x: cell.left, y: cell.bottom })
}

proof fn log2_of_power(level: Int) {
  require 0 <= level <= root_level
  claim log2(1 << level) == level

  if level > 0 { log2_of_power(level - 1) }
}

pub proof fn holds_by_site(cell: Cell, site: Site, unit: Unit) {
  require cell.is_at(site)
  claim cell.holds(unit) == (unit.site(site.level) == site)
}

pub proof fn site_of_quarter(cell: Cell, site: Site, number: Int) {
  require cell.is_at(site), cell.width > 1, 0 <= number < 4
  claim cell.quarter(number).is_at(site.quarter(number))
  claim cell.quarter_with(cell.quarter(number)) == number, cell.width % 2 == 0

  prove cell.width == 2 * (1 << (site.level - 1))
}

// A unit's site at one level is a quarter of its site at the level above.
pub proof fn sites_nest(unit: Unit, level: Int) {
  require 0 < level <= root_level
  claim unit.site(level - 1) == unit.site(level).quarter(unit.site(level - 1).number())

  prove line_of(unit.x, level) == line_of(unit.x, level - 1) / 2
  prove line_of(unit.y, level) == line_of(unit.y, level - 1) / 2
}
