// Why the far pairs and the touching boxes have the points that they should.
part of plan

// The place in a window that an offset leads from to a quarter, if it's inside.
spec fn place_from(quarter: Int, offset: Offset) -> Int? {
  (column, row) = (2 + quarter % 2 - offset.across, 2 + quarter / 2 - offset.up)
  if 0 <= quarter < 4 and 0 <= column < side and 0 <= row < side {
    side * row + column
  } else {
    none
  }
}

spec fn family_links(family: Family, quarter: Int, offset: Offset) -> [Link] {
  at = place_from(quarter, offset) else return []
  (target, source) = (family.children[quarter], family.window[at])
  if target == 0 or source == 0 { [] } else { [Link { target, source }] }
}

spec fn quarter_links(families: [Family], quarter: Int, offset: Offset) -> [Link] {
  claim place_from(quarter, offset) is not none or result.is_empty()

  last = families.last() else return []
  quarter_links(families[..families.size - 1], quarter, offset)
    + family_links(last, quarter, offset)
}

// The links to the first few quarters.
spec fn links_to(count: Int, families: [Family], offset: Offset) -> [Link] {
  if count <= 0 {
    []
  } else {
    links_to(count - 1, families, offset) + quarter_links(families, count - 1, offset)
  }
}

proof fn slot_holds(id: Int, site: Site, boxes: [Box], tree: Tree, at: Int) {
  require is_slot(id, site, boxes, tree), tree.stands(at)
  claim 0 <= id < boxes.size, boxes[id].holds(at) == (tree.site_of(at, site.level) == site)
  claim id != 0 or not boxes[id].holds(at)
}

proof fn family_links_cover(
  level: Level,
  family: Family,
  quarter: Quarter,
  offset: Offset,
  t: Int,
  s: Int,
) {
  require is_laid_out(family, level.layout, level.targets, level.sources, level.depth)
  require level.layout.is_pair(t, s), offset.is_far()
  claim level.times_linked(family_links(family, quarter, offset), t, s) == Int(
    offset == level.offset_between(t, s) and level.target_site(t) == family.site.quarter(quarter)
  )

  unfold is_laid_out(family, level.layout, level.targets, level.sources, level.depth)
  unfold level.offset_between(t, s)
  slot_holds(
    family.children[quarter],
    family.site.quarter(quarter),
    level.targets,
    level.layout.target_tree(),
    t,
  )
  if place_from(quarter, offset) is some(at) {
    slot_holds(
      family.window[at],
      site_in_window(family.site, at),
      level.sources,
      level.layout.source_tree,
      s,
    )
    place_is_from(family.site, quarter, offset, at)
  }
}

proof fn place_is_from(parent: Site, quarter: Quarter, offset: Offset, at: Int) {
  require place_from(quarter, offset) == at
  claim site_in_window(parent, at).column == parent.quarter(quarter).column - offset.across
  claim site_in_window(parent, at).row == parent.quarter(quarter).row - offset.up
  claim site_in_window(parent, at).parent().is_near(parent)
}

proof fn quarter_links_cover(
  level: Level,
  families: [Family],
  quarter: Quarter,
  offset: Offset,
  t: Int,
  s: Int,
) {
  require level.has_families(families), level.layout.is_pair(t, s), offset.is_far()
  claim level.times_linked(quarter_links(families, quarter, offset), t, s)
    == if offset == level.offset_between(t, s) and level.target_site(t).number() == quarter {
      level.holders(families, t)
    } else {
      0
    }

  if families.last() is some(last) {
    quarter_links_cover(level, families[..families.size - 1], quarter, offset, t, s)
    family_links_cover(level, last, quarter, offset, t, s)
  }
}

proof fn far_links_cover(level: Level, families: [Family], offset: Offset, t: Int, s: Int) {
  require level.has_families(families), level.layout.is_pair(t, s), offset.is_far()
  claim level.times_linked(far_links(families, offset), t, s)
    == if offset == level.offset_between(t, s) { level.holders(families, t) } else { 0 }

  prove far_links(families, offset)
    == quarter_links(families, 0, offset)
      + quarter_links(families, 1, offset)
      + quarter_links(families, 2, offset)
      + quarter_links(families, 3, offset)

  quarter_links_cover(level, families, 0, offset, t, s)
  quarter_links_cover(level, families, 1, offset, t, s)
  quarter_links_cover(level, families, 2, offset, t, s)
  quarter_links_cover(level, families, 3, offset, t, s)
}

proof fn family_links_lead(level: Level, family: Family, quarter: Quarter, offset: Offset) {
  require is_laid_out(family, level.layout, level.targets, level.sources, level.depth)
  claim level.all_lead(family_links(family, quarter, offset), offset)

  if place_from(quarter, offset) is some(at)
      and family.children[quarter] != 0
      and family.window[at] != 0 {
    (to, from) = (family.site.quarter(quarter), site_in_window(family.site, at))
    cells_lead(
      level.target_at(family.children[quarter]).cell,
      level.source_at(family.window[at]).cell,
      to,
      from,
      offset,
      level.depth,
    )
  }
}

proof fn cells_lead(target: Cell, source: Cell, to: Site, from: Site, offset: Offset, depth: Int) {
  require target.is_at(to),
    source.is_at(from),
    to.level == cells.root_level - depth,
    from.level == to.level
  require from.column == to.column - offset.across, from.row == to.row - offset.up
  claim is_from(target, source, offset, depth)
}

proof fn quarter_links_lead(level: Level, families: [Family], quarter: Quarter, offset: Offset) {
  require level.has_families(families)
  claim level.all_lead(quarter_links(families, quarter, offset), offset)

  if families.last() is some(last) {
    quarter_links_lead(level, families[..families.size - 1], quarter, offset)
    family_links_lead(level, last, quarter, offset)
  }
}

proof fn far_links_lead(level: Level, families: [Family], offset: Offset) {
  require level.has_families(families)
  claim level.all_lead(far_links(families, offset), offset)

  prove every count in 0..5 { level.all_lead(links_to(count, families, offset), offset) } by {
    if count > 0 { quarter_links_lead(level, families, count - 1, offset) }
  }
}

proof fn child_covers(level: Level, family: Family, quarter: Quarter, t: Int, s: Int) {
  require is_laid_out(family, level.layout, level.targets, level.sources, level.depth),
    level.layout.is_pair(t, s)

  site = family.site.quarter(quarter)
  claim level.target_at(family.children[quarter]).holds(t) == (level.target_site(t) == site)
  claim level.times_among(family.touching(quarter), s) == Int(site.is_near(level.source_site(s)))

  near = family.touching(quarter)

  one_neighbor(level, near, site, s)
}

proof fn one_neighbor(level: Level, near: [Id], site: Site, s: Int) {
  from = level.source_site(s)

  require near.size == 9, from.level == site.level
  require every k in 0..9 {
    level.source_at(near[k]).holds(s) == (from == neighbor(site, k))
  }

  claim level.times_among(near, s) == Int(site.is_near(from))
}

// The pairs that an offset lists have just the points whose boxes are that far apart.
pub proof fn far_links_are_right(level: Level, families: [Family], offset: Offset) {
  require level.has_families(families), offset.is_far()

  links = far_links(families, offset)
  claim every t: Int, s: Int {
    if level.layout.is_pair(t, s) {
      level.times_linked(links, t, s)
        == if offset == level.offset_between(t, s) { level.holders(families, t) } else { 0 }
    }
  } by {
    far_links_cover(level, families, offset, t, s)
  }

  claim level.all_lead(links, offset)

  far_links_lead(level, families, offset)
}

pub proof fn far_offsets_are_all_there() {
  claim every offset: Offset { times_listed(far_offsets, offset) == Int(offset.is_far()) }
}

// A child has just the targets at its site, and the boxes that touch it have each source that's
// near them once.
pub proof fn child_is_right(level: Level, family: Family, quarter: Quarter) {
  require is_laid_out(family, level.layout, level.targets, level.sources, level.depth)

  box = level.target_at(family.children[quarter])
  claim every t: Int, s: Int {
    if level.layout.is_pair(t, s) {
      box.holds(t) == (level.target_site(t) == family.site.quarter(quarter))
        and (not box.holds(t)
          or level.times_among(family.touching(quarter), s) == Int(level.are_near(t, s)))
    }
  } by {
    child_covers(level, family, quarter, t, s)
  }

  claim family.children[quarter] != 0 or box.size() == 0
}
