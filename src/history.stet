// Follows patches through a series of surveys. The words in its claims are in specs/years.stet.

part specs/years

import ./ancestry { Family }
import ./cells { Cells, cell_limit }
import ./distance { Reach }
import ./islands
import ./origins { Origin }
import ./regions { Region }
import ./sightings
import ./sources { Source }
import ./spread { Damage }
import ./surveys { Survey }

pub data PatchName { year: u16, number: u32 }

// A patch of the survey before, and how many cells it shares with its child.
pub data Link { number: u32, shared: Int }

pub data PatchEntry {
  number: u32,
  damage: Damage,
  islands: Int,
  island_cells: Int,  // Only cells that are known to be healthy count.
  origin: Origin,
  parents: List<Link>,
  source: Source?,
  oldest: PatchName,  // its earliest ancestor, or else itself
}

// A patch of the survey before that has no child. `healthy` of its cells are now known to be so,
// and it's the source of the patches in `source_of`.
pub data Ended { number: u32, area: Int, healthy: Int, source_of: List<u32> = [] }

pub data Year {
  year: u16,
  year_before: u16?,
  total: Damage,
  new_within_reach: Int?,     // none without a reach, or without last year's survey
  at_risk: Int?,              // none without a reach
  patches: List<PatchEntry>,  // one for each patch of the survey, in the same order
  ended: List<Ended>,
}

pub fn follow(series: [Survey], reach: Reach? = none) -> List<Year> {
  require every at in 1..series.size { series[at - 1].year < series[at].year }

  // Each survey is measured against the one just before it, and the first against none.
  claim result.size == series.size
  claim if series.size > 0 { result[0].measures(series[0], none) }
  claim every at in 1..series.size { result[at].measures(series[at], series[at - 1]) }

  // Its patches' parents come from that survey too.
  claim if series.size > 0 { result[0].has_parents(series[0], []) }
  claim every at in 1..series.size { result[at].has_parents(series[at], series[at - 1].patches) }

  // So do their sources. With a reach, it also decides which are outbreaks.
  claim if series.size > 0 { result[0].follows_fronts(series[0], none, reach) }
  claim every at in 1..series.size { result[at].follows_fronts(series[at], series[at - 1], reach) }

  // Its lasting cells come from all the surveys before it.
  claim every at, survey in series { result[at].looks_back(survey, series[..at]) }

  // Each patch that ended has the count of its own cells that were found healthy.
  claim every at in 1..series.size {
    every each in result[at].ended { each.is_true_of(series[at - 1].patches, series[at]) }
  }

  claim every year in result { year.has_no_negative_count() }
  claim every year in result {
    every patch in year.patches { patch.is_seen_again_if_lasting(year.year) }
  }

  claim every year in result {
    every patch in year.patches { patch.origin_fits() }
  }

  lasting = sightings.lasting_cells(series)
  var years = List<Year>()
  for at, survey in series {
    invariant years.size == at

    year = if at == 0 {
      describe(survey, none, lasting[at], [], reach)
    } else {
      describe(survey, series[at - 1], lasting[at], years[at - 1].patches, reach)
    }

    proof shared_cells_look_back(year, survey, lasting[at], series[..at])
    years.push(year)
  }

  years
}

// `lasting` has the survey's lasting cells, and `earlier` the entries for the patches in `before`.
fn describe(
  survey: Survey,
  before: read Survey?,
  lasting: Cells,
  earlier: [PatchEntry],
  reach: Reach?,
) -> Year {
  proved require are_entries_for(earlier, patches_of(before))
  proved require if before is some(last) { not lasting.meets(last.healthy) }
  claim result.measures(survey, before)
  claim result.counts_as_lasting(survey, lasting) and result.has_no_negative_count()
  claim every patch in result.patches { patch.is_seen_again_if_lasting(survey.year) }
  claim result.has_parents(survey, patches_of(before))
  claim result.follows_fronts(survey, before, reach)
  claim every each in result.ended { each.is_true_of(patches_of(before), survey) }
  claim every patch in result.patches { patch.origin_fits() }

  family = if before is some(last) {
    ancestry.match_patches(last.patches, survey.patches)
  } else {
    ancestry.match_patches([], survey.patches)
  }

  found = if before is some(last) and reach is some(limit) {
    sources.find(last.patches, survey.patches, family.parents, lasting, limit)
  } else {
    List<Source?>.filled(survey.patches.size, none)
  }

  patches = List.filled_by(
    survey.patches.size,
    at => entry(survey, at, before, lasting, earlier, family, found[at], reach),
  )
  Year {
    year: survey.year,
    year_before: before?.year,
    total: spread.measure(survey.damaged, survey.year, before, lasting),
    new_within_reach: if reach is some(limit) {
      spread.new_within_reach(survey, before, limit)
    } else {
      none
    },
    at_risk: reach.map(limit => spread.at_risk(survey, limit)),
    ended: if before is some(last) { ended(last, survey, family, patches) } else { [] },
    patches,
  }
}

fn entry(
  survey: Survey,
  index: Size,
  before: read Survey?,
  lasting: Cells,
  earlier: [PatchEntry],
  family: Family,
  source: Source?,
  reach: Reach?,
) -> PatchEntry {
  proved require index < survey.patches.size and index < family.parents.size
  proved require are_entries_for(earlier, patches_of(before))
  proved require if before is some(last) { not lasting.meets(last.healthy) }
  proved require ancestry.are_parents(
    family.parents[index],
    patches_of(before),
    survey.patches[index],
  )
  proved require if reach is some(limit)
      and family.parents[index].is_empty()
      and not survey.patches[index].cells.meets(lasting) {
    sources.is_source(source, patches_of(before), survey.patches[index].cells, limit)
  } else {
    source is none
  }

  claim result.has_parents(survey.patches[index], patches_of(before))
  claim result.has_source(survey.patches[index], patches_of(before), reach)
  claim result.fits_surroundings(survey.patches[index], before, reach)
  claim result.number == survey.patches[index].number
  claim result.damage.measures(survey.patches[index].cells, survey.year, before)
  claim result.damage.lasting == survey.patches[index].cells.count_shared(lasting)
  claim result.damage.undated >= 0
  claim result.is_seen_again_if_lasting(survey.year)
  claim result.origin_fits()

  patch = survey.patches[index]
  parents = family.parents[index]
  damage = spread.measure(patch.cells, survey.year, before, lasting)
  enclosed = islands.of(patch.cells, survey.healthy)
  has_sibling = parents.any(parent => family.child_counts[parent.index] > 1)
  has_source = source is not none
  newness = origins.newness_of(patch.cells, damage, has_source, before, reach)
  origin = origins.origin(parents.size, has_sibling, damage.lasting > 0, has_source, newness)
  ancestors = parents.map(parent => earlier[parent.index].oldest)
  itself = PatchName { year: survey.year, number: patch.number }
  PatchEntry {
    number: patch.number,
    damage,
    islands: enclosed.count,
    island_cells: enclosed.area,
    origin,
    parents: parents.map(parent => Link {
      number: earlier[parent.index].number,
      shared: parent.shared,
    }),
    source,
    oldest: if source is some(near) {
      earlier[near.index].oldest
    } else {
      ancestors.min_by(name => (name.year, name.number)) else itself
    },
  }
}

fn ended(before: Survey, now: Survey, family: Family, entries: [PatchEntry]) -> List<Ended> {
  claim every each in result { each.is_true_of(before.patches, now) }

  var moves = Map<Size, List<u32>>()
  for each in entries {
    if each.source is some(source) { moves.get_or_insert(source.index, []).push(each.number) }
  }

  var found = List<Ended>()
  for index, patch in before.patches {
    area = patch.cells.area()
    if area == 0 or family.child_counts[index] > 0 { continue }
    healthy = patch.cells.intersection(now.healthy).area()
    found.push(Ended { number: patch.number, area, healthy, source_of: moves.get(index) else [] })
  }

  found
}
