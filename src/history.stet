// Follows patches through a series of surveys. The words in its claims are in specs/years.stet.

part specs/years

import ./ancestry { Family, Parent }
import ./cells { Cells, cell_limit }
import ./geometry/distance { Reach }
import ./islands
import ./origins { Origin }
import ./regions { Region }
import ./sightings
import ./sources { Source }
import ./spread { Damage }
import ./surveys { Survey }

pub data PatchName { year: u16, number: u32 }

// A patch of the survey before, and how many cells it shares with its child.
pub data Link { number: u32, shared: Int }

pub data PatchEntry {
  number: u32,
  damage: Damage,
  islands: Int,
  island_cells: Int,  // Only cells that are known to be healthy count.
  origin: Origin,
  parents: List<Link>,
  source: Source?,
  oldest: PatchName,  // its earliest ancestor, or else itself
}

// A patch of the survey before that has no child. `healthy` of its cells are now known to be so,
// and it's the source of the patches in `source_of`.
pub data Ended { number: u32, area: Int, healthy: Int, source_of: List<u32> = [] }

pub data Year {
  year: u16,
  year_before: u16?,
  total: Damage,
  new_within_reach: Int?,     // none without a reach, or without last year's survey
  at_risk: Int?,              // none without a reach
  patches: List<PatchEntry>,  // one for each patch of the survey, in the same order
  ended: List<Ended>,
}

pub fn follow(series: [Survey], reach: Reach? = none) -> List<Year> {
  require every at in 1..series.size { series[at - 1].year < series[at].year }

  // Each survey is measured against the one just before it, and the first against none.
  claim result.size == series.size
  claim if series.size > 0 { result[0].measures(series[0], none) }
  claim every at in 1..series.size { result[at].measures(series[at], series[at - 1]) }

  // Its patches' parents come from that survey too.
  claim if series.size > 0 { result[0].has_parents(series[0], []) }
  claim every at in 1..series.size { result[at].has_parents(series[at], series[at - 1].patches) }

  // So do their sources. With a reach, it also decides which are outbreaks.
  claim if series.size > 0 { result[0].follows_fronts(series[0], none, reach) }
  claim every at in 1..series.size { result[at].follows_fronts(series[at], series[at - 1], reach) }

  // Its lasting cells come from all the surveys before it.
  claim every at, survey in series { result[at].looks_back(survey, series[..at]) }

  // Each patch that ended has the count of its own cells that were found healthy.
  claim every at in 1..series.size {
    every each in result[at].ended { each.is_true_of(series[at - 1].patches, series[at]) }
  }

  claim every year in result { year.has_no_negative_count() }
  claim every year in result {
    every patch in year.patches { patch.is_seen_again_if_lasting(year.year) }
  }

  claim every year in result {
    every patch in year.patches { patch.origin_fits() }
  }

  lasting = sightings.lasting_cells(series)
  var years = List<Year>()
  for at, survey in series {
    invariant years.size == at

    comparison = Comparison {
      survey,
      lasting: lasting[at],
      before: if at == 0 { none } else { series[at - 1] },
      earlier: if at == 0 { [] } else { years[at - 1].patches },
      reach,
    }

    year = comparison.findings()
    proof shared_cells_look_back(year, survey, lasting[at], series[..at])
    years.push(year)
  }

  years
}

// A survey, with all that it's measured against.
type Comparison {
  survey: read Survey,
  lasting: read Cells,  // its lasting cells
  before: read Survey?,
  earlier: [PatchEntry],  // the entries for the patches in `before`
  reach: Reach?,
}
  claim are_entries_for(@earlier, patches_of(@before))
  claim if @before is some(last) { not @lasting.meets(last.healthy) }

// How one patch is tied to the survey before.
data Relatives { parents: [Parent], has_sibling: Bool, source: Source? }

fn Comparison.findings(self) -> Year {
  claim result.measures(@survey, @before)
  claim result.counts_as_lasting(@survey, @lasting) and result.has_no_negative_count()
  claim every patch in result.patches { patch.is_seen_again_if_lasting(@survey.year) }
  claim result.has_parents(@survey, patches_of(@before))
  claim result.follows_fronts(@survey, @before, @reach)
  claim every each in result.ended { each.is_true_of(patches_of(@before), @survey) }
  claim every patch in result.patches { patch.origin_fits() }

  family = if @before is some(last) {
    ancestry.match_patches(last.patches, @survey.patches)
  } else {
    ancestry.match_patches([], @survey.patches)
  }

  found = if @before is some(last) and @reach is some(limit) {
    sources.find(last.patches, @survey.patches, family.parents, @lasting, limit)
  } else {
    List<Source?>.filled(@survey.patches.size, none)
  }

  patches = List.filled_by(@survey.patches.size, at => {
    parents = family.parents[at]
    has_sibling = parents.any(parent => family.child_counts[parent.index] > 1)
    @entry(@survey.patches[at], Relatives { parents, has_sibling, source: found[at] })
  })

  Year {
    year: @survey.year,
    year_before: @before?.year,
    total: spread.measure(@survey.damaged, @survey.year, @before, @lasting),
    new_within_reach: if @reach is some(limit) {
      spread.new_within_reach(@survey, @before, limit)
    } else {
      none
    },
    at_risk: @reach.map(limit => spread.at_risk(@survey, limit)),
    ended: if @before is some(last) { ended(last, @survey, family, patches) } else { [] },
    patches,
  }
}

fn Comparison.entry(self, patch: Region, relatives: Relatives) -> PatchEntry {
  proved require relatives.belong_to(patch, self)
  claim result.has_parents(patch, patches_of(@before))
  claim result.has_source(patch, patches_of(@before), @reach)
  claim result.fits_surroundings(patch, @before, @reach)
  claim result.number == patch.number
  claim result.damage.measures(patch.cells, @survey.year, @before)
  claim result.damage.lasting == patch.cells.count_shared(@lasting)
  claim result.damage.undated >= 0
  claim result.is_seen_again_if_lasting(@survey.year)
  claim result.origin_fits()

  Relatives { parents, has_sibling, source } = relatives
  has_source = source is not none
  damage = spread.measure(patch.cells, @survey.year, @before, @lasting)
  newness = origins.newness_of(patch.cells, damage, has_source, @before, @reach)
  enclosed = islands.of(patch.cells, @survey.healthy)
  PatchEntry {
    number: patch.number,
    damage,
    islands: enclosed.count,
    island_cells: enclosed.area,
    origin: origins.origin(parents.size, has_sibling, damage.lasting > 0, has_source, newness),
    parents: parents.map(parent => Link {
      number: @earlier[parent.index].number,
      shared: parent.shared,
    }),
    source,
    oldest: @oldest_ancestor(relatives) else PatchName { year: @survey.year, number: patch.number },
  }
}

fn Comparison.oldest_ancestor(self, relatives: Relatives) -> PatchName? {
  if relatives.source is some(source) { return @earlier[source.patch.index].oldest }
  ancestors = relatives.parents.map(parent => @earlier[parent.index].oldest)
  ancestors.min_by(name => (name.year, name.number))
}

fn ended(before: Survey, now: Survey, family: Family, entries: [PatchEntry]) -> List<Ended> {
  claim every each in result { each.is_true_of(before.patches, now) }

  var moves = Map<Size, List<u32>>()
  for each in entries {
    if each.source is some(source) {
      moves.get_or_insert(source.patch.index, []).push(each.number)
    }
  }

  var found = List<Ended>()
  for index, patch in before.patches {
    area = patch.cells.area()
    if area == 0 or family.child_counts[index] > 0 { continue }
    healthy = patch.cells.intersection(now.healthy).area()
    found.push(Ended { number: patch.number, area, healthy, source_of: moves.get(index) else [] })
  }

  found
}
