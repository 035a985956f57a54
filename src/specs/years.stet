// The words that the claims in history.stet use, to say what each year's findings have to be.
part of history

// The total and each patch have their own figures, measured against `before`.
pub spec fn Year.measures(self, survey: Survey, before: read Survey?) -> Bool {
  @year == survey.year
    and @year_before == before?.year
    and @total.measures(survey.damaged, survey.year, before)
    and @patches.size == survey.patches.size
    and every at, patch in survey.patches {
      @patches[at].number == patch.number
        and @patches[at].damage.measures(patch.cells, survey.year, before)
    }
}

// The total and each patch count as lasting their cells that `past` last saw as damaged.
pub spec fn Year.looks_back(self, survey: Survey, past: [Survey]) -> Bool {
  opaque

  @total.lasting == spread.count_lasting(survey.damaged, past, cell_limit)
    and @patches.size == survey.patches.size
    and every at, patch in survey.patches {
      @patches[at].damage.lasting == spread.count_lasting(patch.cells, past, cell_limit)
    }
}

spec fn Year.counts_as_lasting(self, survey: Survey, lasting: Cells) -> Bool {
  @total.lasting == survey.damaged.count_shared(lasting)
    and @patches.size == survey.patches.size
    and every at, patch in survey.patches {
      @patches[at].damage.lasting == patch.cells.count_shared(lasting)
    }
}

proof fn shared_cells_look_back(year: Year, survey: Survey, lasting: Cells, past: [Survey]) {
  require sightings.are_lasting(lasting, survey, past), year.counts_as_lasting(survey, lasting)
  claim year.looks_back(survey, past)
}

// A cell that was counted as both new and lasting could leave a negative number undated.
spec fn Year.has_no_negative_count(self) -> Bool {
  @total.undated >= 0 and every patch in @patches { patch.damage.undated >= 0 }
}

// The entry names just those patches from `before` that share a cell with `patch`, and says how
// many each shares.
pub spec fn PatchEntry.has_parents(self, patch: Region, before: [Region]) -> Bool {
  (every parent in before {
    if parent.cells.meets(patch.cells) {
      any link in @parents { link.number == parent.number }
    }
  })
    and every link in @parents {
      any parent in before {
        parent.number == link.number
          and parent.cells.meets(patch.cells)
          and link.shared == parent.cells.count_shared(patch.cells)
      }
    }
}

pub spec fn Year.has_parents(self, survey: Survey, before: [Region]) -> Bool {
  @patches.size == survey.patches.size
    and every at, patch in survey.patches { @patches[at].has_parents(patch, before) }
}

// With a reach, a patch with no parent and no lasting cell has the nearest source, if there is one.
// No other patch has.
spec fn PatchEntry.has_source(self, patch: Region, before: [Region], reach: Reach?) -> Bool {
  (@origin == :near) == (@source is not none)
    and if reach is some(limit) and @parents.is_empty() and @damage.lasting == 0 {
      sources.is_source(@source, before, patch.cells, limit)
    } else {
      @source is none
    }
}

// A merge has several parents, a patch with no parent isn't said to come from one, and "spread"
// calls some of the patch new.
spec fn PatchEntry.origin_fits(self) -> Bool {
  match @origin {
    :outbreak | :source_unknown | :first_seen | :seen_again | :near => @parents.is_empty()
    :continued => @parents.size == 1 and @damage.new == 0
    :spread => @parents.size == 1 and @damage.new > 0
    :split => @parents.size == 1
    :merged | :split_and_merged => @parents.size > 1
  }
}

// With no parent, a patch is "seen again" just if some of it is lasting, and is its own earliest
// ancestor. No patch with a lasting cell is "first seen", or has a source.
spec fn PatchEntry.is_seen_again_if_lasting(self, year: u16) -> Bool {
  (@origin == :seen_again) == (@parents.is_empty() and @damage.lasting > 0)
    and (@source is none or @damage.lasting == 0)
    and (@origin != :seen_again or (@oldest.year == year and @oldest.number == @number))
    and (@origin != :first_seen or @damage.lasting == 0)
}

// A patch that could have come from damage nearby, seen or unseen, isn't called an outbreak. One
// that couldn't have isn't called "source unknown".
spec fn PatchEntry.fits_surroundings(
  self,
  patch: Region,
  before: read Survey?,
  reach: Reach?,
) -> Bool {
  is_all_new = @damage.area > 0 and @damage.new == @damage.area
  is_unexplained = is_all_new and @parents.is_empty() and @source is none
  is_clear = if reach is some(limit) {
    origins.was_healthy_around(patch.cells, before, limit)
  } else {
    true
  }

  (@origin == :outbreak) == (is_unexplained and is_clear)
    and (@origin == :source_unknown) == (is_unexplained and not is_clear)
}

spec fn Year.counts_within_reach(
  self,
  survey: Survey,
  before: read Survey?,
  reach: Reach?,
) -> Bool {
  limit = reach else return @at_risk is none and @new_within_reach is none
  spread.is_at_risk(@at_risk, survey, limit)
    and spread.is_new_within_reach(@new_within_reach, survey, before, limit)
}

spec fn Year.follows_fronts(self, survey: Survey, before: read Survey?, reach: Reach?) -> Bool {
  opaque

  @counts_within_reach(survey, before, reach)
    and @patches.size == survey.patches.size
    and every at, patch in survey.patches {
      @patches[at].has_source(patch, patches_of(before), reach)
        and @patches[at].fits_surroundings(patch, before, reach)
    }
}

// `healthy` is how many of that patch's cells `now` found healthy.
spec fn Ended.is_true_of(self, before: [Region], now: Survey) -> Bool {
  opaque

  any patch in before {
    patch.number == @number and @healthy == patch.cells.count_shared(now.healthy)
  }
}

// These are the patch's parents, and its source if it should have one.
spec fn Relatives.belong_to(self, patch: Region, comparison: Comparison) -> Bool {
  before = patches_of(comparison.before)
  was_there = not @parents.is_empty() or patch.cells.meets(comparison.lasting)
  ancestry.are_parents(@parents, before, patch)
    and if comparison.reach is some(limit) and not was_there {
      sources.is_source(@source, before, patch.cells, limit)
    } else {
      @source is none
    }
}

spec fn are_entries_for(entries: [PatchEntry], patches: [Region]) -> Bool {
  entries.size == patches.size and every at, patch in patches { entries[at].number == patch.number }
}

spec fn patches_of(survey: read Survey?) -> [Region] {
  if survey is some(found) { found.patches } else { [] }
}
