// What a tally stands for, and why adding to it keeps that true.
part of tally

spec fn Extent.is_known(self) -> Bool { self is :absent | :measured(_) }

spec fn Extent.is_in(self, unit: Str) -> Bool {
  self is :absent or (self is :measured(measure) and measure.unit == unit)
}

spec fn Extent.fits(self, scale: Scale) -> Bool {
  if self is :measured(measure) { measure.quantity.fits(scale) }
}

spec fn Extent.size(self, scale: Scale) -> Int {
  if self is :measured(measure) { measure.quantity.in_parts(scale) } else { 0 }
}

spec fn Extent.is_sum_of(self, a: Extent, b: Extent) -> Bool {
  (self is :absent) == (a is :absent and b is :absent)
    and (if @is_known() { a.is_known() and b.is_known() })
    and (every unit: Text { @is_in(unit) == (a.is_in(unit) and b.is_in(unit)) })
    and every scale: Scale {
      if a.fits(scale) and b.fits(scale) {
        @fits(scale) and if @is_known() { @size(scale) == a.size(scale) + b.size(scale) }
      }
    }
}

pub spec fn Tally.extent(self, side: Side) -> Extent {
  if side is :adjuster { @adjuster.extent } else { @contractor.extent }
}

pub spec fn Tally.has(self, side: Side) -> Bool { @extent(side) is not :absent }

pub spec fn Tally.is_known(self) -> Bool {
  @adjuster.extent.is_known() and @contractor.extent.is_known()
}

pub spec fn Tally.is_in(self, unit: Str) -> Bool {
  @adjuster.extent.is_in(unit) and @contractor.extent.is_in(unit)
}

pub spec fn Tally.fits(self, scale: Scale) -> Bool {
  @adjuster.extent.fits(scale) and @contractor.extent.fits(scale)
}

pub spec fn Tally.excess(self, side: Side, scale: Scale) -> Int {
  @extent(side).size(scale) - @extent(side.other()).size(scale)
}

pub spec fn Tally.is_sum_of(self, a: Tally, b: Tally) -> Bool {
  @adjuster.extent.is_sum_of(a.adjuster.extent, b.adjuster.extent)
    and @contractor.extent.is_sum_of(a.contractor.extent, b.contractor.extent)
}

// This is what `before` comes to with these parts of one side's line.
spec fn Tally.has_added(self, before: Tally, side: Side, parts: [Part], task: Str) -> Bool {
  (had, has) = (before.extent(side), @extent(side))
  @extent(side.other()) == before.extent(side.other())
    and (has is :absent) == (had is :absent and not parts.any(part => part.task == task))
    and (if has.is_known() { had.is_known() })
    and (every unit: Text {
      has.is_in(unit) == (had.is_in(unit) and are_in(parts, task, unit))
    })
    and every scale: Scale {
      if had.fits(scale) and parts_fit(parts, scale) {
        has.fits(scale)
          and if has.is_known() {
            has.size(scale) == had.size(scale) + quantity_of(parts, task, scale)
          }
      }
    }
}

proof fn one_more_part(
  start: Tally,
  before: Tally,
  after: Tally,
  side: Side,
  parts: [Part],
  part: Part,
  task: Str,
) {
  require before.has_added(start, side, parts, task)
  require after.extent(side.other()) == before.extent(side.other())
  require if part.task == task {
    after.extent(side).is_sum_of(
      before.extent(side),
      if part.measure is some(measure) { :measured(measure) } else { :unstated },
    )
  } else {
    after.extent(side) == before.extent(side)
  }

  claim after.has_added(start, side, parts + [part], task)
}

proof fn one_more_line(before: Tally, after: Tally, lines: [Line], line: Line, task: Str) {
  require before.adds_up(lines, task), after.has_added(before, line.side, line.contents.parts, task)
  claim after.adds_up(lines + [line], task)
}
