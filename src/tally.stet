// Adds up how much of each task the two sides of a group have.
import ./catalog { Form, Part }
import ./estimate { Line, Side }
import ./fraction { Scale }
import ./units { Measure }

part proofs/tally

// How much of a task one side has. It's unstated if a lump sum or a bundle gives no quantity for
// it, and mixed if that side's own units don't convert.
pub type Extent = absent | measured(Measure) | unstated | mixed

fn Extent.plus(self, more: Extent) -> Extent {
  claim result.is_sum_of(self, more)

  match (self, more) {
    (:absent, _) => more
    (_, :absent) => self
    (:measured(sum), :measured(measure)) if sum.unit == measure.unit =>
      :measured(Measure { quantity: sum.quantity.plus(measure.quantity), unit: sum.unit })
    (:measured(_), :measured(_)) | (:mixed, _) | (_, :mixed) => :mixed
    (:unstated, _) | (_, :unstated) => :unstated
  }
}

fn Extent.is_nothing(self) -> Bool {
  self is :absent or (self is :measured(net) and net.quantity.is_zero())
}

// These deductions of a task come to more than this much work. That can't be told of work that has
// no quantity, and a deduction that has none, or is in another unit, may be very little.
pub fn Extent.is_overdrawn_by(self, deductions: [Part]) -> Bool {
  :measured(work) = self else return self is :absent and not deductions.is_empty()
  var net = work.quantity
  for part in deductions {
    if part.measure is some(deducted) and deducted.unit == work.unit {
      net = net.plus(deducted.quantity)
    }
  }

  net.is_negative()
}

// One side's lines for a task. Each flag is set if it's true of any of them.
pub data Share {
  extent: Extent = :absent,
  is_itemized: Bool = false,
  is_bundled: Bool = false,
  states_a_quantity: Bool = false,
  counts_bundles: Bool = false,
  states_nothing: Bool = false,
}

fn Share.of_part(part: Part, form: Form) -> Share {
  is_measured = part.measure is not none
  Share {
    extent: if part.measure is some(measure) { :measured(measure) } else { :unstated },
    is_itemized: form is not :bundle,
    is_bundled: form is :bundle,
    states_a_quantity: is_measured and not part.counts_bundles,
    counts_bundles: part.counts_bundles,
    states_nothing: not is_measured,
  }
}

fn Share.plus(self, more: Share) -> Share {
  Share {
    extent: @extent.plus(more.extent),
    is_itemized: @is_itemized or more.is_itemized,
    is_bundled: @is_bundled or more.is_bundled,
    states_a_quantity: @states_a_quantity or more.states_a_quantity,
    counts_bundles: @counts_bundles or more.counts_bundles,
    states_nothing: @states_nothing or more.states_nothing,
  }
}

// The side has the task in a bundle, and also charges for it on a line of its own.
pub fn Share.is_doubled(self) -> Bool { @is_itemized and @is_bundled }

fn Share.is_partly_stated(self) -> Bool {
  [@states_a_quantity, @counts_bundles, @states_nothing].count(is_so => is_so) > 1
}

pub data Tally { adjuster: Share = Share {}, contractor: Share = Share {} }

pub fn Tally.share(self, side: Side) -> read Share {
  if side is :adjuster { @adjuster } else { @contractor }
}

pub fn Tally.plus(self, more: Tally) -> Tally {
  claim result.is_sum_of(self, more)

  Tally { adjuster: @adjuster.plus(more.adjuster), contractor: @contractor.plus(more.contractor) }
}

// Both sides have a quantity, in the same unit.
pub fn Tally.is_comparable(self) -> Bool {
  @adjuster.extent is :measured(first)
    and @contractor.extent is :measured(second)
    and first.unit == second.unit
}

pub fn Tally.differs_in_quantity(self) -> Bool {
  @is_comparable() and @adjuster.extent != @contractor.extent
}

// True unless the side is known to have no more of the task than the other side has.
pub fn Tally.may_have_more(self, side: Side) -> Bool {
  claim if @has(side) and not result { @extent(side) is :measured(own) and @is_in(own.unit) }

  claim every unit: Text {
    every scale: Scale {
      if @has(side) and @is_in(unit) and @fits(scale) { result == (@excess(side, scale) > 0) }
    }
  }

  claim if result { @has(side) }

  match (@share(side).extent, @share(side.other()).extent) {
    (:absent, _) => false
    (:measured(own), :absent) => not own.quantity.is_zero() and not own.quantity.is_negative()
    (:measured(own), :measured(other)) =>
      own.unit != other.unit or other.quantity.minus(own.quantity).is_negative()
    (:unstated | :mixed, _) | (_, :unstated | :mixed) => true
  }
}

pub fn Tally.has_unit_clash(self) -> Bool {
  match (@adjuster.extent, @contractor.extent) {
    (:measured(first), :measured(second)) => first.unit != second.unit
    (:mixed, :measured(_) | :mixed) | (:measured(_), :mixed) => true
    else => false
  }
}

pub fn Tally.lacks_a_quantity(self) -> Bool {
  @adjuster.extent is :unstated or @contractor.extent is :unstated
}

// Neither side has any of the task, once its deductions come off.
pub fn Tally.nets_to_zero(self) -> Bool {
  @adjuster.extent.is_nothing() and @contractor.extent.is_nothing()
}

pub fn Tally.is_one_sided(self) -> Bool {
  @adjuster.extent is :absent or @contractor.extent is :absent
}

// One side lacks the task, or charges for it on top of a bundle that has an unstated amount of it.
pub fn Tally.differs_in_scope(self) -> Bool {
  Side.all.any(side => {
    share = @share(side)
    share.extent is :absent or (share.extent is :unstated and share.is_doubled())
  })
}

// Wherever these parts have the task, they state how much, and in this unit.
pub spec fn are_in(parts: [Part], task: Str, unit: Str) -> Bool {
  every part in parts {
    if part.task == task { part.measure is some(measure) and measure.unit == unit }
  }
}

// Each quantity in the lines is a whole number of the scale's parts.
pub spec fn all_fit(lines: [Line], scale: Scale) -> Bool {
  every line in lines { parts_fit(line.contents.parts, scale) }
}

spec fn parts_fit(parts: [Part], scale: Scale) -> Bool {
  every part in parts {
    if part.measure is some(measure) { measure.quantity.fits(scale) }
  }
}

spec fn quantity_of(parts: [Part], task: Str, scale: Scale) -> Int {
  parts.sum(part => if part.task == task and part.measure is some(measure) {
    measure.quantity.in_parts(scale)
  } else {
    0
  })
}

// What a line adds to the side's lead over the other side.
pub spec fn excess_of(line: Line, side: Side, task: Str, scale: Scale) -> Int {
  quantity = quantity_of(line.contents.parts, task, scale)
  if line.side == side { quantity } else { -quantity }
}

pub spec fn tally_in(tallies: Map<Text, Tally>, task: Str) -> Tally {
  tallies.get(task) else Tally {}
}

// The tally says just what the lines do about who has the task, in what unit, and who has more.
pub spec fn Tally.adds_up(self, lines: [Line], task: Str) -> Bool {
  (every side: Side {
    @has(side) == any line in lines { line.side == side and line.has_task(task) }
  })
    and (every unit: Text {
      @is_in(unit) == every line in lines { are_in(line.contents.parts, task, unit) }
    })
    and every scale: Scale {
      if all_fit(lines, scale) {
        @fits(scale) and every side: Side {
          if @is_known() {
            @excess(side, scale) == lines.sum(line => excess_of(line, side, task, scale))
          }
        }
      }
    }
}

pub fn by_task(lines: [Line]) -> Map<Text, Tally> {
  claim every task: Text { tally_in(result, task).adds_up(lines, task) }

  var tallies = Map<Text, Tally>()
  for at, line in lines {
    invariant every task: Text { tally_in(tallies, task).adds_up(lines[..at], task) }

    spec before = tallies
    add_line(edit tallies, line)
    prove every task: Text { tally_in(tallies, task).adds_up(lines[..at + 1], task) } by {
      one_more_line(tally_in(before, task), tally_in(tallies, task), lines[..at], line, task)
    }
  }

  tallies
}

// The tallies that a group is compared and agreed by. A task that nets to 0, and that the other
// side lacks, is 0 on both sides.
pub fn of_group(lines: [Line]) -> Map<Text, Tally> {
  var tallies = by_task(lines)
  for _, edit tally in tallies {
    if not tally.nets_to_zero() { continue }
    if tally.adjuster.extent is :absent { tally.adjuster.extent = tally.contractor.extent }
    if tally.contractor.extent is :absent { tally.contractor.extent = tally.adjuster.extent }
  }

  tallies
}

// The first task that a side turns out to have on top of a bundle which leaves it unstated, as the
// lines are read in order.
pub fn partly_stated_task(lines: [Line]) -> Text? {
  var tallies = Map<Text, Tally>()
  for line in lines {
    add_line(edit tallies, line)
    for part in line.contents.parts {
      if tallies[part.task].share(line.side).is_partly_stated() { return part.task }
    }
  }

  none
}

fn add_line(edit tallies: Map<Text, Tally>, line: Line) {
  claim every task: Text {
    tally_in(tallies, task)
      .has_added(tally_in(old tallies, task), line.side, line.contents.parts, task)
  }

  for at, part in line.contents.parts {
    invariant every task: Text {
      tally_in(tallies, task)
        .has_added(tally_in(old tallies, task), line.side, line.contents.parts[..at], task)
    }

    spec before = tallies
    edit tally = tallies.get_or_insert(part.task, Tally {})
    edit share = if line.side is :adjuster { tally.adjuster } else { tally.contractor }
    share = share.plus(Share.of_part(part, line.contents.form))
    prove every task: Text {
      tally_in(tallies, task)
        .has_added(tally_in(old tallies, task), line.side, line.contents.parts[..at + 1], task)
    } by {
      one_more_part(
        tally_in(old tallies, task),
        tally_in(before, task),
        tally_in(tallies, task),
        line.side,
        line.contents.parts[..at],
        part,
        task,
      )
      prove line.contents.parts[..at + 1] == line.contents.parts[..at] + [part]
    }
  }
}
