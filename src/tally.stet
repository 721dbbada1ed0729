// Adds up how much of each task the two sides of a group have.
import ./estimate { Line, Side }
import ./units { Measure }

// How much of a task one side has. It's unstated if a lump sum or a bundle gives no quantity for
// it, and mixed if that side's own units don't convert.
pub type Extent = absent | measured(Measure) | unstated | mixed

fn Extent.plus(self, more: Extent) -> Extent {
  match (self, more) {
    (:absent, _) => more
    (_, :absent) => self
    (:measured(sum), :measured(measure)) if sum.unit == measure.unit =>
      :measured(Measure { quantity: sum.quantity.plus(measure.quantity), unit: sum.unit })
    (:measured(_), :measured(_)) | (:mixed, _) | (_, :mixed) => :mixed
    (:unstated, _) | (_, :unstated) => :unstated
  }
}

// One side's lines for a task.
pub data Share { extent: Extent = :absent, is_itemized: Bool = false, is_bundled: Bool = false }

fn Share.plus(self, more: Share) -> Share {
  Share {
    extent: @extent.plus(more.extent),
    is_itemized: @is_itemized or more.is_itemized,
    is_bundled: @is_bundled or more.is_bundled,
  }
}

// The side has the task in a bundle, and also charges for it on a line of its own.
pub fn Share.is_doubled(self) -> Bool { @is_itemized and @is_bundled }

pub data Tally { adjuster: Share = Share {}, contractor: Share = Share {} }

pub fn Tally.share(self, side: Side) -> read Share {
  if side is :adjuster { @adjuster } else { @contractor }
}

pub fn Tally.plus(self, more: Tally) -> Tally {
  Tally { adjuster: @adjuster.plus(more.adjuster), contractor: @contractor.plus(more.contractor) }
}

// Both sides have a quantity, in the same unit.
pub fn Tally.is_comparable(self) -> Bool {
  @adjuster.extent is :measured(first)
    and @contractor.extent is :measured(second)
    and first.unit == second.unit
}

pub fn Tally.differs_in_quantity(self) -> Bool {
  @is_comparable() and @adjuster.extent != @contractor.extent
}

// True unless the side is known to have no more of the task than the other side has.
pub fn Tally.may_have_more(self, side: Side) -> Bool {
  match (@share(side).extent, @share(side.other()).extent) {
    (:absent, _) => false
    (:measured(own), :absent) => not own.quantity.is_zero() and not own.quantity.is_negative()
    (:measured(own), :measured(other)) =>
      own.unit != other.unit or other.quantity.minus(own.quantity).is_negative()
    (:unstated | :mixed, _) | (_, :unstated | :mixed) => true
  }
}

pub fn Tally.has_unit_clash(self) -> Bool {
  match (@adjuster.extent, @contractor.extent) {
    (:measured(first), :measured(second)) => first.unit != second.unit
    (:mixed, :measured(_) | :mixed) | (:measured(_), :mixed) => true
    else => false
  }
}

pub fn Tally.lacks_a_quantity(self) -> Bool {
  @adjuster.extent is :unstated or @contractor.extent is :unstated
}

// One side lacks the task, or charges for it on top of a bundle that has an unstated amount of it.
pub fn Tally.differs_in_scope(self) -> Bool {
  Side.all.any(side => {
    share = @share(side)
    share.extent is :absent or (share.extent is :unstated and share.is_doubled())
  })
}

pub fn by_task(lines: [Line]) -> Map<Text, Tally> {
  var tallies = Map<Text, Tally>()
  for line in lines {
    for part in line.contents.parts {
      edit tally = tallies.get_or_insert(part.task, Tally {})
      edit share = if line.side is :adjuster { tally.adjuster } else { tally.contractor }
      extent: Extent = if part.measure is some(measure) { :measured(measure) } else { :unstated }
      share.extent = share.extent.plus(extent)
      if line.contents.form is :bundle { share.is_bundled = true } else { share.is_itemized = true }
    }
  }

  tallies
}
