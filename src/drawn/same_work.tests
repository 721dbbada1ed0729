// The same work shows no difference, however each side writes it (rule 5 in NOTES.md).
import ../estimate { Side }
import ../interiors { Hundredths, Place, Price, Unit, Work, hundredths }
import ../samples { Estimates }

// How one side writes a job. 900 square feet is a whole number of every unit.
data Writing { unit: Unit, is_itemized: Bool }
type Lots = Int where 1 <= it <= 5
data Job { place: Place, work: Work, lots: Lots, adjuster: Writing, contractor: Writing }
type Jobs = List<Job> where it.size <= 6

fn written(jobs: [Job], side: Side, size_factor: Int = 1, price_factor: Int = 1) -> List<Text> {
  var rows = List<Text>()
  for job in jobs {
    Writing { unit, is_itemized } = if side is :adjuster { job.adjuster } else { job.contractor }
    for work in Work.all {
      is_own_task = work.tasks.size == 1 and job.work.tasks.contains(work.tasks)
      if (if is_itemized { is_own_task } else { work == job.work }) {
        quantity = job.lots * size_factor * 900 / unit.feet
        price = hundredths(work.cents * price_factor * unit.feet)
        rows.push("{job.place.name},{work.item},{quantity},{unit.symbol},{price},")
      }
    }
  }

  rows
}

test "the same work shows no difference, however it's bundled and whatever its units" (jobs: Jobs) {
  expect Estimates(written(jobs, :adjuster), written(jobs, :contractor))
    .differences()
    .all(difference => difference.amount == 0)
}

type Pieces = List<Hundredths> where 1 <= it.size <= 6

test "the same work in several lines differs only by the cents that were rounded" (
  pieces: Pieces,
  price: Price,
) {
  whole = "Den,Prime and paint,{hundredths(pieces.sum(piece => piece))},SF,{hundredths(price)},"
  parts = pieces.map(piece => "Den,Prime and paint,{hundredths(piece)},SF,{hundredths(price)},")
  found = Estimates([whole], parts).differences()

  // The lines are one group, apart from those with a quantity of 0.
  zeros = pieces.count(piece => piece == 0) + if pieces.sum(piece => piece) == 0 { 1 } else { 0 }
  expect found.size == zeros + if pieces.any(piece => piece != 0) { 1 } else { 0 }
  for difference in found {
    expect difference.cause == if difference.amount == 0 { :no_difference } else { :rounding }
  }

  expect 2 * found.sum(difference => difference.amount.abs()) <= pieces.size + 1
}

test "larger quantities are only measurement, and higher prices are only price" (jobs: Jobs) {
  adjuster = written(jobs, :adjuster)
  expect Estimates(adjuster, written(jobs, :contractor, size_factor: 2))
    .differences()
    .all(difference => difference.cause is :measurement(_))
  expect Estimates(adjuster, written(jobs, :contractor, price_factor: 2))
    .differences()
    .all(difference => difference.cause is :unit_price(_))
}
