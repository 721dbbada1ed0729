// Generated estimates with what a call agreed about them, and a model of the next round. The model
// follows the words of README.md, and shares no code with the program. Amounts are in cents.
import decimal
import ./estimate { Side }
import ./samples { agreed_csv, csv_of }

type Quantity = Int where 1 <= it <= 40
type Price = Int where 0 <= it <= 500
type Percent = Int where 0 <= it <= 30
type Amount = Int where -2000 <= it <= 20_000

// One side's line for a group.
type Work = measured(quantity: Quantity, price: Price) | lump_sum(Amount)
type Markup = of_all(Percent) | written(Percent, Amount) | dollars(Amount)
type Charge = work(Work) | markup(Markup)

type Whole = figures(Side) | amount(Amount)
type Choice = open | whole(Whole) | parts(quantities: Side?, prices: Side?)

// The rows that name a group are in the order of `turn`.
data Room { lines: [Work?; 2], choice: Choice, turn: u8 }
data Fee { lines: [Markup?; 2], choice: Whole?, turn: u8 }
type Rooms = List<Room> where it.size <= 4
pub data Call { rooms: Rooms, fees: [Fee; 2] }

pub data Group { room: Text, item: Text, lines: List<Charge?>, choice: Choice, turn: u8 }

// With `keeps_to_the_rules`, a group that can be agreed only as a whole isn't agreed in parts.
pub fn Call.groups(self, keeps_to_the_rules: Bool) -> List<Group> {
  var groups = List<Group>()
  for at, room in @rooms {
    lines = room.lines.map(line => line.map(work => Charge.work(work)))
    var group = Group {
      room: "Room {at}",
      item: "Paint",
      lines,
      choice: room.choice,
      turn: room.turn,
    }

    if keeps_to_the_rules and group.is_refused() { group.choice = :open }
    groups.push(group)
  }

  for at, fee in @fees {
    groups.push(Group {
      room: "",
      item: ["O&P", "Tax"][at],
      lines: fee.lines.map(line => line.map(markup => Charge.markup(markup))),
      choice: if fee.choice is some(whole) { :whole(whole) } else { :open },
      turn: fee.turn,
    })
  }

  groups.filter(group => group.lines.any(line => line is not none))
}

pub fn Group.is_markup(self) -> Bool { @room.is_empty() }

pub fn Group.subject(self) -> Text {
  if @is_markup() { @item } else { "{@room}: {@item}" }
}

// The group's rows in the file of agreements.
pub fn Group.values(self) -> List<Text> {
  match @choice {
    :open => []
    :whole(:figures(side)) => [side.name]
    :whole(:amount(cents)) => [decimal.text(cents, 2)]
    :parts(quantities, prices) => {
      var values = List<Text>()
      if quantities is some(side) { values.push("{side.name} quantities") }
      if prices is some(side) { values.push("{side.name} prices") }
      if @turn % 2 == 0 { values } else { values.reversed() }
    }
  }
}

fn Group.is_refused(self) -> Bool {
  @choice is :parts(_, _)
    and not @values().is_empty()
    and not @lines.all(line => line is some(:work(:measured(_, _))))
}

pub fn Group.open_heading(self) -> Str {
  match @choice {
    :parts(some(_), none) => "Unit price"
    :parts(none, some(_)) => "Measurement"
    else => "Markup"
  }
}

pub fn estimate_csv(groups: [Group], side: Side) -> Text {
  rows =
    groups.filter_map(group => "{group.room},{group.item},{numbers(try group.lines[Int(side)])}")
  csv_of(rows)
}

fn numbers(charge: Charge) -> Text {
  match charge {
    :work(:measured(quantity, price)) => "{quantity},SF,{decimal.text(price, 2)},"
    :work(:lump_sum(cents)) | :markup(:dollars(cents)) => ",LS,,{decimal.text(cents, 2)}"
    :markup(:of_all(percent)) => "{percent},%,,"
    :markup(:written(percent, cents)) => "{percent},%,,{decimal.text(cents, 2)}"
  }
}

pub fn named_in_order(groups: [Group]) -> List<Group> {
  groups.filter(group => not group.values().is_empty()).sorted_by(group => group.turn)
}

pub fn agreements_csv(groups: [Group]) -> Text {
  var rows = List<Text>()
  for group in named_in_order(groups) {
    at = groups.find(group) else panic("it's one of the groups")
    sides = Side.all.filter(side => group.lines[Int(side)] is not none)
    for next, value in group.values() {
      side = sides[(Int(group.turn) + next) % sides.size]
      row = groups[..at].count(earlier => earlier.lines[Int(side)] is not none) + 2
      rows.push("{side.title} row {row},{value}")
    }
  }

  agreed_csv(rows)
}

pub fn refused_row(groups: [Group]) -> Int? {
  named = named_in_order(groups)
  at = try named.find_where(group => group.is_refused())
  named[..at + 1].sum(group => group.values().size) + 1
}

fn rounded(numerator: Int, denominator: Int) -> Int {
  size = (2 * numerator.abs() + denominator.abs()) / (2 * denominator.abs())
  size * numerator.sign() * denominator.sign()
}

fn Group.written_work(self, side: Side) -> Int {
  match @lines[Int(side)] {
    some(:work(:measured(quantity, price))) => quantity * price
    some(:work(:lump_sum(cents))) => cents
    else => 0
  }
}

fn Group.work_now(self, side: Side) -> Int {
  if @is_markup() { return 0 }
  match @choice {
    :open | :parts(none, none) => @written_work(side)
    :whole(:figures(chosen)) => @written_work(chosen)
    :whole(:amount(cents)) => cents
    :parts(quantities, prices) => {
      (some(:work(:measured(quantity, _))), some(:work(:measured(_, price)))) = (
        @lines[Int(quantities else side)],
        @lines[Int(prices else side)],
      ) else panic("that's refused")
      quantity * price
    }
  }
}

// What the author's markup comes to on this much work.
fn Group.markup_on(self, work: Int, author: Side, groups: [Group]) -> Int {
  base = groups.sum(group => group.written_work(author))
  match @lines[Int(author)] {
    some(:markup(:of_all(percent))) => rounded(percent * work, 100)
    some(:markup(:written(_, cents))) if work == base => cents
    some(:markup(:written(percent, cents))) if (cents - rounded(percent * base, 100)).abs() <= 1 =>
      rounded(percent * work, 100)
    some(:markup(:written(_, cents))) if base != 0 => rounded(cents * work, base)
    some(:markup(:written(_, cents) | :dollars(cents))) => cents
    else => 0
  }
}

pub fn Group.written(self, side: Side, groups: [Group]) -> Int {
  @written_work(side) + @markup_on(groups.sum(group => group.written_work(side)), side, groups)
}

pub fn Group.now(self, side: Side, groups: [Group]) -> Int {
  if not @is_markup() { return @work_now(side) }
  work = groups.sum(group => group.work_now(side))
  match @choice {
    :whole(:figures(chosen)) => @markup_on(work, chosen, groups)
    :whole(:amount(cents)) => cents
    else => @markup_on(work, side, groups)
  }
}
