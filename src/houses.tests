// Generated pairs of estimates, with their catalog and options, and a model of how they line up.
// The model follows README.md and NOTES.md, and shares no code with the program.
import ./estimate { Side }
import ./recipes { Recipes, Work, bundles }
import ./samples { agreed_csv, csv_of }

// The catalog makes Lounge an alias of Den.
table Name | text: Str {
  den      | "den"
  east_den | "east den"
  den_loft | "den loft"
  lounge   | "lounge"
  study    | "study"
  hall     | "hall"
  general  | "general"
}

// A line is a lump sum if it has no quantity.
table Amount | quantity: Int? {
  one        | 1
  two        | 2
  three      | 3
  nothing    | 0
  deduction  | -1
  lump_sum   | none
}

type Dollars = Int where 1 <= it <= 9
pub data Entry { side: Side, room: Name, work: Work, amount: Amount, dollars: Dollars }

pub fn Entry.is_lump_sum(self) -> Bool { @amount is :lump_sum }

// The entry's share of the gap, in cents.
fn Entry.gap(self) -> Int {
  (@amount.quantity else 1) * @dollars * if @side is :contractor { 100 } else { -100 }
}

fn Entry.csv(self) -> Text {
  quantity = @amount.quantity else return "{@room.text},{@work.item},,,,{@dollars}"
  "{@room.text},{@work.item},{quantity},{@work.unit},{@dollars},"
}

// The other side has the same work, under the same name or another.
data Echo { entry: Entry, room: Name? }

type Entries = List<Entry> where it.size <= 6
type Echoes = List<Echo> where it.size <= 3
type Pairs = List<(Name, Name)> where it.size <= 3

pub data House { recipes: Recipes, own: Entries, echoes: Echoes, pairs: Pairs, no_guess: Bool }

// A lump sum that the catalog doesn't know, and the other side's own line for the same words.
data Repairs { entry: Entry, room: Name?, amount: Amount, dollars: Dollars }
pub type AllRepairs = List<Repairs> where it.size <= 3

fn Repairs.entries(self) -> List<Entry> {
  lump_sum = Entry { ..@entry, work: :tarp, amount: :lump_sum }
  room = @room else @entry.room
  [
    lump_sum,
    Entry { side: @entry.side.other(), room, work: :tarp, amount: @amount, dollars: @dollars },
  ]
}

// What's agreed for the group of one entry. Each of these leaves both sides equal.
type Value = adjuster | contractor | amount(Dollars)
pub data Settlement { pick: u8, value: Value }
pub type Settlements = List<Settlement> where it.size <= 4

// A place is a set of room names, and is known by any one of them.
pub type Model {
  recipes: Recipes,
  pub readonly entries: List<Entry>,
  told: List<(Name, Name)> = [],
  no_guess: Bool,
  places: List<Name>,
  notes: Map<Name, Text> = Map(),
  pub readonly settled: Set<Size> = Set(),
  agreed_rows: List<Text> = [],
}

pub fn Model.new(house: House, repairs: AllRepairs = []) -> Model {
  entries = house.own + repairs.flat_map(one => one.entries()) + house.echoes.flat_map(echo => [
    echo.entry,
    Entry { ..echo.entry, side: echo.entry.side.other(), room: echo.room else echo.entry.room },
  ])
  places = Name.all.map(name => if name is :lounge { Name.den } else { name })
  var model = Model { recipes: house.recipes, entries, no_guess: house.no_guess, places }

  // A pair that names a room which neither side has is refused, and main.tests tries that.
  model.told = house.pairs.filter(((a, b)) => model.has_room(a) and model.has_room(b))
  for (first, second) in copy model.told { model.join(first, second, "paired by --pair") }
  if not house.no_guess { model.guess() }
  model
}

pub fn Model.csv(self, side: Side) -> Text {
  rows = @entries.filter(entry => entry.side == side).map(entry => entry.csv())
  csv_of(rows)
}

pub fn Model.options(self) -> Text {
  @told.map(((first, second)) => " --pair '{first.text}={second.text}'").join("")
    + (if @no_guess { " --no-guess" } else { "" })
    + if @agreed_rows.is_empty() { "" } else { " --agreed agreed.csv" }
}

// A group that's named twice is refused, and main.tests tries that.
pub fn Model.settle(edit self, settlement: Settlement) {
  if @entries.is_empty() { return }
  at = Int(settlement.pick) % @entries.size
  if @settled.has(at) { return }

  @settled.extend(@group_of(at))
  value = if settlement.value is :amount(dollars) { "{dollars}" } else { settlement.value.name }
  @agreed_rows.push("{@citation(at)},{value}")
}

pub fn Model.agreements(self) -> Text { agreed_csv(@agreed_rows) }

pub fn Model.gap_now(self, at: Size) -> Int {
  if @settled.has(at) { 0 } else { @entries[at].gap() }
}

// The name of the entry at this position, as the sheet cites it.
pub fn Model.citation(self, at: Size) -> Text {
  side = @entries[at].side
  "{side.title} row {@entries[..at].count(entry => entry.side == side) + 2}"
}

fn Model.place(self, name: Name) -> Name { @places[Int(name)] }
fn Model.is_general(self, name: Name) -> Bool { @place(name) == @place(:general) }
fn Model.has_room(self, name: Name) -> Bool { name is :general or not @work_in(name).is_empty() }

fn Model.work_in(self, name: Name) -> List<Entry> {
  @entries.filter(entry => @place(entry.room) == @place(name))
}

fn Model.is_unpaired(self, name: Name) -> Bool {
  Set.of(@work_in(name).map(entry => entry.side)).size == 1
}

fn Model.join(edit self, first: Name, second: Name, note: Str) {
  (kept, gone) = (@place(first), @place(second))
  if kept == gone { return }
  @places = @places.map(place => if place == gone { kept } else { place })
  @notes[kept] = note
}

data Leftover { name: Name, side: Side, tasks: Set<Work> }

fn Model.leftovers(self) -> List<Leftover> {
  Name.all
    .filter(name => @place(name) == name and @is_unpaired(name) and not @is_general(name))
    .map(name => @work_in(name))
    .map(work => Leftover {
      name: work[0].room,
      side: work[0].side,
      tasks: Set.of(work.flat_map(entry => @recipes.tasks_of(entry.work))),
    })
}

fn namesakes(room: Leftover, all: [Leftover]) -> List<Name> {
  all
    .filter(other => other.side != room.side and room.tasks.has_any(other.tasks))
    .filter(other => other.name.text.words().all(word => room.name.text.words().has(word)))
    .map(other => other.name)
}

fn lookalikes(room: Leftover, all: [Leftover]) -> List<Leftover> {
  all.filter(other => {
    shared = room.tasks.intersection(other.tasks).size
    other.side != room.side and shared >= 2 and 2 * shared >= room.tasks.union(other.tasks).size
  })
}

fn Model.guess(edit self) {
  by_name = @leftovers()
  for room in by_name {
    if namesakes(room, by_name) is [name] { @join(room.name, name, "guessed from the names") }
  }

  by_work = @leftovers()
  for room in by_work {
    if lookalikes(room, by_work) is [other] and lookalikes(other, by_work).size == 1 {
      @join(room.name, other.name, "guessed from the work")
    }
  }
}

// The rows of the sheet's last table, with the rows and each side's names in alphabetical order.
pub fn Model.room_rows(self) -> List<Text> {
  var rows = List<Text>()
  for name in Name.all {
    work = @work_in(name)
    if @place(name) != name or work.is_empty() { continue }
    var cells = Side.all.map(side => names_in(work.filter(entry => entry.side == side)))
    if @is_unpaired(name) {
      cells.push("only in the {work[0].side.name}'s estimate")
    } else if @notes.get(name) is some(note) {
      cells.push(note)
    }

    rows.push(cells.join("|"))
  }

  rows.sorted()
}

// A room that a side calls both Den and Lounge goes by the name that came first.
fn names_in(work: [Entry]) -> Text {
  first_den = work.first_where(entry => entry.room is :den | :lounge)?.room
  var names = work
    .filter(entry => entry.room is not :den | :lounge or entry.room == first_den)
    .map(entry => Text(entry.room.text))
    .sorted()
  names.dedup()
  if names.is_empty() { "-" } else { names.join(" + ") }
}

fn Model.has(self, entry: Entry, task: Work) -> Bool {
  entry.amount is not :nothing and @recipes.tasks_of(entry.work).has(task)
}

fn Model.are_near(self, a: Entry, b: Entry) -> Bool {
  @place(a.room) == @place(b.room) or @is_general(a.room) or @is_general(b.room)
}

fn Model.faces(self, a: Entry, b: Entry) -> Bool { a.side != b.side and @are_near(a, b) }

fn Model.are_linked(self, a: Entry, b: Entry) -> Bool {
  (a.side != b.side or a.amount is :deduction or b.amount is :deduction)
    and @are_near(a, b)
    and Work.all.any(task => @has(a, task) and @has(b, task))
}

// The positions of the entries that are linked to this one, in order.
pub fn Model.group_of(self, at: Size) -> List<Size> {
  var group: List<Size> = [at], done = 0
  while done < group.size {
    for other_at, other in @entries {
      if not group.has(other_at) and @are_linked(@entries[group[done]], other) {
        group.push(other_at)
      }
    }

    done += 1
  }

  group.sorted()
}

fn Model.is_answered(self, entry: Entry, task: Work) -> Bool {
  @entries.any(other => @faces(entry, other) and @has(other, task))
}

// How much more of the task the side has in these entries, or none if that can't be told.
fn Model.excess(self, entries: [Entry], side: Side, task: Work) -> Int? {
  var excess = 0
  for entry in entries.filter(entry => @has(entry, task)) {
    quantity = (try entry.amount.quantity) * try @recipes.count(entry.work, task)
    excess += if entry.side == side { quantity } else { -quantity }
  }

  excess
}

fn Model.may_exceed(self, entries: [Entry], side: Side, task: Work) -> Bool {
  entries.any(entry => entry.side == side and @has(entry, task))
    and (@excess(entries, side, task) else 1) > 0
}

fn Model.may_spare(self, bundle: Entry, task: Work) -> Bool {
  needy = @entries.filter(entry => @may_exceed(@work_in(entry.room), bundle.side, task))
  rooms = if needy.has(bundle) { needy } else { @work_in(bundle.room) }
  @may_exceed(rooms + @work_in(:general), bundle.side, task)
}

// The entry is a matched lump sum that the catalog doesn't know, and its side comes to more.
fn Model.may_cover_more(self, at: Size) -> Bool {
  entry = @entries[at]
  group = @group_of(at)
  gap = group.sum(member => @entries[member].gap())
  is_higher = if entry.side is :contractor { gap > 0 } else { gap < 0 }
  is_matched = group.any(member => @entries[member].side != entry.side)
  entry.work is :tarp and entry.is_lump_sum() and is_matched and is_higher
}

// The heading for a group that only one side has.
pub fn Model.one_sided_heading(self, group: [Entry]) -> Str {
  is_clear = group.all(entry => @lone_heading(entry) == "Omitted work")
    and not Work.all.any(task => @is_overdrawn(group, task))
  if is_clear { "Omitted work" } else { "To clarify" }
}

// Work with no stated quantity may be any amount, and a deduction with none may be very little.
fn Model.is_overdrawn(self, group: [Entry], task: Work) -> Bool {
  having = group.filter(entry => @has(entry, task))
  work = having.filter(entry => entry.amount is not :deduction)
  if work.is_empty() { return not having.is_empty() }

  // A bundle that states no quantities can still be counted against itself.
  bundle = work[0].work
  if @recipes.tasks_of(bundle).all(part => @recipes.count(bundle, part) is none) {
    return work.all(entry => entry.work == bundle and not entry.is_lump_sum())
      and having
          .filter(entry => entry.work == bundle)
          .filter_map(entry => entry.amount.quantity)
          .sum()
        < 0
  }

  side = group[0].side
  @excess(work, side, task) is not none
    and having.sum(entry => @excess([entry], side, task) else 0) < 0
}

// What the other estimate makes of an entry that meets nothing in it.
fn Model.lone_heading(self, entry: Entry) -> Str {
  if entry.work is :tarp { return "To clarify" }

  for at, other in @entries {
    if other.side == entry.side or (@settled.has(at) and not bundles.has(other.work)) { continue }

    for task in @recipes.tasks_of(entry.work).filter(task => @has(other, task)) {
      if not @is_answered(other, task) { return "To clarify" }
      if bundles.has(other.work) and @may_spare(other, task) { return "To clarify" }
    }

    is_near = @faces(entry, other) or (@is_unpaired(entry.room) and @is_unpaired(other.room))
    if @has(other, :tarp) and is_near and not @is_answered(other, :tarp) { return "To clarify" }
  }

  for at, other in @entries {
    is_here = other.side != entry.side and @place(other.room) == @place(entry.room)
    if is_here and @may_cover_more(at) { return "To clarify" }
  }

  "Omitted work"
}
