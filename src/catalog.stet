// The catalog says which names mean the same thing, and what each bundle includes. It has no
// prices.
import graph
import json { Json }
import ./fraction { Fraction }
import ./money { Number }
import ./names
import ./units { Measure }

type Name = Text where not names.key(it).is_empty(), "needs a letter or a digit"
type Positive = Number where it > 0, "must be more than 0"

data CatalogFile is Json {
  tasks: List<TaskEntry> = [],
  bundles: List<BundleEntry> = [],
  rooms: List<Synonyms> = [],
  markups: List<Synonyms> = [],
}

// `other_units` says how many of `unit` there are in one of each, as in {"roll": 4}.
data TaskEntry {
  name: Name,
  unit: Name,
  aliases: List<Name> = [],
  other_units: Map<Text, Positive> = Map(),
}

data BundleEntry { name: Name, unit: Name, aliases: List<Name> = [], includes: List<Included> }
  where not includes.is_empty(), "has to include something"

// The quantity is in the included item's own unit, for one unit of the bundle.
data Included { item: Name, quantity: Positive? }

data Synonyms { name: Name, aliases: List<Name> = [] }

pub data InvalidCatalog { message: Text }

// One task of a line, and how much of it there is, if that's known. A measure that `counts_bundles`
// is the bundle's own. It can be compared with the same bundle's, but says nothing of the task.
pub data Part { task: Text, measure: Measure?, counts_bundles: Bool = false }

pub type Form = task | bundle | markup | unknown

// What a line of an estimate comes to. No task is in `parts` twice.
pub data Contents { name: Text, form: Form, parts: List<Part> }

// A task or a bundle. `parts` holds the tasks in one `unit` of it, with inner bundles unpacked.
type Item { form: Form, unit: Text, other_units: Map<Text, Fraction>, parts: List<Part> }

// Each of the last three Maps leads from the key of a name or an alias to the name.
pub type Catalog {
  items: Map<Text, Item> = Map(),
  work_names: Map<Text, Text> = Map(),
  room_names: Map<Text, Text> = Map(),
  markup_names: Map<Text, Text> = Map(),
}

pub spec fn has_task(parts: [Part], task: Str) -> Bool { parts.any(part => part.task == task) }

// The work that goes by this key is the task, or a bundle that unpacks to it.
spec fn Catalog.gives(self, key: Str, task: Str) -> Bool {
  @work_names.get(key) is some(name)
    and @items.get(name) is some(item)
    and has_task(item.parts, task)
}

spec fn leads_to(known: Map<Text, Text>, spelling: Str, name: Str) -> Bool {
  known.get(names.key(spelling)) == name
}

spec fn knows_names(known: Map<Text, Text>, name: Str, aliases: [Name]) -> Bool {
  leads_to(known, name, name) and every alias in aliases { leads_to(known, alias, name) }
}

spec fn Catalog.has_task_entry(self, entry: TaskEntry) -> Bool {
  @items.get(entry.name) is some(item)
    and item.form is :task
    and every task: Text { has_task(item.parts, task) == (task == entry.name) }
}

spec fn Catalog.any_gives(self, includes: [Included], task: Str) -> Bool {
  any included in includes { @gives(names.key(included.item), task) }
}

spec fn Catalog.is_ready(self, included: Included) -> Bool {
  @work_names.get(names.key(included.item)) is some(name) and @items.has(name)
}

// The bundle has the tasks of everything that it includes, and no others. That goes for its inner
// bundles too, so nothing is lost at any depth.
spec fn Catalog.has_in_full(self, bundle: BundleEntry) -> Bool {
  @items.get(bundle.name) is some(item)
    and item.form is :bundle
    and (every included in bundle.includes { @is_ready(included) })
    and every task: Text {
      has_task(item.parts, task) == @any_gives(bundle.includes, task)
    }
}

spec fn Catalog.extends(self, before: Catalog) -> Bool {
  identical(@work_names, before.work_names) and every name: Text {
    if before.items.has(name) { identical(@items.get(name), before.items.get(name)) }
  }
}

pub fn read(source: Str) -> Catalog {
  file = json.decode_strict<CatalogFile>(source) catch e { fail InvalidCatalog { message: "{e}" } }
  from_file(file)
}

fn from_file(file: CatalogFile) -> Catalog {
  // Each name and alias leads to its own task or bundle, and each bundle is unpacked in full.
  claim if succeeds {
    every task in file.tasks {
      knows_names(result.work_names, task.name, task.aliases) and result.has_task_entry(task)
    }
  }

  claim if succeeds {
    every bundle in file.bundles {
      knows_names(result.work_names, bundle.name, bundle.aliases) and result.has_in_full(bundle)
    }
  }

  var catalog = Catalog {}
  for at, task in file.tasks {
    invariant every done in file.tasks[..at] {
      knows_names(catalog.work_names, done.name, done.aliases)
    }

    add_names(edit catalog.work_names, task.name, task.aliases)
  }

  for at, bundle in file.bundles {
    invariant every done in file.tasks { knows_names(catalog.work_names, done.name, done.aliases) }
    invariant every done in file.bundles[..at] {
      knows_names(catalog.work_names, done.name, done.aliases)
    }

    add_names(edit catalog.work_names, bundle.name, bundle.aliases)
  }

  for room in file.rooms { add_names(edit catalog.room_names, room.name, room.aliases) }
  for markup in file.markups {
    add_names(edit catalog.markup_names, markup.name, markup.aliases)
  }

  for key, name in catalog.markup_names {
    if catalog.work_names.has(key) {
      fail InvalidCatalog { message: "the markup \"{name}\" shares a name with a task or a bundle" }
    }
  }

  for at, task in file.tasks {
    invariant every done in file.tasks[..at] { catalog.has_task_entry(done) }

    catalog.add_task(task)
  }

  spec with_tasks = catalog
  ordered = catalog.innermost_first(file.bundles)
  for at, bundle in ordered {
    invariant catalog.extends(with_tasks)
    invariant every done in ordered[..at] { catalog.has_in_full(done) }

    catalog.add_bundle(bundle)
  }

  catalog
}

fn add_names(edit known: Map<Text, Text>, name: Str, aliases: [Name]) {
  claim if succeeds { knows_names(known, name, aliases) }
  claim every key: Text {
    if (old known).has(key) { known.get(key) == (old known).get(key) }
  }

  for spelling in [Text(name)] + aliases {
    if known.has(names.key(spelling)) {
      fail InvalidCatalog { message: "the name \"{spelling}\" is used twice" }
    }
  }

  prove every alias in aliases { not known.has(names.key(alias)) }
  known[names.key(name)] = name
  for alias in aliases { known[names.key(alias)] = name }
}

fn Catalog.add_task(edit self, task: TaskEntry) {
  require not @items.has(task.name)
  claim if succeeds { @has_task_entry(task) and @extends(old self) }

  unit = units.symbol(task.unit)
  one = Measure { quantity: Fraction(1), unit }
  var other_units = Map<Text, Fraction>()
  for written, size in task.other_units {
    other = units.symbol(written)
    if other_units.has(other) or one.count_in(other) is not none {
      fail InvalidCatalog { message: "\"{task.name}\" already has a size for \"{written}\"" }
    }

    other_units[other] = Fraction.of_decimal(size)
  }

  parts: List<Part> = [Part { task: task.name, measure: one }]
  @items[task.name] = Item { form: :task, unit, other_units, parts }
}

// Orders the bundles so that each comes after those that it includes.
fn Catalog.innermost_first(self, bundles: [BundleEntry]) -> List<BundleEntry> {
  claim if succeeds {
    every bundle in bundles { result.has(bundle) }
  }

  var positions = Map<Text, Int>(), edges = List<(Int, Int)>()
  for at, bundle in bundles { positions[bundle.name] = at }
  for at, bundle in bundles {
    for included in bundle.includes {
      name = @work_names.get(names.key(included.item)) else {
        message = "\"{bundle.name}\" includes \"{included.item}\", which isn't a task or a bundle"
        fail InvalidCatalog { message }
      }

      if positions.get(name) is some(inner) { edges.push((at, inner)) }
    }
  }

  all = List.filled_by(bundles.size, at => Int(at))
  match graph.dependency_order(all, edges) {
    // The library's order isn't proved to have every bundle.
    :sorted(order) if order.sorted() != all => panic("an order has each bundle once")
    :sorted(order) => order.map(at => bundles[at])
    :cycle(cycle) => fail InvalidCatalog { message: "\"{bundles[cycle[0]].name}\" includes itself" }
  }
}

fn Catalog.add_bundle(edit self, bundle: BundleEntry) {
  require not @items.has(bundle.name)
  claim @has_in_full(bundle) and @extends(old self)

  var totals = Map<Text, Measure?>()
  for at, included in bundle.includes {
    invariant every done in bundle.includes[..at] { @is_ready(done) }
    invariant every task: Text { totals.has(task) == @any_gives(bundle.includes[..at], task) }

    inner = @items[@work_names[names.key(included.item)]]
    spec before = totals
    for next, part in inner.parts {
      invariant every task: Text {
        totals.has(task) == (before.has(task) or has_task(inner.parts[..next], task))
      }

      measure = scaled(part.measure, included.quantity.map(count => Fraction.of_decimal(count)))
      totals[part.task] = if totals.get(part.task) is some(had) {
        added(had, measure)
      } else {
        measure
      }
    }
  }

  parts = totals.map((task, measure) => Part { task, measure })
  unit = units.symbol(bundle.unit)
  @items[bundle.name] = Item { form: :bundle, unit, other_units: Map(), parts }
}

fn scaled(measure: Measure?, count: Fraction?) -> Measure? { (try measure).times(try count) }

// Both are in the task's own unit.
fn added(first: Measure?, second: Measure?) -> Measure? {
  Measure { quantity: (try first).quantity.plus((try second).quantity), unit: (try first).unit }
}

pub spec fn Catalog.unpacks_to(self, description: Str, contents: Contents) -> Bool {
  key = names.key(description)
  if @work_names.get(key) is some(name) {
    @items.get(name) is some(item)
      and contents.form == item.form
      and every task: Text { has_task(contents.parts, task) == @gives(key, task) }
  } else {
    contents.form is :unknown and contents.parts.size == 1 and contents.parts[0].task == key
  }
}

// Turns a line's description into tasks. A lump sum has no measure, and so nor do its tasks. Work
// that the catalog doesn't know is a task of its own, which matches only the same words.
pub fn Catalog.unpack(self, description: Str, measure: Measure?) -> Contents {
  claim @unpacks_to(description, result)
  claim if measure is none {
    every part in result.parts { part.measure is none }
  }

  key = names.key(description)
  name = @work_names.get(key) else {
    part = Part { task: key, measure: measure?.in_base_unit() }
    return Contents { name: description, form: :unknown, parts: [part] }
  }

  item = @items[name]
  Contents { name, form: item.form, parts: item.parts_in(name, measure) }
}

fn Item.parts_in(self, name: Str, measure: Measure?) -> List<Part> {
  written = measure else return @parts.map(part => Part { task: part.task, measure: none })
  if @count_of(written) is some(count) and @parts.any(part => part.measure is not none) {
    return @parts.map(part => Part { task: part.task, measure: scaled(part.measure, count) })
  }

  // The tasks' own quantities can't be worked out, but two lines for this item in the same kind of
  // unit can still be compared with each other.
  var own = written.in_base_unit()
  counts_bundles = @form is :bundle
  if counts_bundles { own.unit += " of {name}" }
  @parts.map(part => Part { task: part.task, measure: own, counts_bundles })
}

fn Item.count_of(self, measure: Measure) -> Fraction? {
  if measure.count_in(@unit) is some(count) { return count }
  if @other_units.get(measure.unit) is some(size) { return size.times(measure.quantity) }

  for unit, size in @other_units {
    if measure.count_in(unit) is some(count) { return size.times(count) }
  }

  none
}

// The key of the room that stands for the whole house.
pub const whole_house = "general"

// A key that's the same for all the names of one room.
pub fn Catalog.room_key(self, written: Str) -> Text {
  key = names.key(written)
  name = @room_names.get(key) else return key
  if @room_names.get(whole_house) == name { whole_house } else { names.key(name) }
}

pub fn Catalog.has_work(self, description: Str) -> Bool { @work_names.has(names.key(description)) }

pub fn Catalog.has_markup(self, description: Str) -> Bool {
  @markup_names.has(names.key(description))
}

// A markup counts as one task, so that it finds the other estimate's as any work does.
pub fn Catalog.unpack_markup(self, description: Str) -> Contents {
  key = names.key(description)
  name = @markup_names.get(key) else description
  Contents {
    name,
    form: :markup,
    parts: [Part { task: @markup_names.get(key) else key, measure: none }],
  }
}
