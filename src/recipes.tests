// Generated catalogs, and a model of what their bundles come to.
import ./catalog { Catalog }

// There are four tasks, then three bundles, and then work that the catalog doesn't know.
pub table Work | item: Str    | unit: Str {
  removal      | "Removal"    | "SQ"
  felt         | "Felt"       | "SF"
  edge         | "Edge"       | "LF"
  vent         | "Vent"       | "EA"
  small        | "Small job"  | "SY"
  medium       | "Medium job" | "SF"
  large        | "Large job"  | "SQ"
  tarp         | "Tarp"       | "SF"
}

pub const tasks: List<Work> = [:removal, :felt, :edge, :vent]
pub const bundles: List<Work> = [:small, :medium, :large]

pub fn Work.alias(self) -> Text { "Install {@item}" }

type Count = Int where 1 <= it <= 3
type Pick = Int where 0 <= it <= 59

// A pick wraps around the work that's above its bundle in the table, so there's never a cycle.
pub data Ingredient { pick: Pick, count: Count, is_unstated: Bool }
type Ingredients = List<Ingredient> where 1 <= it.size <= 3

// What each bundle includes, and which of the six orders the file lists them in.
pub data Recipes { includes: [Ingredients; 3], order: Pick }

pub data Inclusion { work: Work, count: Int? }

pub fn Recipes.inclusions(self, bundle: Work) -> List<Inclusion> {
  @includes[Int(bundle) - tasks.size].map(ingredient => Inclusion {
    work: Work.all[ingredient.pick % Int(bundle)],
    count: if ingredient.is_unstated { none } else { ingredient.count },
  })
}

// How many of the task's unit there are in one of the work's, for each way that it's included.
pub fn Recipes.counts(self, work: Work, task: Work) -> List<Int?> {
  if work == task { return [1] }
  if not bundles.has(work) { return [] }

  var counts = List<Int?>()
  for inclusion in @inclusions(work) {
    for inner in @counts(inclusion.work, task) { counts.push(product(inclusion.count, inner)) }
  }

  counts
}

fn product(a: Int?, b: Int?) -> Int? { (try a) * (try b) }

// Returns none if any of the counts is unstated.
pub fn Recipes.count(self, work: Work, task: Work) -> Int? {
  var total = 0
  for count in @counts(work, task) { total += try count }
  total
}

// Work that the catalog doesn't know is a task of its own.
pub fn Recipes.tasks_of(self, work: Work) -> List<Work> {
  (tasks + [Work.tarp]).filter(task => not @counts(work, task).is_empty())
}

fn Work.fields(self) -> Text {
  "\"name\": \"{@item}\", \"unit\": \"{@unit}\", \"aliases\": [\"{@alias()}\"]"
}

// An item is included by its alias where its count is 2.
fn Inclusion.json(self) -> Text {
  name = if @count == 2 { @work.alias() } else { Text(@work.item) }
  quantity = if @count is some(count) { ", \"quantity\": {count}" } else { "" }
  "\{\"item\": \"{name}\"{quantity}}"
}

pub fn Recipes.json(self) -> Text {
  var listed = copy bundles
  listed.swap(0, @order % 3)
  listed.swap(1, 1 + @order % 2)
  bundle_entries = listed.map(bundle => {
    includes = @inclusions(bundle).map(inclusion => inclusion.json()).join(", ")
    "\{{bundle.fields()}, \"includes\": [{includes}]}"
  })

  `{"tasks": [TASKS], "bundles": [BUNDLES], "rooms": [{"name": "Den", "aliases": ["Lounge"]}]}`
    .replace("TASKS", tasks.map(task => "\{{task.fields()}}").join(", "))
    .replace("BUNDLES", bundle_entries.join(", "))
}

pub fn Recipes.catalog(self) -> Catalog { catalog.read(@json()) }
