// A slow, plain version of the service, written from SPEC.md, README.md and NOTES.md. It shares no
// logic with the real one, and where that translates marks as it reads them, this rewrites them at
// each edit.
import json
import random

pub type Person = ann | bo | ines  // Ines is the instructor.
pub type Pick = Int where 0 <= it <= 11
pub type Whole = Int where 0 <= it <= 6

// A Pick chooses among whatever exists by then, so that nearly every step can be taken.
pub type Step =
  | add(Person, Whole)
  | reweight(Person, Pick, Whole)
  | settle(Pick, Whole)
  | settle_split(Pick, Whole)
  | merge(Person, Pick, Pick, Pick)
  | merge_at(Person, Pick, Pick, Whole)
  | take_back(Person, Pick)
  | take_back_at(Person, Pick, Whole)
  | split(Person, Pick, Whole, Whole)
  | regroup(Pick, Pick)
  | add_group(Whole)
  | set_cap(Pick, Whole?)
  | undo(Pick)
  | mark(Pick, Pick, Pick, Pick)

pub const students: List<Text> = ["sam", "tia", "uma"]
pub const maximum = 20

// Steps that give a model a few items, a group and marks to start from.
pub const opening: List<Step> = [
  :add(:ann, 2),
  :add(:ann, 5),
  :add(:bo, 6),
  :add(:bo, 6),
  :add_group(4),
  :mark(0, 0, 1, 2),
  :mark(1, 1, 2, 3),
  :mark(2, 0, 3, 3),
]

// A run that's mostly merges, splits and undos, since generated steps seldom nest those deeply.
pub fn tangled_steps(seed: u64) -> List<Step> {
  var rng = random.new(seed), steps = List<Step>()
  for _ in 0..40 {
    (a, b, points) = (Pick(rng.below(12)), Pick(rng.below(12)), Whole(rng.below(7)))
    person = Person.all[rng.below(3)]
    steps.push(match rng.below(17) {
      0..=2 => :merge(person, a, b, b)
      3 => :take_back(person, a)
      4..=6 => :split(person, a, points, 1)
      7 => :reweight(person, a, points)
      8 => :settle_split(a, points)
      9 => :merge_at(person, a, b, points)
      10 => :take_back_at(person, a, points)
      else => :undo(a)
    })
  }

  steps
}

// `became` is what directly replaced it, and is empty while it's current.
data Item {
  points: Int,
  group: Int?,
  proposals: List<(Text, Int)>,
  split_at: Int = 0,
  became: List<Int> = [],
}

// `could_be` is just the item itself, until that's split. For each merged item that the mark has
// become, `was` has its item from just before.
data Mark { item: Int, could_be: Set<Int>, was: Map<Int, Int> = Map() }

// What an edit did, if it's of a kind that can be undone.
type Deed =
  | changed(id: Int, was: Item)
  | capped(group: Int, was: Int?)
  | merged(id: Int, sources: List<Int>, taken_back: List<Int>)
  | divided(id: Int, parts: List<Int>)

pub type Model {
  pub readonly version: Int = 0,
  items: List<Item> = [],
  current: List<Int> = [],
  caps: List<Int?> = [],
  marks: Map<Text, List<Mark>> = Map(),  // A student's, or for "#3", what a mark of item 3 is now.
  authors: List<Text> = [],
  deeds: Map<Int, Deed> = Map(),  // by version
  undone: Set<Int> = Set(),
}

pub fn Model.new() -> Model { Model {} }

// What to send to the real service for a step. An edit is in JSON. `overfill` is one that has to be
// refused, because the rubric has 100 groups.
pub type Call =
  | revise(by: Text, change: Text)
  | overfill(Text)
  | mark(student: Text, marks: List<Int>)

pub fn Model.take_step(edit self, step: Step) -> Call? {
  (by, change) = match step {
    :mark(student, a, b, c) => return @mark(students[student % 3], [a, b, c])
    :add(person, points) => (copy person.name, @add(person.name, points))
    :reweight(person, item, points) =>
      (copy person.name, @reweight(person.name, @pick(item), points))
    :settle(item, points) => ("ines", try @settle(@pick(item), points))
    :settle_split(split, points) => ("ines", try @settle(try @pick_split(split)?.item, points))
    :merge(person, a, b, c) =>
      (copy person.name, try @merge(person.name, Set.of([@pick(a), @pick(b), @pick(c)]).keys()))
    :merge_at(person, a, b, points) =>
      (copy person.name, try @merge(person.name, Set.of([@pick(a), @pick(b)]).keys(), points))
    :take_back(person, split) => (copy person.name, try @take_back(person.name, split))
    :take_back_at(person, split, points) =>
      (copy person.name, try @take_back(person.name, split, points))
    :split(person, item, a, b) => (copy person.name, @split(person.name, @pick(item), [a, b]))
    :regroup(item, group) => ("ann", @regroup(@pick(item), group % (@caps.size + 1)))
    :add_group(_) if @caps.size == 100 => return :overfill(`{"type":"add_group","name":"Extra"}`)
    :add_group(cap) => ("ann", @add_group(cap))
    :set_cap(group, cap) => ("bo", @set_cap(group % @caps.size, cap))
    :undo(pick) => {
      version = try @pick_undoable(pick)
      (copy @authors[version - 1], @undo(version))
    }
  }

  @authors.push(by)
  @version += 1
  :revise(by, change)
}

fn Model.pick(self, pick: Pick) -> Int { @current[pick % @current.size] }

fn Model.mark(edit self, student: Str, picks: [Int]) -> Call {
  ids = picks.map(pick => @items.size - 1 - pick % @items.size)
  @marks[student] = ids.flat_map(id => copy @marks["#{id}"])
  :mark(student, ids)
}

fn Model.new_item(edit self, take item: Item) -> Int {
  id = @items.size
  @items.push(item)
  @current.push(id)
  @marks["#{id}"] = [Mark { item: id, could_be: Set.of([id]) }]
  id
}

fn Model.add(edit self, by: Str, points: Int) -> Text {
  _ = @new_item(Item { points, group: none, proposals: [(by, points)] })
  json.object().put("type", "add_item").put("description", "New").put("points", points).finish()
}

fn Model.reweight(edit self, by: Str, id: Int, points: Int) -> Text {
  @note(:changed(id, @items[id]))
  edit item = @items[id]
  item.proposals = item.proposals.filter(proposal => proposal.0 != by) + [(by, points)]
  if not @is_disputed(id) { @items[id].points = points }
  json.object().put("type", "reweight").put("item", id).put("points", points).finish()
}

fn Model.settle(edit self, id: Int, points: Int) -> Text? {
  if @is_undone_merge(id) { return none }
  @note(:changed(id, @items[id]))
  @items[id] = Item { ..@items[id], points, proposals: [("ines", points)] }
  json.object().put("type", "settle").put("item", id).put("points", points).finish()
}

// A mark of each item that's been split, and not taken back.
fn Model.undecided(self) -> List<Mark> {
  List.filled_by(@items.size, id => copy @marks["#{id}"][0]).filter(mark => mark.could_be.size > 1)
}

fn Model.pick_split(self, pick: Pick) -> Mark? {
  splits = @undecided()
  if splits.is_empty() { return none }
  splits[pick % splits.size]
}

fn Model.take_back(edit self, by: Str, pick: Pick, named: Int? = none) -> Text? {
  @merge(by, (try @pick_split(pick)).could_be.keys(), named)
}

fn Item.is_only_valued_by(self, person: Str) -> Bool {
  @proposals.all(proposal => proposal.0 == person)
}

fn Item.has_instructors_value(self) -> Bool { @proposals.has(("ines", @points)) }

fn Model.merge(edit self, by: Str, ids: [Int], named: Int? = none) -> Text? {
  if ids.size < 2 { return none }
  ended = @undecided().filter(mark => Set.of(ids).has_all(mark.could_be))
  wholes = ended.filter(mark => not @is_undone_merge(mark.item)).map(mark => @items[mark.item])
  sources = ids.map(id => @items[id]) + wholes
  var proposals = Set.of(sources.flat_map(item => copy item.proposals)).keys()
  others = proposals.filter(proposal => proposal.0 != by)
  only_proposes = named is some(value) and by != "ines" and others.any(other => other.1 != value)
  takes_own_values = not only_proposes and wholes.all(item => item.is_only_valued_by(by))
  var counted = sources.filter(item => item.has_instructors_value())
  if counted.is_empty() {
    counted = sources.filter(item => takes_own_values or not item.is_only_valued_by(by))
  }

  var points = try counted.map(item => item.points).min()
  if named is some(value) {
    if not only_proposes { points = value }
    proposals = others + [(by, value)]
  }

  merged = @new_item(Item { points, group: @items[ids[0]].group, proposals })
  @note(:merged(merged, ids, ended.map(mark => mark.item)))
  @replace(ids, [merged])
  json.object()
    .put("type", "merge")
    .put("items", ids)
    .put("description", "Merged")
    .put("points", named)
    .finish()
}

data Half is json.Json { description: Text = "Half", points: Int }

fn Model.split(edit self, by: Str, id: Int, values: [Int]) -> Text {
  var halves = List<Int>()
  for points in values {
    halves.push(@new_item(Item { points, group: @items[id].group, proposals: [(by, points)] }))
  }

  @items[id].split_at = @version
  @note(:divided(id, halves))
  @replace([id], halves)
  parts = values.map(points => Half { points })
  json.object().put("type", "split").put("item", id).put("parts", parts).finish()
}

fn Model.replace(edit self, gone: [Int], successors: [Int]) {
  @current.retain(id => not gone.has(id))
  for id in gone { @items[id].became = successors }
  for _, edit marks in @marks {
    for edit mark in marks {
      if not gone.any(id => mark.could_be.has(id)) { continue }
      mark.could_be.retain(id => not gone.has(id))
      mark.could_be.extend(successors)
      if mark.could_be.size == 1 {
        mark.was[successors[0]] = mark.item
        mark.item = successors[0]
      }
    }
  }
}

// The number after the last group's stands for no group.
fn Model.regroup(edit self, id: Int, number: Int) -> Text {
  group = if number < @caps.size { some(number) } else { none }
  @note(:changed(id, @items[id]))
  @items[id].group = group
  json.object().put("type", "regroup").put("item", id).put("group", group).finish()
}

fn Model.add_group(edit self, cap: Int) -> Text {
  @caps.push(cap)
  json.object().put("type", "add_group").put("name", "Group").put("cap", cap).finish()
}

fn Model.set_cap(edit self, group: Int, cap: Int?) -> Text {
  @note(:capped(group, @caps[group]))
  @caps[group] = cap
  json.object().put("type", "set_cap").put("group", group).put("cap", cap).finish()
}

fn Model.note(edit self, take deed: Deed) { @deeds[@version + 1] = deed }

fn Model.is_undone_merge(self, id: Int) -> Bool {
  @undone.any(version => @deeds[version] is :merged(made, _, _) and made == id)
}

fn Deed.concerns(self) -> Set<Text> {
  Set.of(match self {
    :changed(id, _) => [id].map(item => "item {item}")
    :capped(group, _) => [group].map(capped => "cap {capped}")
    :merged(id, sources, taken_back) => (sources + taken_back + [id]).map(item => "item {item}")
    :divided(id, parts) => (parts + [id]).map(item => "item {item}")
  })
}

pub fn Model.latest_in_the_way(self, version: Int) -> Int? {
  concerns = @deeds[version].concerns()
  @deeds.keys()
    .filter(later => {
      later > version and not @undone.has(later) and @deeds[later].concerns().has_any(concerns)
    })
    .max()
}

// The code that refuses this undo, if one does.
pub fn Model.undo_refusal(self, by: Str, version: Int) -> Text? {
  if version < 1 or version > @version { return "unknown_edit" }
  if by != "ines" and by != @authors[version - 1] { return "may_not_undo" }
  if not @deeds.has(version) { return "cannot_undo" }
  if @undone.has(version) { return "already_undone" }
  if @latest_in_the_way(version) is not none { return "edited_since" }
  none
}

fn Model.pick_undoable(self, pick: Pick) -> Int? {
  versions = @deeds.keys().filter(version => @undo_refusal("ines", version) is none)
  if versions.is_empty() { return none }
  versions[pick % versions.size]
}

fn Model.undo(edit self, version: Int) -> Text {
  @undone.add(version)
  match copy @deeds[version] {
    :changed(id, was) => @items[id] = was
    :capped(group, was) => @caps[group] = was
    :divided(id, parts) => @bring_back([id], parts)
    :merged(id, sources, _) => {
      @items[id] = Item { ..@items[id], proposals: [], split_at: version - 1 }
      for _, edit marks in @marks {
        for edit mark in marks {
          if mark.item == id { mark.item = mark.was.get(id) else id }
        }
      }

      @bring_back(sources, [id])
    }
  }

  json.object().put("type", "undo").put("edit", version).finish()
}

fn Model.bring_back(edit self, originals: [Int], gone: [Int]) {
  @current = @current.filter(id => not gone.has(id)) + originals
  for id in originals { @items[id].became = [] }
  for id in gone { @items[id].became = originals }
  for _, edit marks in @marks {
    for edit mark in marks {
      mark.could_be = heirs(@items, mark.item)
      if mark.could_be.keys() is [only] { mark.item = only }
    }
  }
}

// The current items that this one leads to.
fn heirs(items: [Item], id: Int) -> Set<Int> {
  var reached: List<Int> = [id], at = 0
  while at < reached.size {
    for next in items[reached[at]].became { reached.push_unique(next) }
    at += 1
  }

  Set.of(reached.filter(item => items[item].became.is_empty()))
}

fn Model.is_disputed(self, id: Int) -> Bool {
  Set.of(@items[id].proposals.map(proposal => proposal.1)).size > 1
}

pub fn Model.disputed(self) -> List<Int> {
  Set.of(@current + @undecided().map(mark => mark.item))
    .keys()
    .filter(id => @is_disputed(id))
    .sorted()
}

pub fn Model.points(self, id: Int) -> Int { @items[id].points }

pub fn Model.group(self, id: Int) -> Int? { @items[id].group }

pub fn Model.proposals(self, id: Int) -> List<(Text, Int)> { @items[id].proposals.sorted() }

// The current items that a mark of this one may mean.
pub fn Model.meanings(self, id: Int) -> List<Int> { @marks["#{id}"][0].could_be.keys().sorted() }

pub fn Model.carried(self, student: Str) -> List<Int> {
  Set.of(@marks[student].map(mark => mark.item)).keys().sorted()
}

pub fn Model.needs_second_look(self, student: Str) -> Bool {
  @marks[student].any(mark => mark.could_be.size > 1)
}

fn Model.is_waived(self, mark: Mark, marks: [Mark]) -> Bool {
  mark.could_be.size > 1 and marks.any(other => {
    comes_first =
      other.could_be.size == 1 or @items[other.item].split_at > @items[mark.item].split_at
    comes_first and other.could_be.has_any(mark.could_be)
  })
}

pub fn Model.score(self, student: Str) -> Int {
  marks = @marks[student]
  ids = Set.of(marks.filter(mark => not @is_waived(mark, marks)).map(mark => mark.item)).keys()
  charged = ids.map(id => @items[id])

  var score = maximum - charged.filter(item => item.group is none).sum(item => item.points)
  for group, cap in @caps {
    total = charged.filter(item => item.group == group).sum(item => item.points)
    score -= min(total, cap else total)
  }

  max(score, 0)
}
