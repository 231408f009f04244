// The routes that show a rubric and revise it.
import format
import json { Json }
import server/http { Created, Reply, Request, Response, SignedIn }
import server/private_rows { Private }
import server/verbs { Verbs }
import ./access { Viewer }
import ./edits { Edit }
import ./history
import ./price { Proposal }
import ./refusing
import ./rubric { Item, ItemId, Refusal }
import ./scoring { GroupId, Points }
import ./state { database, EditRecord, State }
import ./undoing

const max_edits = 10_000

pub fn add_routes(edit router: http.Router<Text>) {
  router.read("GET /assignments/:id/rubric", show)
  router.read("GET /assignments/:id/disputes", list_disputes)

  // An edit scores every submission twice, which takes up to 0.8 s on the largest assignment.
  router.with(http.Options { cpu: 3s }, group => group.write("POST /assignments/:id/edits", revise))
}

data GroupView is Json { id: GroupId, name: Text, cap: Points? }

// Only a split item has `candidates`.
data ItemView is Json {
  id: ItemId,
  description: Text,
  group: GroupId?,
  points: Points,
  proposals: List<Proposal>,
  is_disputed: Bool,
  candidates: List<ItemId>?,
}

data ReplacedView is Json {
  id: ItemId,
  description: Text,
  merged_into: ItemId? = none,
  candidates: List<ItemId>? = none,
}

data RubricView is Json {
  version: Int,
  maximum: Points,
  groups: List<GroupView> = [],
  items: List<ItemView> = [],
  replaced: List<ReplacedView> = [],
}

fn item_view(id: ItemId, item: Item) -> ItemView {
  Item { description, group, price, fate } = item
  ItemView {
    id,
    description,
    group,
    points: price.points,
    proposals: price.proposals,
    is_disputed: price.is_disputed(),
    candidates: if fate is :split(split) { split.candidates } else { none },
  }
}

fn show(caller: SignedIn<Text>, request: Request, id: Str) -> RubricView {
  database.read(request, state => {
    current = access.viewer_for(state, caller, id).rubric(state)
    var view = RubricView { version: state.version(id), maximum: current.maximum }
    for at, group in current.groups {
      view.groups.push(GroupView { id: at, name: group.name, cap: group.cap })
    }

    for at, item in current.items {
      replaced = ReplacedView { id: at, description: item.description }
      match item.fate {
        :current => view.items.push(item_view(at, item))
        :merged(into) => view.replaced.push(ReplacedView { ..replaced, merged_into: into })
        :split(split) =>
          view.replaced.push(ReplacedView { ..replaced, candidates: split.candidates })
      }
    }

    view
  })
}

data Disputes is Json { version: Int, items: List<ItemView> }

fn list_disputes(caller: SignedIn<Text>, request: Request, id: Str) -> Disputes {
  database.read(request, state => {
    current = access.viewer_for(state, caller, id).rubric(state)
    items = current.disputed().map(item => item_view(item, current.items[item]))
    Disputes { version: state.version(id), items }
  })
}

type Version = Int where it >= 0

// An edit as it's sent. `version` is that of the rubric that its author read, and isn't recorded.
data SentEdit { change: format.Flat<Edit>, version: Version? }
SentEdit is Json { null_is_none = false }

fn revise(caller: SignedIn<Text>, request: Request, id: Str, sent: SentEdit) -> Response {
  access.write(request, caller, id, (state, tx, viewer) => {
    if sent.change.value is :settle(_) { viewer.permit(:settle) }
    version = make_edit(edit state, viewer, sent, tx.now)
    Created(history.edit_view(state, viewer, version)).respond()
  })
}

// Makes the edit and records it, and returns the version that it made.
fn make_edit(edit state: State, viewer: Viewer, sent: SentEdit, now: Moment) -> Int {
  // An edit that carries a version is made on exactly that version, or not at all.
  spec current = (old state).edit_count(viewer.assignment())
  claim if succeeds {
    result == current + 1 and state.edit_count(viewer.assignment()) == result
  }

  claim if sent.version is some(seen) and seen != current { fails and identical(state, old state) }

  // `State.rules` asks these of every write.
  claim if succeeds { state.records_every_move(old state) }
  claim if succeeds { state.records_only_what_happened(old state) }

  id = viewer.assignment()
  if sent.version is some(seen) and seen != state.version(id) {
    fail refusing.refusal(
      409,
      "The rubric has changed. Read the rubric again.",
      code: "stale_version",
    )
  }

  version = state.version(id) + 1
  if version > max_edits {
    fail refusing.refusal(
      409,
      "An assignment may have at most {max_edits} edits.",
      code: "too_many_edits",
    )
  }

  change = sent.change.value
  before = viewer.rubric(state)
  instructor = viewer.instructor(state)
  undone = if change is :undo(undo) {
    some(undoing.reversal_for(state, viewer, undo.target))
  } else {
    none
  }

  after = change.applied_to(before, viewer.name(), instructor, undone) catch Refusal(refusal) {
    fail refusal.error()
  }

  record = EditRecord {
    by: viewer.name(),
    at: now,
    change,
    new_items: List.filled_by(after.items.size - before.items.size, at => before.items.size + at),
    new_group: if after.groups.size > before.groups.size { before.groups.size } else { none },
    reversal: change.reversal(before),
  }

  state.rubrics.put(id, Private(id, after))
  state.edits.insert((id, version), Private(id, record))
  history.record_edit(edit state, viewer, before, after)
  version
}
