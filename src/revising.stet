// The routes that show a rubric and revise it.
import error
import json { Json }
import server/http { Created, Reply, Request, Response, SignedIn }
import server/private_rows { Private }
import server/verbs { Verbs }
import ./access
import ./edits { Edit }
import ./history
import ./price { Proposal }
import ./rubric { Item, ItemId, Refusal }
import ./scoring { GroupId, Points }
import ./state { database, EditRecord }

const max_edits = 10_000

pub fn add_routes(edit router: http.Router<Text>) {
  router.read("GET /assignments/:id/rubric", show)
  router.read("GET /assignments/:id/disputes", list_disputes)

  // An edit scores every submission twice, which takes up to 0.8 s on the largest assignment.
  router.with(http.Options { cpu: 3s }, group => group.write("POST /assignments/:id/edits", revise))
}

data GroupView is Json { id: GroupId, name: Text, cap: Points? }

// Only a split item has `candidates`.
data ItemView is Json {
  id: ItemId,
  description: Text,
  group: GroupId?,
  points: Points,
  proposals: List<Proposal>,
  is_disputed: Bool,
  candidates: List<ItemId>?,
}

data ReplacedView is Json {
  id: ItemId,
  description: Text,
  merged_into: ItemId? = none,
  candidates: List<ItemId>? = none,
}

data RubricView is Json {
  version: Int,
  maximum: Points,
  groups: List<GroupView> = [],
  items: List<ItemView> = [],
  replaced: List<ReplacedView> = [],
}

fn item_view(id: ItemId, item: Item) -> ItemView {
  Item { description, group, price, fate } = item
  ItemView {
    id,
    description,
    group,
    points: price.points,
    proposals: price.proposals,
    is_disputed: price.is_disputed(),
    candidates: if fate is :split(split) { split.candidates } else { none },
  }
}

fn show(caller: SignedIn<Text>, request: Request, id: Str) -> RubricView {
  database.read(request, state => {
    current = access.viewer_for(state, caller, id).rubric(state)
    var view = RubricView { version: state.version(id), maximum: current.maximum }
    for at, group in current.groups {
      view.groups.push(GroupView { id: at, name: group.name, cap: group.cap })
    }

    for at, item in current.items {
      replaced = ReplacedView { id: at, description: item.description }
      match item.fate {
        :current => view.items.push(item_view(at, item))
        :merged(into) => view.replaced.push(ReplacedView { ..replaced, merged_into: into })
        :split(split) =>
          view.replaced.push(ReplacedView { ..replaced, candidates: split.candidates })
      }
    }

    view
  })
}

data Disputes is Json { items: List<ItemView> }

fn list_disputes(caller: SignedIn<Text>, request: Request, id: Str) -> Disputes {
  database.read(request, state => {
    current = access.viewer_for(state, caller, id).rubric(state)
    Disputes { items: current.disputed().map(item => item_view(item, current.items[item])) }
  })
}

fn revise(caller: SignedIn<Text>, request: Request, id: Str, change: Edit) -> Response {
  database.write(request, caller, (state, tx) => {
    viewer = access.writer_for(state, tx, id)
    if change is :settle(_) { viewer.permit(:settle) }
    version = state.version(id) + 1
    if version > max_edits { fail error.conflict(code: "too_many_edits") }

    before = viewer.rubric(state)
    after = change.applied_to(
      before,
      viewer.name(),
      viewer.instructor(state),
    ) catch Refusal(refusal) {
      fail refusal.error()
    }

    record = EditRecord {
      by: viewer.name(),
      at: tx.now,
      change,
      new_items: List.filled_by(after.items.size - before.items.size, at => before.items.size + at),
      new_group: if after.groups.size > before.groups.size { before.groups.size } else { none },
    }

    state.rubrics.put(id, Private(id, after))
    state.edits.insert((id, version), Private(id, record))
    history.record_edit(edit state, viewer, before, after)
    Created(history.edit_view(state, viewer, version)).respond()
  })
}
