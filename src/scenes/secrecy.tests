// Rule 1. The club does the same things on two servers, except that on one of them nobody but Ann
// ever reports the owl. Ann and the visitor have to be sent the same replies by both.
import keys { KeyChecks }
import server/scenarios { Reply, TestClient }
import ./club { Action, Bird, Call, Club, Place, Sent, careless_story, found_club, story }
import ./helpers { admin, review, suggestions, test_keys, with_server }

with scenarios
with Keys, KeyChecks = test_keys()

// While the owl is unprotected or Ann is a reviewer there's no secret, so nothing is written down.
data World {
  has_others_owls: Bool,
  is_owl_protected: Bool = true,
  is_ann_a_member: Bool = true,
  told: List<Text> = [],
  outing_codes: List<Text> = [],
  reviewers_view: Text = "",
}

// The two servers' clocks and random numbers aren't in step. So this leaves out the date header,
// and replaces each outing code by its place among those that have been seen.
fn World.write_down(edit self, reply: Reply) {
  if not @is_owl_protected or not @is_ann_a_member { return }
  headers = reply.header_text.replace(reply.header("date"), "")
  var text = "{reply.status()} {headers} {reply.body}"
  for at, part in reply.body.split_text(`"outing_code":"`).list() {
    if at == 0 { continue }
    code = "{part.cut('"').0}"
    _ = @outing_codes.push_unique(code)
    text = text.replace(code, "outing {@outing_codes.find(code) else panic("it was just added")}")
  }

  @told.push(text)
}

// Ann reports no owl while it's unprotected, since its status would then go by the public history.
fn World.version_of(self, sent: Sent) -> Sent {
  keeps_owl = if sent.by == :ann { @is_owl_protected } else { @has_others_owls }
  Sent { ..sent, birds: sent.birds.filter(bird => bird != :owl or keeps_owl) }
}

fn World.act(edit self, edit club: Club, call: Call) {
  // Nor does she correct a checklist that has one then, for the same reason.
  if call is :correct(:ann, own, _, _)
      and club.sent(own).by == :ann
      and club.sent(own).birds.has(:owl)
      and not @is_owl_protected {
    return
  }

  reply = club.make(
    if call is :submit(sent, along_with) { :submit(@version_of(sent), along_with) } else { call }
  )
  is_anns = match call {
    :submit(sent, _) => sent.by == :ann
    :correct(by, _, _, _) => by == :ann
    :join(by, _, _) | :delete(by, _) | :list_by_hand(by, _) | :remove_by_hand(by, _) => by == :ann
    // The sighting may be on just one server, so `look_everywhere` tries Ann's reviews.
    :review(_, _, _, _) | :protect_owl(_) | :unmark_owl_by_mistake | :set_reviewer(_, _) => false
  }

  if is_anns { @write_down(reply) }
  if call is :protect_owl(is_protected) { @is_owl_protected = is_protected }
  if call is :set_reviewer(:ann, is_reviewer) { @is_ann_a_member = not is_reviewer }
}

fn World.look_around(edit self, club: Club) {
  ann = club.client(:ann)
  for path in ["/life-list", "/checklists"] { @write_down(ann.get(path)) }
  for query in ["radius_km=50", "radius_km=50&recent_days=8"] {
    for member in [ann, club.visitor] { @write_down(suggestions(member, query)) }
  }
}

fn World.look_everywhere(edit self, edit club: Club) {
  ann = copy club.client(:ann)
  for path in ["/species", "/species?name=owl", "/sites", "/sightings", "/accounts"] {
    @write_down(ann.get(path))
  }

  for query in ["radius_km=1", "radius_km=500&max_sites=1", "radius_km=500&date=2026-07-01"] {
    for option in ["", "&recent_days=21"] {
      for member in [ann, club.visitor] { @write_down(suggestions(member, "{query}{option}")) }
    }
  }

  for id in 1..=12 { @write_down(review(ann, id, "confirmed")) }
  for number in club.kept { @write_down(club.show(number, :ann)) }

  // A checklist's statuses could say what else has been reported around its site.
  for place in Place.all {
    sent = Sent { by: :ann, place, day: :today, is_complete: true, birds: Set.of(Bird.all) }
    @act(edit club, :submit(sent, none))
  }

  // So could those of one that's corrected to that site, once all of its birds are confirmed.
  for place in Place.all {
    sent = Sent { by: :ann, place, day: :summer, is_complete: false, birds: Set.of(Bird.all) }
    for action in [
      Action.send(sent),
      :judge(:rae, 0, sent.birds, true),
      :correct(0, none, :today),
    ] {
      for call in club.calls_for(action) { @act(edit club, call) }
    }
  }
}

fn play(actions: [Action], has_others_owls: Bool) -> World {
  // The marsh begins as known, with an owl that has been confirmed.
  birds = Set.of([Bird.wren, :owl])
  opening: List<Action> = [
    :send_often(Sent { by: :bo, place: :marsh, day: :today, is_complete: true, birds }, 5),
    :judge(:rae, 0, birds, true),
  ]
  ending: List<Action> = [:protect_owl(true), :set_reviewer(:ann, false)]

  var world = World { has_others_owls }
  with_server(() => {
    var club = found_club()
    for action in opening + actions + ending {
      for call in club.calls_for(action) { world.act(edit club, call) }
      world.look_around(club)
    }

    world.reviewers_view = suggestions(admin()).body
    world.look_everywhere(edit club)
  })

  world
}

// Returns whether a reviewer could tell the two apart.
fn compare_worlds(actions: [Action]) -> Bool {
  (with_owls, without) = (play(actions, true), play(actions, false))
  expect with_owls.told.size == without.told.size
  for at, told in with_owls.told { expect told == without.told[at] }
  with_owls.reviewers_view != without.reviewers_view
}

type Actions = List<Action> where it.size <= 16

test "no reply to a member depends on others' protected sightings" (actions: Actions) {
  set_time_limit(5m)
  _ = compare_worlds(actions)
}

test "no reply to a member depends on them through a long story, though a reviewer's does" {
  set_time_limit(5m)
  expect compare_worlds(story(each(3..6), 100))
}

test "no reply to a member depends on them through a story of corrections" {
  set_time_limit(5m)
  expect compare_worlds(careless_story(2, 30))
}

test "a former reviewer who joins an outing can't tell that its protected sighting is there" {
  owl = Set.of([Bird.owl])
  expect compare_worlds([
    :send(Sent { by: :bo, place: :wood, day: :today, is_complete: true, birds: owl }),
    :set_reviewer(:ann, true),
    :judge(:ann, 0, owl, true),
    :set_reviewer(:ann, false),
    :send_along(0, :ann, true, Set()),
  ])
}
