// Runs generated actions on the server and on a plain model, which calls none of the server's code,
// and compares the counts after each one.
import keys { KeyChecks }
import server/scenarios { Reply, TestClient }
import ./helpers {
  Visit, add_member, add_reviewer, add_site, add_species, admin, join, review, species_body, submit,
  suggestions, test_keys, with_server,
}

with scenarios
with Keys, KeyChecks = test_keys()

// Each case's id on the server is its position plus one. Only the hoopoe is rare.
type Bird = wren | hoopoe | owl
type Place = marsh | wood | out_of_reach
type Person = ann | bo | cy

table Day   | date: Str    | is_in_season: Bool {
  today     | "2027-03-01" | true
  years_ago | "2020-03-20" | true
  summer    | "2026-07-01" | false
}

data Sent { by: Person, place: Place, day: Day, is_complete: Bool, birds: Set<Bird> }

type Action =
  | send(Sent)
  | send_with_last(Person, Bool, Set<Bird>)
  | delete_last
  | judge_oldest(Bool)
  | protect_owl(Bool)
  | list_by_hand(Bird)

// With the four that the scene begins with, that's too few outings for an area to be well watched.
type Actions = List<Action> where it.size <= 14

data Kept { id: Int, outing: Text, sent: Sent, pending: Set<Bird>, rejected: Set<Bird> = Set() }

data Model { kept: List<Kept> = [], is_owl_protected: Bool = true, anns_own: Set<Bird> = Set() }

fn Model.outings(self, places: [Place], reporting: Bird? = none) -> Int {
  var outings = Set<Text>()
  for kept in @kept {
    if not kept.sent.is_complete or not kept.sent.day.is_in_season { continue }
    if not places.has(kept.sent.place) { continue }
    if reporting is some(bird) {
      if not kept.sent.birds.has(bird) or kept.pending.has(bird) or kept.rejected.has(bird) {
        continue
      }
    }

    outings.add(kept.outing)
  }

  outings.size
}

fn Model.ann_may_be_sent_after(self, bird: Bird) -> Bool {
  has_seen = @kept.any(
    kept => kept.sent.by == :ann and kept.sent.birds.has(bird) and not kept.rejected.has(bird)
  )
  not has_seen and not @anns_own.has(bird) and not (bird == :owl and @is_owl_protected)
}

fn Model.tallies(self, places: [Place], birds: [Bird]) -> List<(Int, Int, Int)> {
  birds
    .map(bird => (Int(bird) + 1, @outings(places, bird), @outings(places)))
    .filter(tally => tally.1 > 0)
}

fn tallies_in(advice: Reply, list: Str) -> List<(Int, Int, Int)> {
  List
    .filled_by(advice.int_at("{list}.size"), i => {
      at = "{list}.{i}"
      (
        advice.int_at("{at}.species_id"),
        advice.int_at("{at}.reports"),
        advice.int_at("{at}.outings"),
      )
    })
    .sorted()
}

fn Model.compare(self, advice: Reply, wanted: [Bird]) {
  nearby = [Place.marsh, :wood]
  expect tallies_in(advice, "missing_species") == @tallies(nearby, wanted)
  expect advice.int_at("sites.size") == 2
  for i, place in nearby {
    expect advice.int_at("sites.{i}.outings") == @outings([place])
    expect (advice.text_at("sites.{i}.status") == "unknown") == (@outings([place]) < 5)
  }

  is_worth_a_trip =
    nearby.any(place => @outings([place]) >= 5 and not @tallies([place], wanted).is_empty())
  expect (advice.int_at("suggestions.size") > 0) == is_worth_a_trip
  for i in 0..advice.int_at("suggestions.size") {
    place = Place.all[advice.int_at("suggestions.{i}.site_id") - 1]
    expect @outings([place]) >= 5
    expect tallies_in(advice, "suggestions.{i}.species") == @tallies([place], wanted)
  }
}

fn Model.send(edit self, people: [TestClient], sent: Sent, outing_code: Text? = none) {
  reply = submit(people[Int(sent.by)], Visit {
    site_id: Int(sent.place) + 1,
    species: sent.birds.map(bird => Int(bird) + 1),
    date: sent.day.date,
    is_complete: sent.is_complete,
    outing_code,
  })

  id = reply.int_at("id")
  pending = Set.of(
    sent.birds.keys().filter(bird => bird == :hoopoe or (bird == :owl and @is_owl_protected))
  )
  @kept.push(Kept { id, outing: outing_code else reply.text_at("outing_code"), sent, pending })
}

fn Model.act(edit self, people: [TestClient], action: Action) {
  match action {
    :send(sent) => @send(people, sent)
    :send_with_last(by, is_complete, birds) => {
      last = copy (@kept.last() else return)
      if @kept.any(kept => kept.outing == last.outing and kept.sent.by == by) { return }
      @send(people, Sent { ..last.sent, by, is_complete, birds }, last.outing)
    }
    :delete_last => {
      last = @kept.pop() else return
      expect people[Int(last.sent.by)].delete("/checklists/{last.id}").status() == 204
    }
    :judge_oldest(is_confirmed) => {
      edit oldest = @kept.first_where(kept => not kept.pending.is_empty()) else return
      report = admin().get("/sightings")
      bird = Bird.all[report.int_at("items.0.species_id") - 1]
      verdict = if is_confirmed { "confirmed" } else { "rejected" }
      expect oldest.pending.has(bird)
      expect review(admin(), report.int_at("items.0.id"), verdict).status() == 204
      _ = oldest.pending.swap_remove(bird)
      if not is_confirmed { oldest.rejected.add(bird) }
    }
    :protect_owl(is_protected) => {
      expect admin().put("/species/3", species_body("owl", is_protected: is_protected)).status()
        == 200
      @is_owl_protected = is_protected
    }
    :list_by_hand(bird) => {
      expect people[0].post("/life-list", "\{\"species_ids\":[{Int(bird) + 1}]}").status() == 204
      @anns_own.add(bird)
    }
  }
}

test "the server's counts agree with a plain model" (actions: Actions) {
  set_time_limit(5m)
  with_server(() => {
    (people, rae) = (Person.all.map(person => add_member(person.name)), add_reviewer("rae"))
    for bird in Bird.all { _ = add_species(bird.name, bird == :hoopoe, bird == :owl) }
    _ = (add_site("marsh"), add_site("wood", 52.1), add_site("out of reach", 52.0, 2.0))

    // The marsh begins one outing short of being known.
    var model = Model {}
    for _ in 0..4 {
      model.send(people, Sent {
        by: :bo,
        place: :marsh,
        day: :today,
        is_complete: true,
        birds: Set.of(Bird.all),
      })
    }

    for action in actions {
      model.act(people, action)
      model.compare(
        suggestions(people[0]),
        Bird.all.filter(bird => model.ann_may_be_sent_after(bird)),
      )
      model.compare(suggestions(rae), Bird.all)
    }
  })
}
