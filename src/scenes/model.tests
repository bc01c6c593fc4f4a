// Runs generated actions on the server and on a plain model, which calls none of the server's code,
// and compares their answers after each one.
import json { Json }
import keys { KeyChecks }
import server/scenarios { Reply }
import ./club { Action, Bird, Call, Club, Day, Number, Person, Place, Sent, found_club, story }
import ./helpers { admin, suggestions, test_keys, with_server }

with scenarios
with Keys, KeyChecks = test_keys()

// ## What's stored

type Status = accepted | pending | confirmed(by: Person) | rejected(by: Person)

// An outing goes by the number of the checklist that began it.
data Kept { number: Number, outing: Number, sent: Sent, statuses: Map<Bird, Status> }

// What a long story has to reach, or it would pass without trying it.
type Milestone =
  | held_as_new_to_the_area
  | verdict_withdrawn
  | joined_afterward
  | kept_with_companions
  | removed_by_hand
  | three_sites_suggested

data Model {
  kept: List<Kept> = [],
  taken: Int = 0,
  is_owl_protected: Bool = true,
  reviewers: Map<Person, Bool> = Map.of_pairs([(Person.rae, true), (Person.sam, true)]),
  by_hand: Set<(Person, Bird)> = Set(),
  reached: Set<Milestone> = Set(),
}

fn Model.is_reviewer(self, person: Person) -> Bool { @reviewers.get(person) else false }

fn Model.checklist(self, number: Number) -> edit Kept {
  @kept.first_where(kept => kept.number == number) else panic("the club only picks kept checklists")
}

fn Model.party(self, outing: Number) -> List<Person> {
  @kept.filter(kept => kept.outing == outing).map(kept => kept.sent.by)
}

fn Model.outings(self, places: [Place], around: Day = :today, reporting: Bird? = none) -> Int {
  var outings = Set<Number>()
  for kept in @kept {
    if not kept.sent.is_complete or not places.has(kept.sent.place) { continue }
    if (kept.sent.day.from_march_1 - around.from_march_1).abs() > 21 { continue }
    if reporting is some(bird) and kept.statuses.get(bird) is not some(:accepted | :confirmed(_)) {
      continue
    }

    outings.add(kept.outing)
  }

  outings.size
}

const nearest_first: List<Place> = [:marsh, :wood, :pool]

fn Model.first_status(self, sent: Sent, bird: Bird) -> Status {
  if bird == :hoopoe or (bird == :owl and @is_owl_protected) { return :pending }
  area: List<Place> = if sent.place == :out_of_reach { [:out_of_reach] } else { nearest_first }
  is_new = @outings(area, sent.day, bird) == 0
  if is_new and @outings(area, sent.day) >= 20 { :pending } else { :accepted }
}

fn Model.withdraw_verdicts(edit self, outing: Number) {
  party = @party(outing)
  for edit kept in @kept {
    if kept.outing != outing { continue }
    for _, edit status in kept.statuses {
      if status is :confirmed(by) | :rejected(by) and party.has(by) {
        status = :pending
        @reached.add(:verdict_withdrawn)
      }
    }
  }
}

// Returns the HTTP status that the call should get.
fn Model.apply(edit self, call: Call) -> Int {
  match call {
    :submit(sent, along_with) => {
      outing = along_with.map(other => @checklist(other).outing) else @taken
      if @party(outing).has(sent.by) { return 409 }
      statuses = Map.of(sent.birds.keys(), bird => (bird, @first_status(sent, bird)))
      if statuses.any((bird, status) => bird is not (:hoopoe | :owl) and status == :pending) {
        @reached.add(:held_as_new_to_the_area)
      }

      @kept.push(Kept { number: @taken, outing, sent, statuses })
      @taken += 1
      @withdraw_verdicts(outing)
      201
    }
    :join(by, own, other) => {
      if @checklist(own).sent.by != by { return 404 }
      (from, to) = (@checklist(own).outing, @checklist(other).outing)
      if from == to { return 200 }
      if @party(to).has(by) { return 409 }
      if @party(from).size > 1 {
        @reached.add(:kept_with_companions)
        return 409
      }

      @reached.add(:joined_afterward)
      @checklist(own).outing = to
      @withdraw_verdicts(to)
      200
    }
    :delete(by, own) => {
      if @checklist(own).sent.by != by { return 404 }
      @kept.retain(kept => kept.number != own)
      204
    }
    :review(by, number, bird, is_confirmed) => {
      if not @is_reviewer(by) or @party(@checklist(number).outing).has(by) { return 403 }
      @checklist(number).statuses[bird] = if is_confirmed { :confirmed(by) } else { :rejected(by) }
      204
    }
    :protect_owl(is_protected) => {
      @is_owl_protected = is_protected
      200
    }
    :set_reviewer(person, is_reviewer) => {
      @reviewers[person] = is_reviewer
      204
    }
    :list_by_hand(by, bird) => {
      @by_hand.add((by, bird))
      204
    }
    :remove_by_hand(by, bird) => {
      if not @by_hand.swap_remove((by, bird)) { return 404 }
      @reached.add(:removed_by_hand)
      204
    }
  }
}

fn Model.life_list(self, person: Person) -> List<Bird> {
  Bird.all.filter(bird => {
    @by_hand.has((person, bird)) or @kept.any(kept => {
      kept.sent.by == person
        and kept.statuses.get(bird) is some(status)
        and status is not :rejected(_)
    })
  })
}

fn Model.wanted(self, seen: [Bird], is_reviewer: Bool) -> List<Bird> {
  Bird.all.filter(
    bird => not seen.has(bird) and (bird != :owl or is_reviewer or not @is_owl_protected)
  )
}

// ## What should be suggested

data Fraction { above: Int, below: Int }

fn Fraction.exceeds(self, other: Fraction) -> Bool { @above * other.below > other.above * @below }

fn Fraction.minus(self, other: Fraction) -> Fraction {
  Fraction { above: @above * other.below - other.above * @below, below: @below * other.below }
}

// A reply has four decimal places.
fn Fraction.is_shown_as(self, shown: F64?) -> Bool {
  shown is some(x) and (x - F64(@above) / F64(@below)).abs() < 0.0000501
}

// The textbook formula: each bird is found unless every site misses it.
fn Model.expected(self, route: [Place], birds: [Bird]) -> Fraction {
  var all = 1
  for place in route { all *= @outings([place]) }
  above = birds.sum(bird => {
    var missed = 1
    for place in route {
      missed *= @outings([place]) - @outings([place], reporting: bird)
    }

    all - missed
  })

  Fraction { above, below: all }
}

fn Model.added(self, route: [Place], next: Place, birds: [Bird]) -> Fraction {
  @expected(route + [next], birds).minus(@expected(route, birds))
}

fn Model.route(self, wanted: [Bird]) -> List<Place> {
  var route = List<Place>()
  loop {
    var best = copy route
    for place in nearest_first {
      if @outings([place]) < 5 or route.has(place) { continue }
      if @expected(route + [place], wanted).exceeds(@expected(best, wanted)) {
        best = route + [place]
      }
    }

    if best == route { return route }
    route = best
  }
}

// ## Comparing

data Line { species_id: Int, reports: Int, outings: Int, rate: F64?, added_chance: F64? }
data Pick { site_id: Int, outings: Int, added_species: F64, species: List<Line> }
data Site { site_id: Int, outings: Int, status: Text, expected_new_species: F64? }

data Advice is Json {
  expected_new_species: F64,
  suggestions: List<Pick>,
  missing_species: List<Line>,
  sites: List<Site>,
}

fn Model.compare_lines(self, lines: [Line], places: [Place], wanted: [Bird]) {
  outings = @outings(places)
  tallies = wanted.map(bird => (bird.id(), @outings(places, reporting: bird), outings))
  expect lines.map(line => (line.species_id, line.reports, line.outings)).sorted()
    == tallies.filter(tally => tally.1 > 0)
  for line in lines {
    rate = Fraction { above: line.reports, below: outings }
    expect if outings < 5 { line.rate is none } else { rate.is_shown_as(line.rate) }
  }
}

fn Model.compare_advice(self, reply: Reply, wanted: [Bird]) {
  advice = json.try_decode<Advice>(reply.body) else panic("that isn't advice: {reply.body}")
  @compare_lines(advice.missing_species, nearest_first, wanted)
  expect advice.missing_species.map(line => -line.reports).is_sorted()

  expect advice.sites.map(site => (site.site_id, site.outings))
    == nearest_first.map(place => (place.id(), @outings([place])))
  for at, site in advice.sites {
    alone = site.expected_new_species
    expect site.status == if site.outings < 5 { "unknown" } else { "known" }
    expect if site.outings < 5 {
      alone is none
    } else {
      @expected([nearest_first[at]], wanted).is_shown_as(alone)
    }
  }

  route = @route(wanted)
  expect advice.suggestions.map(pick => (pick.site_id, pick.outings))
    == route.map(place => (place.id(), @outings([place])))
  expect @expected(route, wanted).is_shown_as(advice.expected_new_species)
  for turn, pick in advice.suggestions {
    (earlier, place) = (route[..turn], route[turn])
    expect @added(earlier, place, wanted).is_shown_as(pick.added_species)
    @compare_lines(pick.species, [place], wanted)
    for at, line in pick.species {
      expect @added(earlier, place, [Bird.all[line.species_id - 1]]).is_shown_as(line.added_chance)
      expect at == 0 or (pick.species[at - 1].added_chance else 0.0) >= (line.added_chance else 0.0)
    }
  }
}

fn Status.word(self) -> Str {
  match self {
    :accepted => "accepted"
    :pending => "pending"
    :confirmed(_) => "confirmed"
    :rejected(_) => "rejected"
  }
}

fn Model.compare(self, club: Club) {
  (ann, anns_list) = (club.client(:ann), @life_list(:ann))
  listed = ann.get("/life-list")
  expect List.filled_by(listed.int_at("items.size"), i => listed.int_at("items.{i}.species_id"))
    == anns_list.map(bird => bird.id())

  @compare_advice(suggestions(ann), @wanted(anns_list, @is_reviewer(:ann)))
  @compare_advice(suggestions(club.visitor), @wanted([], false))
  @compare_advice(suggestions(admin()), Bird.all)
}

// This covers the statuses that no rate shows, as on an incomplete checklist.
fn Model.compare_checklists(self, club: Club) {
  for kept in @kept {
    shown = club.show(kept.number, kept.sent.by)
    expect List.filled_by(
      shown.int_at("sightings.size"),
      i => shown.text_at("sightings.{i}.status"),
    ) == Bird.all.filter_map(bird => kept.statuses.get(bird).map(status => "{status.word()}"))
  }
}

fn play(actions: [Action], must_reach: [Milestone] = []) {
  with_server(() => {
    var club = found_club(), model = Model {}

    // The marsh begins one outing short of being known. Nobody has seen a swift yet.
    birds = Set.of(Bird.all.filter(bird => bird != :swift))
    opening =
      Action.send_often(Sent { by: :bo, place: :marsh, day: :today, is_complete: true, birds }, 4)
    for action in [opening] + actions {
      for call in club.calls_for(action) { expect club.make(call).status() == model.apply(call) }
      model.compare(club)
      if model.route(Bird.all).size == 3 { model.reached.add(:three_sites_suggested) }
    }

    model.compare_checklists(club)
    expect must_reach.filter(milestone => not model.reached.has(milestone)) == []
  })
}

type Actions = List<Action> where it.size <= 30

test "the server agrees with a plain model" (actions: Actions) {
  set_time_limit(5m)
  play(actions)
}

test "the server agrees with the model through a long story" {
  set_time_limit(5m)
  play(story(each(0..3), 100), must_reach: Milestone.all)
}
