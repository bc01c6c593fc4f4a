// Runs generated actions on the server and on a plain model, which calls none of the server's code,
// and compares their answers after each one.
import json { Json }
import keys { KeyChecks }
import time { Date }
import server/scenarios { TestClient }
import ./club {
  Action, Bird, careless_story, Call, Club, Day, Number, Person, Place, Sent, found_club,
  quiet_story, story,
}
import ./helpers { admin, list_at, suggestions, test_keys, with_server }

with scenarios
with Keys, KeyChecks = test_keys()

// ## What's stored

type Status = accepted | pending | confirmed(by: Person) | rejected(by: Person)

// An outing goes by the number of the checklist that began it.
data Kept { number: Number, outing: Number, sent: Sent, statuses: Map<Bird, Status> }

fn Kept.stands_for(self, bird: Bird) -> Bool {
  @statuses.get(bird) is some(:accepted | :confirmed(_))
}

// What a long story has to reach, or it would pass without trying it.
type Milestone =
  | held_as_new_to_the_area
  | verdict_withdrawn
  | joined_afterward
  | kept_with_companions
  | removed_by_hand
  | three_sites_suggested
  | one_off_at_a_suggested_site
  | picks_changed_by_recent_days
  | news_with_misses
  | too_shared_to_correct
  | acceptance_reopened
  | confirmation_reopened

const quiet_milestones: List<Milestone> = [
  :one_off_at_a_suggested_site,
  :picks_changed_by_recent_days,
  :news_with_misses,
]

const careless_milestones: List<Milestone> = [
  :too_shared_to_correct,
  :acceptance_reopened,
  :confirmation_reopened,
]

data Model {
  kept: List<Kept> = [],
  taken: Int = 0,
  is_owl_protected: Bool = true,
  reviewers: Map<Person, Bool> = Map.of_pairs([(Person.rae, true), (Person.sam, true)]),
  by_hand: Set<(Person, Bird)> = Set(),
  reached: Set<Milestone> = Set(),
}

fn Model.is_reviewer(self, person: Person) -> Bool { @reviewers.get(person) else false }

fn Model.checklist(self, number: Number) -> edit Kept {
  @kept.first_where(kept => kept.number == number) else panic("the club only picks kept checklists")
}

fn Model.party(self, outing: Number) -> List<Person> {
  @kept.filter(kept => kept.outing == outing).map(kept => kept.sent.by)
}

fn Model.outings(self, places: [Place], around: Day = :today, reporting: Bird? = none) -> Int {
  @counted(places, around, reporting).size
}

fn Model.counted(self, places: [Place], around: Day, reporting: Bird?) -> Map<Number, Day> {
  var outings = Map<Number, Day>()
  for kept in @kept {
    if not kept.sent.is_complete or not places.has(kept.sent.place) { continue }
    if (kept.sent.day.from_march_1 - around.from_march_1).abs() > 21 { continue }
    if reporting is some(bird) and not kept.stands_for(bird) { continue }
    outings[kept.outing] = kept.sent.day
  }

  outings
}

const nearest_first: List<Place> = [:marsh, :wood, :pool]

fn Model.first_status(self, sent: Sent, bird: Bird) -> Status {
  if bird == :hoopoe or (bird == :owl and @is_owl_protected) { return :pending }
  area: List<Place> = if sent.place == :out_of_reach { [:out_of_reach] } else { nearest_first }
  is_new = @outings(area, sent.day, bird) == 0
  if is_new and @outings(area, sent.day) >= 20 { :pending } else { :accepted }
}

fn Model.withdraw_verdicts(edit self, outing: Number) {
  party = @party(outing)
  for edit kept in @kept {
    if kept.outing != outing { continue }
    for _, edit status in kept.statuses {
      if status is :confirmed(by) | :rejected(by) and party.has(by) {
        status = :pending
        @reached.add(:verdict_withdrawn)
      }
    }
  }
}

// Returns the HTTP status that the call should get.
fn Model.apply(edit self, call: Call) -> Int {
  match call {
    :submit(sent, along_with) => {
      outing = along_with.map(other => @checklist(other).outing) else @taken
      if @party(outing).has(sent.by) { return 409 }
      statuses = Map.of(sent.birds.keys(), bird => (bird, @first_status(sent, bird)))
      if statuses.any((bird, status) => bird is not (:hoopoe | :owl) and status == :pending) {
        @reached.add(:held_as_new_to_the_area)
      }

      @kept.push(Kept { number: @taken, outing, sent, statuses })
      @taken += 1
      @withdraw_verdicts(outing)
      201
    }
    :join(by, own, other) => {
      if @checklist(own).sent.by != by { return 404 }
      (from, to) = (@checklist(own).outing, @checklist(other).outing)
      if from == to { return 200 }
      if @party(to).has(by) { return 409 }
      if @party(from).size > 1 {
        @reached.add(:kept_with_companions)
        return 409
      }

      @reached.add(:joined_afterward)
      @checklist(own).outing = to
      @withdraw_verdicts(to)
      200
    }
    :correct(by, own, place, day) => {
      was = copy @checklist(own)
      if was.sent.by != by { return 404 }
      if was.sent.place == place and was.sent.day == day { return 200 }
      if @party(was.outing).size > 1 {
        @reached.add(:too_shared_to_correct)
        return 409
      }

      // It's judged as if it had been deleted and sent again, but nothing comes to count that way.
      @kept.retain(kept => kept.number != own)
      var moved = Kept { ..was, sent: Sent { ..was.sent, place, day } }
      for bird in Bird.all {
        if was.stands_for(bird) and @first_status(moved.sent, bird) == :pending {
          moved.statuses[bird] = :pending
          @reached.add(
            if was.statuses.get(bird) is some(:accepted) {
              :acceptance_reopened
            } else {
              :confirmation_reopened
            }
          )
        }
      }

      @kept.push(moved)
      200
    }
    :delete(by, own) => {
      if @checklist(own).sent.by != by { return 404 }
      @kept.retain(kept => kept.number != own)
      204
    }
    :review(by, number, bird, is_confirmed) => {
      if not @is_reviewer(by) or @party(@checklist(number).outing).has(by) { return 403 }
      @checklist(number).statuses[bird] = if is_confirmed { :confirmed(by) } else { :rejected(by) }
      204
    }
    :protect_owl(is_protected) => {
      @is_owl_protected = is_protected
      200
    }
    :unmark_owl_by_mistake => if @is_owl_protected { 409 } else { 200 }
    :set_reviewer(person, is_reviewer) => {
      @reviewers[person] = is_reviewer
      204
    }
    :list_by_hand(by, bird) => {
      @by_hand.add((by, bird))
      204
    }
    :remove_by_hand(by, bird) => {
      if not @by_hand.swap_remove((by, bird)) { return 404 }
      @reached.add(:removed_by_hand)
      204
    }
  }
}

fn Model.life_list(self, person: Person) -> List<Bird> {
  Bird.all.filter(bird => {
    @by_hand.has((person, bird)) or @kept.any(kept => {
      kept.sent.by == person
        and kept.statuses.get(bird) is some(status)
        and status is not :rejected(_)
    })
  })
}

fn Model.wanted(self, seen: [Bird], is_reviewer: Bool) -> List<Bird> {
  Bird.all.filter(
    bird => not seen.has(bird) and (bird != :owl or is_reviewer or not @is_owl_protected)
  )
}

// ## What should be suggested

data Search { on: Day = :today, recent_days: Int? = none }

fn Search.query(self) -> Text {
  if @recent_days is some(days) {
    "radius_km=50&date={@on.date}&recent_days={days}"
  } else {
    "radius_km=50"
  }
}

fn date_of(day: Day) -> Date { Date.parse(day.date) else panic("the club's dates are real") }

fn Search.is_recent(self, day: Day) -> Bool {
  days_ago = date_of(@on).day_number() - date_of(day).day_number()
  @recent_days is some(days) and 0 <= days_ago < days
}

// The day of each outing that counts.
fn Model.days(self, search: Search, place: Place, reporting: Bird? = none) -> List<Day> {
  @counted([place], search.on, reporting).values()
}

// The searches are made far from the new year, so a run is within one year.
fn Model.is_one_off(self, search: Search, place: Place, bird: Bird) -> Bool {
  [run] = Set.of(@days(search, place, bird).map(day => date_of(day).year)).keys() else return false
  others = Set.of(@days(search, place).map(day => date_of(day).year).filter(year => year != run))
  search.recent_days is not none and run < date_of(search.on).year and others.size >= 2
}

fn Model.weight(self, search: Search, place: Place, reporting: Bird? = none) -> Int {
  if reporting is some(bird) and @is_one_off(search, place, bird) { return 0 }
  @days(search, place, reporting).sum(day => if search.is_recent(day) { 5 } else { 1 })
}

data NewsItem {
  species_id: Int,
  name: Text,
  is_protected: Bool,
  date: Date,
  site_id: Int,
  misses_since: Int,
}

fn Model.news(self, search: Search, wanted: [Bird]) -> List<NewsItem> {
  var news = List<NewsItem>()
  recent = Day.all.filter(day => search.is_recent(day))
  for day in recent.sorted_by(each => -date_of(each).day_number()) {
    for bird in wanted {
      if news.any(item => item.species_id == bird.id()) { continue }
      place = nearest_first.first_where(each => {
        @kept.any(
          kept => kept.sent.place == each and kept.sent.day == day and kept.stands_for(bird)
        )
      }) else continue

      news.push(NewsItem {
        species_id: bird.id(),
        name: bird.name,
        is_protected: bird == :owl and @is_owl_protected,
        date: date_of(day),
        site_id: place.id(),
        misses_since: @days(search, place)
          .count(later => search.is_recent(later) and date_of(later) > date_of(day)),
      })
    }
  }

  news
}

data Fraction { above: Int, below: Int }

fn Fraction.exceeds(self, other: Fraction) -> Bool { @above * other.below > other.above * @below }

fn Fraction.minus(self, other: Fraction) -> Fraction {
  Fraction { above: @above * other.below - other.above * @below, below: @below * other.below }
}

// A reply has four decimal places.
fn Fraction.is_shown_as(self, shown: F64?) -> Bool {
  shown is some(x) and (x - F64(@above) / F64(@below)).abs() < 0.0000501
}

// The textbook formula: each bird is found unless every site misses it.
fn Model.expected(self, search: Search, route: [Place], birds: [Bird]) -> Fraction {
  var all = 1
  for place in route { all *= @weight(search, place) }
  above = birds.sum(bird => {
    var missed = 1
    for place in route {
      missed *= @weight(search, place) - @weight(search, place, bird)
    }

    all - missed
  })

  Fraction { above, below: all }
}

fn Model.added(self, search: Search, route: [Place], next: Place, birds: [Bird]) -> Fraction {
  @expected(search, route + [next], birds).minus(@expected(search, route, birds))
}

fn Model.route(self, search: Search, wanted: [Bird]) -> List<Place> {
  var route = List<Place>()
  loop {
    var best = copy route
    for place in nearest_first {
      if @outings([place], search.on) < 5 or route.has(place) { continue }
      if @expected(search, route + [place], wanted).exceeds(@expected(search, best, wanted)) {
        best = route + [place]
      }
    }

    if best == route { return route }
    route = best
  }
}

// ## Comparing

data Line {
  species_id: Int,
  reports: Int,
  outings: Int,
  rate: F64?,
  added_chance: F64?,
  recent_reports: Int?,
  chance: F64?,
  last_reported: Date?,
}

data Pick {
  site_id: Int,
  outings: Int,
  recent_outings: Int?,
  added_species: F64,
  species: List<Line>,
}

data Site { site_id: Int, outings: Int, status: Text, expected_new_species: F64? }

data Advice is Json {
  expected_new_species: F64,
  suggestions: List<Pick>,
  missing_species: List<Line>,
  sites: List<Site>,
  news: List<NewsItem>?,
}

fn Model.compare_lines(self, search: Search, lines: [Line], places: [Place], wanted: [Bird]) {
  outings = @outings(places, search.on)
  tallies = wanted.map(bird => (bird.id(), @outings(places, search.on, bird), outings))
  expect lines.map(line => (line.species_id, line.reports, line.outings)).sorted()
    == tallies.filter(tally => tally.1 > 0)
  for line in lines {
    rate = Fraction { above: line.reports, below: outings }
    expect if outings < 5 { line.rate is none } else { rate.is_shown_as(line.rate) }
  }
}

fn Model.compare_dated_counts(self, search: Search, pick: Pick, place: Place) {
  if search.recent_days is none {
    expect pick.recent_outings is none
    expect pick.species.all(
      line => line.recent_reports is none and line.chance is none and line.last_reported is none
    )
    return
  }

  expect pick.recent_outings == @days(search, place).count(day => search.is_recent(day))
  for line in pick.species {
    bird = Bird.all[line.species_id - 1]
    days = @days(search, place, bird)
    expect line.recent_reports == days.count(day => search.is_recent(day))
    expect line.last_reported == days.map(day => date_of(day)).max()
    expect @expected(search, [place], [bird]).is_shown_as(line.chance)
  }
}

fn Model.compare_advice(self, search: Search, client: TestClient, wanted: [Bird]) {
  reply = suggestions(client, search.query())
  advice = json.try_decode<Advice>(reply.body) else panic("that isn't advice: {reply.body}")
  expect advice.news == search.recent_days.map(_ => @news(search, wanted))
  @compare_lines(search, advice.missing_species, nearest_first, wanted)
  expect advice.missing_species.map(line => -line.reports).is_sorted()

  expect advice.sites.map(site => (site.site_id, site.outings))
    == nearest_first.map(place => (place.id(), @outings([place], search.on)))
  for at, site in advice.sites {
    alone = site.expected_new_species
    expect site.status == if site.outings < 5 { "unknown" } else { "known" }
    expect if site.outings < 5 {
      alone is none
    } else {
      @expected(search, [nearest_first[at]], wanted).is_shown_as(alone)
    }
  }

  route = @route(search, wanted)
  expect advice.suggestions.map(pick => (pick.site_id, pick.outings))
    == route.map(place => (place.id(), @outings([place], search.on)))
  expect @expected(search, route, wanted).is_shown_as(advice.expected_new_species)
  for turn, pick in advice.suggestions {
    (earlier, place) = (route[..turn], route[turn])
    expect @added(search, earlier, place, wanted).is_shown_as(pick.added_species)
    regulars = wanted.filter(bird => not @is_one_off(search, place, bird))
    @compare_lines(search, pick.species, [place], regulars)
    @compare_dated_counts(search, pick, place)
    for at, line in pick.species {
      expect @added(search, earlier, place, [Bird.all[line.species_id - 1]])
        .is_shown_as(line.added_chance)
      expect at == 0 or (pick.species[at - 1].added_chance else 0.0) >= (line.added_chance else 0.0)
    }
  }
}

fn Status.word(self) -> Str {
  match self {
    :accepted => "accepted"
    :pending => "pending"
    :confirmed(_) => "confirmed"
    :rejected(_) => "rejected"
  }
}

fn Model.compare(self, club: Club, recent: Search) {
  (ann, anns_list) = (club.client(:ann), @life_list(:ann))
  listed = ann.get("/life-list")
  expect list_at(listed, "items").map(entry => entry.int_at("species_id"))
    == anns_list.map(bird => bird.id())

  for search in [Search {}, recent] {
    @compare_advice(search, ann, @wanted(anns_list, @is_reviewer(:ann)))
    @compare_advice(search, club.visitor, @wanted([], false))
    @compare_advice(search, admin(), Bird.all)
  }
}

fn Model.note_milestones(edit self, recent: Search) {
  if @route(Search {}, Bird.all).size == 3 { @reached.add(:three_sites_suggested) }
  route = @route(recent, Bird.all)
  if route != @route(Search { on: recent.on }, Bird.all) {
    @reached.add(:picks_changed_by_recent_days)
  }

  if route.any(place => Bird.all.any(bird => @is_one_off(recent, place, bird))) {
    @reached.add(:one_off_at_a_suggested_site)
  }

  if @news(recent, Bird.all).any(item => item.misses_since > 0) { @reached.add(:news_with_misses) }
}

// Each action is followed by one of these, in turn. Last week is 7 days before today.
const recent_searches = [
  Search { recent_days: 8 },
  Search { recent_days: 1 },
  Search { on: :yesterday, recent_days: 21 },
  Search { recent_days: 7 },
  Search { on: :start_of_season, recent_days: 2 },
]

// This covers the statuses that no rate shows, as on an incomplete checklist.
fn Model.compare_checklists(self, club: Club) {
  for kept in @kept {
    shown = club.show(kept.number, kept.sent.by)
    expect (shown.int_at("site_id"), shown.text_at("date"))
      == (kept.sent.place.id(), kept.sent.day.date)
    expect list_at(shown, "sightings").map(sighting => sighting.text_at("status"))
      == Bird.all.filter_map(bird => kept.statuses.get(bird).map(status => "{status.word()}"))
  }
}

fn play(actions: [Action], must_reach: [Milestone] = []) {
  with_server(() => {
    var club = found_club(), model = Model {}

    // The marsh begins one outing short of being known. Nobody has seen a swift yet.
    birds = Set.of(Bird.all.filter(bird => bird != :swift))
    opening =
      Action.send_often(Sent { by: :bo, place: :marsh, day: :today, is_complete: true, birds }, 4)
    for turn, action in [opening] + actions {
      for call in club.calls_for(action) { expect club.make(call).status() == model.apply(call) }
      recent = recent_searches[turn % recent_searches.size]
      model.compare(club, recent)
      model.note_milestones(recent)
    }

    model.compare_checklists(club)
    expect must_reach.filter(milestone => not model.reached.has(milestone)) == []
  })
}

type Actions = List<Action> where it.size <= 30

test "the server agrees with a plain model" (actions: Actions) {
  set_time_limit(5m)
  play(actions)
}

test "the server agrees with the model through a long story" {
  set_time_limit(5m)
  play(
    story(each(0..3), 100),
    must_reach: Milestone.all.filter(
      milestone => not (quiet_milestones + careless_milestones).has(milestone)
    ),
  )
}

test "the server agrees with the model through a story with few birds" {
  set_time_limit(5m)
  play(quiet_story(each(0..2), 50), must_reach: quiet_milestones)
}

test "the server agrees with the model through a story of corrections" {
  set_time_limit(5m)
  play(careless_story(each(0..2), 30), must_reach: careless_milestones)
}
