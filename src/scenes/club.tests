// A small club of birdwatchers, whose actions a test can draw and then carry out on the server.
import random { Rng }
import server/scenarios { Reply, TestClient }
import server/test_db
import ./helpers {
  NewChecklist, add_member, add_reviewer, add_site, add_species, admin, correct, join, review,
  species_body, try_submit,
}

// Rae and Sam begin as reviewers. Only the hoopoe is rare, and the owl begins as protected.
pub type Person = ann | bo | rae | sam
pub type Bird = wren | teal | jay | swift | hoopoe | owl

pub fn Bird.id(self) -> Int { Int(self) + 1 }

// All but the last are within 50 km of one another, and of where searches are made from.
pub table Place | latitude: F64 | longitude: F64 {
  wood          | 52.1          | 1.0
  marsh         | 52.0          | 1.0
  pool          | 52.2          | 1.0
  out_of_reach  | 52.0          | 2.0
}

pub fn Place.id(self) -> Int { Int(self) + 1 }

// `from_march_1` goes by a leap year's calendar.
pub table Day     | date: Str    | from_march_1: Int {
  today           | "2027-03-01" | 0
  yesterday       | "2027-02-28" | -2
  last_week       | "2027-02-22" | -8
  years_ago       | "2020-03-20" | 19
  start_of_season | "2026-02-09" | -21
  just_too_late   | "2026-03-23" | 22
  summer          | "2026-07-01" | 122
}

pub data Sent { by: Person, place: Place, day: Day, is_complete: Bool, birds: Set<Bird> }

// Which of some checklists, counting back from the latest, and around again if there are too few.
pub type Pick = Int where 0 <= it <= 7
pub type Repeats = Int where 2 <= it <= 16

pub type Action =
  | send(Sent)
  | send_often(Sent, Repeats)
  | send_along(Pick, Person, Bool, Set<Bird>)
  | join_afterward(Pick, Pick)
  | correct(Pick, Place?, Day?)  // Where there's none, it stays as it was.
  | delete(Pick)
  | meddle(Person, Pick)
  | judge(Person, Pick, Set<Bird>, Bool)
  | protect_owl(Bool)
  | unmark_owl_by_mistake
  | set_reviewer(Person, Bool)
  | list_by_hand(Person, Bird)
  | remove_by_hand(Person, Bird)

// A checklist's place among all those that the server has taken, from 0.
pub type Number = Int

// One request, with its checklists picked.
pub type Call =
  | submit(sent: Sent, along_with: Number?)
  | join(by: Person, own: Number, other: Number)
  | correct(by: Person, own: Number, place: Place, day: Day)
  | delete(by: Person, own: Number)
  | review(by: Person, checklist: Number, bird: Bird, is_confirmed: Bool)
  | protect_owl(Bool)
  | unmark_owl_by_mistake
  | set_reviewer(Person, Bool)
  | list_by_hand(Person, Bird)
  | remove_by_hand(Person, Bird)

data Taken { id: Int, sent: Sent }

// The visitor is a member who only ever reads, and so lacks every bird.
pub type Club {
  pub readonly visitor: TestClient,
  people: List<TestClient>,
  taken: List<Taken> = [],
  pub readonly kept: List<Number> = [],
}

pub fn found_club() -> Club {
  people = Person.all.map(person => {
    if person is :rae | :sam { add_reviewer(person.name) } else { add_member(person.name) }
  })

  for bird in Bird.all { _ = add_species(bird.name, bird == :hoopoe, bird == :owl) }
  for place in Place.all { _ = add_site(place.name, place.latitude, place.longitude) }
  Club { visitor: add_member("visitor"), people }
}

pub fn Club.client(self, person: Person) -> TestClient { @people[Int(person)] }
pub fn Club.sent(self, number: Number) -> Sent { @taken[number].sent }

pub fn Club.show(self, number: Number, to: Person) -> Reply {
  @client(to).get("/checklists/{@taken[number].id}")
}

fn picked(among: [Number], pick: Pick) -> Number? {
  if among.is_empty() { none } else { among[among.size - 1 - pick % among.size] }
}

// Which checklist is picked never depends on the birds that are on it.
pub fn Club.calls_for(self, action: Action) -> List<Call> {
  match action {
    :send(sent) => [:submit(sent, none)]
    :send_often(sent, times) => List.filled(times, Call.submit(sent, none))
    :send_along(pick, by, is_complete, birds) => {
      other = picked(@kept, pick) else return []
      [:submit(Sent { ..@sent(other), by, is_complete, birds }, other)]
    }
    :join_afterward(pick, other_pick) => {
      own = picked(@kept, pick) else return []
      sent = @sent(own)
      alike =
        @kept.filter(other => @sent(other).place == sent.place and @sent(other).day == sent.day)
      [:join(sent.by, own, picked(alike, other_pick) else own)]
    }
    :correct(pick, place, day) => {
      own = picked(@kept, pick) else return []
      sent = @sent(own)
      [:correct(sent.by, own, place else sent.place, day else sent.day)]
    }
    :delete(pick) => {
      own = picked(@kept, pick) else return []
      [:delete(@sent(own).by, own)]
    }
    :meddle(by, pick) => {
      other = picked(@kept.filter(number => @sent(number).by != by), pick) else return []
      [:join(by, other, other), :correct(by, other, :wood, :summer), :delete(by, other)]
    }
    :judge(by, pick, birds, is_confirmed) => {
      number = picked(@kept, pick) else return []
      @sent(number).birds
        .filter(bird => birds.has(bird))
        .map(bird => Call.review(by, number, bird, is_confirmed))
    }
    :protect_owl(is_protected) => [:protect_owl(is_protected)]
    :unmark_owl_by_mistake => [:unmark_owl_by_mistake]
    :set_reviewer(person, is_reviewer) => [:set_reviewer(person, is_reviewer)]
    :list_by_hand(by, bird) => [:list_by_hand(by, bird)]
    :remove_by_hand(by, bird) => [:remove_by_hand(by, bird)]
  }
}

fn Club.outing_code(self, number: Number) -> Text {
  @show(number, @sent(number).by).text_at("outing_code")
}

// Returns a sighting's id and status. No route says which checklist a sighting is on.
fn Club.find_sighting(self, number: Number, bird: Bird) -> (Int, Text) {
  rows = test_db.rows("select checklist_id || ' ' || species_id, id, status from sighting")
  row = rows.first_where(each => each[0] == "{@taken[number].id} {bird.id()}")
  [_, some(id), some(status)] = row else panic("the checklist has that bird")
  (id.to_int() else panic("an id is a number"), status)
}

pub fn Club.make(edit self, call: Call) -> Reply {
  match call {
    :submit(sent, along_with) => {
      reply = try_submit(@client(sent.by), NewChecklist {
        site_id: sent.place.id(),
        species: sent.birds.map(bird => bird.id()),
        date: sent.day.date,
        is_complete: sent.is_complete,
        outing_code: along_with.map(other => @outing_code(other)),
      })

      if reply.status() == 201 {
        @kept.push(@taken.size)
        @taken.push(Taken { id: reply.int_at("id"), sent })
      }

      reply
    }
    :join(by, own, other) => join(@client(by), @taken[own].id, @outing_code(other))
    :correct(by, own, place, day) => {
      reply = correct(@client(by), @taken[own].id, place.id(), day.date)
      if reply.status() == 200 { @taken[own].sent = Sent { ..@sent(own), place, day } }
      reply
    }
    :delete(by, own) => {
      reply = @client(by).delete("/checklists/{@taken[own].id}")
      if reply.status() == 204 { @kept.retain(number => number != own) }
      reply
    }
    :review(by, number, bird, is_confirmed) => {
      (id, was) = @find_sighting(number, bird)
      review(@client(by), id, if is_confirmed { "confirmed" } else { "rejected" }, was)
    }
    :protect_owl(is_protected) => {
      body = species_body("owl", is_protected: is_protected, lift_protection: not is_protected)
      admin().put("/species/{Bird.owl.id()}", body)
    }
    :unmark_owl_by_mistake => admin().put("/species/{Bird.owl.id()}", species_body("owl"))
    :set_reviewer(person, is_reviewer) => {
      body = if is_reviewer { `{"role":"reviewer"}` } else { `{"role":"member"}` }
      admin().put("/accounts/{Int(person) + 2}/role", body)
    }
    :list_by_hand(by, bird) => @client(by).post("/life-list", "\{\"species_ids\":[{bird.id()}]}")
    :remove_by_hand(by, bird) => @client(by).delete("/life-list/{bird.id()}")
  }
}

// Drawn lists of actions are short, and seldom bring several things together. A story is a long one
// in which most checklists count. Swifts only arrive halfway, when the area is well watched.
pub fn story(seed: Int, episodes: Size) -> List<Action> {
  var rng = random.new(u64(seed)), actions = List<Action>()
  for at in 0..episodes {
    actions += next_episode(edit rng, has_swifts: at >= episodes / 2)
  }

  actions
}

// Birds are scarce here, and outings are spread over the years, so some birds are one-offs and some
// news is days old. Swifts only came years ago, and jays last week.
pub fn quiet_story(seed: Int, episodes: Size) -> List<Action> {
  var rng = random.new(u64(seed)), actions = List<Action>()
  for _ in 0..episodes {
    day = one_of(edit rng, Day.all.filter(each => each != :summer))
    birds = Bird.all.filter(bird => match bird {
      :swift => day == :years_ago
      :jay => day == :last_week
      else => rng.below(6) == 0
    })

    sent = Sent { ..next_sent(edit rng, has_swifts: false), day, birds: Set.of(birds) }
    actions += [:send(sent), :judge(:sam, 0, sent.birds, rng.below(4) > 0)]
    if rng.below(4) == 0 {
      actions.push(:send_along(0, :rae, rng.below(2) == 0, sent.birds))
    }
  }

  actions
}

// Each episode here is followed by a correction. The area is well watched, but not in summer, which
// is the only time that swifts are sent for.
pub fn careless_story(seed: Int, episodes: Size) -> List<Action> {
  var rng = random.new(u64(seed))
  usual = Sent { by: :bo, place: :wood, day: :today, is_complete: true, birds: Set.of([Bird.wren]) }
  var actions: List<Action> = [:send_often(usual, 16)]
  for turn in 0..episodes {
    actions += next_episode(edit rng, has_swifts: false)
    (sent, pick) = (next_sent(edit rng, has_swifts: false), rng.below(3))
    actions += match turn % 5 {
      0 => [:correct(pick, sent.place, sent.day)]
      1 => [:correct(pick, none, none)]
      2 => [:send_along(0, sent.by, sent.is_complete, Set()), :correct(0, sent.place, :yesterday)]
      3 => [
        :send(Sent { ..sent, by: :bo, birds: Set.of([Bird.wren, :hoopoe, :owl]) }),
        :judge(:sam, 0, Set.of(Bird.all), pick > 0),
        :correct(0, none, :last_week),
      ]
      else => [
        :send(Sent { ..sent, day: :summer, birds: Set.of([Bird.wren, :swift]) }),
        :correct(0, none, :today),
      ]
    }
  }

  actions
}

fn one_of<T: Copy>(edit rng: Rng, choices: [T]) -> T { choices[rng.below(choices.size)] }

fn next_sent(edit rng: Rng, has_swifts: Bool) -> Sent {
  by = one_of(edit rng, [Person.ann, :bo, :bo, :bo, :rae, :rae, :sam, :sam])
  place = if rng.below(10) == 0 { Place.out_of_reach } else { one_of(edit rng, Place.all[..3]) }
  day = if rng.below(3) == 0 { one_of(edit rng, Day.all) } else { Day.today }

  // Ann sees little, so that she still has birds to look for.
  var birds = Set<Bird>()
  for bird in Bird.all {
    if bird == :swift and not has_swifts { continue }
    if rng.below(if by == :ann { 12 } else { 3 }) == 0 { birds.add(bird) }
  }

  Sent { by, place, day, is_complete: rng.below(5) > 0, birds }
}

fn next_episode(edit rng: Rng, has_swifts: Bool) -> List<Action> {
  sent = next_sent(edit rng, has_swifts)
  (person, bird) = (one_of(edit rng, Person.all), one_of(edit rng, Bird.all))
  (pick, is_usual) = (rng.below(5), rng.below(4) > 0)
  reviewer = if is_usual { one_of(edit rng, [Person.rae, :sam]) } else { person }
  verdict =
    Action.judge(reviewer, pick, Set.of([Bird.swift, :hoopoe, :owl, bird]), rng.below(4) > 0)
  match rng.below(30) {
    0..=4 => [:send(sent)]
    5..=7 => [:send_often(Sent { ..sent, day: :today, is_complete: true }, 3)]
    8..=10 => [:send_along(pick, sent.by, sent.is_complete, sent.birds)]
    11..=13 => [:send(sent), :join_afterward(rng.below(2), 1 + rng.below(3))]
    14 => [:join_afterward(pick, rng.below(4))]
    15..=16 => [:delete(pick)]
    17 => [:meddle(person, pick)]
    18..=22 => [verdict]
    23..=24 => [verdict, :send_along(pick, reviewer, sent.is_complete, Set())]
    25 => [:protect_owl(false), :send(sent), :protect_owl(is_usual), :unmark_owl_by_mistake]
    26 => [
      :set_reviewer(person, true),
      verdict,
      :set_reviewer(person, is_usual == (person is :rae | :sam)),
    ]
    27 => [:list_by_hand(person, bird)]
    else => [:list_by_hand(:ann, bird), :remove_by_hand(if is_usual { :ann } else { person }, bird)]
  }
}
