// Takes generated steps on both the real server and a plain list of spellings, and compares what
// each person is then told. The model is written from NOTES.md, and calls none of the app's code.
import calls { Edit }
import server/scenarios { TestClient, kill, start }
import ../share/letters { Spelling }
import ../share/word { Word }
import ./account { signed_in }
import ./main { play }
import ./people { invited }
import ./results
import ./roles { Role }
import ./rounds { opened_copy, opened_round }
import ./sheet { downloaded }
import ./spelling

type Person = ann | bo
type Slot = Int where 0 <= it <= 1

// What's typed, and what it's counted as.
table Way  | typed: Str | counted: Str {
  plain    | "e"        | "e"
  spaced   | " e "      | "e"
  capital  | "E"        | "E"
  composed | "\u{e9}"   | "\u{e9}"
  accented | "e\u{301}" | "\u{e9}"
  nothing  | ""         | ""
}

type Step =
  | spell(Person, round: Slot, word: Slot, ways: [Way; 3])
  | close(round: Slot)
  | set_role(Person, Role)
  | disable(Person)
  | crash

type Steps = List<Step> where it.size <= 12

// There are two open rounds at first, and one is a copy of the other.
const word_list = "one = a b a\ntwo = b c c"
const sounds: [[Str; 3]] = [["a", "b", "a"], ["b", "c", "c"]]

data Entry { person: Person, round: Slot, word: Slot, ways: [Way; 3] }

data Model {
  entries: List<Entry> = [],
  is_closed: [Bool; 2] = [false, false],
  is_let_in: [Bool; 2] = [true, true],
  is_disabled: [Bool; 2] = [false, false],
}

data Site {
  admin: TestClient,
  people: List<(TestClient, Text)>,
  ids: List<Text>,
  words: List<Word>,
}

test "the server agrees with a plain list of spellings" (steps: Steps) with scenarios {
  set_time_limit(3m)
  play(() => {
    admin = signed_in("admin")
    original = opened_round(admin, word_list)
    site = Site {
      admin,
      people: Person.all.map(person => invited(person.name)),
      ids: [copy original, opened_copy(admin, original)],
      words: admin.send(Server.rounds.one(original)).words,
    }

    var model = Model {}
    for step in steps {
      take_step(site, edit model, step)
      for round in 0..2 { compare(site, model, round) }
    }

    for round in 0..2 {
      take_step(site, edit model, :close(round))
      compare(site, model, round)
    }
  })
}

fn Model.may_take_part(self, person: Person) -> Bool {
  @is_let_in[Int(person)] and not @is_disabled[Int(person)]
}

fn Model.spelling(self, person: Person, round: Slot, word: Slot) -> Spelling {
  entry = @entries.first_where(it => (it.person, it.round, it.word) == (person, round, word))
    else return ["", "", ""]
  as_typed(entry.ways)
}

fn as_typed(ways: [Way; 3]) -> Spelling { ways.map(way => Text(way.typed)) }

fn take_step(site: Site, edit model: Model, step: Step) {
  match step {
    :spell(person, round, word, ways) => {
      change = Edit.of(model.spelling(person, round, word), as_typed(ways))
      call = Server.spelling.save(site.ids[round], site.words[word].id, change)
      is_allowed = model.may_take_part(person)
        and not model.is_closed[round]
        and ways.any(way => way != :nothing)
      expect (site.people[Int(person)].0.post_call(call).status() == 200) == is_allowed
      if is_allowed {
        model.entries.retain(it => (it.person, it.round, it.word) != (person, round, word))
        model.entries.push(Entry { person, round, word, ways })
      }
    }
    :close(round) => {
      model.is_closed[round] = model.entries.any(it => it.round == round)
      reply = site.admin.post_call(Server.rounds.close(site.ids[round]))
      expect (reply.status() < 300) == model.is_closed[round]
    }
    :set_role(person, role) => {
      site.admin.send(Server.people.set_role(site.people[Int(person)].1, role))
      model.is_let_in[Int(person)] = role != :waiting
    }
    :disable(person) => {
      site.admin.send(Server.people.set_disabled(site.people[Int(person)].1, true))
      model.is_disabled[Int(person)] = true
    }
    :crash => {
      kill()
      start([])
    }
  }
}

fn compare(site: Site, model: Model, round: Slot) {
  id = site.ids[round]
  for person in Person.all {
    client = site.people[Int(person)].0
    may_see_results = model.may_take_part(person) and model.is_closed[round]
    expect (client.post_call(Server.results.of_round(id)).status() == 200) == may_see_results
    expect (client.post_call(Server.sheet.of_round(id)).status() == 200) == may_see_results
    if model.may_take_part(person) {
      expect client.send(Server.spelling.mine(id)).map(own => own.spelling)
        == List.filled_by(2, word => model.spelling(person, round, word))
    }
  }

  if model.is_closed[round] {
    compare_results(site.admin, id, model.entries.filter(it => it.round == round))
  }
}

fn compare_results(admin: TestClient, id: Str, entries: [Entry]) {
  var expected = List<Text>()
  for entry in entries {
    for i, way in entry.ways { expected.push("{sounds[entry.word][i]}={way.counted}") }
  }

  results = admin.send(Server.results.of_round(id))
  var found = List<Text>()
  for tally in results.sounds {
    for count in tally.counts {
      found.extend(List.filled(count.times, "{tally.sound}={count.letters}"))
    }
  }

  expect found.sorted() == expected.sorted()
  expect results.speakers == Person.all.count(person => entries.any(it => it.person == person))
  rows = entries.map(it => it.ways.map(way => "⟨{way.typed}⟩").join(" "))
  expect downloaded(admin, id).map(row => row[3]).sorted() == rows.sorted()
}
