// Takes generated steps on both the real server and a plain list of spellings, and compares what
// each person is then told. The model is written from NOTES.md, and calls none of the app's code.
import calls { Edit }
import server/scenarios { TestClient, kill, start }
import ../share/letters { Spelling }
import ../share/tally { Count, Form, Results }
import ../share/word { Word }
import ./account { signed_in }
import ./helpers/steps { downloaded, opened_copy, opened_round, spell }
import ./main { play }
import ./people { invited }
import ./results
import ./roles { Role }
import ./rounds
import ./sheet
import ./spelling

type Person = ann | bo
pub type Slot = Int where 0 <= it <= 1

// What's typed, the form that it's counted as, and what a reader takes it for.
pub table Typing | typed: Str  | form: Str   | look: Str {
  plain          | "e"         | "e"         | "e"
  spaced         | " e "       | "e"         | "e"
  cyrillic       | "\u{435}"   | "\u{435}"   | "e"
  marked         | "\u{200e}e" | "\u{200e}e" | "e"
  capital        | "E"         | "E"         | "E"
  composed       | "\u{e9}"    | "\u{e9}"    | "\u{e9}"
  accented       | "e\u{301}"  | "\u{e9}"    | "\u{e9}"
  straight       | "'"         | "'"         | "'"
  curly          | "\u{2019}"  | "\u{2019}"  | "'"
  invisible      | "\u{200b}"  | "\u{200b}"  | ""
  nothing        | ""          | ""          | ""
}

type Step =
  | spell(Person, round: Slot, word: Slot, typings: [Typing; 3])
  | close(round: Slot)
  | set_role(Person, Role)
  | disable(Person)
  | crash

type Steps = List<Step> where it.size <= 12

// There are two open rounds at first, and one is a copy of the other.
const word_list = "one = a b a\ntwo = b c c"
pub const sounds: [[Str; 3]] = [["a", "b", "a"], ["b", "c", "c"]]

data Entry { person: Person, round: Slot, word: Slot, typings: [Typing; 3] }

data Model {
  entries: List<Entry> = [],
  is_closed: [Bool; 2] = [false, false],
  is_let_in: [Bool; 2] = [true, true],
  is_disabled: [Bool; 2] = [false, false],
}

data Site {
  admin: TestClient,
  people: List<(TestClient, Text)>,
  ids: List<Text>,
  words: List<Word>,
}

test "the server agrees with a plain list of spellings" (steps: Steps) with scenarios {
  set_time_limit(3m)
  play(() => {
    admin = signed_in("admin")
    original = opened_round(admin, word_list)
    site = Site {
      admin,
      people: Person.all.map(person => invited(person.name)),
      ids: [copy original, opened_copy(admin, original)],
      words: admin.send(Server.rounds.one(original)).words,
    }

    var model = Model {}
    for step in steps {
      take_step(site, edit model, step)
      for round in 0..2 { compare(site, model, round) }
    }

    for round in 0..2 {
      take_step(site, edit model, :close(round))
      compare(site, model, round)
    }
  })
}

fn Model.may_take_part(self, person: Person) -> Bool {
  @is_let_in[Int(person)] and not @is_disabled[Int(person)]
}

fn Model.spelling(self, person: Person, round: Slot, word: Slot) -> Spelling {
  entry = @entries.first_where(it => (it.person, it.round, it.word) == (person, round, word))
    else return ["", "", ""]
  as_typed(entry.typings)
}

pub fn as_typed(typings: [Typing; 3]) -> Spelling { typings.map(typing => Text(typing.typed)) }

fn take_step(site: Site, edit model: Model, step: Step) {
  match step {
    :spell(person, round, word, typings) => {
      change = Edit.of(model.spelling(person, round, word), as_typed(typings))
      call = Server.spelling.save(site.ids[round], site.words[word].id, change)
      is_allowed = model.may_take_part(person)
        and not model.is_closed[round]
        and typings.any(typing => typing != :nothing)
      expect (site.people[Int(person)].0.post_call(call).status() == 200) == is_allowed
      if is_allowed {
        model.entries.retain(it => (it.person, it.round, it.word) != (person, round, word))
        model.entries.push(Entry { person, round, word, typings })
      }
    }
    :close(round) => {
      model.is_closed[round] = model.entries.any(it => it.round == round)
      reply = site.admin.post_call(Server.rounds.close(site.ids[round]))
      expect (reply.status() < 300) == model.is_closed[round]
    }
    :set_role(person, role) => {
      site.admin.send(Server.people.set_role(site.people[Int(person)].1, role))
      model.is_let_in[Int(person)] = role != :waiting
    }
    :disable(person) => {
      site.admin.send(Server.people.set_disabled(site.people[Int(person)].1, true))
      model.is_disabled[Int(person)] = true
    }
    :crash => {
      kill()
      start([])
    }
  }
}

fn compare(site: Site, model: Model, round: Slot) {
  id = site.ids[round]
  for person in Person.all {
    client = site.people[Int(person)].0
    may_see_results = model.may_take_part(person) and model.is_closed[round]
    expect (client.post_call(Server.results.of_round(id)).status() == 200) == may_see_results
    expect (client.post_call(Server.sheet.of_round(id)).status() == 200) == may_see_results
    expect (client.post_call(Server.sheet.altered_words(id)).status() == 200) == may_see_results
    if model.may_take_part(person) {
      expect client.send(Server.spelling.mine(id)).map(own => own.spelling)
        == List.filled_by(2, word => model.spelling(person, round, word))
    }
  }

  if model.is_closed[round] {
    compare_results(site.admin, id, model.entries.filter(it => it.round == round))
  }
}

fn compare_results(admin: TestClient, id: Str, entries: [Entry]) {
  results = admin.send(Server.results.of_round(id))
  compare_tallies(results, entries.map(it => (it.word, it.typings)))
  expect results.speakers == Person.all.count(person => entries.any(it => it.person == person))
  rows = entries.map(it => it.typings.map(typing => "⟨{typing.typed}⟩").join(" "))
  expect downloaded(admin, id).map(row => row[3]).sorted() == rows.sorted()
}

// `spelled` has the word and the boxes of each spelling in the round.
pub fn compare_tallies(found: Results, spelled: [(Slot, [Typing; 3])]) {
  expect found.sounds.map(it => it.sound) == ["a", "b", "c"] and found.words.size == 2
  for tally in found.sounds {
    var written = List<Written>()
    for (word, typings) in spelled {
      for i in 0..3 {
        if sounds[word][i] == tally.sound { written.push(written_as([typings[i]])) }
      }
    }

    compare_rows(tally.counts, written)
  }

  for word, tally in found.words {
    spellings = spelled.filter(it => it.0 == word).map(it => it.1)
    compare_rows(tally.counts, spellings.map(typings => written_as(typings)))
    for i in 0..3 {
      compare_rows(tally.by_sound[i], spellings.map(typings => written_as([typings[i]])))
    }
  }
}

pub data Written { form: Text, look: Text }

pub fn written_as(typings: [Typing]) -> Written {
  Written {
    form: typings.map(typing => typing.form).join(""),
    look: typings.map(typing => typing.look).join(""),
  }
}

pub fn compare_rows(counts: [Count], written: [Written]) {
  var rows = List<(Text, Size, List<Form>)>()
  for look in Set.of(written.map(it => it.look)) {
    typed = written.filter(it => it.look == look).map(it => it.form)
    var forms = List<Form>()
    for letters in Set.of(typed) {
      forms.push(Form { letters, times: typed.count(it => it == letters) })
    }

    forms.sort_by(form => (-Int(form.times), form.letters[..]))
    rows.push((if look == "" { "" } else { forms[0].letters }, typed.size, forms))
  }

  expect counts.map(it => (it.letters, it.times, it.forms))
    == rows.sorted_by(it => (-Int(it.1), it.0[..]))
}
