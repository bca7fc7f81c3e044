import test_tabs { css }
import server/scenarios { becomes_true }
import ../share/alphabet { Choice }
import ../share/fit { sound_fit, word_fit }
import ../share/helpers { characters, twins }
import ../share/tally { Count, Share }
import ./account { joined, signed_in }
import ./helpers/samples {
  Community, hidden_differences, round_of_no, round_with_speakers, three_apostrophes, two_keyboards,
  village,
}
import ./helpers/steps { close_round, closed_round, downloaded, opened_copy, opened_round, spell }
import ./main { play }
import ./model
import ./people { invited }
import ./progress
import ./rounds
import ./spelling

// What the server would find in these spellings.
pub fn found_in(words: [Word], attempts: [Attempt]) -> Results { results_of(words, attempts, 1) }

fn listed(counts: [Count]) -> Text { counts.map(it => "{it.letters}={it.times}").join(" ") }

test "every spelling of each sound is tallied, and none from another round" with scenarios {
  play(() => {
    Community { id, admin, ann, .. } = village()
    spell(invited("di").0, opened_round(admin, "another = a"), ["aa"])
    results = ann.send(Server.results.of_round(id))
    expect results.speakers == 3
    expect results.sounds.map(it => "{it.sound}: {listed(it.counts)}")
      == ["a: a=13 \u{e1}=2", "g: g=2", "n: n=6 N=1", "u: ", "ŋ: ng=2 ŋ=1", "ʔ: =2 '=1"]
    expect results.words.map(it => listed(it.counts))
      == ["anga=2 aŋa=1", "anga=2", "n\u{e1}=2 na'=1", "Na=1 na=1", ""]
    expect joined("mal").send(Server.results.of_round(id)) fails e and e.kind is :forbidden
  })
}

test "a round and its copy keep their spellings apart, whichever closes first" with scenarios {
  play(() => {
    (admin, (ann, _)) = (signed_in("admin"), invited("ann"))
    original = opened_round(admin, "moon = ŋ a")
    copied = opened_copy(admin, original)
    (closed, open) = if each(true, false) { (original, copied) } else { (copied, original) }
    spell(admin, closed, ["ng|a"])
    close_round(admin, closed)
    spell(ann, open, ["secret|o"])

    results = admin.send(Server.results.of_round(closed))
    expect results.speakers == 1
    expect results.sounds.map(it => listed(it.counts)) == ["a=1", "ng=1"]
    expect results.words.map(it => listed(it.counts)) == ["nga=1"]
    expect downloaded(admin, closed) == [["moon", "/ŋ a/", "⟨nga⟩", "⟨ng⟩ ⟨a⟩"]]
    expect not ann.send(Server.spelling.mine(closed))[0].is_spelled
  })
}

test "the spellings of someone who has been disabled, or sent back to wait, still count"
    with scenarios {
  play(() => {
    (admin, (ann, ann_id)) = (signed_in("admin"), invited("ann"))
    id = opened_round(admin, "moon = ŋ a")
    spell(ann, id, ["ng|a"])
    spell(admin, id, ["ŋ|a"])
    if each(true, false) { close_round(admin, id) }
    if each(true, false) {
      admin.send(Server.people.set_disabled(ann_id, true))
    } else {
      admin.send(Server.people.set_role(ann_id, :waiting))
    }

    close_round(admin, id)
    results = admin.send(Server.results.of_round(id))
    expect results.speakers == 2
    expect results.sounds.map(it => listed(it.counts)) == ["a=2", "ng=1 ŋ=1"]
    expect results.words.map(it => listed(it.counts)) == ["nga=1 ŋa=1"]
    expect downloaded(admin, id).map(row => row[2]) == ["⟨nga⟩", "⟨ŋa⟩"]
    expect admin.send(Server.progress.list(id)).map(it => "{it.name} {it.spelled}")
      == ["Facilitator 1", "ann 1"]
    expect ann.send(Server.results.of_round(id)) fails e and e.kind is :signed_out | :forbidden
  })
}

test "a space is tallied only if it's between one sound's letters, and is always kept"
    with scenarios {
  play(() => {
    admin = signed_in("admin")
    id = closed_round(admin, "moon = ŋ a", [" n g |a "])
    results = admin.send(Server.results.of_round(id))
    expect results.sounds.map(it => listed(it.counts)) == ["a=1", "n g=1"]
    expect results.words.map(it => listed(it.counts)) == ["n ga=1"]
    expect downloaded(admin, id).map(row => row[2]) == ["⟨ n g a ⟩"]
  })
}

type LettersIndex = Int where 0 <= it <= 4
type Encoding = Int where 0 <= it <= 1
type Padding = Int where 0 <= it <= 2

// Each pair has the same letters, as two keyboards might send them.
const encodings: [[Str; 2]] = [
  ["", ""],
  ["n", "n"],
  ["n g", "n g"],
  ["\u{e9}", "e\u{301}"],
  ["\u{323}", "\u{323}"],
]

const paddings: [Str] = ["", " ", "\u{a0} "]

data Keyed { encoding: Encoding, before: Padding, after: Padding }

fn Keyed.typed(self, letters: LettersIndex) -> Text {
  "{paddings[@before]}{encodings[letters][@encoding]}{paddings[@after]}"
}

test "people who write each sound as an alphabet does all write its word, whatever their keyboard" (
  chosen: [LettersIndex; 3],
  author: [Keyed; 3],
  speakers: List<[Keyed; 3]>,
) {
  word = Word { id: "w", meaning: "a word", sounds: ["x", "y", "z"] }
  choices =
    List.filled_by(3, i => Choice { sound: word.sounds[i], letters: author[i].typed(chosen[i]) })
  attempts = speakers.map(boxes => Attempt {
    word_id: word.id,
    spelling: List.filled_by(3, i => boxes[i].typed(chosen[i])),
  })

  found = results_of([word], attempts, speakers.size)
  expect sound_fit(choices, found).part == 3 * speakers.size
  expect word_fit(choices, found).part == speakers.size
  expect found.words[0].counts.size <= 1
}

test "an invisible character that was pasted with a sound doesn't split its tally" with scenarios {
  play(() => {
    admin = signed_in("admin")
    id = closed_round(admin, "moon = ŋ a\u{200e}\nsun = \u{200f} a", ["ng|a", "a"])
    expect admin.send(Server.rounds.one(id)).words.map(word => word.sounds.size) == [2, 1]
    expect admin.send(Server.results.of_round(id)).sounds.map(it => listed(it.counts))
      == ["a=2", "ng=1"]
  })
}

test "there are no tallies before closing, even for a facilitator" with scenarios {
  play(() => {
    admin = signed_in("admin")
    expect admin.send(Server.results.of_round(opened_round(admin, "yes = e"))) fails e
      and e.message == "Everyone's spellings stay private until this round closes."
  })
}

// ## Through the page

test "a speaker sees each sound's letters, with the most divided first" with scenarios, test_tabs {
  play(() => {
    tab = village().ann.open_tab("/")
    expect tab.is_visible("5 words, 6 sounds")
    tab.click("First words")
    expect tab.texts(css(".stats dd")) == ["3", "10", "3 of 6"]
    expect tab.texts(css("h2.sound")) == ["ŋ", "ʔ", "n", "a", "g", "u"]
    expect tab.texts(css("li .badge"))
      == ["Leaning", "Leaning", "Agreed", "Agreed", "Agreed", "Nobody spelled this"]
    expect tab.texts(css(".bars .tile"))
      == ["ng", "ŋ", "no letter", "'", "n", "N", "a", "\u{e1}", "g"]
    expect tab.texts(css(".figure")).join(", ")
      == "67% ×2, 33% ×1, 67% ×2, 33% ×1, 86% ×6, 14% ×1, 87% ×13, 13% ×2, 100% ×2"
    expect tab.attribute(css("li:first-child .bar.favorite"), "style") is some(style)
      and style.contains("67%")

    tab.click("n, word by word")
    expect tab.texts(css("details[open] .place"))
      == ["root, sound 2 of 4 n ×2", "no, sound 1 of 3 n ×3", "mother, sound 1 of 2 N ×1 n ×1"]

    tab.click("By symbol")
    expect tab.texts(css("h2.sound")) == ["a", "g", "n", "u", "ŋ", "ʔ"]
  })
}

test "a tie is divided, and four in five is agreed" with scenarios, test_tabs {
  play(() => {
    admin = signed_in("admin")
    id = closed_round(admin, "hum = m m m m m e e", ["m|m|m|m|n|e|i"])
    tab = admin.open_tab("/rounds/{id}/sounds")
    expect tab.texts(css("li .badge")) == ["Divided", "Agreed"]
    expect tab.count(css("li:first-child .bar.favorite")) == 2
  })
}

test "a speaker sees how each word was written, and can no longer change their own"
    with scenarios, test_tabs {
  play(() => {
    Community { id, ann, .. } = village()
    tab = ann.open_tab("/rounds/{id}/words")
    expect tab.texts(css("td .count-row"))
      == ["anga ×2 aŋa ×1", "anga ×2", "n\u{e1} ×2 na' ×1", "Na ×1 na ×1", "Nobody spelled this."]
    expect tab.texts(css("td:last-child"))[..4] == ["67%", "100%", "67%", "50%"]
    tab.click("My spellings")
    expect tab.texts(css(".own-words p")) == ["anga", "anga", "n\u{e1}", "na", "Not spelled"]
    expect tab.count(css(".own-words a")) == 0
  })
}

test "Words has room for eight sounds on a line at desktop width" with scenarios, test_tabs {
  play(() => {
    admin = signed_in("admin")
    syllables = ["tsh|aa|ng|i", "ch|a|n|i", "tj|â|ŋ|y"]
    typed = syllables.map(it => List.filled(4, Text(it)).join("|"))
    id = round_with_speakers(admin, "long = {"tʃʰ aː ŋ i ".repeat(4)}", typed.map(it => it[..]))
    tab = admin.open_tab("/rounds/{id}/words")
    for width in [1024, 1280] {
      tab.resize(width, 800)
      tops = tab.bounding_boxes(css("td .sound")).map(box => box.y)
      expect tops.count(top => top == tops[0]) == 8 and tops.count(top => top == tops[15]) == 8
    }

    tab.resize(390, 800)
    expect not tab.overflows_horizontally(css("html"))
  })
}

test "every sound and every spelling is shown, however many there are" with scenarios, test_tabs {
  set_time_limit(2m)
  play(() => {
    admin = signed_in("admin")
    sounds = List.filled_by(60, n => "s{n + 10}")
    words = sounds.map(sound => "word {sound} = {sound}").join("\n")
    spellings = List.filled_by(12, n => "form{n + 10}")
    id = round_with_speakers(admin, words, spellings.map(it => it[..]))

    tab = admin.open_tab("/rounds/{id}/sounds")
    expect tab.texts(css("h2.sound")) == sounds
    expect tab.texts(css(".bars .tile")) == spellings
    tab.click("s10, word by word")
    expect tab.texts(css("details[open] .tile")) == spellings

    tab.click("Words")
    expect tab.texts(css("td .tile")) == spellings
    tab.type(css("input[type=search]"), "word s69")
    expect becomes_true(5s, () => tab.texts(css("td .sound")) == ["s69"])
  })
}

test "an accent that's written by itself is shown on a dotted circle" with scenarios, test_tabs {
  play(() => {
    admin = signed_in("admin")
    id = closed_round(admin, "high = a H", ["a|\u{301}"])
    expect admin.open_tab("/rounds/{id}/sounds").texts(css(".bars .tile")) == ["◌\u{301}", "a"]
  })
}

// ## Spellings that look the same

test "the majority's letter wins, though two keyboards typed it" with scenarios, test_tabs {
  play(() => {
    admin = signed_in("admin")
    tab = admin.open_tab("/rounds/{round_of_no(admin, two_keyboards)}/sounds")
    expect tab.texts(css("li .badge")) == ["Leaning", "Agreed"]
    expect tab.texts(css(".bars .tile")) == ["'", "h", "a"]
    expect tab.texts(css(".figure")) == ["57% ×4", "43% ×3", "100% ×7"]
    tab.click("ʔ, word by word")
    expect tab.texts(css("details[open] .count-row")) == ["' ×4 2 forms h ×3"]
    tab.click("Words")
    expect tab.texts(css("td .count-row")) == ["'a ×4 2 forms ha ×3"]
    expect tab.texts(css("td:last-child")) == ["57%"]
  })
}

test "a row with several forms shows each one's code points, by touch or by keyboard"
    with scenarios, test_tabs {
  play(() => {
    admin = signed_in("admin")
    id = round_of_no(admin, two_keyboards)
    of_sound: List<Text> = ["' U+0027 ×2", "\u{2019} U+2019 ×2"]
    of_word: List<Text> = ["'a U+0027 U+0061 ×2", "\u{2019}a U+2019 U+0061 ×2"]
    for (screen, place, forms) in [
      ("sounds", ".bars", copy of_sound),
      ("sounds", ".place", of_sound),
      ("words", "td", of_word),
    ] {
      tab = admin.open_tab("/rounds/{id}/{screen}")
      if place == ".place" { tab.click("ʔ, word by word") }
      button = css("{place} .forms")
      for width in [1280, 390] {
        tab.resize(width, 800)
        expect tab.texts(button) == ["2 forms"] and tab.count(css(".form-list")) == 0
        tab.tap(button)
        expect tab.texts(css(".form-list li")) == forms
        tab.press("escape")
        tab.press("shift+tab")
        tab.press("tab")
        expect tab.is_focused(button) and tab.count(css(".form-list")) == 0
        tab.press("enter")
        expect tab.texts(css(".form-list li")) == forms
        tab.press("escape")
      }
    }
  })
}

test "forms that differ only in invisible characters can be told apart" with scenarios, test_tabs {
  play(() => {
    admin = signed_in("admin")
    tab = admin.open_tab("/rounds/{round_of_no(admin, hidden_differences)}/sounds")
    tab.click("2 forms of no letter")
    expect tab.texts(css(".form-list li")) == ["no letter U+200B ×2", "no letter nothing typed ×1"]
    tab.press("escape")
    tab.click("3 forms of a")
    expect tab.texts(css(".code-points")) == ["U+0061", "U+0061 U+200B", "U+0430"]
  })
}

test "an accent's encoding, or a space around a box, doesn't give a row a second form"
    with scenarios, test_tabs {
  play(() => {
    Community { id, ann, .. } = village()
    expect ann.open_tab("/rounds/{id}/{each("sounds", "words")}").count(css(".forms")) == 0
  })
}

test "a word is found by any of its forms" with scenarios, test_tabs {
  play(() => {
    admin = signed_in("admin")
    tab = admin.open_tab("/rounds/{round_of_no(admin, ["'|a", "\u{a78c}|a"])}/words")
    tab.type(css("input[type=search]"), "ha")
    expect becomes_true(5s, () => tab.count(css("td .tile")) == 0)
    tab.type(css("input[type=search]"), "\u{a78c}a")
    expect becomes_true(5s, () => tab.texts(css("td .tile")) == ["'a"])
  })
}

test "a row shows its most common form, and tied rows go in that form's order" with scenarios {
  play(() => {
    admin = signed_in("admin")
    results = admin.send(Server.results.of_round(round_of_no(admin, three_apostrophes)))
    expect results.sounds.map(it => listed(it.counts)) == ["a=7", "h=3 \u{2019}=3 \u{2018}=1"]
  })
}

test "invisible characters and twins don't split a tally, but accents and capitals do"
    with scenarios, test_tabs {
  play(() => {
    admin = signed_in("admin")
    tab = admin.open_tab("/rounds/{round_of_no(admin, hidden_differences)}/sounds")
    expect tab.texts(css(".bars .tile")) == ["a", "A", "\u{e1}", "no letter", "h"]
    expect tab.texts(css(".figure")) == ["60% ×3", "20% ×1", "20% ×1", "60% ×3", "40% ×2"]
    tab.click("Words")
    expect tab.texts(css("td .count-row")) == ["a ×3 3 forms hA ×1 h\u{e1} ×1"]
  })
}

test "every tally and every fit goes by how spellings look, as in the plain model" (
  spelled: List<(model.Slot, [model.Typing; 3])>,
  chosen: [model.Typing; 3],
) {
  words = List.filled_by(2, i => Word {
    id: "{i}",
    meaning: "a word",
    sounds: model.sounds[i].map(sound => Text(sound)),
  })

  attempts = spelled.map(((word, typings)) => Attempt {
    word_id: "{word}",
    spelling: model.as_typed(typings),
  })

  found = results_of(words, attempts, spelled.size)
  model.compare_tallies(found, spelled)

  var sounds_matched = 0, words_matched = 0
  for (word, typings) in spelled {
    wanted = model.sounds[word].map(sound => chosen[Int(sound[0] - 'a')])
    sounds_matched += [0, 1, 2].count(i => typings[i].look == wanted[i].look)
    if model.written_as(typings).look == model.written_as(wanted).look { words_matched += 1 }
  }

  choices = List.filled_by(3, i => Choice { sound: ["a", "b", "c"][i], letters: chosen[i].typed })
  expect sound_fit(choices, found) == Share { part: sounds_matched, whole: 3 * spelled.size }
  expect word_fit(choices, found) == Share { part: words_matched, whole: spelled.size }
}

test "swapping an alphabet's letter for its twin never changes its fit" {
  word = Word { id: "w", meaning: "a word", sounds: ["x", "y"] }
  for family in twins.map(it => characters(it)) {
    for accent in ["", "\u{301}", "\u{308}"] {
      forms = family.map(letter => unicode.nfc("{letter}{accent}"))
      for typed in forms {
        attempts =
          [copy typed, "t"].map(it => Attempt { word_id: word.id, spelling: [it, "\u{323}"] })
        found = results_of([word], attempts, 2)
        for letters in forms {
          choices = [Choice { sound: "x", letters }, Choice { sound: "y", letters: "\u{323}" }]
          expect sound_fit(choices, found) == Share { part: 3, whole: 4 }
          expect word_fit(choices, found) == Share { part: 1, whole: 2 }
        }
      }
    }
  }
}

test "two sounds whose symbols look the same are still tallied apart" with scenarios {
  play(() => {
    admin = signed_in("admin")
    id = closed_round(admin, "egg = g \u{261}", ["g|g"])
    expect admin.send(Server.results.of_round(id)).sounds
        .map(it => "{it.sound}: {listed(it.counts)}")
      == ["g: g=1", "\u{261}: g=1"]
  })
}
