import tasks
import test_tabs { css }
import server/scenarios
import ./account { signed_in }
import ./helpers/steps { new_round, words_of }
import ./main { play }
import ./people { invited }

test "a facilitator adds a word with the phonetic keys, corrects it, and removes it"
    with scenarios, test_tabs {
  play(() => {
    admin = signed_in("admin")
    tab = admin.open_tab("/rounds/{new_round(admin)}")
    tab.type("Meaning", "moon")
    tab.type("Sounds", "/")
    tab.click("Add word")
    expect tab.is_visible("Enter 1 to 16 sounds, with a space between one and the next.")
    tab.type("Sounds", "tʃ a ")
    tab.click("Type ŋ")
    tab.click("Add word")
    expect tab.texts(css(".word .sound")) == ["tʃ", "a", "ŋ"] and tab.value("Meaning") == ""

    tab.click("Edit moon")
    tab.type(css("#edited-sounds"), "tʃ a n")
    tab.click("Save")
    expect tab.texts(css(".word .sound")) == ["tʃ", "a", "n"]
    tab.click("Remove moon")
    expect tab.is_visible("No words yet")
  })
}

test "a pasted list is added whole or not at all, and its sounds are counted"
    with scenarios, test_tabs {
  play(() => {
    admin = signed_in("admin")
    tab = admin.open_tab("/rounds/{new_round(admin)}")
    tab.click("Paste a list")
    tab.type("One word on each line", "mother = m a m a\n\nfish m i")
    tab.click("Add words")
    expect tab.has_text(css("dialog"), "Line 3 needs") and tab.count(css(".word")) == 0
    tab.type("One word on each line", "mother = m a m a\n\nfish\tm i\t")
    tab.click("Add words")
    expect tab.texts(css(".word strong")) == ["mother", "fish"]
    expect tab.texts(css(".inventory .sound")) == ["a", "i", "m"]
    expect tab.texts(css(".inventory small")) == ["×2", "×1", "×3"]
  })
}

test "a pasted list with a third column is refused, and one that's lined up with tabs is read"
    with scenarios {
  play(() => {
    admin = signed_in("admin")
    id = new_round(admin)
    expect admin.send(Server.words.add_list(id, "moon\tŋ a\tnoun")) fails e
      and e.message.starts_with("Line 1 ")
    admin.send(Server.words.add_list(id, "moon\t= ŋ a"))
    expect words_of(admin, id).map(word => "{word.meaning}: {word.sounds.join(" ")}")
      == ["moon: ŋ a"]
  })
}

test "a pasted list's sounds lose their square brackets, and its meanings keep theirs"
    with scenarios, test_tabs {
  play(() => {
    admin = signed_in("admin")
    id = new_round(admin)
    for empty in ["[ ]", "/ /"] {
      expect admin.send(Server.words.add_list(id, "sun = s o\nsky = {empty}")) fails e
        and e.message.starts_with("Line 2 ")
    }

    tab = admin.open_tab("/rounds/{id}")
    tab.click("Paste a list")
    tab.type("One word on each line", "moon = [tʃ a ŋ a]\nwater [n.] = [m] [aː]")
    tab.click("Add words")
    expect words_of(admin, id).map(word => "{word.meaning}: {word.sounds.join(",")}")
      == ["moon: tʃ,a,ŋ,a", "water [n.]: m,aː"]
  })
}

test "a word that's added or edited loses its square brackets" with scenarios, test_tabs {
  play(() => {
    admin = signed_in("admin")
    id = new_round(admin)
    admin.send(Server.words.add_list(id, "moon = m"))
    tab = admin.open_tab("/rounds/{id}")
    tab.type("Meaning", "crow")
    tab.type("Sounds", "[k a]")
    expect tab.texts(css(".sounds-preview :is(small, .sound)")) == ["2 sounds", "k", "a"]
    tab.click("Add word")

    tab.click("Edit moon")
    tab.type(css("#edited-sounds"), "[k a]")
    expect tab.texts(css("dialog .sounds-preview :is(small, .sound)")) == ["2 sounds", "k", "a"]
    tab.click("Save")
    expect words_of(admin, id).map(word => word.sounds.join(",")) == ["k,a", "k,a"]
  })
}

type Pick = Int where 0 <= it <= 3

const meanings: [Str] = ["moon", "to go, to leave", "his=dog", "1 = one"]
const sound_lists: [Str] = ["a", "tʃ a ŋ a", "m aː", "ʔ ʔ"]
const gaps: [Str] = ["", " ", "\t", " \t\t"]

test "however a line is laid out, its meaning and its sounds are read back" (
  meaning: Pick,
  sounds: Pick,
  spacing: [Pick; 4],
  has_sign: Bool,
) {
  [start, before, after, end] = spacing.map(pick => Text(gaps[pick])) else panic("four gaps")
  between: Text = "{before}{if has_sign { "=" } else { "\t" }}{after}"
  [(found, symbols)] = read_list("{start}{meanings[meaning]}{between}{sound_lists[sounds]}{end}")
    else panic("not one word")
  expect found == meanings[meaning] and symbols.join(" ") == sound_lists[sounds]
}

expect read_list(each("moon", "moon =", "moon\t=", "=\tŋ a", "\tŋ a")) fails _

test "a row with a cell too many is refused, wherever that cell is" (
  meaning: Pick,
  sounds: Pick,
  extra: Pick,
) {
  var cells: List<Text> = [meanings[meaning], sound_lists[sounds]]
  cells.insert(each(0..3), each(meanings[extra], sound_lists[extra]))
  expect read_list(cells.join("\t")) fails _
}

test "a facilitator puts the words in order" with scenarios, test_tabs {
  play(() => {
    admin = signed_in("admin")
    id = new_round(admin)
    admin.send(Server.words.add_list(id, "one = a\ntwo = e\nthree = i"))
    tab = admin.open_tab("/rounds/{id}")
    tab.press_in("Move one", "space")
    tab.press("down")
    tab.press("space")
    expect words_of(admin, id).map(word => word.meaning) == ["two", "one", "three"]
    admin.send(Server.words.move(id, words_of(admin, id)[0].id, none))
    expect words_of(admin, id).map(word => word.meaning) == ["one", "three", "two"]
  })
}

test "a screen that's behind can't overwrite or remove a corrected word" with scenarios {
  play(() => {
    admin = signed_in("admin")
    id = new_round(admin)
    admin.send(Server.words.add_list(id, "moon = s a n"))
    seen = copy words_of(admin, id)[0]
    correction = Edit.of(entry_for(seen), Entry { meaning: "moon", sounds: "s a ŋ" })
    _ = admin.send(Server.words.update(id, seen.id, correction))
    late = Edit.of(entry_for(seen), Entry { meaning: "month", sounds: "s a n" })
    expect admin.send(Server.words.update(id, seen.id, late)) fails e
      and e.code == "changed_elsewhere"
    expect admin.send(Server.words.remove(id, Seen.of(seen))) fails e
      and e.code == "changed_elsewhere"
  })
}

test "of two facilitators who add the last word at once, one is told that it's full"
    with scenarios {
  play(() => {
    both = [signed_in("admin"), invited("fay", :facilitator).0]
    id = new_round(both[0])
    both[0].send(Server.words.add_list(id, "word = a\n".repeat(199)))
    adding = Server.words.add(id, Entry { meaning: "last", sounds: "o" })
    replies = tasks.map_index(2, i => both[i].post_call(adding))
    expect replies.count(reply => reply.contains("A round has room for 200 words.")) == 1
    expect words_of(both[0], id).size == 200
  })
}
