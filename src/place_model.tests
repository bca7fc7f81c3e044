// Generates small rounds and alphabets with exceptions, and compares what the app makes of them
// with a plain model. The model is written from NOTES.md, and calls none of the app's code.
import ../share/alphabet { Choice, Exception, Side, pieces }
import ../share/copying { Loss, copied_to, lacking, losses }
import ../share/fit { fit_in, most_common, sound_fit, word_fit }
import ../share/look_alikes { look_alikes }
import ../share/places {
  habits, in_key_word, is_disputed, places_by_sound, places_by_way, tally_of,
}
import ../share/tally { Results, Share }
import ../share/word { Word }
import ./access { Attempt }
import ./model { Typing, compare_rows, written_as }
import ./results { found_in }

type Symbol = a | b | c
type Symbols = List<Symbol> where 1 <= it.size <= 4

// Each spelling has boxes to spare if the word is short.
data TestWord { symbols: Symbols, spellings: List<[Typing; 4]> }

type Round = List<TestWord> where it.size <= 8

// An empty side is one that the exception doesn't have.
type Names = List<Symbol?> where it.size <= 2
data Rule { typing: Typing, left: Names, right: Names }
type Rules = List<Rule> where it.size <= 6
data Entry { usual: Typing, rules: Rules }

// One sound of one word. `written` has what each speaker typed for it.
data Spot {
  word: Size,
  position: Size,
  symbol: Symbol,
  left: Symbol?,
  right: Symbol?,
  written: List<Typing>,
}

fn spots_in(round: Round) -> List<Spot> {
  var spots = List<Spot>()
  for word, it in round {
    for position, symbol in it.symbols {
      spots.push(Spot {
        word,
        position,
        symbol,
        left: if position == 0 { none } else { it.symbols[position - 1] },
        right: if position == it.symbols.size - 1 { none } else { it.symbols[position + 1] },
        written: it.spellings.map(typings => typings[position]),
      })
    }
  }

  spots
}

// Which rule decides this spot, or none for the usual letters.
fn decider(entries: [Entry; 3], spot: Spot) -> Size? {
  for i, rule in entries[Int(spot.symbol)].rules {
    if rule.left.is_empty() and rule.right.is_empty() { continue }
    if not rule.left.is_empty() and not rule.left.has(spot.left) { continue }
    if not rule.right.is_empty() and not rule.right.has(spot.right) { continue }
    return i
  }

  none
}

fn typing_for(entries: [Entry; 3], spot: Spot) -> Typing {
  entry = entries[Int(spot.symbol)]
  if decider(entries, spot) is some(i) { entry.rules[i].typing } else { entry.usual }
}

// ## The same data, as the app has it

fn results_for(round: Round) -> Results {
  var words = List<Word>(), attempts = List<Attempt>()
  for i, it in round {
    words.push(Word { id: "{i}", meaning: "a word", sounds: it.symbols.map(s => Text(s.name)) })
    for typings in it.spellings {
      attempts.push(Attempt {
        word_id: "{i}",
        spelling: typings[..it.symbols.size].map(typing => Text(typing.typed)),
      })
    }
  }

  found_in(words, attempts)
}

fn choices_for(entries: [Entry; 3]) -> List<Choice> {
  Symbol.all.map(symbol => Choice {
    sound: symbol.name,
    letters: entries[Int(symbol)].usual.typed,
    exceptions: entries[Int(symbol)].rules.map(rule => exception_for(rule)),
  })
}

fn exception_for(rule: Rule) -> Exception {
  Exception {
    id: 0,
    letters: rule.typing.typed,
    left: side_for(rule.left),
    right: side_for(rule.right),
  }
}

fn side_for(names: Names) -> Side {
  Side { has_edge: names.has(none), sounds: names.filter_map(it => it.map(s => Text(s.name))) }
}

// ## Tests

test "spellings, fit and look-alikes follow the exceptions" (round: Round, entries: [Entry; 3]) {
  (found, choices, spots) = (results_for(round), choices_for(entries), spots_in(round))
  var looks = List<Text>()
  var sounds = Share { part: 0, whole: 0 }
  var words = Share { part: 0, whole: 0 }
  for spot in spots {
    sounds.part += spot.written.count(typing => typing.look == typing_for(entries, spot).look)
    sounds.whole += spot.written.size
  }

  for i, word in round {
    typings = spots.filter(spot => spot.word == i).map(spot => typing_for(entries, spot))
    expect pieces(choices, found.words[i].word) == typings.map(typing => Text(typing.typed.trim()))
    looks.push(written_as(typings).look)
    words.part += word.spellings.count(it => written_as(it[..typings.size]).look == looks[i])
    words.whole += word.spellings.size
  }

  expect sound_fit(choices, found) == sounds and word_fit(choices, found) == words
  groups = look_alikes(choices, found.test_words())
  for i in 0..round.size {
    for j in 0..i {
      expect groups.any(group => group.has(i) and group.has(j)) == (looks[i] == looks[j])
    }
  }
}

test "an alphabet without exceptions fits each sound as that sound's own tally says" (
  round: Round,
  usual: [Typing; 3],
) {
  found = results_for(round)
  var expected = Share { part: 0, whole: 0 }
  for tally in found.sounds {
    alike = Typing.all.filter(typing => typing.look == usual[Int(tally.sound[0] - 'a')].look)
    for count in tally.counts {
      if alike.any(typing => typing.form == count.letters) { expected.part += count.times }
      expected.whole += count.times
    }
  }

  choices = Symbol.all.map(it => Choice { sound: it.name, letters: usual[Int(it)].typed })
  expect sound_fit(choices, found) == expected
}

test "each exception, and the usual letters, get the tally and key word of just their places" (
  round: Round,
  entries: [Entry; 3],
) {
  places = places_by_sound(results_for(round))
  for choice in choices_for(entries) {
    for way, decided in places_by_way(choice, places.get(choice.sound) else []) {
      rule: Size? = if way < choice.exceptions.size { way } else { none }
      spots = spots_in(round)
        .filter(it => it.symbol.name == choice.sound and decider(entries, it) == rule)
      expect decided.is_empty() == spots.is_empty()
      compare_rows(tally_of(decided), spots.flat_map(it => it.written).map(it => written_as([it])))

      key_word = spots.min_by(it => (it.position > 0, it.word))?.word
      expect in_key_word(decided).map(it => (it.word, it.position))
        == spots.filter(it => it.word == key_word).map(it => (it.word, it.position))
    }
  }
}

test "two alphabets are compared in each of a sound's places" (
  round: Round,
  ours: [Entry; 3],
  theirs: [Entry; 3],
) {
  by_sound = places_by_sound(results_for(round))
  for i, symbol in Symbol.all {
    (places, choice) = (by_sound.get(symbol.name) else [], choices_for(ours)[i])
    spots = spots_in(round).filter(it => it.symbol == symbol)
    expect is_disputed([copy choice, choices_for(theirs)[i]], places)
      == spots.any(it => typing_for(ours, it).form != typing_for(theirs, it).form)
    expect fit_in(choice, places) == Share {
      part: spots.sum(it => it.written.count(typing => typing.look == typing_for(ours, it).look)),
      whole: spots.sum(it => Int(it.written.size)),
    }
  }
}

// Habits are rare unless there are few typings to write a sound. Two of these look the same.
type FewTypings = Typing where it is :straight | :curly | :nothing

test "every habit is listed, in order, and nothing else is" (
  drawn: [(Symbols, [FewTypings; 4], Bool); 8],
) {
  round: Round = drawn.map(((symbols, typings, is_spelled)) => TestWord {
    symbols,
    spellings: if is_spelled { [[typings[0], typings[1], typings[2], typings[3]]] } else { [] },
  })

  compare_habits(round)
}

test "the habits are right, however many people spelled each word" (round: Round) {
  compare_habits(round)
}

fn compare_habits(round: Round) {
  found = results_for(round)
  neighbors: List<Symbol?> = [none, :a, :b, :c]
  for tally in found.sounds {
    spelled = spots_in(round).filter(it => it.symbol.name == tally.sound and it.written.size > 0)
    var expected = List<(Names, Names, List<Typing>, Int)>()
    for (left, right) in neighbors.map(it => (Names([it]), Names([])))
        + neighbors.map(it => (Names([]), Names([it]))) {
      there = spelled.filter(it => left.has(it.left) or right.has(it.right))
      if Set.of(there.map(it => it.word)).size < 2 { continue }
      written = there.flat_map(it => it.written)
      for look in Set.of(written.map(typing => Text(typing.look))) {
        alike = written.filter(typing => typing.look == look)
        is_usual =
          Typing.all.any(typing => typing.look == look and typing.form == tally.counts[0].letters)
        if 3 * alike.size >= 2 * written.size and not is_usual {
          expected.push((left, right, alike, written.size))
        }
      }
    }

    expected.sort_by(it => -Int(it.2.size))
    listed = habits(tally, places_by_sound(found)[tally.sound])
    expect listed.map(it => (it.left, it.right, it.whole))
      == expected.map(it => (side_for(it.0), side_for(it.1), it.3))
    for i, habit in listed {
      compare_rows([habit.row], expected[i].2.map(typing => written_as([typing])))
    }
  }
}

// ## Copies

// Few words, so that the round often lacks a sound that an exception names.
type SmallRound = Round where it.size <= 3

test "a copy writes each sound that both rounds have as the original would, and others afresh" (
  round: SmallRound,
  entries: [Entry; 3],
  is_in_original: [Bool; 3],
) {
  (found, spots) = (results_for(round), spots_in(round))
  original = choices_for(entries).filter(it => is_in_original[it.sound[0] - 'a'])
  copied = copied_to(original, found)
  for spot in spots {
    if not is_in_original[Int(spot.symbol)] { continue }
    expect pieces(copied, found.words[spot.word].word)[spot.position]
      == typing_for(entries, spot).typed.trim()
  }

  symbols = Symbol.all.filter(symbol => spots.any(it => it.symbol == symbol))
  expect lacking(original, found.test_words())
    == symbols.filter(it => not is_in_original[Int(it)]).map(it => Text(it.name))
  var trimmed = entries
  for edit entry in trimmed { entry = entry_among(entry, symbols) }
  expect copied.size == symbols.size
  for i, symbol in symbols {
    expect copied[i]
      == if is_in_original[Int(symbol)] {
        choices_for(trimmed)[Int(symbol)]
      } else {
        most_common(found)[i]
      }
  }
}

test "the exceptions that a copy loses or narrows are named in order, and no others are" (
  round: SmallRound,
  entries: [Entry; 3],
  is_in_original: [Bool; 3],
) {
  symbols = Symbol.all.filter(symbol => spots_in(round).any(it => it.symbol == symbol))
  var expected = List<Loss>()
  for symbol in symbols.filter(it => is_in_original[Int(it)]) {
    for rule in entries[Int(symbol)].rules {
      if (rule.left + rule.right).all(name => name is none or symbols.any(it => it == name)) {
        continue
      }

      kept = entry_among(Entry { usual: :plain, rules: [rule] }, symbols).rules.first()
      expected.push(Loss {
        sound: symbol.name,
        exception: exception_for(rule),
        kept: kept.map(it => exception_for(it)),
      })
    }
  }

  original = choices_for(entries).filter(it => is_in_original[it.sound[0] - 'a'])
  expect losses(original, results_for(round).test_words()) == expected
}

fn entry_among(entry: Entry, symbols: [Symbol]) -> Entry {
  var rules = List<Rule>()
  for rule in entry.rules {
    left: Names = rule.left.filter(name => name is none or symbols.any(it => it == name))
    right: Names = rule.right.filter(name => name is none or symbols.any(it => it == name))
    if left.is_empty() == rule.left.is_empty() and right.is_empty() == rule.right.is_empty() {
      rules.push(Rule { typing: rule.typing, left, right })
    }
  }

  Entry { usual: entry.usual, rules }
}
