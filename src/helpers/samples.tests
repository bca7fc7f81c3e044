// Closed rounds that are small enough to count by hand, and alphabets for them.
import server/scenarios { TestClient }
import ../../share/alphabet { Alphabet, Exception }
import ../../share/helpers { alphabet_of, exception, with_exceptions }
import ../account { signed_in }
import ../people { invited }
import ./steps { close_round, closed_round, opened_round, spell }

// A closed round and its people. Ann is a speaker, and Cy is on the committee.
pub data Community { id: Text, admin: TestClient, ann: TestClient, cy: TestClient }

// ## The village

// Ann and Cy have keyboards that encode "á" differently, and Cy's phone adds a space. Nobody spells
// the last word.
pub fn village() -> Community {
  (admin, (ann, _), (cy, _)) = (signed_in("admin"), invited("ann"), invited("cy", :committee))
  id = closed_round(
    admin,
    "moon = a ŋ a\nroot = a n g a\nno = n a ʔ\nmother = n a\nowl = u",
    ["a|ŋ|a", "", "n|a|'"],
    others: [
      (ann, ["a|ng|a", "a|n|g|a", "n|\u{e1}|", "n|a"]),
      (cy, ["a|ng|a ", "a|n|g|a", "n|a\u{301}|", "N|a"]),
    ],
  )
  Community { id, admin, ann, cy }
}

pub fn everyday() -> Alphabet { alphabet_of("Everyday", "a=a,g=g,n=n,u=u,ŋ=ng,ʔ=") }
pub fn phonetic() -> Alphabet { alphabet_of("Phonetic", "a=a,g=g,n=n,u=u,ŋ=ŋ,ʔ='") }

// ## The town

table TownWord | line: Str           | by_two: Str | by_third: Str {
  house        | "house = k a s a"   | "c|a|s|a"   | "k|a|s|a"
  cheese       | "cheese = k e s o"  | "qu|e|s|o"  | "k|e|s|o"
  here         | "here = a k i"      | "a|qu|i"    | "a|k|i"
  hill         | "hill = k i s"      | "qu|i|s"    | "k|i|s"
  coconut      | "coconut = k o k o" | "c|o|c|o"   | "k|o|k|o"
  squash       | "squash = k w i s"  | "c|u|i|s"   | "k|u|i|s"
  no           | "no = ʔ a ʔ a"      | "|a|'|a"    | "'|a|'|a"
  bird         | "bird = ʔ i"        | "|i"        | "'|i"
  also         | "and = i"           | "i"         | "i"
  sack         | "sack = s a k"      | "s|a|c"     | "s|a|k"
}

// Two of the three speakers were schooled in Spanish, so they have habits.
pub fn town() -> Community {
  (admin, (ann, _), (cy, _)) = (signed_in("admin"), invited("ann"), invited("cy", :committee))
  (by_two, by_third) = (TownWord.all.map(it => it.by_two), TownWord.all.map(it => it.by_third))
  words = TownWord.all.map(it => Text(it.line)).join("\n")
  id = closed_round(admin, words, by_third, others: [(ann, by_two), (cy, by_two)])
  Community { id, admin, ann, cy }
}

pub fn plain() -> Alphabet { alphabet_of("Plain", "a=a,e=e,i=i,k=c,o=o,s=s,w=u,ʔ='") }
pub fn qu() -> Exception { exception("qu", before: "e i") }

pub fn school(for_k: [Exception] = [qu()]) -> Alphabet {
  named = Alphabet { ..plain(), name: "School" }
  with_exceptions(with_exceptions(named, "k", for_k), "ʔ", [exception("", after: "#")])
}

pub fn k_at_start() -> Exception { exception("k", after: "#") }

pub const school_figures = "86 of 96 90%, 21 of 30 70%, 1 pair"

// ## Spellings that look the same

// A closed round with a new speaker for each of `first_words`, who spells just the first word.
pub fn round_with_speakers(admin: TestClient, words: Str, first_words: [Str]) -> Text {
  id = opened_round(admin, words)
  for i, typed in first_words { spell(invited("speaker{i}").0, id, [typed]) }
  close_round(admin, id)
  id
}

pub fn round_of_no(admin: TestClient, spellings: [Str]) -> Text {
  round_with_speakers(admin, "no = ʔ a", spellings)
}

// Four speakers write an apostrophe, on two kinds of keyboard, and three write h.
pub const two_keyboards: [Str] = ["'|a", "'|a", "\u{2019}|a", "\u{2019}|a", "h|a", "h|a", "h|a"]

pub const three_apostrophes: [Str] = [
  "\u{2019}|a",
  "\u{2019}|a",
  "'|a",
  "\u{2018}|a",
  "h|a",
  "h|a",
  "h|a",
]

pub const hidden_differences: [Str] = [
  "|a",
  "\u{200b}|\u{430}",
  "\u{200b}|a\u{200b}",
  "h|A",
  "h|\u{e1}",
]
