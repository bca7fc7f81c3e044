# Reviews

## 2027-01-09, at 8f71032

### What I tried
I ran the built server with Chromium, and scenes for a bad network. These all went right:
- 25 random copies between rounds with odd symbols and letters, each made in the dialog and saved again in the editor. Their spellings, both fits, pairs and the sounds to check matched a separate model.
- Each role and a stranger asking for an open round's spellings, or changing someone else's alphabet. 30 copies at once stopped at ten, and `kill -9` lost nothing.
- Editing one alphabet in two browsers, reloading a draft, jumping through history between two rounds' editors, opening "Make a copy" offline, saving twice, losing a reply, and closing a round while someone types.
- 200 words of 16 sounds, with 20 speakers and 30 alphabets that have six exceptions for each sound. The slowest screen, Alphabets, took 5 s, and a copy took 2 s.

### Bugs
**1. In a right-to-left script, an apostrophe at a word's edge is shown at the wrong end.**
- Input: close a round with `up = ʔ a b` and `father = a b ʔ`. Draft an alphabet with ' (U+0027, one of the usual extra keys) for /ʔ/, ا (U+0627) for /a/ and ب (U+0628) for /b/. Open its page.
- Right answer: "up" starts with the apostrophe, so that's on its right, and "father" has it on its left. The chart's key words show them that way, and rule 14 says that every screen uses the same spelling.
- What it did: "The test words in this alphabet", on the same page, has the apostrophe on the left of "up" and on the right of "father". So each word is shown with the other's spelling.
- It also happens to what speakers wrote. For `beach = b i tʃ`, write ב, י and ץ' (U+05E5 U+0027, as Hebrew writes that sound). The Words screen shows the apostrophe before the ב, at the start of the word. The Sounds screen's tile and the chart's large letter show it before the ץ. The saved text is right.

**2. Two words that look identical aren't reported, if an i and a dotless ı carry a contour tone.**
- Input: close a round with `one = t i T` and `two = t ɯ T`. Draft an alphabet with t for /t/, i for /i/, ı (U+0131) for /ɯ/, and the rising tone mark ◌᷄ (U+1DC4) for /T/.
- Right answer: 1 pair, as it gives with an acute accent. NOTES.md says "An i looks like a dotless ı when both have an accent above", and the page draws both words as the same ti᷄.
- What it did: it said "No two test words look alike." Someone who wrote "one" as t, ı, ◌᷄ also didn't count toward the fit of whole words, which was 2 of 3, where the acute gives 3 of 3.
- The same goes for U+1DC5 to U+1DC8, U+033E, U+0342 and U+0357.

### For the owner to decide
- **A copy loses parts of exceptions without a word** (the open question in NOTES.md). First has `cheese = k e s o`, and School writes /k/ as c, with qu before /e/ or /i/. Copy it to a round that has /k/ and /i/ but no /e/, and then copy that back. "Cheese" is now ceso, and not queso. The dialog asks the author to check /e/, /o/ and /s/, but not /k/. A committee that carries its draft from one workshop to the next would lose rules in this way.
- **A copy takes g and the phonetic ɡ for different sounds.** If one round has each, the dialog says "The original lacks /ɡ/", which looks untrue, and the copy doesn't get the original's letters for it.
- **A facilitator can work out who wrote what.** Ann spells word 1, and Cy spells both words. Progress still shows those counts after closing, so word 2's only spelling is Cy's. Speakers are warned that this may happen.
- **The twins leave out Latin ç and Cyrillic ҫ (U+04AB).** An alphabet that spells two words ça and ҫa gets "No two test words look alike."
- **A numbered list is pasted wrongly, and isn't refused.** A word processor's `1.⇥moon = tʃ a ŋ a`, where ⇥ is a tab, is read as a spreadsheet's row. It adds the meaning "1.", with the sounds moon, =, tʃ, a, ŋ and a. The facilitator can see that before opening the round.
- **The editor's extra keys always type in a box of letters.** Pressing ŋ while in Name adds it to a sound's letters, and pressing a key while searching an exception's side adds it to that exception's. The focus moves there, so the author may notice.
- **An unsaved spelling is stored on the device.** NOTES.md reads as if it weren't. Type in a box and quit the browser without signing out, and the letters are in the site's IndexedDB as plain text. They were gone once someone else had signed in there.

## 2027-01-09, at 4c91d2d

### What I tried
I ran the built server with Chromium, and looked where the review above didn't. I didn't retry its two bugs, and no code has changed since. These all went right:
- Spelling with an input method, double clicks, repeated Enter, a slow or lost connection, two devices, and a round and its copy by Back and Forward. The next person on a shared device saw nothing of the last one's, even after an account was disabled mid-word.
- Joining with an invited or taken address, inviting a member again, and restarting with ADMIN_EMAIL set to a member's address.
- Opening a round while another facilitator adds or edits a word, and removing exceptions beside one that's too long.
- Data from the build before exceptions (8364a79) opened intact, and that build's open editor couldn't overwrite a newer alphabet. The server refused a journal that was cut short, damaged or in use, and said why.
- 200 words and 60 speakers. Sounds, Words, Alphabets and the editor each opened within a second, and typing stayed quick while people spelled in another round.

### Bugs
**1. The search on Words doesn't find a word by the very letters that its speaker typed.**
- Input: in a round with `home = b a ɽ i`, write ব, া, ড় and ি (U+09AC, U+09BE, U+09DC and U+09BF). Close the round, open Words, and search for those same four characters, বাড়ি.
- Right answer: the row for "home". NOTES.md says that the search "finds a word by any of its forms", and that spellings which differ only in encoding are one form.
- What it did: it said "No results". It finds the word only if ড় is typed as U+09A1 U+09BC, which looks the same, and which nobody wrote.
- The same goes for words with Hindi ज़ (U+095B), Punjabi ਸ਼ (U+0A36), Tibetan གྷ (U+0F43), Tamil ொ typed as U+0BC6 U+0BBE, and Hangul or kana typed in parts. Latin, Greek and Cyrillic letters with accents were found either way.

**2. Words that look alike because tone isn't written are given the wrong reason.** The pair itself is reported.
- Input: in a round with `mother = m a H` and `horse = m a L`, write both as m, a and an empty box. Close the round, and press "New alphabet", which leaves /H/ and /L/ unwritten.
- Right answer: "A sound that tells them apart isn't written", as it says of `m a H` and `m a`. README.md says that the committee sees which words look the same "and why", and neither tone has any letters.
- What it did: it said "Different sounds have the same letters", while the editor marked no sound "Same as" another. An alphabet's own page gives that reason too.

### For the owner to decide
- **A click beside "Paste a list" throws away what was typed in it.** So does Escape. Nothing asks first, and the box is empty when it's opened again, so a facilitator who types a long list there can lose it all.
- **Enter in the editor saves the alphabet and leaves.** On the spelling screen, Enter in the same kind of box goes to the next one. It also saves from an exception's side when the search matches no sound. A change that was only being tried then replaces the saved alphabet, with no undo.
- **"Where they differ" can cut the names until they're all alike.** At 390 pixels, the columns of Committee draft 1 and Committee draft 2 are both headed "Committee …". Longer names are cut at 1,280 too, when there are many alphabets.
- **"Where they differ" gives 0% for a sound that nobody spelled.** That reads as if everyone wrote it another way. Sounds and Words say "Nobody spelled this".
- **Words that a Persian non-joiner tells apart are reported as alike,** as NOTES.md says. The page draws م ی U+200C ر and م ی ر quite differently, but counts them as a pair, and says that a sound isn't written.
- **A space can't be a sound's letters,** as NOTES.md says. With `three = a # n` and `four = a n`, a speaker's space for the word break /#/ is tallied as "no letter". An alphabet with a space there spells both words "an", and reports them as a pair. So a committee can't weigh writing a compound as two words.
