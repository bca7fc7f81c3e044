# Notes

## Rules that always hold
A *round* is one list of test words. It's prepared, then open for spelling, and then closed. A *place* is one sound of one test word. An alphabet gives each sound its *usual letters*, and may give it *exceptions*, which are other letters for places with certain neighbors.

| Who | May |
|-|-|
| Someone who has just joined | See nothing but their own account, until a facilitator lets them in |
| A speaker | Spell the words of an open round, see their own spellings, and see the tallies of a closed round |
| A committee member | Do all that, and see, compare and draft the candidate alphabets of a closed round |
| A facilitator | Do all that, prepare, open and close rounds, see how many words each person has spelled, give out roles, and disable accounts |

1. Nobody sees another person's spellings before the round closes, not even a facilitator.
2. Every spelling is kept exactly as it was written, with its accents, capitals and spaces, however it's shown or searched.
3. Only I can write or change my spellings, and only while the round is open. Nobody can delete them.
4. A spelling has one entry for each of its word's sounds.
5. Only a facilitator changes a round.
6. A round only moves forward, so a closed one is never reopened. Its words don't change once it has opened.
7. A round that has closed, or that anyone has spelled in, is never deleted.
8. Every spelling is counted in exactly one row of each tally that it belongs to: for its sound, for that sound in its word, and for the whole word. Two share a row if and only if they look the same, and a row's forms add up to its count.
9. Every pair of test words whose whole spellings in an alphabet look the same is reported, with reasons that are true, even when their sounds divide differently or are the same. No other pair is.
10. Only the committee and facilitators draft alphabets, and only for a closed round. Only its author changes or deletes one.
11. An alphabet says how to write each of its round's sounds. A sound has up to six exceptions, each with a left side, a right side or both. A side is the word's edge, or some of the round's sounds, or a mix, and names each just once.
12. Results have counts and no names.
13. Swapping an alphabet's letter for its twin never changes its fit.
14. Each place is written by its sound's first matching exception, or else by its usual letters, and every screen and figure uses that same spelling.
15. An exception that's never used changes no spelling or figure. An alphabet without exceptions writes each sound the same way everywhere, and fits it as the sound's own tally says.
16. In its round's test words, a new copy writes each sound that both rounds have just as the original would.
17. Copying adds one alphabet, and changes nothing else in either round.
18. Of the sounds that both rounds have, "Make a copy" names just those exceptions that the copy would narrow or leave out, whether or not they're used.

## Other rules that a user would notice

### What looks the same
- Letters *look the same* if they differ only in encoding, in invisible characters, in the kind or number of their spaces, in twins, or in an i's hidden dot. Accents and capitals always count, and an invisible character never does, even a joiner that changes a shape in Persian or Mongolian script. Sounds' symbols aren't compared in this way, so g and the phonetic ɡ are two sounds if a facilitator enters both.
- The *twins* are ' with ’ (U+2019), ʼ (U+02BC) and the saltillo ꞌ (U+A78C); ‘ with the ʻokina; the colon, ! and | with the letters of those shapes; the hyphens; ə with a turned e; g with the phonetic ɡ; and Đ with capital eth and African D. So are these Latin letters with the Cyrillic or Greek ones of the same shape: a c e h i j o p q s w x y ə ɛ ɩ æ ɵ ʒ, and A B C E H I J K M N O P Q S T W X Y Z Ə Ɛ Æ Ɵ. There are no others, so "rn" isn't "m", and "l" isn't "I".
- An accent above *hides an i's dot*, so a dotless ı with that accent looks the same. That's any mark that Unicode places straight above a letter (class 230), but not a tie, or one at a corner.

### Rounds and words
- A round has up to 200 words. A word has up to 16 sounds, whose symbols have up to 8 characters and are separated by spaces, slashes or square brackets. Invisible characters in a symbol are dropped.
- An older word whose symbols have brackets keeps them, even in a copy of its round, until someone saves it again in "Edit a word".
- A pasted list of words is added whole, or not at all. One from a spreadsheet needs just two filled cells in each row.
- A round needs a word to open, and a spelling to close. Its title, message and extra letters can change at any time.
- "Copy words to a new round" adds " (copy)" to the title, unless that would take it past 80 characters.
- An account may make 100,000 changes a day, which is Stet's own limit.

### Spelling
- A box takes up to 12 characters, with no control characters.
- A speaker may skip words, and may leave a sound's box empty. A spelled word needs at least one letter, and anything but a space counts as one.
- An unsaved spelling stays on that device, for its speaker alone, and is still in its boxes after a reload. The word doesn't count as spelled until it's saved.
- In an open round, a speaker's list of words says: "If only a few people spell a word, others may be able to guess who wrote it."
- A sound's letters, the extra letters and the search on Words read from the right or the left as a spelling does. A mark, a digit or an apostrophe isn't a right-to-left letter. A word's boxes and sounds always go from left to right. No character is added to set a direction.

### Tallies
- Each written sound counts once, so a speaker who spells more words counts for more. The spellings of someone who has been disabled, or has lost their role, still count.
- A space between two sounds isn't a choice. So "a nga" is tallied as "anga", and only the download and the speaker's own list show the space. But an invisible character can hide one at a box's edge, so boxes with "ng", a space and U+200B, and then "a", count as "ng" for the sound, and as "ng a" for the word.
- The *forms* in a row are the ways in which it was typed. Those that differ only in encoding, or in spaces around a box, are one form. A row shows the form that was typed most often. A tie goes to the first in Unicode's order, and rows with equal counts go in that order of the form shown.
- On Sounds and Words, a row with several forms has a button that shows each with its count and its code points, as they are once normalized (NFC).
- A row with nothing visible, as for an empty box, shows as "no letter", comes first among rows with its count, and gives an alphabet an empty box.
- A sound has a *habit* beside one neighbor or edge, on one side, if people spelled it there in at least two test words, and at least two in three of those spellings look the same, but unlike the first row of the sound's tally.
- A sound's card lists its habits. The one whose letters were written most often goes first, then left before right, then the edge, then the order of "By symbol".

### The Words screen
- At desktop width, it has room for eight sounds on a line.
- Its search finds a test word that has each word of the search in its meaning, its sounds or any of its forms, however they or the search are encoded, and even in a hidden column. It ignores case and accents, but not vowel signs. A search may stop partway through a letter that Unicode can take apart, so 하 finds 한, and か finds が.
- The download has each spelling between ⟨ and ⟩, untouched, with one exception. Where a comma or a semicolon is followed by a formula's sign, such as =, +, - or @, even with quote marks between them, it may put an apostrophe before that sign, since some spreadsheets would run the rest as a formula.
- When the download would add an apostrophe to any spelling, a notice beside its button names those words by their meanings, and says that the screen shows what was really written. An apostrophe that's added to a meaning brings no notice.

### Alphabets
- Each person may have 10 alphabets in a round, counting copies.
- An alphabet may leave a sound unwritten, or give two sounds the same letters. Spaces around its letters are ignored.
- A new alphabet has no exceptions. It starts with the first row of each sound's tally that fits in a box, as that row is shown, or else with the sound's own symbol. Letters can grow too long for a box when they're normalized, as seven क़ (U+0958) do. A symbol with a control character can't go in a box, which then starts empty.
- Unsaved changes to an alphabet stay on that device, for their author alone, until they're saved or canceled.
- An alphabet's fit is the share of all written sounds that look the same as it would write them in their places, even if nobody typed its form, and likewise of all written words. A figure shows 100% only for all, and 0% only for none.
- A pair of look-alikes that sounds the same has just that reason. So does one whose letters divide differently, leaving unwritten sounds aside. Any other has "Different sounds have the same letters" if it differs in a written sound, and "A sound that tells them apart isn't written" if it differs in an unwritten one, or in where that comes. It may have both.
- Three or more look-alikes are shown together, with the reasons of all their pairs, once each, and are counted in pairs.
- "Where they differ" lists a sound that two alphabets write differently in any place, even with twins, since a committee may be choosing between them. It shows their exceptions, and each one's percentage over all of that sound's places. Its Sound column stays narrow, so a long symbol wraps. The alphabets share the rest, and one with exceptions gets nearly twice as much as one without.

### Exceptions
- An exception matches where every side that it has names the sound's immediate neighbor. Neighbors are sounds, never letters, and an unwritten sound is still a neighbor.
- It reads in words, such as "at the start or after /a/, and before /e/ or /i/". Its sounds go in the order of "By symbol".
- The editor offers every habit, even one that has been added, and picking one adds it as the last exception. If its letters are too long for a box, they have to be shortened before saving. Any other exception starts with an empty box and no side, and decides no place until it has one.
- The editor says why it won't add or save an exception that breaks rule 11. The search for a side ignores slashes and brackets.
- Each exception, and the usual letters, have their own suggestions, which are the first five rows of the tally of just the places that they decide. Any that decide no place may be saved, but are marked "Never used".
- "Same as" compares the letters that decide some place with those of other sounds that do.
- The chart gives each exception under its sound. An exception's key word, or that of the usual letters, is the first test word that starts with a place that it decides, or else the first that has one. Each such place in the word is bold and boxed. An accent is marked with the letter that it sits on, and a caret shows where a sound is left out.

### Copies
- Whoever may see an alphabet may copy it to any closed round. The copy is an ordinary alphabet of theirs in that round, with no link to the original, and opens in the editor. It has the name that they give it, and no note.
- "Make a copy" starts on the alphabet's own round. If more than one round has closed, it offers each by its title and the day that it closed, in the order of the Rounds screen.
- A sound that both rounds have keeps its usual letters, and its exceptions in their order, even those that are never used there. Their sides lose the sounds that the copy's round lacks. If that leaves a side with nothing, the exception could never match there, so it's left out.
- A sound that the original lacks starts as in a new alphabet for that round.
- As soon as a round is chosen, the dialog names those sounds, and then the exceptions of rule 18, each by its sound, letters and place, with what's left of a narrowed one. Both go in the order of "By symbol", and a sound's exceptions in their own.
- If a copy is refused, the dialog says why, and keeps the name and the round. The reason goes once another round is chosen.
