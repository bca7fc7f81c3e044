# How Would You Spell It

This is a web app for a community that's choosing an alphabet for its language. A facilitator enters test words, each as a meaning and a sequence of sounds, and speakers privately type the letters that they'd use for each sound. Once that round closes, everyone sees which letters people favor. Committee members then draft alphabets, and see how well each fits people's habits, and which words it would make look the same.

## Trying it
You need Stet, and Node 22.15 or later. Start the app from this folder:

    ADMIN_EMAIL=you@example.com ADMIN_PASSWORD=a-long-password stet run --watch

Open http://127.0.0.1:8081, and sign in with that address and password. You're the first facilitator, who can also spell and draft alphabets.

1. Press **New round**, give it a title, and press **Create round**.
2. Press **Paste a list**, paste these lines, and press **Add words**.

       moon = a ŋ a
       root = a n g a
       sky = ŋ i
       fish = i ŋ

3. Press **Open for spelling**, **Open it**, and then **Start spelling**. Each sound has a box. Fill them as below, and press **Save and go on** after each word. There's a button for ŋ under the boxes.

   | Word | Boxes |
   |-|-|
   | moon | `a` `ng` `a` |
   | root | `a` `n` `g` `a` |
   | sky | `ng` `i` |
   | fish | `i` `ŋ` |

4. Press **Close round**, **Close it**, and then **Sounds**, which shows the tallies. The sound /ŋ/ is "Leaning", with ng at 67% and ŋ at 33%. The other four sounds are "Agreed".
5. Press **Alphabets** and **New alphabet**, give it a name, and press **Create alphabet**. It starts with the most common letters, so it has ng for /ŋ/. Beside the editor are its fit and its look-alikes, which change if you pick ŋ instead.

   | Letters for /ŋ/ | Sounds as people wrote them | Words as people wrote them | Words that look alike |
   |-|-|-|-|
   | ng | 10 of 11, 91% | 3 of 4, 75% | 1 pair |
   | ŋ | 9 of 11, 82% | 2 of 4, 50% | None |

   The pair is "moon" and "root", which are both spelled anga. The reason given is "The same letters divide into different sounds."

An alphabet can also give a sound *exceptions*, such as qu for /k/ before /i/, and Sounds lists the habits that suggest them. **Make a copy** takes an alphabet to another closed round, to see how it fits that round's words and speakers.

For a real round, invite people on the People screen, or let them in there once they've joined. `stet run` prints the mail that it would send.

## Limits
- **Spellings have no names on them, but people can sometimes work out who wrote one.** No word is hidden from the results, however few people spelled it, and Progress shows a facilitator how many words each person spelled. Whoever can read the server's data folder can see who wrote what.
- **The app can miss letters that a font draws alike.** It counts *twins* such as ' and ’ as the same, but they were listed by hand, in NOTES.md.

A spelling that has a right-to-left letter, such as an Arabic or Hebrew one, reads from the right, whichever apostrophe it has. There are some limits:
- **Mixed scripts.** One such letter turns the whole spelling, even if the rest is Latin. Within it, a run of left-to-right letters or digits keeps its own order, along with any punctuation inside the run. Unicode counts ʼ, ʻ and ꞌ as left-to-right letters, so one of those joins a run that it touches, and ʼ beside ʻ makes a run too.
- **Look-alikes** compare letters in the order that they're written. So two words that mix directions can be drawn alike without being reported.
- **Other text,** such as a meaning, a title or a sound's symbol, is laid out from the left.
- **The download** has just the characters that were typed, so a spreadsheet chooses its own direction.

## What's proved, and what's only tested
`stet prove --thorough` proves the rules below. It takes the word of Stet's store, sign-in and Unicode library, and says nothing of a call that panics. Two gaps run through them all. The page is only tested, so nothing proves that a screen sends what was typed, or shows the answer properly. What "looks the same" is only tested too, and the proofs take the word of the one function that decides it.

- **Privacy.** Until a round closes, what someone else wrote in it makes no difference to what I'm told, whatever my role. That's only tested for the replies to changes, and for People and Progress, and nothing checks how long a reply takes. After it closes, its tallies and download don't show who wrote which spelling.
- **Roles.** Someone who's waiting to be let in gets no rounds, only a facilitator gets one that hasn't opened, and only the committee and facilitators get alphabets. It's only tested that each route uses the functions that this is proved of.
- **Spellings.** A save that succeeds stores exactly the spelling that was sent, and touches no other. Only its speaker writes one, and only while the round is open. Nobody deletes one. That it survives a restart is only tested.
- **Rounds and alphabets.** Only a facilitator changes a round. It only moves forward, and its words are fixed once it opens. Only the committee and facilitators draft alphabets, for a closed round, and each changes only their own. This covers this build's changes, and not rows that another build saved.
- **Tallies.** The count for each way of typing is a plain count of the round's saved spellings. Two share a row exactly when they look the same, and the most common goes first. That no word is counted twice through a shared id is checked on every change.
- **Exceptions.** Each sound of a word is written by its first matching exception, or else by its usual letters. Removing an exception that's never used changes no spelling, look-alike or fit. Joining the letters into a word is only tested.
- **Fit.** It's the share of tallied sounds, or of whole words, that look the same as the alphabet would write them. A percentage is less than one point out, and is 100 only for all, and 0 only for none.
- **Look-alikes.** Two test words are reported together exactly when their spellings look the same, however their sounds divide. The count of pairs and the reasons are only tested.
- **Copies.** In its round's test words, a copy writes each sound that both rounds have just as the original would. Its author is warned of just those exceptions of shared sounds that it doesn't keep as they were. Their order is only tested, and so is that nothing remains of one that's said to be left out.

For everything else, rely only on the tests. That includes how sounds and pasted lists are read, habits, suggestions, key words, "Same as", "Where they differ", which way letters read, the search on Words, the download's rows, and the example above. The tests also compare the app with two plain models. `stet test --thorough --scripts` runs them all. Some use Chromium, and one script needs Python 3.

## The code
NOTES.md has the rules, and AGENTS.md says how to work on them. The server is in src/, where state.stet has what's saved, and access.stet says who may see it. The page is in site/. What both use is in share/, which has the tallies, the habits, the fit, the look-alikes and the copying between rounds.

The page uses the starter's look, data_table, sortable, icons, avatars, dialogs, drafts, menus, MultiSelect (for an exception's sides), popovers, toasts and tooltips. It leaves two where they might fit:
- **tabs**, since each part of a round is a screen with its own address and permissions, so those are links.
- **combobox** for a word's sounds and an alphabet's letters, since a word can have a sound twice, which doesn't suit a MultiSelect, and an alphabet's suggestions should stay in view for comparing. A copy's round is a plain select, since there are too few to search.

## Putting it online
Stet's pages are experimental, and `stet doc KNOWN.pages` lists their known bugs.

For a hosting service, run `stet release --verify --target x86_64-linux-gnu` and then `stet deploy docker`, which adds a Dockerfile and out/backup. Ship everything in out/, and give it these settings. `stet doc DEPLOY BACKUPS` has the rest.
- HOST=0.0.0.0 serves other machines, and PORT is 8080 by default. HOSTS lists the names that people call it by, separated by commas, such as notes.example.com or a router's nas.lan or nas.fritz.box. The server refuses any other, apart from an address or a local name such as localhost.
- STET_BEHIND_PROXY=https says that a proxy in front of it handles TLS. With no proxy, as on a local network, set it to `none`. Passwords and cookies then travel unencrypted.
- DATA is the folder that it saves in, which has to be on a disk that lasts. After the first start, set DATA_THERE=1, so that it won't start empty if that disk is missing. Back it up with `out/backup --from FOLDER --to NEW_FOLDER`, and never with cp.
- ADMIN_EMAIL and ADMIN_PASSWORD add a facilitator. Use an address that's yours, since its mail can reset the password. If no facilitator can sign in, a new address adds another. Facilitators can demote or disable each other.
- SMTP is the mail relay's HOST:PORT, and SMTP_LOGIN is user:password@HOST if it needs a login. MAIL_FROM is the sender's address, and SITE_URL is where a mail's links lead.
