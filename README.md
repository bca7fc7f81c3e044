# How Would You Spell It

A web app for a community that's choosing an alphabet for its language, written in Stet.

1. A **facilitator** enters test words, each as a meaning and a sequence of sounds, and opens the round.
2. **Speakers** privately type the letters that they'd use for each sound.
3. The facilitator closes the round, and everyone sees the tallies for each sound and each word. Spellings that look the same, such as ' and ’, are counted together. Each sound also lists its habits, such as qu before /i/.
4. **Committee members** draft alphabets, in which a sound may have exceptions for certain places in a word. As they type, they see how well one fits people's habits, and which words would look the same and why. They can copy an alphabet to another closed round, to see how it fits that round's words and speakers.

## Starting it
    ADMIN_EMAIL=you@example.com ADMIN_PASSWORD=… stet run --watch

That needs Node 22.15 or later. Open http://127.0.0.1:8081, and sign in as the first facilitator. Invite people on the People screen, or let them in there once they've joined. `stet run` prints the mail that it would send.

NOTES.md has the rules. The server is in src/: start at state.stet for what's saved, and access.stet for who may see it. The page is in site/, and share/ has the tallies, the habits, the fit, the search for look-alikes and the copying between rounds.

## What's proved, and what's only tested
`stet prove --thorough` proves the following. It takes the word of Stet's store, sign-in and Unicode library, and says nothing of a call that panics.

**Privacy** (src/privacy.stet and src/access.stet)
- Until a round closes, nothing that someone else has written in it makes any difference to the tallies, the download or the download's notice of any round, or to my spellings, the rounds, the alphabets or my account. That holds for every role, and for refusals too. The same is only tested for the Progress and People screens, which may show how many words someone has spelled, and for the replies to changes. Nothing checks how long a reply takes.
- After it closes, its tallies, download and notice are the same whoever wrote which spelling, given how many people spelled. That doesn't cover what a facilitator can work out with the Progress screen (see NOTES.md).
- The server opens a spelling for anyone but its writer only if that spelling's own round has closed, and they've been let in.
- The functions that hand out rounds give none to someone who's waiting, and an unopened one only to a facilitator. The list has all the others. Those that hand out alphabets refuse anyone below the committee. That each route goes through them is only tested.

**Spellings** (src/spelling.stet)
- A save that succeeds stores exactly the spelling that was sent, and touches no other. No other route makes one, and its speaker reads back just what was stored, for as long as they're let in. That the page sends what was typed, and that it survives a restart, are only tested.
- A speaker's save in an open round is accepted if it fits its word, has a letter, and isn't from a screen that's behind. What counts as a letter is only tested.

**Changes to the saved data** (src/state.stet). No route can break these. They cover this build's changes, and not rows that another build saved.
- Only its speaker writes a spelling, only while the round is open, and with an entry for each sound. Nobody deletes one.
- Only a facilitator changes a round. It only moves forward, its words are fixed once it opens, and it isn't deleted once it has spellings or has closed.
- Only the committee and facilitators draft alphabets, for a closed round, and each changes only their own. An alphabet has one entry for each of its round's sounds. A sound has up to six exceptions, each of which has a side, and names only the round's sounds.
- Only a facilitator sets someone else's name.

**Exceptions** (share/alphabet.stet, share/places.stet and share/unused.stet)
- Each sound of a word is written by its first matching exception, or else by its usual letters. The proofs of fit and look-alikes below are about that same spelling. That every screen shows it is only tested.
- Removing an exception that decides no place in the test words changes no word's spelling, and neither of the two fits. Look-alikes go by those spellings, so they stay too. That it doesn't change "Same as" or "Where they differ" is only tested.
- The places that are listed for an exception are just those that it decides. That "Never used" is shown when there are none, and the habits, suggestions and key words, are only tested.

**Copies** (share/copying.stet and src/alphabets.stet)
- Given a round's tallies, a copy has an entry for each of their sounds. In the test words, it writes each sound that the original has just as the original would. Any other starts as in a new alphabet, and no exception names a sound that the round lacks. Which exceptions that are never used there it keeps, and that the server accepts it, are only tested.
- The sounds that are listed for checking are just those of the round that the original lacks. Their order is only tested.
- Saving a new alphabet or a copy adds just what was sent, as its sender's, and changes no other alphabet, round, spelling or name. The page works out the copy, and that it uses the chosen round and sends it once is only tested. So is the limit of ten.

**Tallies and fit** (src/results.stet, src/counting.stet, share/tally.stet and share/fit.stet)
- Anyone who has been let in gets the tallies of a closed round. They list each of its sounds and words, and each form's count is a plain count of the spellings that are saved for that round, whoever wrote them. So is the number of people who spelled. That no two words share an id, which would count their spellings twice, is checked at run time on every change.
- Each form is in just one row of its tally, two share a row if and only if they have the same `appearance`, and a row's forms add up to its count. A row shows its most common form, or no letter if its appearance is empty. Rows and forms go with the most common first, and then in Unicode's order. What `appearance` ignores is only tested, and so is that a spelling looks the same as its form.
- Given how an alphabet spells each word, its fit is the number of tallied spellings with the same `appearance`, out of all of them, where each sound is compared with the letters for its place. So letters that look the same fit the same spellings of a sound. That an alphabet without exceptions gets the figure that its sounds' own tallies give is only tested, and so are the percentages in "Where they differ". That a twin doesn't change the fit of a whole word, and that people who type every sound as the alphabet does also match its word, are only tested. A percentage is less than one point out, and is 100 only for all, and 0 only for none.
- A new alphabet leaves a sound unwritten only if its tally has a row with no letter, or its symbol can't go in a box. Which letters it starts with is only tested.

**Look-alikes** (share/look_alikes.stet)
- Given how an alphabet spells each word, every two words that are spelled the same are reported together, and no word is listed twice. More exactly, a pair is reported if and only if the two have the same `appearance`. Joining a word's letters, what `appearance` ignores, the count of pairs and the reasons are only tested. The tests cover each twin, and that no other character has one.
- The twins are the ones that NOTES.md lists. That list can't be complete, since it was made by hand, and what looks identical depends on the font.

Everything else is only tested, including how sounds and pasted lists are read, the download's rows, which words its notice names, and all of the page. The tests read back every look-alike of a 200-word round from the page, and compare the server with a plain model (src/model.tests). Another (src/place_model.tests) covers exceptions, habits, suggestions, key words, copies and where alphabets differ. `stet test --thorough --scripts` runs them. Some use Chromium, and one script needs Python 3.

Whoever can read the server's data folder can see who wrote what.

## Stet's parts
The page uses the starter's look, data_table, sortable, icons, avatars, dialogs, drafts, menus, MultiSelect (for an exception's sides), popovers, toasts and tooltips. It leaves two where they might fit:
- **tabs**, since each part of a round is a screen with its own address and permissions, so those are links.
- **combobox** for a word's sounds and an alphabet's letters, since a word can have a sound twice, which doesn't suit a MultiSelect, and an alphabet's suggestions should stay in view for comparing. A copy's round is a plain select, since there are too few to search.

## Putting it online
Stet's pages are experimental, and `stet doc KNOWN.pages` lists their known bugs.

For a hosting service, run `stet release --verify --target x86_64-linux-gnu` and then `stet deploy docker`, which adds a Dockerfile and out/backup. Ship everything in out/, and give it these settings. `stet doc DEPLOY BACKUPS` has the rest.
- HOST=0.0.0.0 serves other machines, and PORT is 8080 by default. HOSTS lists the names that people call it by, separated by commas, such as notes.example.com or a router's nas.lan or nas.fritz.box. The server refuses any other, apart from an address or a local name such as localhost.
- STET_BEHIND_PROXY=https says that a proxy in front of it handles TLS. With no proxy, as on a local network, set it to `none`. Passwords and cookies then travel unencrypted.
- DATA is the folder that it saves in, which has to be on a disk that lasts. After the first start, set DATA_THERE=1, so that it won't start empty if that disk is missing. Back it up with `out/backup --from FOLDER --to NEW_FOLDER`, and never with cp.
- ADMIN_EMAIL and ADMIN_PASSWORD add a facilitator. Use an address that's yours, since its mail can reset the password. If no facilitator can sign in, a new address adds another. Facilitators can demote or disable each other.
- SMTP is the mail relay's HOST:PORT, and SMTP_LOGIN is user:password@HOST if it needs a login. MAIL_FROM is the sender's address, and SITE_URL is where a mail's links lead.
