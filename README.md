# How Would You Spell It

A web app for a community that's choosing an alphabet for its language, written in Stet.

1. A **facilitator** enters test words, each as a meaning and a sequence of sounds, and opens the round.
2. **Speakers** privately type the letters that they'd use for each sound.
3. The facilitator closes the round, and everyone sees the tallies for each sound and each word. Spellings that look the same, such as ' and ’, are counted together. Each sound also lists its habits, such as qu before /i/.
4. **Committee members** draft alphabets, in which a sound may have exceptions for certain places in a word. As they type, they see how well one fits people's habits, and which words would look the same and why. They can copy an alphabet to another closed round, to see how it fits that round's words and speakers, and are told first which exceptions the copy would narrow or leave out.

## Starting it
    ADMIN_EMAIL=you@example.com ADMIN_PASSWORD=… stet run --watch

That needs Node 22.15 or later. Open http://127.0.0.1:8081, and sign in as the first facilitator. Invite people on the People screen, or let them in there once they've joined. `stet run` prints the mail that it would send.

NOTES.md has the rules. The server is in src/: start at state.stet for what's saved, and access.stet for who may see it. The page is in site/, and share/ has the tallies, the habits, the fit, the search for look-alikes and the copying between rounds.

## Right-to-left scripts
A spelling that has a right-to-left letter, such as an Arabic or Hebrew one, reads from the right, whichever apostrophe it has. There are some limits:
- **Mixed scripts.** One such letter turns the whole spelling, even if the rest is Latin. Within it, a run of left-to-right letters or digits keeps its own order, along with any punctuation inside the run. Unicode counts ʼ, ʻ and ꞌ as left-to-right letters, so one of those joins a run that it touches, and ʼ beside ʻ makes a run too.
- **Look-alikes** compare letters in the order that they're written. So two words that mix directions can be drawn alike without being reported.
- **Other text,** such as a meaning, a title or a sound's symbol, is laid out from the left.
- **The download** has just the characters that were typed, so a spreadsheet chooses its own direction.

## What's proved, and what's only tested
`stet prove --thorough` proves the rules below. It takes the word of Stet's store, sign-in and Unicode library, and says nothing of a call that panics. Two gaps run through them all:
- **The page is only tested.** The rules are about what's saved and worked out, and not about whether a screen sends what was typed, or shows the answer properly.
- **What "looks the same" is only tested.** One function, `appearance`, decides that for tallies, fit and look-alikes, and the proofs take its word. It ignores invisible characters, how accents are encoded, and *twins* such as ' and ’. The twins in NOTES.md were listed by hand, so it misses some letters that a font draws alike.

**Privacy** (src/privacy.stet and src/access.stet)
- Until a round closes, what someone else has written in it makes no difference to what I'm told, whatever my role. That covers every round's tallies, download and download notice, as well as my spellings, my account, the rounds and the alphabets, even when I'm refused. It's only tested for the replies to changes, and for the People and Progress screens. Nothing checks how long a reply takes.
- After it closes, its tallies, download and notice show how many people spelled, but not who wrote which spelling. Progress shows a facilitator how many words each person spelled, so they can sometimes still work that out.
- The server opens a spelling for anyone but its writer only if its round has closed, and they've been let in.
- Someone who's waiting to be let in gets no rounds, and only a facilitator gets one that hasn't opened. The list of rounds has all the rest. Only the committee and facilitators get alphabets. This is proved of the functions that hand them out, and it's only tested that each route uses those.

**Spellings** (src/spelling.stet)
- A save that succeeds stores exactly the spelling that was sent, and touches no other. No other route makes one, and its speaker reads back just what was stored, for as long as they're let in. That it survives a restart is only tested.
- A speaker's save in an open round is accepted if it has an entry for each sound, has a letter, and isn't from an out-of-date screen. What counts as a letter is only tested.

**Changes to the saved data** (src/state.stet). No route can break these. They cover this build's changes, and not rows that another build saved.
- Only its speaker writes a spelling, only while the round is open, and with an entry for each sound. Nobody deletes one.
- Only a facilitator changes a round. It only moves forward, its words are fixed once it opens, and it isn't deleted once it has spellings or has closed.
- Only the committee and facilitators draft alphabets, for a closed round, and each changes only their own.
- An alphabet has one entry for each of its round's sounds. A sound has up to six exceptions. Each asks for a neighbor on the left, the right or both, and names only the round's sounds.
- Only a facilitator sets someone else's name.

**Tallies** (src/results.stet, src/counting.stet and share/tally.stet). A row of a tally counts together the *forms*, or ways of typing, that look the same.
- Anyone who has been let in gets the tallies of a closed round, which list each of its sounds and words.
- Each form's count is a plain count of that round's saved spellings, and so is the number of people who spelled. Spaces around a box and an accent's encoding don't make another form, and it's only tested that they never change how a spelling looks. That no two words share an id, which would count their spellings twice, is checked on every change.
- Each form is in just one row, two share a row exactly when they look the same, and a row's forms add up to its count.
- A row shows its most common form, or no letter if nothing in it is visible. Rows and forms go with the most common first, and then in Unicode's order.

**Exceptions** (share/alphabet.stet, share/places.stet and share/unused.stet). A *place* is one sound of one test word.
- Each place is written by its sound's first matching exception, or else by its usual letters. Fit and look-alikes go by those same letters. Joining them into a word is only tested.
- The places that are found for an exception are just those that it writes. The habits, suggestions, key words and "Never used" marks are only tested.
- Removing an exception that writes no place changes no word's spelling, and so no look-alikes and no fit. That it doesn't change "Same as" or "Where they differ" is only tested.

**Fit** (share/fit.stet)
- An alphabet's fit for sounds is the share of tallied sounds that look the same as it would write them in their places. Its fit for words is the same share of whole words.
- Letters that look the same fit the same spellings of a sound. That they fit the same whole words is only tested.
- A percentage is less than one point out, and is 100 only for all, and 0 only for none.
- A new alphabet leaves a sound unwritten only if someone wrote no letter for it, or its symbol can't go in a box. Which letters it starts with is only tested.
- These are only tested: the figures in "Where they differ", that an alphabet without exceptions fits as its sounds' own tallies say, and that people who type every sound as an alphabet does also match its word.

**Look-alikes** (share/look_alikes.stet)
- Every two test words that an alphabet spells the same are reported together, however their sounds divide.
- A pair is reported exactly when the two look the same, and no word is listed twice. The count of pairs and the reasons are only tested.

**Copies** (share/copying.stet and src/alphabets.stet)
- A copy has an entry for each sound of the round that it goes to. In that round's test words, it writes each sound that both rounds have just as the original would. Any other sound starts as in a new alphabet.
- Its exceptions name no sound that its round lacks. So it may have narrower or fewer exceptions than the original, and copying it back doesn't restore them. It's only tested that it keeps those that its test words don't use.
- For the sounds that both rounds have, the author is warned of just those exceptions that the copy doesn't keep as they were, and the copy has whatever is said to be left of one. Their order is only tested, and so is that nothing remains of one that's said to be left out.
- The sounds that the author is asked to check are just those that the original lacks. Their order is only tested.
- Saving a new alphabet or a copy adds just what was sent, as its sender's, and changes no other alphabet, round, spelling or name. That the server accepts a copy, and the limit of ten, are only tested.

Everything else is only tested, including how sounds and pasted lists are read, which way letters read, the search on Words, the download's rows, and which words its notice names. The tests cover each twin, that no other character has one, and which of Unicode's marks hide an i's dot. They read back every look-alike of a 200-word round from the page, and compare the server with a plain model (src/model.tests). Another (src/place_model.tests) covers exceptions, habits, suggestions, key words, copies, their warnings and where alphabets differ. `stet test --thorough --scripts` runs them. Some use Chromium, and one script needs Python 3.

Whoever can read the server's data folder can see who wrote what.

## Stet's parts
The page uses the starter's look, data_table, sortable, icons, avatars, dialogs, drafts, menus, MultiSelect (for an exception's sides), popovers, toasts and tooltips. It leaves two where they might fit:
- **tabs**, since each part of a round is a screen with its own address and permissions, so those are links.
- **combobox** for a word's sounds and an alphabet's letters, since a word can have a sound twice, which doesn't suit a MultiSelect, and an alphabet's suggestions should stay in view for comparing. A copy's round is a plain select, since there are too few to search.

## Putting it online
Stet's pages are experimental, and `stet doc KNOWN.pages` lists their known bugs.

For a hosting service, run `stet release --verify --target x86_64-linux-gnu` and then `stet deploy docker`, which adds a Dockerfile and out/backup. Ship everything in out/, and give it these settings. `stet doc DEPLOY BACKUPS` has the rest.
- HOST=0.0.0.0 serves other machines, and PORT is 8080 by default. HOSTS lists the names that people call it by, separated by commas, such as notes.example.com or a router's nas.lan or nas.fritz.box. The server refuses any other, apart from an address or a local name such as localhost.
- STET_BEHIND_PROXY=https says that a proxy in front of it handles TLS. With no proxy, as on a local network, set it to `none`. Passwords and cookies then travel unencrypted.
- DATA is the folder that it saves in, which has to be on a disk that lasts. After the first start, set DATA_THERE=1, so that it won't start empty if that disk is missing. Back it up with `out/backup --from FOLDER --to NEW_FOLDER`, and never with cp.
- ADMIN_EMAIL and ADMIN_PASSWORD add a facilitator. Use an address that's yours, since its mail can reset the password. If no facilitator can sign in, a new address adds another. Facilitators can demote or disable each other.
- SMTP is the mail relay's HOST:PORT, and SMTP_LOGIN is user:password@HOST if it needs a login. MAIL_FROM is the sender's address, and SITE_URL is where a mail's links lead.
