# How Would You Spell It

A web app for a community that's choosing an alphabet for its language, written in Stet.

1. A **facilitator** enters test words, each as a meaning and a sequence of sounds, and opens the round.
2. **Speakers** privately type the letters that they'd use for each sound.
3. The facilitator closes the round, and everyone sees the tallies for each sound and each word.
4. **Committee members** draft alphabets. As they type, they see how well one fits people's habits, and which words would look the same and why.

## Starting it
    ADMIN_EMAIL=you@example.com ADMIN_PASSWORD=… stet run --watch

That needs Node 22.15 or later. Open http://127.0.0.1:8081, and sign in as the first facilitator. Invite people on the People screen, or let them in there once they've joined. `stet run` prints the mail that it would send.

NOTES.md has the rules. The server is in src/: start at state.stet for what's saved, and access.stet for who may see it. The page is in site/, and share/ has the tallies, the fit and the search for look-alikes.

## What's proved, and what's only tested
`stet prove --thorough` proves these, taking the word of Stet's store and sign-in:
- The server opens a spelling for anyone but its writer only if the round has closed, and they've been let in. That no count or refusal gives one away is only tested, and so is that the results don't say who wrote what.
- A save that succeeds stores exactly the spelling that was sent. That the page sends what was typed, and that it reads back the same after a restart, are only tested.
- No change to the saved data, by any route, breaks these:
  - Only its speaker writes a spelling, only while the round is open, and with an entry for each sound. Nobody deletes one.
  - Only a facilitator changes a round. It only moves forward, its words are fixed once it opens, and it isn't deleted once it has spellings or has closed.
  - Only the committee and facilitators draft alphabets, for a closed round, and each changes only their own. An alphabet has an entry for each sound on the round's list. Making that list is only tested.
- Given how an alphabet spells each word, every two words that are spelled the same are reported together. More exactly, a pair is reported if and only if the two have the same `appearance`. Spelling a word, what `appearance` ignores, and drawing the report are only tested.
- A tally has every spelling that it's given, with the right count, and the most common first. Gathering a sound's spellings for it is only tested.

Everything else is only tested, including the figures for fit, the download and all of the page. `stet test --thorough --scripts` runs the tests. Some of them use Chromium, and one script needs Python 3.

Whoever can read the server's data folder can see who wrote what.

## Stet's parts
The page uses the starter's look, data_table, sortable, icons, avatars, dialogs, menus, toasts and tooltips. It leaves two that might fit:
- **tabs**, since each part of a round is a screen with its own address and permissions, so those are links.
- **combobox**, since a word can have a sound twice, which doesn't suit a MultiSelect, and an alphabet's suggestions should stay in view for comparing.

## Putting it online
Stet's pages are experimental, and `stet doc KNOWN.pages` lists their known bugs.

For a hosting service, run `stet release --verify --target x86_64-linux-gnu` and then `stet deploy docker`, which adds a Dockerfile and out/backup. Ship everything in out/, and give it these settings. `stet doc DEPLOY BACKUPS` has the rest.
- HOST=0.0.0.0 serves other machines, and PORT is 8080 by default. HOSTS lists the names that people call it by, separated by commas, such as notes.example.com or a router's nas.lan or nas.fritz.box. The server refuses any other, apart from an address or a local name such as localhost.
- STET_BEHIND_PROXY=https says that a proxy in front of it handles TLS. With no proxy, as on a local network, set it to `none`. Passwords and cookies then travel unencrypted.
- DATA is the folder that it saves in, which has to be on a disk that lasts. After the first start, set DATA_THERE=1, so that it won't start empty if that disk is missing. Back it up with `out/backup --from FOLDER --to NEW_FOLDER`, and never with cp.
- ADMIN_EMAIL and ADMIN_PASSWORD add a facilitator. Use an address that's yours, since its mail can reset the password. If no facilitator can sign in, a new address adds another. Facilitators can demote or disable each other.
- SMTP is the mail relay's HOST:PORT, and SMTP_LOGIN is user:password@HOST if it needs a login. MAIL_FROM is the sender's address, and SITE_URL is where a mail's links lead.
