# Terms We Both Ratified

A web app for a consortium of libraries. Each director ratifies the lending terms that their own board accepts, and the secretary sets how many ratifications bring each term to life. Staff pick two libraries and a date, and see the terms that bind them and those that are close. Each term has a timeline and a record, and a director is shown what a decision would do before making it. NOTES.md has the rules, and the questions that the brief left open.

## Starting it

    ADMIN_EMAIL=you@example.com ADMIN_PASSWORD=a-long-password stet run --watch

Open http://127.0.0.1:8081 and sign in with those, as the secretary. Choose the time zone, add the libraries, and invite their directors and staff. `stet run` prints each invitation's link in the terminal. A built server needs the mail settings below before anyone can be invited, or SMTP=log to print the links. The server also starts with no settings, but then nobody can sign in. `stet run --watch` and the tests need Node 22.15 or later, and some tests need Chromium.

    stet prove
    stet test --scripts
    stet accept    # after a saved type changes

## What's proved, and what's tested

Proved for every mutation, and checked again on every save (src/rules.stet):

- Only a library's director records its ratifications and withdrawals, or proposes and amends its terms.
- No ratification, withdrawal or number is dated before today, no withdrawal is dated today, and none is ever changed or erased.
- A term's wording never changes once a library has ratified it, and a retracted term isn't ratified.
- Only the secretary sets numbers, names libraries, sets the time zone or attaches someone to a library, and they never attach themselves.

Proved about a term's *ledger*, which is its record replayed (share/ and src/lookup.stet):

- The server lists a term as binding two libraries exactly when both have a ratification in effect that day and the number is met.
- An entry with a date that those rules allow changes no answer for an earlier day, and takes away no term that binds today.
- One library's decision never changes whether another's ratification is in effect.
- The periods behind the timeline cover exactly the right days.

Only tested: replaying the saved record into a ledger, and which way each kind of entry counts; working out today's date, and the libraries and date that a lookup is about; which terms count as close, and how many ratifications they lack; that a permitted decision is accepted, and a stale one refused; that a library has one director; signing in, who is a secretary, and who may see what; and everything that the page shows.

Not guarded against: a wrong clock on the server, which decides what today is, and a secretary who invites a second address of their own as a director. The record shows the name under which each entry was made.

## Finding your way

- share/ has the rule itself, as plain functions that the server and the page both use. Start at share/ledger.stet.
- src/ is the server. state.stet has the saved data, rules.stet what every change must obey, and access.stet who may do what. No table is private, since everyone who is signed in may see every row.
- site/ is the page, which starts in site/src/app.stet. It uses Stet's data table, dialogs, menus, toasts, tooltips and combobox. Libraries are chosen with a plain select and not the combobox, since the list is short. The timeline is drawn by hand, since there's no part for charts.

## Putting it online

Stet's pages are experimental, and `stet doc KNOWN.pages` lists their known bugs.

For a hosting service, run `stet release --verify --target x86_64-linux-gnu` and then `stet deploy docker`, which adds a Dockerfile and out/backup. Ship everything in out/, and give it these settings. `stet doc DEPLOY BACKUPS` has the rest.
- HOST=0.0.0.0 serves other machines, and PORT is 8080 by default. HOSTS lists the names that people call it by, separated by commas, such as notes.example.com or a router's nas.lan or nas.fritz.box. The server refuses any other, apart from an address or a local name such as localhost.
- STET_BEHIND_PROXY=https says that a proxy in front of it handles TLS. With no proxy, as on a local network, set it to `none`. Passwords and cookies then travel unencrypted.
- DATA is the folder that it saves in, which has to be on a disk that lasts. After the first start, set DATA_THERE=1, so that it won't start empty if that disk is missing. Back it up with `out/backup --from FOLDER --to NEW_FOLDER`, and never with cp.
- ADMIN_EMAIL and ADMIN_PASSWORD add a secretary. Use an address that's yours, since its mail can reset the password. If no secretary can sign in, a new address adds another. Any secretary can demote or disable the others.
- SMTP is the mail relay's HOST:PORT, and SMTP_LOGIN is user:password@HOST if it needs a login. MAIL_FROM is the sender's address, and SITE_URL is where a mail's links lead.
