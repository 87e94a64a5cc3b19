# Terms We Both Ratified

A web app for a consortium of libraries. Each director ratifies the lending terms that their own board accepts, and the secretary sets how many ratifications bring each term to life. Staff pick two libraries and a date, and see the terms that bind them and those that are close. A new term can replace an earlier one, pair by pair. Each term has a timeline and a record, and each library has a history of its names and directors. A director is shown what ratifying, withdrawing or taking either back would do before they do it, including which pairs it would move between versions. People correct their own names, and what they entered earlier keeps the name that they had then. NOTES.md has the rules, and the open questions.

## Starting it

    ADMIN_EMAIL=you@example.com ADMIN_PASSWORD=a-long-password stet run --watch

Open http://127.0.0.1:8081 and sign in with those, as the secretary. Choose the time zone, add the libraries, and invite their directors and staff. `stet run` prints each invitation's link in the terminal. A built server needs the mail settings below before anyone can be invited, or SMTP=log to print the links. The server also starts with no settings, but then nobody can sign in. `stet run --watch` and the tests need Node 22.15 or later, and some tests need Chromium.

    stet prove
    stet test --scripts
    stet accept    # after a saved type changes

## What's proved, and what's tested

Proved for every mutation, and checked again on every save (src/rules.stet):

- Only a library's director records its ratifications and withdrawals, or proposes and amends its terms.
- No ratification, withdrawal or number is dated before today, and no withdrawal is dated today. Each goes at the end of its term's record, and none is ever changed or erased.
- A term's wording never changes once it has a number or a ratification. A proposal keeps the name and time of its making. A retraction is final, and a retracted term isn't ratified.
- A new term has a higher number than any before it. A replacement names a term that has been ratified, and is filed with that term's versions. What a term replaces never changes.
- No ratification, withdrawal or number moves a pair from one version to another today. Each of those mutations compares the pairs on every call, and refuses if one would move.
- A director who has reached a day's limit of proposals or decisions enters no more, except to take one back. Counting what they've entered is only tested.
- Only the secretary sets numbers, names libraries, sets the time zone or attaches someone to a library, and they never attach their own account. A new time zone is one that exists.
- Nobody becomes or stops being a library's director, and no library is renamed, without a line in its history. Each of those lines says what that change did, and one about a disabled or enabled account names the library's director. Every line has its secretary and its time, and none is ever changed or erased.
- A new proposal or decision has the number that its library's history gives its director. An account that's new to that history gets the next number.
- Once there are terms, each name that a library gives up is remembered for good, and no other library takes it.
- Each new proposal, decision, number and line is saved with the name that its signer has then. The name that someone had before they first changed it is remembered for good, for entries that were saved without one.
- A change that alters anyone's name alters no term, number or decision, which are all that decide what binds two libraries on a date.

Proved to follow from that, for every saved change (src/promises.stet, and the end of src/lookup.stet):

- Each earlier day keeps its number and its ratifications, and the same version of each term bound each pair.
- A lookup for an earlier day shows each binding or close term just as it did, and no term joins those lists. This is proved once there's a term, and supposes that the clock hasn't been set back to a day before something was entered.
- The version that binds two libraries today still does. Once there are terms, no moment before today's end gets another date, even if the time zone is changed. Working out when today ends is only tested.
- No library's ratification starts or stops, for any day, except by its own director's change.
- A library's history never gives two accounts the same number, or one account two.

Proved about changing your own name (src/account.stet and src/own_names.stet):

- It saves the name that was sent, for the person who sent it. It leaves everyone else's name, every account, every post and every history as they were, and so their position, library, director's number and way of signing in.
- Each earlier signature still gives the same name, and saving the same name again changes nothing. That the record and the histories show that name is only tested.

Proved about the answers (src/replay.stet, share/ and the queries):

- A term's *ledger* says what its saved rows say. On each day, its number and each library's position are those of the last row that had started. So a library counts as having ratified only through a row of its own.
- On any date, at most one version of a term binds two libraries, and if any qualifies, one does.
- A lookup is about the libraries and the date that were asked for, except that one library named twice is paired with another. Two different libraries that exist always get an answer. It lists a term as binding exactly when both have a ratification in effect that day, its number is met, and that's so of no later version. It gives each term its own saved wording.
- Given a ledger and the days on which it's replaced, a term is close exactly as NOTES.md defines it, and the date on which it's due is the first on which it binds. Choosing the rows that a past day's close terms go by, and leaving out proposals that were retracted or not yet made, are only tested.
- Given the same, no day from the chosen date on, apart from those, lacks fewer ratifications than a term is said to need. Counting what one day lacks is only tested.
- The grid has a line for each library in the list of libraries, and each count is the number of terms that bind that pair today, which is one for each set of versions of which any qualifies.
- Each pair that's found to move today really would, so nothing has to wait on account of a pair that wouldn't.
- "Coming up" finds exactly the days on which a term comes into force or lapses. Sorting those into its list, and its lines about libraries and numbers, are only tested.
- The periods behind the timeline cover exactly the right days.

The proofs are about calls that return, and take the store's word for its tables. They cover this build's changes, and not rows that another release saved. Those about versions suppose that every saved decision is on a term that exists, which each change is proved to keep true. They end at the values that the server sends.

Checked, but not proved: on every save, that a library has one director, that no two libraries share a name, and that only the secretary sets someone else's name, and only until they've accepted their invitation. When it's built, that only the people and sign-in modules look up an account, and that no change skips its proof (package.stet).

Only tested:

- That a permitted decision or number is accepted, and saved with the term and the date that were asked for. src/histories.tests plays generated histories against the real server and a plain model of NOTES.md, and compares what's accepted, the lookup, the grid and "Coming up" after every move.
- Which other versions a lookup names, and how many pairs each version binds, which decides whether it's marked "Replaced". The same model covers those.
- Working out a moment's date from the time zone, and that the date never goes back (src/days.tests).
- That a stale decision is refused, that a library ratifies and withdraws by turns, that a secretary's account directs no library, and that a disabled account isn't made a director.
- That a permitted rename or appointment is accepted, that an invitee who is given a new name keeps their director's number, that disabling or enabling a director adds a line just when it changes their account, and that a history is sent as it was saved. src/secretary_moves.tests plays generated ones against a second model.
- That a director from before there were histories stays no. 1 (src/library_history.tests).
- Signing in, who is a secretary, who may see what, and that no reply gives away an email address (src/access.tests).
- Everything that the page shows, including the order of close terms and what a decision would do (src/previews.tests, and a model in share/versions.tests).

Not guarded against:

- A wrong clock on the server. It's trusted, and decides what today is.
- A dishonest secretary can still appoint a second address of their own as a director. The history and the director's number then show it, but only to someone who reads them.
- Anyone can take someone else's name. A director's number tells directors apart, but nothing tells apart two secretaries who sign under one name. A change of name isn't itself recorded.
- Names that libraries gave up before there were histories aren't known, so another library can still take one.
- Names that only look alike aren't caught, such as "Brill" and "BriII".
- A director who kept to the daily limits for weeks could make lookups slow, unless the secretary disabled them.

## Finding your way

- share/ has the rule itself, as plain functions that the server and the page both use. Start at share/ledger.stet, and then read share/versions.stet.
- src/ is the server. state.stet has the saved data, replay.stet how it becomes a ledger, replacements.stet which terms are versions of one another, days.stet the calendar, pace.stet the daily limits, library_history.stet the histories and directors' numbers, own_names.stet changes of name, rules.stet what every change must obey, promises.stet what follows from that, and access.stet who may do what. No table is private, since everyone who is signed in may see every row.
- site/ is the page, which starts in site/src/app.stet. It uses Stet's data table, diff view, dialogs, menus, toasts, tooltips, drafts and combobox. Libraries are chosen with a plain select and not the combobox, since the list is short. A record and a history are lists of sentences, and not tables. A term's versions are a plain list too, since only their order decides which binds. The timeline is drawn by hand, since there's no part for charts.

## Putting it online

Stet's pages are experimental, and `stet doc KNOWN.pages` lists their known bugs.

For a hosting service, run `stet release --verify --target x86_64-linux-gnu` and then `stet deploy docker`, which adds a Dockerfile and out/backup. Ship everything in out/, and give it these settings. `stet doc DEPLOY BACKUPS` has the rest.
- HOST=0.0.0.0 serves other machines, and PORT is 8080 by default. HOSTS lists the names that people call it by, separated by commas, such as notes.example.com or a router's nas.lan or nas.fritz.box. The server refuses any other, apart from an address or a local name such as localhost.
- STET_BEHIND_PROXY=https says that a proxy in front of it handles TLS. With no proxy, as on a local network, set it to `none`. Passwords and cookies then travel unencrypted.
- DATA is the folder that it saves in, which has to be on a disk that lasts. After the first start, set DATA_THERE=1, so that it won't start empty if that disk is missing. Back it up with `out/backup --from FOLDER --to NEW_FOLDER`, and never with cp.
- ADMIN_EMAIL and ADMIN_PASSWORD add a secretary. Use an address that's yours, since its mail can reset the password. If no secretary can sign in, a new address adds another. Any secretary can demote or disable the others.
- SMTP is the mail relay's HOST:PORT, and SMTP_LOGIN is user:password@HOST if it needs a login. MAIL_FROM is the sender's address, and SITE_URL is where a mail's links lead.
