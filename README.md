# Terms We Both Ratified

A web app for a consortium of libraries. Each director ratifies the lending terms that their own board accepts, and the secretary sets how many ratifications bring each term to life. Staff pick two libraries and a date, and see the terms that bind them and those that are close. A new term can replace an earlier one, pair by pair. Each term has a timeline and a record, and each library has a history of its names and directors. A director is shown what ratifying, withdrawing or taking either back would do before they do it, including which pairs it would move between versions. The secretary is shown the same of a number, and any scheduled numbers that it would cancel. People correct their own names, and what they entered earlier keeps the name that they had then. NOTES.md has the rules.

## How a wording is shown

Wherever it's shown, a wording keeps its line breaks, indents and spaces. Adjacent lines that have the same number of tabs are lined up in columns, so a table can be pasted from a spreadsheet, empty cells and all. Long lines still wrap, each within its column. Columns that can't all fit scroll sideways by themselves, and the page doesn't. There are no columns in the marked-up comparison of two versions, or in the box where a wording is typed.

## Starting it

    ADMIN_EMAIL=you@example.com ADMIN_PASSWORD=a-long-password stet run --watch

Open http://127.0.0.1:8081 and sign in with those, as the secretary. Choose the time zone, add the libraries, and invite their directors and staff. `stet run` prints each invitation's link in the terminal. A built server needs the mail settings below before anyone can be invited, or SMTP=log to print the links. The server also starts with no settings, but then nobody can sign in. `stet run --watch` and the tests need Node 22.15 or later, and some tests need Chromium.

    stet prove
    stet test --scripts
    stet accept    # after a saved type changes

## What's proved, and what's tested

Proved of every change, and checked again on every save (src/rules.stet):

- Only a library's director ratifies or withdraws for it, or proposes, rewords or retracts its terms.
- No ratification, withdrawal or number is dated before today, and no withdrawal is dated today. Each goes at the end of its term's record, and none is ever changed or erased.
- A term's wording never changes once it has a number or a ratification. A proposal keeps the name and time of its making. A retraction is final, and a retracted term isn't ratified.
- A new term has a higher number than any before it. A replacement names a term that has been ratified, and becomes one of its versions. What a term replaces never changes.
- No ratification, withdrawal or number moves a pair of libraries from one version to another today. This holds because every call compares the pairs, and is refused if one would move.
- A director who has reached a day's limit of proposals or decisions enters no more, except to take one back. Counting what they've entered is only tested.
- Only the secretary sets numbers, names libraries, sets the time zone or gives someone a place at a library, and they never give their own account one. A new time zone is one that exists.
- Nobody becomes or stops being a library's director, and no library is renamed, without a line in its history that says so. Every line has its secretary and its time, and none is ever changed or erased. Of a line about a disabled or enabled account, it's only proved that it names the library's director.
- A new proposal or decision carries its director's number. An account that directs a library for the first time gets that library's next number.
- Once there are terms, no library takes a name that another has given up.
- Each new proposal, decision, number and line of a history is saved with the name that its signer has then. For older entries, which were saved without a name, each person's name from before their first change is kept for good.
- A new name for a person or a library, or a new title, passes the test for hidden characters, unless it's a library's own former name. That the test refuses the right characters is only tested, against Unicode's tables (share/legible.tests).
- A change of anyone's name alters no term, number or decision, so it can't alter what binds two libraries.

Proved to follow from those rules (src/promises.stet):

- No change alters a past day: its numbers, its ratifications, or which version of a term bound each pair.
- Once there's a term, no change alters the binding and close terms that a lookup gives for a past day.
- The version that binds two libraries today goes on binding them for the rest of the day.
- Once there's a term, a new time zone doesn't cut today short, or move an entry to another day.
- No library's ratification starts or stops, for any day, except by its own director's change.
- A library's history never gives two accounts the same number, or one account two.

Proved about changing your own name (src/account.stet and src/names.stet):

- It saves the name that you sent, as yours, unless that's a new one that fails the test for hidden characters. Nobody else's name changes, and nor does your position, library, director's number or way of signing in.
- Whatever you entered earlier keeps the name that it had, and saving the same name again changes nothing. That the record and the histories show that name is only tested.

Proved about the answers (src/replay.stet, share/ and the queries):

- On each day, a term's number is the last one entered that had started by then, and the same goes for each library's decisions. A library counts as having ratified only by a decision of its own.
- A lookup lists a term as binding exactly when both libraries have a ratification in effect that day, its number is met, and that's so of no later version. It gives each term its saved wording.
- At most one version of a term binds two libraries on a date. One always does if any version has both of their ratifications and its number met.
- The server answers for the libraries and the date that it was sent, and always answers for two different libraries that exist. One library named twice is paired with another.
- Each count in the grid is the number of terms that bind that pair today.

For these, the calculation is proved. That it's given the right facts, and that its answer reaches the screen, is only tested:

- Whether a term is close, as NOTES.md defines it, and the first date on which a term that's due will bind.
- What a term still needs is taken from the day, from the chosen date on, when it lacks fewest ratifications. Counting what one day lacks is only tested too.
- Which pairs a decision or a number would move between versions today. None is missed, and none is named that wouldn't move.
- What a preview says about the term's being in force. Each start, stop or called-off date that it gives is so, and it never gives a future start for a term that would be in force the day before. It says that nothing changes just when nothing does. It isn't proved to mention every change, and gives only the first each way.
- Which scheduled numbers a new one cancels. Each that's named was still to start, and no change of number that was due is left out. Naming one that only repeats the number before it is only tested.
- No date is offered for a library's next decision that's on or before a start or an end that it still has to come.
- The days in "Coming up" on which a term comes into force or lapses.
- The days that each bar of the timeline covers.

Where all of these proofs stop:

- They end at the server's answer. They don't cover what the page sends or how it draws the reply.
- "Today" is the date that the server works out from its clock and the time zone. Working that out, and when the day ends, is only tested (src/days.tests), as is that the date never goes back. What's proved about the past supposes that the clock isn't set back.
- They don't show that an allowed change is accepted, or that a call never ends in an internal error.
- They trust Stet's store, and cover what this release saves, and not what an earlier one did.

Checked on every save, but not proved: a library has at most one director, no two libraries share a name, and only the secretary sets someone else's name, and only until they've accepted their invitation.

Checked when it's built (package.stet): only the code for people and for signing in looks up an account, and no change skips its proof.

Only tested:

- That an allowed proposal, decision or number is accepted, and is saved as it was asked for: a ratification with its term and its date, say, or a replacement with the term that it replaces. src/terms_model.tests plays generated histories against the real server and a plain model of NOTES.md, and compares what's accepted, the lookup, the grid and "Coming up" after every move.
- The rest of a lookup: the dates, counts and other versions that it gives with each term, and that it leaves out proposals that were retracted or not yet made. Also the rest of "Coming up", and how many pairs each version binds, which decides whether it's marked "Replaced".
- That a decision made from an out-of-date screen is refused, that a library ratifies and withdraws by turns, that a secretary's account directs no library, and that a disabled account isn't made a director.
- That an allowed rename or appointment is accepted, that an invited director who is invited again as director under a new name keeps their number, that disabling or enabling a director adds a line just when it changes their account, and that a history is sent as it was saved. src/libraries_model.tests plays generated ones against a second model.
- That a director from before there were histories stays no. 1 (src/library_history.tests).
- Signing in, who is a secretary, who may see what, and that only the secretary is sent email addresses (src/access.tests).
- Everything that the page shows, including the order of close terms, what a decision would do (src/previews.tests, and a model in share/versions.tests), and a wording's columns (src/wordings.tests).
- That the lookup ends on the last choices, however late its replies are (src/lookup.tests, and test/slow_lookup.mjs in Chromium).
- That data with hidden characters in its names still loads, and that no name or title reorders the words around it (src/hidden_characters.tests, on a data folder that an earlier build saved).

Not guarded against:

- A wrong clock on the server. It's trusted, and decides what today is. If it's set back past midnight, the app accepts dates that have really passed, which changes those days' answers.
- A dishonest secretary can still appoint a second address of their own as a director. The history and the director's number then show it, but only to someone who reads them.
- Anyone can take someone else's name. A director's number tells directors apart, but nothing tells apart two secretaries who sign under one name. A change of name isn't itself recorded.
- Names that libraries gave up before there were histories aren't known, so another library can still take one.
- Names that only look alike aren't caught, such as "Brill" and "BriII", or "Brill" with a joiner in it.
- A wording or a note may still hold hidden characters.
- A director who kept to the daily limits for weeks could make lookups slow, unless the secretary disabled them.

## Finding your way

- share/ has the rule itself, as plain functions that the server and the page both use. Start at share/ledger.stet, and then read share/versions.stet.
- src/ is the server. state.stet has the saved data, replay.stet how it becomes a ledger, replacements.stet which terms are versions of one another, days.stet the calendar, pace.stet the daily limits, library_history.stet the histories and directors' numbers, names.stet names, posts.stet who works where, rules.stet what every change must obey, promises.stet what follows from that, and access.stet who may do what. No table is private, since everyone who is signed in may see every row.
- site/ is the page, which starts in site/src/app.stet. It uses Stet's data table, diff view, dialogs, menus, toasts, tooltips, drafts and combobox. Libraries are chosen with a plain select and not the combobox, since the list is short. A record and a history are lists of sentences, and not tables. A wording's columns are a plain table and not the data table, since they have no headings to sort or filter by, and mustn't become cards on a phone. A term's versions are a plain list too, since only their order decides which binds. The timeline is drawn by hand, since there's no part for charts.

## Putting it online

Stet's pages are experimental, and `stet doc KNOWN.pages` lists their known bugs.

For a hosting service, run `stet release --verify --target x86_64-linux-gnu` and then `stet deploy docker`, which adds a Dockerfile and out/backup. Ship everything in out/, and give it these settings. `stet doc DEPLOY BACKUPS` has the rest.
- HOST=0.0.0.0 serves other machines, and PORT is 8080 by default. HOSTS lists the names that people call it by, separated by commas, such as notes.example.com or a router's nas.lan or nas.fritz.box. The server refuses any other, apart from an address or a local name such as localhost.
- STET_BEHIND_PROXY=https says that a proxy in front of it handles TLS. With no proxy, as on a local network, set it to `none`. Passwords and cookies then travel unencrypted.
- DATA is the folder that it saves in, which has to be on a disk that lasts. After the first start, set DATA_THERE=1, so that it won't start empty if that disk is missing. Back it up with `out/backup --from FOLDER --to NEW_FOLDER`, and never with cp.
- ADMIN_EMAIL and ADMIN_PASSWORD add a secretary. Use an address that's yours, since its mail can reset the password. If no secretary can sign in, a new address adds another. Any secretary can demote or disable the others.
- SMTP is the mail relay's HOST:PORT, and SMTP_LOGIN is user:password@HOST if it needs a login. MAIL_FROM is the sender's address, and SITE_URL is where a mail's links lead.
