# Terms We Both Ratified

This web app tells the staff of a consortium of libraries which lending terms apply between any two of them, on any date.

A library's director proposes a term, such as longer loans, and each director ratifies the terms that their own board accepts. The consortium's secretary sets how many ratifications each term needs, which the screens call its *number*. A term binds two libraries on a date only if both have a ratification in effect and its number is met that day. A library can later withdraw, and a new term can replace an earlier one, pair by pair. The two terms are then *versions* of one another. Nothing can be backdated.

SPEC.md is the owner's brief, and NOTES.md has the rules in full.

## From an empty server to a term that binds

Start the server from this folder. It keeps what it saves in data/, so it's empty the first time.

    ADMIN_EMAIL=you@example.com ADMIN_PASSWORD=a-long-password stet run

1. Open http://127.0.0.1:8080, and sign in with that address and password. You're the secretary. A real consortium should now choose its time zone under **Settings**, but UTC will do here.
2. Under **Libraries**, type `Ashby` and press **Add library**. Add `Brill` in the same way.
3. Nobody joins by themselves, so go to **People** and press **Invite someone**. Enter `Ann` and `ann@example.com`, choose the position Director and the library Ashby, and press **Invite**. Invite `Bo`, at `bo@example.com`, as Brill's director. No mail is sent. The terminal prints each person's link instead, on a line that begins with `mail:`.
4. Open Ann's link, type `another-long-password` and press **Set password**. Press **Sign in with it**, and sign in as `ann@example.com`.
5. Under **Terms**, press **Propose a term**. Enter the title `Six-week loans` and the wording `A book may be kept for six weeks.`, and press **Propose**.
6. Proposing doesn't commit Ashby, so press **Ratify this term**. Leave the date at today, and press **Ratify**.
7. Open Bo's link, and sign in as him in the same way. Under **Terms**, open **Six-week loans**, and ratify it for Brill.
8. Sign out with the button at the top right, and sign in as the secretary again. Open the term, and press **Set the number**. The form offers 2, from today, so press **Save**.
9. Go to **Look up**. It says "1 term binds Ashby and Brill today", with the date, and shows the term's wording.

Anyone who is signed in can look up any two libraries and any date there. The answer also lists the terms that are close to taking effect.

## How a wording is shown

Wherever it's shown, a wording keeps its line breaks, indents and spaces. Adjacent lines that have the same number of tabs are lined up in columns, so a table can be pasted from a spreadsheet, empty cells and all. Long lines still wrap, each within its column. Columns that can't all fit scroll sideways by themselves, and the page doesn't. There are no columns in the marked-up comparison of two versions, or in the box where a wording is typed.

## What's proved, and what's tested

A proof covers every input, and a test only those that it tries.

### The brief's own rules

- **A term binds two libraries only if both have a ratification in effect and its number is met that day.** It's proved that the server's lookup lists a term as binding exactly when that's so of it, and of no later version.
- **Directors act only for their own library.** It's proved that only a library's director ratifies or withdraws for it, or proposes, rewords or retracts its terms. Signing in is only tested.
- **Neither ratifications nor withdrawals can be backdated.** It's proved that no ratification, withdrawal or number is dated before today, and that no withdrawal is dated today. Working out what today is, from the clock and the time zone, is only tested.
- **The secretary sets how many ratifications a term needs.** It's proved that nobody else does. Who counts as a secretary is only tested.
- **Staff see the terms that are close to taking effect.** The calculation of whether a term is close, as NOTES.md defines it, is proved. That it's given the right facts, and that its answer reaches the screen, is only tested.

### Where all of the proofs stop

- They end at the server's answer. They don't cover what the page sends or how it draws the reply.
- "Today" is the date that the server works out from its clock and the time zone. Working that out, and when the day ends, is only tested (src/days.tests), as is that the date never goes back. What's proved about the past supposes that the clock isn't set back.
- They don't show that an allowed change is accepted, or that a call never ends in an internal error.
- They trust Stet's store, and cover what this release saves, and not what an earlier one did.

### What else is proved

These are proved of every change, and checked again on every save, as are the brief's rules on directors, backdating and the secretary (src/rules.stet):

- Each ratification, withdrawal or number goes at the end of its term's record, and none is ever changed or erased.
- A term's wording never changes once it has a number or a ratification. A proposal keeps the name and time of its making. A retraction is final, and a retracted term isn't ratified.
- A new term gets a higher term number than any before it, as term 3 does after term 2. A replacement names a term that has been ratified, and becomes one of its versions. What a term replaces never changes.
- No ratification, withdrawal or number moves a pair of libraries from one version to another today. This holds because every call compares the pairs, and is refused if one would move.
- A director who has reached a day's limit of proposals or decisions enters no more, except to take one back. Counting what they've entered is only tested.
- Only the secretary names libraries, sets the time zone or gives someone a place at a library, and they never give their own account one. A new time zone is one that exists.
- Nobody becomes or stops being a library's director, and no library is renamed, without a line in its history that says so. Every line has its secretary and its time, and none is ever changed or erased. Of a line about a disabled or enabled account, it's only proved that it names the library's director.
- A new proposal or decision carries its director's number. An account that directs a library for the first time gets that library's next director's number.
- Once there are terms, no library takes a name that another has given up.
- Each new proposal, decision, number and line of a history is saved with the name that its signer has then. For older entries, which were saved without a name, each person's name from before their first change is kept for good.
- A new name for a person or a library, or a new title, passes the test for hidden characters, unless it's a library's own former name. That the test refuses the right characters is only tested, against Unicode's tables (share/legible.tests).
- A change of anyone's name alters no term, number or decision, so it can't alter what binds two libraries.

These are proved to follow from those rules (src/promises.stet):

- No change alters a past day's numbers or ratifications, or which version of a term bound each pair that day.
- Once there's a term, no change alters the binding and close terms that a lookup gives for a past day.
- The version that binds two libraries today goes on binding them for the rest of the day.
- Once there's a term, a new time zone doesn't cut today short, or move an entry to another day.
- No library's ratification starts or stops, for any day, except by its own director's change.
- A library's history never gives two accounts the same director's number, or one account two.

These are proved about changing your own name (src/account.stet and src/names.stet):

- It saves the name that you sent, as yours, unless that's a new one that fails the test for hidden characters. Nobody else's name changes, and nor does your position, library, director's number or way of signing in.
- Whatever you entered earlier keeps the name that it had, and saving the same name again changes nothing. That the record and the histories show that name is only tested.

These are proved about the answers (src/replay.stet, share/ and the queries):

- On each day, a term's number is the last one entered that had started by then, and the same goes for each library's decisions. A library counts as having ratified only by a decision of its own.
- A lookup gives each term its saved wording.
- At most one version of a term binds two libraries on a date. One always does if any version has both of their ratifications and its number met.
- The server answers for the libraries and the date that it was sent, and always answers for two different libraries that exist. One library named twice is paired with another.
- Each count in the grid under **Libraries** is the number of terms that bind that pair today.

For each of these, the calculation is proved. That it's given the right facts, and that its answer reaches the screen, is only tested.

- A term that's due is given the first date on which it will bind.
- What a term still needs is taken from the day, from the chosen date on, when it lacks fewest ratifications. Counting what one day lacks is only tested too.
- No pair that a decision or a number would move between versions today is missed, and none is named that wouldn't move.
- Each start, stop or called-off date that a preview gives for the term's being in force is so, and it never gives a future start for a term that would be in force the day before. It says that nothing changes just when nothing does. It isn't proved to mention every change, and gives only the first each way.
- Each scheduled number that a new one is said to cancel was still to start, and no change of number that was due is left out. Naming one that only repeats the number before it is only tested.
- No date is offered for a library's next decision that's on or before a start or an end that it still has to come.
- "Coming up" says that a term comes into force or lapses on just the days that it does.
- Each bar of a term's timeline covers the right days.

### What's checked, but not proved

Every save checks that a library has at most one director, that no two libraries share a name, and that only the secretary sets someone else's name, and only until they've accepted their invitation.

Every build checks that only the code for people and for signing in looks up an account, and that no change skips its proof (package.stet).

### What's only tested

- Tests show that an allowed proposal, decision or number is accepted, and is saved as it was asked for: a ratification with its term and its date, say, or a replacement with the term that it replaces. src/terms_model.tests plays generated moves against the real server and a plain model of NOTES.md, and compares what's accepted, the lookup, the grid and "Coming up" after each.
- They cover the rest of a lookup, which is the dates, counts and other versions that it gives with each term, and that it leaves out proposals that were retracted or not yet made. They also cover the rest of "Coming up", and how many pairs each version binds, which decides whether it's marked "Replaced".
- They show that a decision made from an out-of-date screen is refused, that a library ratifies and withdraws by turns, that a secretary's account directs no library, and that a disabled account isn't made a director.
- They show that an allowed rename or appointment is accepted, that an invited director who is invited again as director under a new name keeps their director's number, that disabling or enabling a director adds a line just when it changes their account, and that a history is sent as it was saved. src/libraries_model.tests plays generated ones against a second model.
- They show that a director from before there were histories stays no. 1 (src/library_history.tests).
- They cover signing in, who is a secretary, who may see what, and that only the secretary is sent email addresses (src/access.tests).
- They cover what the page shows, including the order of close terms, what a decision or a number would do (src/previews.tests, and a model in share/versions.tests), a wording's columns (src/wordings.tests) and the steps of the example above (src/main.tests).
- They show that the lookup ends on the last choices, however late its replies are (src/lookup.tests, and test/slow_lookup.mjs in Chromium).
- They show that data with hidden characters in its names still loads, and that no name or title reorders the words around it (src/hidden_characters.tests, on a data folder that an earlier build saved).

## Limits

Accounts:

- An ADMIN_EMAIL with an accent can't sign in through the page.
- Inviting a director again makes them staff, unless their position and library are chosen again.
- Using "Forgot your password?" for an invited address spoils the invitation's link, and mails a new one.
- A dishonest secretary can appoint a second address of their own as a director. The history and the director's number then show it, but only to someone who reads them.
- Anyone can take someone else's name. A director's number tells directors apart, but nothing tells apart two secretaries who sign under one name. A change of name isn't itself recorded.

Dates:

- The server's clock is trusted, and decides what today is. If it's set back past midnight, the app accepts dates that have really passed, which changes those days' answers.
- A time zone that isn't in the list, such as "EST", is accepted, and may have no summer time.
- A move to a time zone further west makes today longer, and undoing the move doesn't undo the longer day.

Names:

- Names that only look alike aren't caught, such as "Brill" and "BriII", or "Brill" with a joiner in it. Two libraries' names may differ only by a doubled space.
- Libraries whose names begin with an accent are listed last.
- A library's name of 100 letters with no space runs off a phone's page.
- Names that libraries gave up before there were histories aren't known, so another library can still take one.

Terms:

- A preview doesn't say when a stop is brief.
- A wording or a note may hold hidden characters.
- A director who kept to the daily limits for weeks could make lookups slow, unless the secretary disabled them.

## Working on it

    stet run --watch    # serves http://127.0.0.1:8081, and follows your edits
    stet prove
    stet test --scripts
    stet accept         # after a saved type changes

`stet run --watch` and the tests need Node 22.15 or later, and some tests need Chromium. AGENTS.md says what to keep in mind when you change something.

share/ has the rule itself, as plain functions that the server and the page both use. Start at share/ledger.stet, and then read share/versions.stet.

src/ is the server. No table is private, since everyone who is signed in may see every row. routes.stet lists the files that have queries and mutations, and these are the main ones behind them:

| File | What it has |
|-|-|
| state.stet | The saved data |
| rules.stet | What every change must obey, by subject |
| promises.stet | What follows from those rules |
| access.stet | Who may do what |
| recording.stet | How a decision or a number is added to a term's record |
| replay.stet | How that record becomes a ledger |
| replacements.stet | Which terms are versions of one another |
| names.stet | What people and libraries are called |
| posts.stet | Who works where |
| library_history.stet | The libraries' histories, and their directors' numbers |
| days.stet | The calendar |
| pace.stet | The daily limits |
| fixtures.tests | Every helper that the tests' scenes share |

site/ is the page, which starts in site/src/app.stet. Every preview is drawn by site/src/preview.stet. The page uses Stet's data table, diff view, dialogs, menus, toasts, tooltips, drafts and combobox. Libraries are chosen with a plain select and not the combobox, since the list is short. A record and a history are lists of sentences, and not tables. A wording's columns are a plain table and not the data table, since they have no headings to sort or filter by, and mustn't become cards on a phone. A term's versions are a plain list too, since only their order decides which binds. The timeline is drawn by hand, since there's no part for charts.

## Putting it online

Stet's pages are experimental, and `stet doc KNOWN.pages` lists their known bugs.

A built server needs the mail settings below before anyone can be invited, or SMTP=log to print the links. It also starts with no settings at all, but then nobody can sign in.

For a hosting service, run `stet release --verify --target x86_64-linux-gnu` and then `stet deploy docker`, which adds a Dockerfile and out/backup. Ship everything in out/, and give it these settings. `stet doc DEPLOY BACKUPS` has the rest.
- HOST=0.0.0.0 serves other machines, and PORT is 8080 by default. HOSTS lists the names that people call it by, separated by commas, such as notes.example.com or a router's nas.lan or nas.fritz.box. The server refuses any other, apart from an address or a local name such as localhost.
- STET_BEHIND_PROXY=https says that a proxy in front of it handles TLS. With no proxy, as on a local network, set it to `none`. Passwords and cookies then travel unencrypted.
- DATA is the folder that it saves in, which has to be on a disk that lasts. After the first start, set DATA_THERE=1, so that it won't start empty if that disk is missing. Back it up with `out/backup --from FOLDER --to NEW_FOLDER`, and never with cp.
- ADMIN_EMAIL and ADMIN_PASSWORD add a secretary. Use an address that's yours, since its mail can reset the password. If no secretary can sign in, a new address adds another. Any secretary can demote or disable the others.
- SMTP is the mail relay's HOST:PORT, and SMTP_LOGIN is user:password@HOST if it needs a login. MAIL_FROM is the sender's address, and SITE_URL is where a mail's links lead.
