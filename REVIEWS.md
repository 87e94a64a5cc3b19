# Reviews

Each says what was so at its own commit. Since then, the first review's three bugs have been fixed, and so have the second's first bug and its first and third things to decide. The address with an accent still can't sign in.

## 2027-01-09, at 9a79826

Three bugs, all in what the page takes in or shows. No term was found to bind the wrong libraries, nothing saved was lost, and nobody could act for a library that wasn't theirs.

### What was tried

I read all of the code, and drove the built server through Chromium and by direct calls. Scenes covered what needs the clock to move.

- **Lookups:** dates typed key by key, the years 1 and 9999, a slow connection, and a screen left open overnight.
- **Forms:** odd names, numbers up to 2^63 − 1, the longest wording on a phone, and wordings that differ very little. Drafts after Escape, a sign-out and another library's ratification. A number that changes while a director is deciding.
- **The server:** a visitor, a director using another's screen, seven directors at once, and restarts after a kill, with ADMIN_EMAIL naming a disabled, an invited, a director's or a new account.
- **Size:** with 60 libraries, 120 terms and over 6,000 decisions, every query took under 50 ms, and every screen about 1.5 s or less. After seven directors each entered 4,000 decisions on 100 terms, a lookup took 20 ms.

I didn't try data saved by an earlier release, or a damaged data folder.

### Bugs, worst first

**1. On a slow connection, the lookup drops a choice and answers for a pair that wasn't asked for.**

- *Input:* there are five libraries, Ashby to Ely, and Ashby's director opens "Look up", which shows Ashby and Brill. Chromium's network latency is set to 300 ms. In "Between" she types C for Corfe, then Tab, then D for Dunmow, 0.1 s apart.
- *Right answer:* the terms between Corfe and Dunmow, since those are the two that she picked (SPEC.md). With no added latency, that's what she gets.
- *What it did:* "No term binds Ashby and Dunmow today", with Ashby back in the first box and no message. Only the names on the screen give it away.
- It happens whenever the next choice is made before the last one's answer has come. With 1.5 s of latency, choosing Corfe and typing April 15, 2027 a second later gave "1 term will bind Ashby and Brill on April 15, 2027", where the answer for Corfe and Brill is none. With 1 s, three quick presses of Down in a box moved it one library. I saw this only in Chromium, and not in a scene.

**2. A name that shows as nothing is accepted, so an entry can have no visible signer.**

- *Input:* a secretary changes her name to the one character U+200E (left-to-right mark), sets a term's number, and changes her name back.
- *Right answer:* the name is refused. NOTES.md says that a name isn't blank, and that every number stays on the record with who entered it.
- *What it did:* it accepted the name, and the record says "Entered by  on Jan 9, 2027" for good. No screen says which secretary that was. U+00AD (soft hyphen) and U+3164 (Hangul filler) are accepted as names too, though a no-break space is refused.

**3. A director's name can scramble their number and the date on the record.**

- *Input:* Brill's director changes his name to "Bo" followed by U+202E (right-to-left override), ratifies a term, and changes it back.
- *Right answer:* either the name is refused, or the line still reads "Entered by Bo, Brill's director no. 1, on Jan 9, 2027". That number is what tells one director's account from another.
- *What it did:* in Chromium, everyone sees "Entered by Bo7202 ,9 naJ no ,1 .on rotcerid s'llirB ," for good. The element's text is in the right order, so it takes a picture to see this.

### For the owner to decide

I saw each of these. They follow from NOTES.md or README.md, or could be meant, but each could hurt someone.

1. **Undoing a wrong time zone doesn't undo the longer day.** With a term on record, at noon UTC on March 1 the secretary chooses Pacific/Honolulu, and at once goes back to UTC. At 09:00 UTC on March 2, Settings says that the zone is UTC and that it's still March 1. Brill then ratifies from March 1, and the term is shown to have bound it that day. To the libraries, that's backdating.
2. **Correcting an invited director's name can remove them.** Dee is invited as Dunmow's director. The secretary invites her address again as "Di", filling in only the name and the address. The form starts at "Staff" with no library, so Di becomes that, with no warning, and Dunmow's history says for good that its director was removed. She stays the director only if the secretary chooses the position and the library again.
3. **One secretary can sign as another.** Sal takes the other secretary's name, sets a number, and takes her own back. The record names the other secretary, and nothing shows the two changes of name.
4. **A secretary can commit any library.** She makes Bo staff, invites a second address of her own as "Bo", Brill's director, ratifies from today, and puts Bo back. The term binds Brill at once, and Bo can't take it back. The record shows only "no. 2" in place of "no. 1", and the history shows the swap.
5. **Two libraries can have names that look just the same.** "Ashby Road" and the same with two spaces were both accepted, which a typing slip could do, and so was "Brill" followed by U+200E. A library can't be removed, though it can be renamed.
6. **A clock that's set back changes a past answer.** At 01:00 on March 2 the server's clock went back two hours, and Brill ratified from March 1. That day's lookup went from "No term bound" to "1 term bound".

## 2027-01-09, a second review, at 556aa4d

Two new bugs: a preview that gives the wrong date, and an address that can't sign in. No lookup listed the wrong terms, and nobody could act for a library that wasn't theirs. The code hasn't changed since the review above, so I didn't try its findings again.

### What was tried

I read the code, and then looked where the review above didn't, with scenes and with the built server in Chromium.

- **Earlier releases:** data saved by builds of 15a33df, faf1942 and 33c9961, each killed and then opened by this one. Lookups, sessions, an unused invitation and signers' names all survived. Going back to the older build is refused.
- **A damaged data folder:** the saved file emptied, removed, cut short or with a bit flipped, and two servers on one folder. The server refuses to start, except on a file cut short after a kill. Then it starts with the rows before the cut, and warns in its log.
- **Accounts:** expired invitations, odd addresses, two secretaries changing one position, and a demotion or a disabling with a screen open.
- **The page:** Back with a dialog open, lost replies with a reload, typing while a form saves, nine tabs, a rename under an open lookup, and going offline or losing the server over midnight. Also other languages and time zones in the browser, a draft left for 25 days, and previews where a notice or a number is already on its way.
- **Size:** with 150 libraries and four versions of a term starting on 180 days, queries took under 20 ms, and the previews and the grid under 0.7 s.

I didn't try a backup and its restoring, a real mail relay, or any browser but Chromium.

### Bugs, worst first

**1. The Ratify dialog gives a later date for a term that will bind the library at once.**

- *Input:* on March 1, a term needs 2, and Ashby and Brill have ratified it from today. Brill has given notice for June 1. Corfe's director opens "Ratify this term", and leaves the starting date at March 1.
- *Right answer:* the preview says that the term would stay in force, and not stop on June 1, as it does when a notice is taken back. The term is in force already, and README.md says that a director is shown what ratifying would do.
- *What it did:* it said "This puts the term in force from Jun 1, 2027." He presses Ratify, and the lookup says "1 term binds Corfe and Ashby today, March 1, 2027". That's three months before the date that he was shown, and he can't take it back. Only the dimmed screen behind the dialog says "In force".
- The secretary's form does it too. With three ratifications, a number of 2, and 4 scheduled for April 29, setting 3 from tomorrow gives "This puts the term in force from Apr 29, 2027", of a term that never stops being in force. src/previews.tests expects this wording.

**2. A first secretary whose address has an accent can't sign in.**

- *Input:* a new server is started with `ADMIN_EMAIL=maud@bücherei.de`. In Chromium, she types that address and the right password.
- *Right answer:* she's signed in, as README.md says under "Starting it". Or else the server refuses the address when it starts.
- *What it did:* the server made the account, and the page said "Those details don't match an account." "Forgot your password?" said that a link is on its way if the address has an account, and none was sent. She's the only account, so nobody can use the app. A direct call with the same address and password does sign in.
- With `josé@example.com`, the server makes the account too, and the form won't send the address. Restarting with `ADMIN_EMAIL=maud@xn--bcherei-n2a.de` let Maud in, as a second secretary.

### For the owner to decide

I saw each of these. They could be meant, but each could hurt someone.

1. **A new number cancels a scheduled one without saying so.** The number is 2, and 3 is scheduled for April 29. The secretary opens "Change the number" and saves it as it stands. The form says only "This doesn't change when the term is in force", and the 3 is gone. The record still says "set the number at 3, from Apr 29, 2027", with nothing to mark it as canceled. NOTES.md has the rule, but no screen does.
2. **A preview doesn't say when a stop is brief.** A term needs 2, Ashby and Brill have ratified it, and Corfe has from March 20. Brill's notice for March 19 is previewed as "it will bind no library from Mar 19, 2027". It stops for that one day, and binds Ashby and Corfe from March 20.
3. **A wording loses its indents and columns.** A fee table is pasted with tabs, with the headings Item, Day and Cap, and a row for DVDs that has only a cap. The term's screen and the lookup show "Item Day Cap" over "DVD 10.00", which reads as 10.00 a day. Indented subclauses are flattened too. The tabs are saved, and a replacement's marked-up text does show them.
4. **A time zone that isn't in the list is accepted, and may have no summer time.** A secretary in New York types "EST" and saves. At 00:30 on March 16 there, the app says that it's March 15, and Brill ratifies from March 15. So all summer there's an hour each night in which to backdate.
5. **A stranger can spoil an invitation's link.** Twenty minutes after Dee is invited, a visitor enters her address under "Forgot your password?". Her link then says that it has been used or has expired. She's mailed a new one, which works.
6. **A name given up before there were histories can pass to another library,** as README.md warns. In 15a33df, with a term on record, Ashby was renamed Zed. After the upgrade, Brill was renamed Ashby with no refusal.
7. **Libraries with accents are listed last.** The grid has "Évora" after "Zennor", where staff may not look for it.
