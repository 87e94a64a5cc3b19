# Reviews

## 2027-01-09, at 9a79826

Three bugs, all in what the page takes in or shows. No term was found to bind the wrong libraries, nothing saved was lost, and nobody could act for a library that wasn't theirs.

### What was tried

I read all of the code, and drove the built server through Chromium and by direct calls. Scenes covered what needs the clock to move.

- **Lookups:** dates typed key by key, the years 1 and 9999, a slow connection, and a screen left open overnight.
- **Forms:** odd names, numbers up to 2^63 − 1, the longest wording on a phone, and wordings that differ very little. Drafts after Escape, a sign-out and another library's ratification. A number that changes while a director is deciding.
- **The server:** a visitor, a director using another's screen, seven directors at once, and restarts after a kill, with ADMIN_EMAIL naming a disabled, an invited, a director's or a new account.
- **Size:** with 60 libraries, 120 terms and over 6,000 decisions, every query took under 50 ms, and every screen about 1.5 s or less. After seven directors each entered 4,000 decisions on 100 terms, a lookup took 20 ms.

I didn't try data saved by an earlier release, or a damaged data folder.

### Bugs, worst first

**1. On a slow connection, the lookup drops a choice and answers for a pair that wasn't asked for.**

- *Input:* there are five libraries, Ashby to Ely, and Ashby's director opens "Look up", which shows Ashby and Brill. Chromium's network latency is set to 300 ms. In "Between" she types C for Corfe, then Tab, then D for Dunmow, 0.1 s apart.
- *Right answer:* the terms between Corfe and Dunmow, since those are the two that she picked (SPEC.md). With no added latency, that's what she gets.
- *What it did:* "No term binds Ashby and Dunmow today", with Ashby back in the first box and no message. Only the names on the screen give it away.
- It happens whenever the next choice is made before the last one's answer has come. With 1.5 s of latency, choosing Corfe and typing April 15, 2027 a second later gave "1 term will bind Ashby and Brill on April 15, 2027", where the answer for Corfe and Brill is none. With 1 s, three quick presses of Down in a box moved it one library. I saw this only in Chromium, and not in a scene.

**2. A name that shows as nothing is accepted, so an entry can have no visible signer.**

- *Input:* a secretary changes her name to the one character U+200E (left-to-right mark), sets a term's number, and changes her name back.
- *Right answer:* the name is refused. NOTES.md says that a name isn't blank, and that every number stays on the record with who entered it.
- *What it did:* it accepted the name, and the record says "Entered by  on Jan 9, 2027" for good. No screen says which secretary that was. U+00AD (soft hyphen) and U+3164 (Hangul filler) are accepted as names too, though a no-break space is refused.

**3. A director's name can scramble their number and the date on the record.**

- *Input:* Brill's director changes his name to "Bo" followed by U+202E (right-to-left override), ratifies a term, and changes it back.
- *Right answer:* either the name is refused, or the line still reads "Entered by Bo, Brill's director no. 1, on Jan 9, 2027". That number is what tells one director's account from another.
- *What it did:* in Chromium, everyone sees "Entered by Bo7202 ,9 naJ no ,1 .on rotcerid s'llirB ," for good. The element's text is in the right order, so it takes a picture to see this.

### For the owner to decide

I saw each of these. They follow from NOTES.md or README.md, or could be meant, but each could hurt someone.

1. **Undoing a wrong time zone doesn't undo the longer day.** With a term on record, at noon UTC on March 1 the secretary chooses Pacific/Honolulu, and at once goes back to UTC. At 09:00 UTC on March 2, Settings says that the zone is UTC and that it's still March 1. Brill then ratifies from March 1, and the term is shown to have bound it that day. To the libraries, that's backdating.
2. **Correcting an invited director's name can remove them.** Dee is invited as Dunmow's director. The secretary invites her address again as "Di", filling in only the name and the address. The form starts at "Staff" with no library, so Di becomes that, with no warning, and Dunmow's history says for good that its director was removed. She stays the director only if the secretary chooses the position and the library again.
3. **One secretary can sign as another.** Sal takes the other secretary's name, sets a number, and takes her own back. The record names the other secretary, and nothing shows the two changes of name.
4. **A secretary can commit any library.** She makes Bo staff, invites a second address of her own as "Bo", Brill's director, ratifies from today, and puts Bo back. The term binds Brill at once, and Bo can't take it back. The record shows only "no. 2" in place of "no. 1", and the history shows the swap.
5. **Two libraries can have names that look just the same.** "Ashby Road" and the same with two spaces were both accepted, which a typing slip could do, and so was "Brill" followed by U+200E. A library can't be removed, though it can be renamed.
6. **A clock that's set back changes a past answer.** At 01:00 on March 2 the server's clock went back two hours, and Brill ratified from March 1. That day's lookup went from "No term bound" to "1 term bound".
