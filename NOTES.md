# Notes

There are no open questions. A term's *number*, below, is how many ratifications it needs.

## Rules that must always hold

Which terms apply:

- A term *qualifies* for two libraries on a date exactly when both have a ratification in effect that day, and at least the required number of libraries do.
- Terms that are linked by replacement, directly or through others, are *versions* of one another, including rivals that replace the same term. Of the versions that qualify for two libraries on a date, the last proposed binds them, and no other does. So a term with no other version binds whenever it qualifies.
- A replacement names one term, of which some library has entered a ratification, even one that's still to start or was taken back. What a term replaces never changes.
- A term's wording is fixed for good by its first number or its first ratification, as soon as that's entered, whatever date it starts on, and even if it's taken back. Once any library has ratified a term, it can't be retracted either.
- Nothing is backdated, so the answer for a day that has passed never changes. That fixes which terms bind the two libraries, which are close, and all that a lookup shows with each of those: its wording, its dates, its number, its count, each library's position and the versions that it names. Only two things can differ later. A library can be renamed, and among the "other terms", one that no library has ever ratified can be retracted, or reworded if it has no number.
- The version that binds two libraries this morning still binds them tonight, even if the time zone is changed. So a withdrawal takes effect tomorrow at the earliest. A ratification or a number may start today, but not if that would move any pair from one version to another today. Nor may a number stop a term that's in force today, even one that's replaced for every pair.

What people are shown:

- Once its replies have come, the lookup answers for the libraries and the date last chosen.
- What a preview says comes true. None says that it puts a term in force on a future date if the term would be in force the day before. It says instead that the term would stay in force, and not stop.

The record:

- Nothing is erased. Every proposal, ratification, notice and number stays on the record, with who entered it and when. A new time zone doesn't move an entry to another day.
- Everything already saved still loads, and binds the same libraries on every date.

Who may do what:

| | Visitor | Staff | Director | Secretary |
|-|-|-|-|-|
| See the libraries and their histories, the terms, the record and what binds any two libraries | no | yes | yes | yes |
| Propose a term or a replacement, and reword or retract it | no | no | for their own library | no |
| Ratify, give notice of withdrawal, or take back either before its date | no | no | for their own library | no |
| Set how many ratifications a term needs | no | no | no | yes |
| Add and rename libraries, and set the time zone | no | no | no | yes |
| Invite people, give them positions, and see their email addresses | no | no | no | yes |
| Change their own name | no | yes | yes | yes |

Directors:

- A library has at most one director.
- Nobody changes their own account's position, and a secretary's account directs no library.
- Nobody becomes or stops being a library's director, no director's account is disabled or enabled, and no library is renamed, without a line in its history, and no line is ever changed or erased.
- The accounts that have directed a library are numbered from 1, in order of first appointment. One that's appointed there again keeps its director's number, and no other ever gets it.

Names:

- Once someone has accepted their invitation, only they can change their name. Until then, the secretary corrects it by inviting them again.
- A change of a person's name changes nothing else. It doesn't alter their position, their library, their director's number, the way they sign in, or which terms bind any two libraries. It adds no line to a history, and each earlier entry or line keeps the name that they had then, so the first secretary's may say "Secretary".
- Once there are terms, a name never passes from one library to another. One that a library has held at any time since the first term was proposed is its own for good, and it may return to it. That goes for an older name with a hidden character too, if it's spelled just as it was.

## Other rules that a user would notice

Ratifying and withdrawing:

- A ratification is in effect from its starting date. A withdrawal's date is the first day on which it no longer is.
- If withdrawals take a term below its number, it stops for every library, and it comes back if the number is met again.
- A withdrawal has to come after its ratification starts. A library may ratify again from the day on which its withdrawal took effect, but while its notice is still to take effect, the new date has to be after the notice's.
- The calendar ends on December 31, 9999, so a decision for that day can be taken back, but not followed by another.
- A director may take back their library's latest ratification or notice until its date comes.
- A library's panel on a term's screen shows every ratification and withdrawal of its own that's still to come.
- A decision is refused if the wording, the number or the library's own position has changed since the screen showed it.
- In any 24 hours, a director may enter 100 proposals, counting replacements, and 20 ratifications or withdrawals on each term. Taking back isn't limited, and nor is the secretary.

Terms and their numbers:

- Each term has its own number, which is at least 2, and binds nobody until the secretary has set it. The form for a first number says that it will fix the wording.
- The secretary may change a number from a date that hasn't passed. A new number cancels any that was scheduled for its date or later, even one that's the same number. The form names each of those, with its date, and so does the new number's entry on the record, however long ago it was saved.
- Wording that a director has typed but not saved stays on their device until they save it or press Cancel.
- A retracted proposal can't be ratified.

Replacements:

- A replacement may change the title and the topic too, or nothing at all.
- A term is *in force* when its own number is met, whether or not it binds anyone. Its status, its timeline and "Coming up" go by that, and where there's a later version they say that it may bind a pair instead. The list of terms marks one as "Replaced" if it's in force and binds no pair today.
- The list of terms says what each replacement "Replaces", or "Would have replaced" once it's retracted. Each card in "Coming up" names the term that its own replaces, if any.

Previews:

- A director is shown what ratifying, withdrawing or taking either back would do before they do it, and the secretary is shown the same of a number.
- A preview gives only the first day that the term would gain, and the first that it would lose. So it says "it will bind no library from Mar 19" even if a ratification that's already entered brings the term back on March 20.
- It lists each pair that would have one version on a day when it would otherwise have another, or that would go straight from one version to another where it would otherwise be left with none. It gives the first such date for each pair and each two versions. A pair that only gains or loses the term isn't listed.
- It names up to six pairs in a line, and has up to six lines, soonest first. It counts the rest.

Lookups:

- A term is close if it doesn't bind the two libraries on the date, but either is already due to within 90 days, or on some day in that time is at most two ratifications away and has one in effect from at least one of them. So a ratification that starts next week counts.
- Close terms that have a date to take effect come first, soonest first, even if that's more than 90 days off. The rest follow by how few ratifications they need. Ties go by the order of proposing.
- Days on which a later version binds the two are skipped, both in deciding whether a term is close and in counting what it needs. On such a day it's shown as replaced by that version, even if it never bound them.
- A binding term that will stop names any version that binds the two on the next day, whether that's a later one or an earlier one.
- A lookup for a past day answers as the record stood when that day ended, so it doesn't say that a term has since stopped or started. The term's own screen does.
- What a term still needs is counted on the day, from the chosen date on, that it lacks fewest ratifications. The lookup names that day if it's a later one.
- A lookup whose address names one library twice pairs it with another, and says which.
- A lookup leaves out retracted proposals, and those that hadn't been made by its date. An answer for a future date goes by what's on record now, and says that it may change.

Libraries and their directors:

- Libraries are never removed, and no two have the same name. One that leaves withdraws from its terms.
- Their names are compared without regard to case or to spaces at either end. Until there's a term, names move freely. After that, the refusal of a former name says which library held it.
- A library's present name shows on all of its past entries and lookups.
- A library's history is listed newest first. Each line gives the secretary who did it, by name, and keeps the names and the date that it had when it was made. It shows no email address.
- The secretary appoints directors alone, and one is appointed as soon as they're invited. Inviting them again as director, under another name, adds no line.
- A disabled account can't be made any library's director until it's enabled. A sitting director who is disabled stays the director, and can be given another position, but not moved to direct another library.
- A library's decisions stand when its director changes.
- A term's record gives each director's number with their name, as in "Bo, Brill's director no. 2".
- In data from before there were histories, the director that a library had then is no. 1, its history starts empty, and the older entries show no director's number.
- The grid fits twelve libraries in a window 1280 pixels wide. Whenever some columns don't fit, it says so.

Names and titles:

- A name has up to 100 characters and isn't blank. Two people may have the same one.
- A new name for a person or a library, or a new title, is refused if it shows as nothing, or holds a control character, a line break or a mark of text direction. The form asks for it to be retyped. Any script is allowed, with its joiners.
- One that's already saved isn't new, so it can be sent back unchanged, as when only a term's words are changed. A replacement's title is always new.
- No name or title reorders the words around it. An older one is drawn without its marks of direction, and with a space for each control character.
- People change their own names under "Your account", without their password. A new name shows at once at the top of the page, on the People screen and in the grid, and goes on whatever is entered from then on.

The calendar:

- "Today" is the consortium's, by the time zone that the secretary chooses, which is UTC until then.
- Once there are terms, a new zone takes over when today ends, and can't be one where it's still yesterday. So a move east shortens tomorrow, or skips it if the move is of 24 hours or more, and a move west lengthens today.
