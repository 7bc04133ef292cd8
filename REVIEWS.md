# Reviews

## 2027-01-08, at 5cb9d2c

One small bug was found. None was found in the rules of consent or in "I heard all of these".

### What was tried

All of it was on the built server, by its calls and in Chromium.

- **Strangers and a witness's sign-in:** oddly spelled addresses, and the pages that the server draws. Neither got a family's form.
- **Twice, and at once:** double clicks on the Witness screen, three confirmations of one list, a list with an answer in it twice, and two supervisors disabling each other.
- **Restarts and outages:** a no pressed while the server was down, a no sent again after a crash, a list left open over a crash, and Permissions while offline.
- **Changes under an open screen:** a yes witnessed while it was being taken back, and a half-typed correction across a change of parent.
- **The permission lists,** against a separate model, over 900 random steps with changes of parent, children leaving, and sections moved or retired.
- **Text and size:** the longest section, blank-looking names, printing, and Sri Lanka's time zone. With 500 children and 6,000 waiting answers, the four main queries took under 60 ms each, and the Witness screen about 5 seconds to draw.

### Bugs

**1. A listed parent isn't found if a space or an invisible character differs.** Enrol these parents. Then search for each under "Parent's name", in "Enrol a child" with "Their parent is already listed", or in "Change who answers".

| Saved as | Typed |
|-|-|
| Rani, of `Line 7` | `Line 7` and then a space |
| Kumari, of `Line  2` with two spaces, which the list shows as "Kumari (Line 2)" | `Line 2` |
| ප්‍රියා, with the joiner U+200D | ප්රියා, without it |
| கோமதி, with the vowel sign U+0BCB | The same name, with that sign in two halves, U+0BC7 U+0BBE |

- **The right answer:** each parent is offered. NOTES.md says that typing narrows the list to those whose name or home has that text, and that in names and homes "a difference in case, extra spaces or invisible characters doesn't count".
- **What it did:** it said "No matches" each time. Enrolling the last three as new parents, spelled as they were searched for, is then refused with "A parent with that name and home is already listed." So the app says both that they're listed and that they aren't. Nothing is lost, and less text finds them, but a caregiver who gets past the refusal with another spelling makes a second parent.
- The search on Children also misses ප්‍රියා without the joiner.

### For the owner to decide

README.md or NOTES.md allows each of these, so they aren't counted as bugs. Each was tried, and could hurt someone.

1. **A no can miss the child's real form.** Kavin has permission for Photos under Selvi of Line 4. Ann enrols him again under "Selvy" of Line 4, with no warning, and records a no. Kavin is then under both "Has permission" and "The parent said no".
2. **A rewrite can change what a yes permits.** Devi rewrites the Tamil of Photos to be about injections. In Tamil, Permissions then gives Kavin permission for "Injections". Only a note beside the Save button warns against it.
3. **A correction can hand a yes to another adult.** Devi corrects Selvi of Line 4 to Rani of Line 7. Kavin keeps his permission, and Permissions shows it under Rani.
4. **A reader can still be the witness, in two ways.** Ann records a correct reply and sets the reading aside, Bo records a new reply and a yes, and Ann witnesses it (rule 16). Or Devi invites a second address of her own, and uses it to witness her own reading. The spec says that the witness can't be the person who read it aloud.
5. **"I heard all of these" doesn't mark a retired section.** If Photos is retired while a yes waits, and a new Photos gets a no, the list reads "Photos Yes, Photos No". The witness can't tell from the list which is which.
6. **That list leaves out what the witness read or recorded,** and doesn't say so. With three answers waiting, one of them Bo's own, his list has two. This is the open question in NOTES.md.
7. **Deleting one cookie turns a witness's sign-in into an ordinary one.** Without it, Bo's sign-in could list every child.
8. **A full server refuses a no in the end.** With 40 MB of memory, it took about 19,000 more nos after it began to refuse other saves. A crèche is unlikely to get there.
