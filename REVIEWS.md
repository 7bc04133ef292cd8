# Reviews

## 2027-01-08, at 5cb9d2c

One small bug was found. None was found in the rules of consent or in "I heard all of these".

### What was tried

All of it was on the built server, by its calls and in Chromium.

- **Strangers and a witness's sign-in:** oddly spelled addresses, and the pages that the server draws. Neither got a family's form.
- **Twice, and at once:** double clicks on the Witness screen, three confirmations of one list, a list with an answer in it twice, and two supervisors disabling each other.
- **Restarts and outages:** a no pressed while the server was down, a no sent again after a crash, a list left open over a crash, and Permissions while offline.
- **Changes under an open screen:** a yes witnessed while it was being taken back, and a half-typed correction across a change of parent.
- **The permission lists,** against a separate model, over 900 random steps with changes of parent, children leaving, and sections moved or retired.
- **Text and size:** the longest section, blank-looking names, printing, and Sri Lanka's time zone. With 500 children and 6,000 waiting answers, the four main queries took under 60 ms each, and the Witness screen about 5 seconds to draw.

### Bugs

**1. A listed parent isn't found if a space or an invisible character differs.** Enrol these parents. Then search for each under "Parent's name", in "Enrol a child" with "Their parent is already listed", or in "Change who answers".

| Saved as | Typed |
|-|-|
| Rani, of `Line 7` | `Line 7` and then a space |
| Kumari, of `Line  2` with two spaces, which the list shows as "Kumari (Line 2)" | `Line 2` |
| ප්‍රියා, with the joiner U+200D | ප්රියා, without it |
| கோமதி, with the vowel sign U+0BCB | The same name, with that sign in two halves, U+0BC7 U+0BBE |

- **The right answer:** each parent is offered. NOTES.md says that typing narrows the list to those whose name or home has that text, and that in names and homes "a difference in case, extra spaces or invisible characters doesn't count".
- **What it did:** it said "No matches" each time. Enrolling the last three as new parents, spelled as they were searched for, is then refused with "A parent with that name and home is already listed." So the app says both that they're listed and that they aren't. Nothing is lost, and less text finds them, but a caregiver who gets past the refusal with another spelling makes a second parent.
- The search on Children also misses ප්‍රියා without the joiner.

### For the owner to decide

README.md or NOTES.md allows each of these, so they aren't counted as bugs. Each was tried, and could hurt someone.

1. **A no can miss the child's real form.** Kavin has permission for Photos under Selvi of Line 4. Ann enrols him again under "Selvy" of Line 4, with no warning, and records a no. Kavin is then under both "Has permission" and "The parent said no".
2. **A rewrite can change what a yes permits.** Devi rewrites the Tamil of Photos to be about injections. In Tamil, Permissions then gives Kavin permission for "Injections". Only a note beside the Save button warns against it.
3. **A correction can hand a yes to another adult.** Devi corrects Selvi of Line 4 to Rani of Line 7. Kavin keeps his permission, and Permissions shows it under Rani.
4. **A reader can still be the witness, in two ways.** Ann records a correct reply and sets the reading aside, Bo records a new reply and a yes, and Ann witnesses it (rule 16). Or Devi invites a second address of her own, and uses it to witness her own reading. The spec says that the witness can't be the person who read it aloud.
5. **"I heard all of these" doesn't mark a retired section.** If Photos is retired while a yes waits, and a new Photos gets a no, the list reads "Photos Yes, Photos No". The witness can't tell from the list which is which.
6. **That list leaves out what the witness read or recorded,** and doesn't say so. With three answers waiting, one of them Bo's own, his list has two. This is the open question in NOTES.md.
7. **Deleting one cookie turns a witness's sign-in into an ordinary one.** Without it, Bo's sign-in could list every child.
8. **A full server refuses a no in the end.** With 40 MB of memory, it took about 19,000 more nos after it began to refuse other saves. A crèche is unlikely to get there.

## 2027-01-08, second review, at 7673464

Four bugs were found, all in the page, and the last two are small. None was found in what the server accepts or saves. The code hasn't changed since the review above, so its bug is still open.

### What was tried

This looked where the review above didn't, on the built server, by its calls and in Chromium.

- **Screens:** nine screens in three languages at 360, 800 and 820 pixels wide, the reading screen at other sizes, eight sections, and Back, a reload or a new language after choosing something.
- **A shared device:** another person signing in from a second tab or after a session ends, signing out offline, Back after signing out, a supervisor's draft across a handover, and 80 sign-ins in a row.
- **A bad connection:** a reply, a yes and a no pressed one after another offline, and a no followed by a reload, a sign-out or a long wait. Once, a reply that was pressed offline just before a no wasn't on the form afterwards. That run didn't log its clicks, so one may have missed, and 13 more tries all saved it.
- **Rewriting:** drafts across sections and languages, a draft that's restored after another supervisor's rewrite, clearing the optional reply, and saving twice.
- **Staff:** inviting a taken, disabled or withdrawn address, old links, 139 accounts, a mail relay that's down, other ADMIN_ settings, and being demoted or disabled with a dialog open.
- **Upgrades and files:** data from 405f1f7, 8c68642 and 3b65a28 under today's release build, each with an old page left open to record a no. Also a data file that's cut short, empty or missing, a linked folder, and two servers on one folder.
- **Words:** both catalogs, read for a swapped yes, no or name, and the Latin spelling of the suggested sections. This is no fluent speaker's check.
- **Not tried:** backups and the Dockerfile, since `stet deploy` needs tools that weren't installed. There were no Tamil or Sinhala fonts either.

### Bugs

**1. Permissions can show a section's lists with only other sections' names on the screen.** Start from the four suggested sections. Kavin has a witnessed yes to Photographs, and a no to the other three. On a phone 390 pixels wide, open Permissions, scroll the tabs to Photographs and choose it. Tap Kavin and go Back, or just reload.

- **The right answer:** the screen shows that the lists are for Photographs. Staff act on these lists, and NOTES.md takes care that one section's children aren't taken for another's.
- **What it did:** the tabs were back at their start, and showed "Emergency treatment" and "Giving medicine", with neither marked. Right under them was "Has permission 1, Kavin", and "The parent said no 0". The word "Photographs" was nowhere in view. Selvi refused both of the sections that were, so a caregiver could give medicine on the strength of it.
- With eight sections, opening the last one's address does the same in a window 1,100 pixels wide.

**2. The reading screen can hardly be read on an upright tablet.** Open a child's first suggested section at 800 by 1,280, and turn on "Show the sounds in English letters".

- **The right answer:** the words get at least as much room as on a phone, and both answers are on the screen. Reading them aloud is what the app is for.
- **What it did:** the two menus took most of the width, and the words got a strip beside them. The replies broke in mid-word every few letters, as in "vaithth / iyasaal / aikku". "Record a no" ran 62 pixels off the side, while "Record a yes" was whole. A phone on its side is squeezed too.

| Screen's width, in pixels | Room for the words | Room for a reply | Off the side |
|-|-|-|-|
| 390 | 324 | 260 | 0 |
| 768 | 702 | 317 | 0 |
| 769 | 95 | 31 | 93 |
| 800 | 126 | 62 | 62 |
| 820 | 146 | 82 | 42 |
| 844 | 170 | 106 | 18 |

**3. A filter on Children finds nobody after a change of language.** With seven children still to read, filter Form by "Still to read". Then choose தமிழ் in the account menu.

- **The right answer:** the same seven are listed, or the filter is dropped.
- **What it did:** the filter stayed on, and the table said that there were no results, under a count of 7 still to read. The Language filter does the same. Leaving the screen and coming back lists them again.

**4. Understanding can rank a wording above one that's misunderstood more often.** In Tamil, 13 of 40 parents misunderstand Photos (32.5%), and 2 of 6 misunderstand Walks (33.3%).

- **The right answer:** Walks is first. NOTES.md says that each group has the most often misunderstood first.
- **What it did:** both showed 33%, and Photos was first, though only Walks was marked "Worth rewriting".

### For the owner to decide

Each was tried, and could hurt someone. They aren't counted as bugs, since the app gives a warning or does what was pressed.

1. **A no is given up after about 30 seconds without a connection.** Offline, Ann records that Selvi takes back Photos, and presses "Next section". She's told to keep the page open, and does. When the connection returns a minute later, Walks opens, the no isn't sent, and Kavin keeps his permission. The notice is "The server can't be reached. Please try again.", which a screen that fails to load also says. If it's the server that was down, the notice does say that something wasn't saved. Neither names the no, the child or the section. Should a no be kept until it's saved?
2. **A second tap on "Record the reply" can record a yes.** After a correct reply, "Record a yes" moves to where that button was, at 390 by 800 and at 1,280 by 720. A second tap 0.2 seconds later was ignored, but one after 0.7 seconds recorded a yes before the parent had been asked. It still needs a witness, and can be set aside.
3. **A data file that's cut short can bring back a permission.** With the last 20 bytes of its records cut off, as by a copy that didn't finish, the server started without the latest no, and Kavin had permission again. Only a line in the log said so. That's how Stet's store starts, and README.md does say never to back up with cp.
