# Notes

## Open questions

None.

## Rules that must always hold

A *parent* is whoever answers for a child. A *reading* is one go at one section for one child: one parent's replies, their answer, and its witness.

### Answers
1. A yes is recorded only after the parent has answered that section's question correctly, at that reading.
2. A no is always accepted, and recording it never waits. That's so before the question, after a wrong reply, after a yes and after another no, from anyone who has ever answered for the child.
3. A child has permission only by a witnessed yes that their present parent gave since last taking over, and only until any of their parents says no. A no, witnessed or not, stands until a later yes is witnessed. So changing who answers gives no permission, ends no no and brings none back. It ends every yes and unfinished reading of the children who move, for good, even in a retired section.
4. A rewrite doesn't end a yes, and neither a yes nor a correct reply lapses with time. A yes counts again when a child who left comes back, or a retired section is used again, unless the child's parent has changed meanwhile.
5. A reading begins with a reply or a no. Readings keep the order that they began in, even if the clock is set back. Of a child's readings of a section, only the latest can be open, or hold a yes that counts.
6. While its tab stays open and signed in, a no that was pressed is saved, is being sent, or is named on the screen, until someone discards it. It's only ever sent under the sign-in of whoever recorded it.
7. Permissions never shows lists without their section's name above them.

### Witnessing
8. Nobody witnesses an answer if they read the section aloud at that reading, or recorded the answer. Someone who read an earlier reading may witness a later one. Witnessing has no time limit, and both times are on record.
9. Only a child's latest answer to a section is offered to a witness, whichever parent gave it. A no that nobody can witness waits there until there's a new answer, and an earlier no stays on the form.
10. "I heard all of these" confirms only answers that its list showed, as it showed them. It confirms all of them, or none.
11. No tap witnesses an answer within two seconds of its list opening, changing, or being uncovered by a dialog. That *pause* starts afresh each time, from when the list is drawn. It covers all of an answer's buttons, and "Confirm all", which goes by its own list and not by the screen behind it. Meanwhile they look switched off, and keep their places and the keyboard's focus. A tap or a key that goes down in the pause is dropped, even if it's let go later.
    - A change of language counts as opening the screen, and the browser's own "Leave site?" and print dialogs count as dialogs.
    - The Witness screen's list changes when any of its answers, their sections' titles or their families' details do, and when an unsaved no's notice comes or goes. A confirmed answer leaves it at once. A time such as "2 minutes ago" moving on isn't a change.

### The record
12. Nothing that has been recorded is changed or erased: a child, a reply, an answer, a witness, or the words that were read. A reply or an answer stays under the parent who gave it. Each change of parent, and each change to a child's name or to a parent's name or home, stays on the form, with the old and new words, who made it, and when.
13. Nobody records anything in someone else's name. Signing in as a witness on someone else's device never puts a reply or an answer in the witness's name.
14. Misunderstanding rates count only each parent's first attempt at a section, under the wording that they heard first. A rewrite, the other language, another child and changing back give them no new one, and a change of parent alters no rate.

### Staff and families
15. Only staff who were invited, and are signed in, see anything about a family. Parents have no accounts.
16. Only a supervisor writes the form, sees the rates, corrects a family's details, changes who answers for a child, and manages the staff. Caregivers and supervisors may enrol a child, read aloud, record an answer, witness, and see every child's form. A sign-in for witnessing alone may only see the waiting answers, and confirm or dispute them.
17. Nobody is invited under another staff member's name, even one who is disabled or only invited. A supervisor who's added at start-up is never refused, and saved namesakes stay.
18. A parent who'd be refused as already listed is offered on typing that name or home.

## Other rules

### The form and its rates
- A section is added in both languages at once. After that, each language is rewritten by itself.
- A question's replies have to differ. For those, homes, and the names of families and staff, a difference in case, extra spaces or invisible characters doesn't count.
- A retired section, or a child who has left, takes no more replies and no new yes. A no is still taken, and an answer that was waiting can still be witnessed.
- Not knowing, or saying something that isn't listed, counts as a misunderstanding.
- A wording is marked "Worth rewriting" once it has five first attempts and at least a third were wrong. Those with fewer than five are listed below the others. Each group has the highest percentage first, and in a tie, the one with more first attempts.

### Reading aloud
- Each child has their own form, so a parent of two answers twice.
- The caregiver picks the reply that the parent gave, and the server marks it. Replies are listed in the order of their text, which gives no hint, though a child's form shows how earlier replies were marked.
- If a section is rewritten while it's being read, the caregiver is told to read the new wording. If that's between the correct reply and the yes, the new question has to be answered first.
- Any of the staff can set a reading aside, unless it has a no or a witnessed yes. It stays on record, and its first attempt still counts.
- "Next section" opens the next unanswered one after this. If there's none, "See the whole form" takes its place, and there "Read aloud" opens the first that's unanswered.
- The reading screen fits any width from 320 pixels, and from 390 gives the words at least 324. Its sections go above the words unless there's room beside them.
- Recording a reply leaves the question's step at least as tall as it was, so a second tap on the same spot records nothing.

### A no
- A no joins the latest reading if that's the same parent's, even one that a change has ended, so whoever read it then can't witness the no. Otherwise it begins its own, and at once ends the other parent's yes or unfinished reading.
- A no that follows the same parent's no, with no reply between them, goes on the same reading. It needs no witness of its own, and whoever recorded it can't witness the first. A child's form lists it before or after the witness by the clock.
- After a no, a yes takes a new reading with a new correct reply. While that yes waits, Children and the child's form show the no, with the words that were read for it. Permissions and the form also say that a yes is waiting, and Children counts the form as needing a witness.
- An unwitnessed no that's followed by a yes is offered to a witness again only if the yes is set aside, or a change of parent ends it while it waits.

### A no that isn't saved
- A no that fails, or has had no answer for 30 seconds, gets a notice at the top of every screen in that tab. It names the parent, child and section as they were when it was pressed, and has "Send it again" and "Discard". Discard asks first, and is off while a try is going on.
- Such a no is never sent again unasked. It counts from when it's saved, so it also ends a yes that was given meanwhile. If it had been saved without the page hearing, the form may then list it twice.
- Pressing the same parent's no again, for the same child and section, is another try at it and shares its notice.
- Leaving asks first while a no is being sent, as it does once it's named. If the session ends, the notice is hidden until the same person signs in again.

### Witnessing on the reader's device
- After "Let a witness sign in here", a sign-in on that device is for witnessing alone, whichever tab or address it's at, and opens the Witness screen. "I'm not the witness" gives the ordinary form back.
- The Witness screen then says whose sign-in it is, and has a button that finishes and signs them out. Until then they're a witness there, after a reload, a change of language, or signing in again when their session ends.
- Any other screen asks for a fresh sign-in, which is an ordinary one.

### "I heard all of these"
- A child's card on the Witness screen has this button when two or more of the present parent's answers are waiting, and this witness may confirm them. It at once lists those in the form's order, each with its section and its yes or no, under the parent's name and home. An earlier parent's no isn't listed, and nor is an answer that this witness read or recorded, which stays on the card for someone else.
- That list stays as it was opened, so an answer that arrives later goes on waiting.
- If a listed answer has since been changed, set aside, ended or witnessed, none is confirmed. The same goes if someone else now answers for the child, or the family's details or a listed section's title have changed. The witness is asked to look again, at the list as it is now, even if only one answer is left.

### Permissions
- The lists leave out a child who has left.
- They open at the form's first section, and stay with their section until someone chooses another. If it's retired, they say so, and show no other section's children in its place.
- That section's whole name and its marked tab stay in view as the lists scroll. A long name is cut short only on its tab.

### Families and staff
- A child has one parent at a time. Two parents can't share both a name and a home, nor two of a parent's children a name.
- A parent is always shown with their home, since two families can have the same names.
- In "Enrol a child" and "Change who answers", typing narrows the listed parents to those whose name or home has that text. Those searches, and the one on Children, ignore accents and every difference that the refusal of a second listing ignores.
- An invitation that's refused for its name suggests adding an initial. The same address can be invited again under its own name or a free one, and withdrawing an invitation frees its name.

### Changing who answers
- "Change who answers" moves a child to a listed parent or a new one, with any of the present parent's other children who are ticked, even one who has left. All of them move, or none does. It's refused if the present parent is picked.
- It first shows the permissions that each will lose, including those for retired sections. If that has changed by the time of saving, or one of them has been moved, nothing is saved and the supervisor is asked to look again.
- After a change, a section shows as not read unless a no stands. A parent who has no children left stays listed.
- A reply or a yes from a screen that still showed an earlier parent is refused, and a no from it is that parent's. An open reading screen that learns of the change stops, and says who answers now. A correction that's being typed starts again.
- The reading screen has one button for each earlier parent's no. The Witness screen names the parent who gave each answer, and Permissions names whoever gave the latest standing no.

### Changes on a child's form
- A child's form lists changes of parent, name and home above its sections, oldest first, on screen and in print. A parent's show on the form of every child that they've ever answered for, whenever they were made. "Correct the details" changes only the child and the present parent.
- Once a child has had two parents, the form says whose each correction and reading was, and marks each yes and unfinished reading that a change ended. A change of parent gives both names and homes as they were then. Elsewhere a parent goes by today's.
- A change of case or spacing is listed too. A change of language alone, a save that changes nothing, and one that's refused add no entry.
