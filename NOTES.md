# Notes

## Open questions

- **Should a witness who doesn't finish be signed out after a while?** We say no, since they may take any number of answers and no limit is given. Until they finish or someone else signs in, whoever holds the device can confirm or dispute waiting answers in their name.

## Rules that must always hold

A *reading* is one go at one section for one child: the parent's replies, their answer, and its witness.

1. A yes is recorded only after the parent has answered that section's question correctly, at that reading.
2. A no is always accepted: before the question, after a wrong reply, after a yes, and after another no.
3. Nobody witnesses an answer if they read the section aloud at that reading, or recorded the answer.
4. A child has permission only while there's a witnessed yes that the parent hasn't taken back.
5. Misunderstanding rates count only each parent's first attempt.
6. Nothing that has been recorded is changed or erased: a reply, an answer, a witness, or the words that were read.
7. Nobody records anything in someone else's name.
8. Only a supervisor writes the form, sees the rates, corrects a family's details, and manages the staff.
9. Caregivers and supervisors may enrol a child, read aloud, record an answer, witness, and see every child's form. A sign-in for witnessing alone may only see the waiting answers, and confirm or dispute them.
10. Only staff who were invited, and are signed in, see anything about a family. Parents have no accounts.
11. Of a child's readings of a section, only the latest can be open, or hold a yes that counts.
12. A child stays on record with the same parent, and each of their readings is saved under that parent.
13. A reading begins with a reply or a no. Readings keep the order that they began in, even if the clock is set back.
14. A parent gets no new first attempt after a rewrite, or in the other language. They count once for each section, under the wording that they heard first, however many children they have.
15. A yes holds after a rewrite, and neither it nor a correct reply lapses with time. It counts again when a child who left comes back, or a retired section is used again.
16. Rule 3 is for each reading, so someone who read an earlier one may witness a later one. Witnessing has no time limit, and both times are on record.
17. A no counts even if nobody can witness it. It then stays in the witness's queue until there's a new answer.
18. A no, witnessed or not, stands until a later yes is witnessed. A child leaves "The parent said no" for a section only by that, or by leaving the crèche.
19. Nobody is invited under another staff member's name, even one who is disabled or only invited. Namesakes who are already saved stay, and a supervisor who's added at start-up is never refused.
20. No name or home is replaced without the old one staying on the form. Each change to a child's name, or to a parent's name or home, is kept for good, with the old and new words, who made it, and when.
21. Signing in as a witness on someone else's device never puts a reply or an answer in the witness's name.

## Other rules

- The caregiver picks the reply that the parent gave, and the server marks it. Replies are listed in the order of their text, which gives no hint, though a child's form shows how earlier replies were marked.
- Not knowing, or saying something that isn't listed, counts as a misunderstanding.
- A no takes effect at once, and then waits for its witness. A yes takes effect once it's witnessed.
- After "Let a witness sign in here", a sign-in on that device is for witnessing alone, whichever tab or address it's at, and opens the Witness screen. "I'm not the witness" gives the ordinary form back.
- The Witness screen then says whose sign-in it is, and has a button that finishes and signs them out. A reload or a change of language keeps them as a witness, and so does signing in again there if their session ends.
- Any other screen asks for a fresh sign-in, which is an ordinary one. The witness's other devices aren't affected.
- A no that takes back a yes belongs to the same reading, so whoever read it then can't witness the no.
- A no that follows a no, with no reply between them, goes on the same reading. It needs no witness of its own, and whoever recorded it can't witness the first. A child's form lists it before or after the witness by the clock.
- After a no, a yes takes a new reading with a new correct reply.
- While that yes waits, Children and the child's form show the no, with the words that were read for it. Permissions and the form also say that a yes is waiting, and Children counts the form as needing a witness.
- The Witness screen offers only the latest answer. So an unwitnessed no that's followed by a yes is offered again only if the yes is set aside.
- Each child has their own form, so a parent of two answers twice.
- A section is added in both languages at once. After that, each language is rewritten by itself.
- A parent is always shown with their home, since two families can have the same names.
- A child has one answering parent. Two parents can't share both a name and a home, nor two of a parent's children a name.
- A child's form lists changes of name and home above its sections, oldest first, on screen and in print. A parent's show on all of their children's forms, even one that was begun later.
- A change of case or spacing is listed too. A change of language alone, a save that changes nothing, and one that's refused add no entry. Corrections from before they were kept can't be shown.
- A refused invitation suggests adding an initial. The same address can be invited again under its own name or a free one, and withdrawing an invitation frees its name.
- A question's replies have to differ. For those, homes, and the names of families and staff, a difference in case, extra spaces or invisible characters doesn't count.
- A rewrite is meant to say the same thing more clearly. To ask for something different, the supervisor retires the section and adds another.
- A child who was put under the wrong parent has to be marked as having left, and enrolled again.
- If a section is rewritten while it's being read, the caregiver is told to read the new wording. If that's between the correct reply and the yes, the new question has to be answered first.
- A retired section, or a child who has left, takes no more replies and no new yes. A no is still taken, and an answer that was waiting can still be witnessed.
- Any of the staff can set a reading aside, unless it has a no or a witnessed yes. It stays on record, and its first attempt still counts.
- A wording is marked "Worth rewriting" once it has five first attempts and at least a third were wrong.
- The permission lists open at the form's first section. They stay with their section until someone chooses another. If it's retired, they say so, and show no other section's children in its place.
