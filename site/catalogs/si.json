{
  "deps/extra/data_table/data_table.Say.table_search: Search": "සොයන්න",
  "deps/extra/data_table/data_table.Say.table_filter: Filter by {column}": "{column} අනුව පෙරන්න",
  "deps/extra/data_table/data_table.Say.table_filter_in_use: Filter by {column} ({count, number})": "{column} අනුව පෙරන්න ({count, number})",
  "deps/extra/data_table/data_table.Say.table_reset: Reset": "යළි සකසන්න",
  "deps/extra/data_table/data_table.Say.table_columns: Columns": "තීරු",
  "deps/extra/data_table/data_table.Say.table_sort: Sort by": "පිළිවෙළ",
  "deps/extra/data_table/data_table.Say.table_unsorted: Default order": "සාමාන්‍ය පිළිවෙළ",
  "deps/extra/data_table/data_table.Say.table_ascending: {column}, ascending": "{column}, ආරෝහණ",
  "deps/extra/data_table/data_table.Say.table_descending: {column}, descending": "{column}, අවරෝහණ",
  "deps/extra/data_table/data_table.Say.table_no_matches: No results": "ප්‍රතිඵල නැත",
  "deps/extra/data_table/data_table.Say.table_no_matches_hint: Try other words, or fewer filters.": "වෙනත් වචනවලින් සොයා බලන්න.",
  "deps/extra/data_table/data_table.Say.table_clear_filters: Clear filters": "පෙරහන් ඉවත් කරන්න",
  "deps/extra/data_table/data_table.Say.table_showing: {first, number}–{last, number} of {total, number}": "{first, number}–{last, number} / {total, number}",
  "deps/extra/data_table/data_table.Say.table_page_size: Rows per page": "පිටුවකට පේළි",
  "deps/extra/data_table/pagination.Say.pagination_pages: Pages": "පිටු",
  "deps/extra/data_table/pagination.Say.pagination_page: Page {page, number}": "පිටුව {page, number}",
  "deps/extra/data_table/pagination.Say.pagination_previous: Previous page": "පෙර පිටුව",
  "deps/extra/data_table/pagination.Say.pagination_next: Next page": "ඊළඟ පිටුව",
  "deps/extra/diff_view/diff_view.Say.changed_count: {count, plural, =0 {No changes} one {# paragraph changed} other {# paragraphs changed}}": "{count, plural, =0 {වෙනසක් නැත} other {වෙනස් වූ ඡේද: #}}",
  "deps/extra/diff_view/diff_view.Say.whole_text: Show the whole text": "මුළු පාඨයම පෙන්වන්න",
  "deps/extra/diff_view/diff_view.Say.unfold_paragraphs: Show {count, number} unchanged paragraphs": "වෙනස් නොවූ ඡේද {count, number} පෙන්වන්න",
  "deps/extra/diff_view/diff_view.Say.paragraph_added: {kind} added": "{kind} එකතු කළා",
  "deps/extra/diff_view/diff_view.Say.paragraph_removed: {kind} removed": "{kind} ඉවත් කළා",
  "deps/extra/diff_view/diff_view.Say.paragraph: Paragraph": "ඡේදය",
  "deps/extra/sortable/sortable.Say.sortable_handle: Move {row}": "ගෙන යන්න: {row}",
  "site/src/rate_bar.Say.misunderstood: Misunderstood by {count} of {parents, plural, one {# parent} other {# parents}}": "දෙමාපියන් {parents} දෙනාගෙන් නොතේරුණු අය: {count}",
  "site/src/timeline.Say.misunderstood: {name} read it aloud. It wasn't understood.": "{name} ශබ්ද නඟා කියෙව්වා. මවට හෝ පියාට තේරුණේ නැහැ.",
  "site/src/reading_screen.Say.reading_to: Reading to {parent}, for {child}": "{child} වෙනුවෙන් {parent} සවන් දෙනවා",
  "site/src/timeline.Say.understood: {name} read it aloud. The reply was correct.": "{name} ශබ්ද නඟා කියෙව්වා. පිළිතුර නිවැරදියි.",
  "site/src/timeline.Say.recorded_yes: {name} recorded a yes.": "{name} “ඔව්” ලෙස සටහන් කළා.",
  "site/src/timeline.Say.recorded_no: {name} recorded a no.": "{name} “නැහැ” ලෙස සටහන් කළා.",
  "site/src/timeline.Say.witnessed_yes: {name} witnessed the yes.": "“ඔව්” යන්නට {name} සාක්ෂි දැරුවා.",
  "site/src/timeline.Say.witnessed_no: {name} witnessed the no.": "“නැහැ” යන්නට {name} සාක්ෂි දැරුවා.",
  "site/src/timeline.Say.set_aside: {name} set this reading aside.": "{name} මෙම කියවීම පසෙකට දැමුවා.",
  "site/src/words.Say.parent: Parent: {name}": "මව හෝ පියා: {name}",
  "site/src/witness_screen.Say.recorded_by: Recorded by {name}": "සටහන් කළේ: {name}",
  "site/src/words.Say.version: Version {number}": "අනුවාදය {number}",
  "document: Consent Read Aloud": "කියවා කැමැත්ත ගැනීම",
  "text: This isn't valid.": "මෙය වලංගු නැහැ.",
  "text: Choose one of the options.": "එකක් තෝරන්න.",
  "text: Keep mine": "මගේ එක තබන්න",
  "text: Use theirs": "ඔවුන්ගේ එක ගන්න",
  "text: This changed while you were editing.": "ඔබ සංස්කරණය කරන අතරතුර මෙය වෙනස් වුණා.",
  "text: There's nothing at this address.": "මෙම ලිපිනයේ කිසිවක් නැහැ.",
  "text: That wasn't saved, because the server can't be reached. Please try again.": "සම්බන්ධතාව නැති නිසා සුරැකුණේ නැහැ. නැවත උත්සාහ කරන්න.",
  "text: That wasn't saved, because this has changed since you opened it. Please check it and try again.": "ඔබ විවෘත කළ පසු මෙය වෙනස් වූ නිසා සුරැකුණේ නැහැ. පරීක්ෂා කර නැවත උත්සාහ කරන්න.",
  "text: Waiting for the server. Please keep this page open.": "සම්බන්ධතාව එනතුරු රැඳී සිටිනවා. මෙම පිටුව වසන්න එපා.",
  "text: This page couldn't be brought up to date. It will keep trying.": "මෙම පිටුව යාවත්කාලීන කළ නොහැකි වුණා. දිගටම උත්සාහ කරනවා.",
  "text: That didn't get through, and wasn't saved. Please try again.": "එය සුරැකුණේ නැහැ. නැවත උත්සාහ කරන්න.",
  "text: This page is out of date. Please reload it.": "මෙම පිටුව පරණයි. නැවත පූරණය කරන්න.",
  "text: The server isn't answering, so your change may not have been saved. This page will keep checking.": "සම්බන්ධතාව නැහැ. ඔබේ වෙනස සුරැකී නැති වෙන්න පුළුවන්. දිගටම පරීක්ෂා කරනවා.",
  "text: The change that this page was checking on was saved after all.": "එම වෙනස සුරැකී තිබෙනවා.",
  "text: Dismiss": "වසන්න",
  "text: This is required.": "මෙය පිරවිය යුතුයි.",
  "text: Please sign in.": "කරුණාකර පිවිසෙන්න.",
  "text: The server refused that.": "එයට ඉඩ ලැබුණේ නැහැ.",
  "text: Something went wrong.": "යම් දෝෂයක් සිදු වුණා.",
  "text: The server can't be reached. Please try again.": "සම්බන්ධතාව නැහැ. නැවත උත්සාහ කරන්න.",
  "text: This may or may not have been saved. Please check.": "මෙය සුරැකුණාදැයි විශ්වාස නැහැ. පරීක්ෂා කරන්න.",
  "text: Fill this in, with up to 300 letters.": "අකුරු 300කට නොවැඩිව පුරවන්න.",
  "text: Fill this in, with up to 2,000 letters.": "අකුරු 2,000කට නොවැඩිව පුරවන්න.",
  "text: Fill this in, with up to 100 letters.": "අකුරු 100කට නොවැඩිව පුරවන්න.",
  "text: Your account": "ඔබේ ගිණුම",
  "text: Current password": "දැනට ඇති මුරපදය",
  "text: New password": "නව මුරපදය",
  "text: Change password": "මුරපදය වෙනස් කරන්න",
  "text: Your password has been changed.": "ඔබේ මුරපදය වෙනස් කළා.",
  "text: Go to the first screen": "මුල් පිටුවට යන්න",
  "text: Change": "වෙනස් කරන්න",
  "text: Correct the details": "විස්තර නිවැරදි කරන්න",
  "text: Has come back": "නැවත පැමිණ ඇත",
  "text: Has left": "ඉවත් වී ඇත",
  "text: Retired": "භාවිතයේ නැත",
  "text: Open": "විවෘත කරන්න",
  "text: Children": "දරුවන්",
  "text: Print": "මුද්‍රණය",
  "text: Waiting for a witness": "සාක්ෂියක් අවශ්‍ය තීරණ",
  "text: Read aloud": "ශබ්ද නඟා කියවන්න",
  "text: This child has left the crèche.": "මෙම දරුවා සුරැකුම් මධ්‍යස්ථානයෙන් ඉවත් වී ඇත.",
  "text: The form has no sections yet.": "පත්‍රයේ තවම කොටස් නැහැ.",
  "text: Child": "දරුවා",
  "text: Parent": "මව හෝ පියා",
  "text: Language": "භාෂාව",
  "text: Sections": "කොටස්",
  "text: Form": "පත්‍රය",
  "text: Choose a child to read the form to their parent.": "මවට හෝ පියාට පත්‍රය කියවීමට දරුවා තෝරන්න.",
  "text: Enrol a child": "දරුවෙකු ඇතුළත් කරන්න",
  "text: Write the form": "පත්‍රය ලියන්න",
  "text: No children to show.": "පෙන්වීමට දරුවන් නැහැ.",
  "text: Still to read": "තව කියවිය යුතුයි",
  "text: Only needs a witness": "සාක්ෂිය පමණක් අවශ්‍යයි",
  "text: Complete": "සම්පූර්ණයි",
  "text: Enrol": "ඇතුළත් කරන්න",
  "text: Child's name": "දරුවාගේ නම",
  "text: Parent's name": "මවගේ හෝ පියාගේ නම",
  "text: Save": "සුරකින්න",
  "text: Their parent is already listed": "මව හෝ පියා දැනටමත් ලැයිස්තුවේ සිටී",
  "text: Cancel": "අවලංගු කරන්න",
  "text: Home": "නිවස",
  "text: Their division and line.": "වතු කොටස සහ ලයිම.",
  "text: Parent's language": "මවගේ හෝ පියාගේ භාෂාව",
  "text: Choose a language": "භාෂාවක් තෝරන්න",
  "text: Consent Read Aloud": "කියවා කැමැත්ත ගැනීම",
  "text: Read it aloud. Check that it was understood. Have the answer witnessed.": "ශබ්ද නඟා කියවන්න. තේරුණාදැයි බලන්න. සාක්ෂිකරුවෙකු ඉදිරියේ තීරණය අසන්න.",
  "text: Witness": "සාක්ෂි",
  "text: Permissions": "අවසර",
  "text: Understanding": "අවබෝධය",
  "text: Staff": "කාර්ය මණ්ඩලය",
  "text: Sign out": "පිටවන්න",
  "text: Account menu": "ගිණුම් මෙනුව",
  "text: Sign in again": "නැවත පිවිසෙන්න",
  "text: Everyone needs their own account, so that one can witness for another.": "එකිනෙකාට සාක්ෂි දැරීමට, සෑම කෙනෙකුටම තමන්ගේම ගිණුමක් අවශ්‍යයි.",
  "text: Invite someone": "කෙනෙකුට ආරාධනා කරන්න",
  "text: Their name": "නම",
  "text: Their email": "ඊමේල් ලිපිනය",
  "text: Their role": "තනතුර",
  "text: A supervisor can demote or disable any other, including you.": "අධීක්ෂකවරයෙකුට ඔබ ඇතුළු අනෙක් අධීක්ෂකවරුන්ගේ තනතුර පහත දැමීමට හෝ ගිණුම අක්‍රිය කිරීමට හැකියි.",
  "text: Invite": "ආරාධනා කරන්න",
  "text: Make supervisor": "අධීක්ෂක කරන්න",
  "text: Make caregiver": "රැකබලාගන්නා කරන්න",
  "text: Enable": "සක්‍රිය කරන්න",
  "text: Disable": "අක්‍රිය කරන්න",
  "text: Delete": "මකන්න",
  "text: Invited": "ආරාධනා කර ඇත",
  "text: Disabled": "අක්‍රියයි",
  "text: Caregiver": "රැකබලාගන්නා",
  "text: Supervisor": "අධීක්ෂක",
  "text: Has permission": "අවසර ඇත",
  "text: The parent said no": "මව හෝ පියා අකමැතියි",
  "text: No permission yet": "තවම අවසර නැත",
  "text: Only a witnessed yes gives permission.": "අවසර ලැබෙන්නේ සාක්ෂි සහිත “ඔව්” එකකින් පමණයි.",
  "text: Worth rewriting": "නැවත ලිවීම හොඳයි",
  "text: Too few to judge": "තීරණයට ප්‍රමාණවත් නැත",
  "text: No first attempts yet": "තවම පළමු උත්සාහයන් නැත",
  "text: The yes is recorded. It counts once another staff member has witnessed it.": "“ඔව්” සටහන් වුණා. එය වලංගු වන්නේ තවත් සේවකයෙකු සාක්ෂි දැරූ පසුවයි.",
  "text: The parent has agreed. They can change their mind at any time.": "මව හෝ පියා එකඟ වී ඇත. ඕනෑම වෙලාවක තීරණය වෙනස් කළ හැකියි.",
  "text: The no is recorded, and counts from now.": "“නැහැ” සටහන් වුණා. එය දැන් සිටම වලංගුයි.",
  "text: This reading stays on record, but a yes will need a new correct reply.": "මෙම කියවීම වාර්තාවේ පවතී. නමුත් “ඔව්” සඳහා නැවත නිවැරදි පිළිතුරක් අවශ්‍යයි.",
  "text: Start this section again": "මෙම කොටස නැවත අරඹන්න",
  "text: Set it aside": "පසෙකට දමන්න",
  "text: This takes back their yes at once.": "මෙයින් ඔවුන්ගේ කැමැත්ත වහාම ඉවත් වෙනවා.",
  "text: The parent now says no": "මව හෝ පියා දැන් අකමැතියි",
  "text: Record a no": "“නැහැ” සටහන් කරන්න",
  "text: This section is no longer on the form.": "මෙම කොටස දැන් පත්‍රයේ නැහැ.",
  "text: Read it again": "නැවත කියවන්න",
  "text: Next section": "ඊළඟ කොටස",
  "text: See the whole form": "මුළු පත්‍රයම බලන්න",
  "text: Read this aloud": "මෙය ශබ්ද නඟා කියවන්න",
  "text: Ask the question": "ප්‍රශ්නය අසන්න",
  "text: Not understood yet. Explain it this way, and ask again.": "තවම තේරුණේ නැහැ. මෙහෙම පැහැදිලි කර නැවත අසන්න.",
  "text: This section has been rewritten. Read the new wording to the parent.": "මෙම කොටස නැවත ලියා ඇත. අලුත් පාඨය මවට හෝ පියාට කියවන්න.",
  "text: That's right. The parent has understood.": "පිළිතුර නිවැරදියි. ඔවුන්ට තේරුණා.",
  "text: Ask for their answer": "ඔවුන්ගේ තීරණය අසන්න",
  "text: Record a yes": "“ඔව්” සටහන් කරන්න",
  "text: A yes needs a correct reply first. A no is always accepted.": "“ඔව්” සඳහා මුලින් නිවැරදි පිළිතුරක් අවශ්‍යයි. “නැහැ” සැමවිටම පිළිගැනේ.",
  "text: Let the parent reply in their own way, and then choose the closest.": "ඔවුන්ගේම විදිහට පිළිතුරු දීමට ඉඩ දී, ළඟම එක තෝරන්න.",
  "text: Doesn't know": "දන්නේ නැහැ",
  "text: Said something else": "වෙන දෙයක් කිව්වා",
  "text: In their own words": "ඔවුන්ගේම වචනවලින්",
  "text: Record the reply": "පිළිතුර සටහන් කරන්න",
  "text: Forgot your password?": "මුරපදය අමතකද?",
  "text: Email": "ඊමේල්",
  "text: Send a link": "සබැඳියක් එවන්න",
  "text: If that address has an account, a link is on its way. We send at most one every ten minutes. If your invitation has expired, ask to be invited again.": "එම ලිපිනයට ගිණුමක් ඇත්නම් සබැඳියක් එවනවා. එවන්නේ මිනිත්තු දහයකට එකක් පමණයි. ආරාධනාව කල් ඉකුත් වී ඇත්නම් නැවත ආරාධනාවක් ඉල්ලන්න.",
  "text: Back": "ආපසු",
  "text: Choose a password": "මුරපදයක් තෝරන්න",
  "text: Your password has been set.": "ඔබේ මුරපදය සැකසුවා.",
  "text: Sign in with it": "එයින් පිවිසෙන්න",
  "text: Password": "මුරපදය",
  "text: Set password": "මුරපදය සකසන්න",
  "text: Get a new link": "නව සබැඳියක් ගන්න",
  "text: Saved.": "සුරැකුණා.",
  "text: Earlier answers still stand, so keep the meaning the same. To ask for something different, retire this section and write a new one.": "කලින් දුන් තීරණ දිගටම වලංගු නිසා අර්ථය වෙනස් කරන්න එපා. වෙනත් දෙයක් ඉල්ලීමට, මෙම කොටස නවතා අලුත් එකක් ලියන්න.",
  "text: Save as a new version": "නව අනුවාදයක් ලෙස සුරකින්න",
  "text: The consent form": "කැමැත්ත පත්‍රය",
  "text: Latest": "නවතම",
  "text: What they said instead": "ඒ වෙනුවට ඔවුන් කී දේ",
  "text: What has changed since": "එතැන් සිට වෙනස් වූ දේ",
  "text: Title": "මාතෘකාව",
  "text: Words to read aloud": "ශබ්ද නඟා කියවන පාඨය",
  "text: Use short sentences and everyday words.": "කෙටි වාක්‍ය සහ එදිනෙදා වචන යොදන්න.",
  "text: Question": "ප්‍රශ්නය",
  "text: Ask what the section means. Avoid a question that a nod could answer.": "කොටසේ තේරුම අසන්න. හිස වැනීමෙන් පිළිතුරු දිය හැකි ප්‍රශ්න අසන්න එපා.",
  "text: The right reply": "නිවැරදි පිළිතුර",
  "text: A wrong reply": "වැරදි පිළිතුරක්",
  "text: Another wrong reply (optional)": "තවත් වැරදි පිළිතුරක් (අවශ්‍ය නම්)",
  "text: A simpler explanation": "සරල පැහැදිලි කිරීමක්",
  "text: This is read if the parent gets the question wrong.": "පිළිතුර වැරදුණොත් මෙය කියවනවා.",
  "text: Rewrite": "නැවත ලියන්න",
  "text: Use again": "නැවත භාවිත කරන්න",
  "text: Retire": "නවත්වන්න",
  "text: Write a section": "කොටසක් ලියන්න",
  "text: Ask for just one thing, and say the same in both languages.": "එක දෙයක් පමණක් ඉල්ලන්න. භාෂා දෙකෙන්ම එකම දේ කියන්න.",
  "text: Short name": "කෙටි නම",
  "text: Staff who use the app in English see this name.": "ඉංග්‍රීසියෙන් භාවිත කරන අයට පෙනෙන්නේ මෙම නමයි.",
  "text: Add to the form": "පත්‍රයට එකතු කරන්න",
  "text: Parents hear the sections in this order, and answer each one separately.": "දෙමාපියන් මෙම පිළිවෙළට කොටස් අසා, එක එකට වෙන වෙනම තීරණය දෙනවා.",
  "text: Start with four suggested sections": "යෝජිත කොටස් හතරකින් අරඹන්න",
  "text: Check their wording before they're read to a parent.": "දෙමාපියන්ට කියවීමට පෙර ඒවා පරීක්ෂා කරන්න.",
  "text: Your session has ended.": "ඔබේ සැසිය අවසන් වී ඇත.",
  "text: Welcome": "ආයුබෝවන්",
  "text: Sign in": "පිවිසෙන්න",
  "text: New here? Ask your supervisor to invite you.": "අලුත් කෙනෙක්ද? අධීක්ෂකගෙන් ආරාධනාවක් ඉල්ලන්න.",
  "text: Show the sounds in English letters": "උච්චාරණය ඉංග්‍රීසි අකුරින් පෙන්වන්න",
  "text: Not read yet": "තවම කියවා නැත",
  "text: Needs explaining": "පැහැදිලි කළ යුතුයි",
  "text: Ready to answer": "තීරණයට සූදානම්",
  "text: Yes, needs a witness": "ඔව්, සාක්ෂි අවශ්‍යයි",
  "text: No, needs a witness": "නැහැ, සාක්ෂි අවශ්‍යයි",
  "text: Yes, witnessed": "ඔව්, සාක්ෂි සහිතයි",
  "text: No, witnessed": "නැහැ, සාක්ෂි සහිතයි",
  "text: What parents misunderstand": "දෙමාපියන්ට නොතේරෙන දේ",
  "text: Only each parent's first attempt at a section counts.": "ගණන් ගන්නේ කොටසකට එක් එක් මවගේ හෝ පියාගේ පළමු උත්සාහය පමණයි.",
  "text: Confirm only an answer that you heard from the parent yourself.": "මවගෙන් හෝ පියාගෙන් ඔබටම ඇසුණු තීරණයක් පමණක් තහවුරු කරන්න.",
  "text: Let a witness sign in here": "සාක්ෂිකරුට මෙතැනින් පිවිසීමට දෙන්න",
  "text: No answers are waiting.": "සාක්ෂි අවශ්‍ය තීරණ නැහැ.",
  "text: You're on record as the witness.": "ඔබ සාක්ෂිකරු ලෙස සටහන් වුණා.",
  "text: They didn't say yes": "ඔවුන් “ඔව්” කිව්වේ නැහැ",
  "text: You read this section or recorded its answer, so someone else has to witness it.": "මෙය කියෙව්වේ හෝ තීරණය සටහන් කළේ ඔබ නිසා, වෙනත් කෙනෙකු සාක්ෂි දැරිය යුතුයි.",
  "text: I heard them say yes": "“ඔව්” කියනවා මට ඇසුණා",
  "text: I heard them say no": "“නැහැ” කියනවා මට ඇසුණා",
  "text: Tamil": "දෙමළ",
  "text: Sinhala": "සිංහල",
  "text: Continue here": "මෙතැනින් දිගටම කරන්න",
  "text: Discard": "ඉවත දමන්න",
  "text: You typed this earlier, and it hasn't been saved.": "ඔබ මෙය කලින් ලිව්වා. තවම සුරැකී නැහැ.",
  "text: No matches": "ගැළපීම් නැත",
  "text: OK": "හරි",
  "text: A parent with that name and home is already listed.": "එම නම සහ නිවස ඇති මවක් හෝ පියෙක් දැනටමත් ලැයිස්තුවේ සිටී.",
  "text: A yes can be recorded only after the question is answered correctly.": "“ඔව්” සටහන් කළ හැක්කේ ප්‍රශ්නයට නිවැරදිව පිළිතුරු දුන් පසු පමණයි.",
  "text: Each of a question's replies has to be different.": "ප්‍රශ්නයක පිළිතුරු එකිනෙකට වෙනස් විය යුතුයි.",
  "text: That account has been disabled.": "එම ගිණුම අක්‍රිය කර ඇත.",
  "text: That didn't go through, because this has changed since you saw it. Please check it and try again.": "ඔබ දුටු පසු මෙය වෙනස් වූ නිසා සුරැකුණේ නැහැ. පරීක්ෂා කර නැවත උත්සාහ කරන්න.",
  "text: That email address already has an account. If it's yours, sign in.": "එම ඊමේල් ලිපිනයට දැනටමත් ගිණුමක් ඇත. එය ඔබේ නම් පිවිසෙන්න.",
  "text: That isn't a valid email address.": "එය වලංගු ඊමේල් ලිපිනයක් නොවේ.",
  "text: That isn't one of this question's replies.": "එය මෙම ප්‍රශ්නයේ පිළිතුරක් නොවේ.",
  "text: That isn't your current password.": "එය ඔබේ දැනට ඇති මුරපදය නොවේ.",
  "text: That password is too common.": "එම මුරපදය ඉතා සුලබයි.",
  "text: The form already has sections.": "පත්‍රයේ දැනටමත් කොටස් ඇත.",
  "text: The parent has said no. For a yes, read the section again.": "මව හෝ පියා “නැහැ” කියා ඇත. “ඔව්” සඳහා කොටස නැවත කියවන්න.",
  "text: The parent's answer has changed since you saw it.": "ඔබ දුටු පසු ඔවුන්ගේ තීරණය වෙනස් වී ඇත.",
  "text: The parent's answer stands, so this reading can't be set aside.": "ඔවුන්ගේ තීරණය වලංගු නිසා මෙම කියවීම පසෙකට දැමිය නොහැක.",
  "text: The parent's yes has already been recorded.": "ඔවුන්ගේ “ඔව්” දැනටමත් සටහන් වී ඇත.",
  "text: The password is too short. It needs at least {count} characters.": "මුරපදයට අවම වශයෙන් අකුරු {count}ක් අවශ්‍යයි.",
  "text: There have been too many attempts. Try again later.": "උත්සාහ කළ වාර ගණන වැඩියි. පසුව උත්සාහ කරන්න.",
  "text: There's no such child.": "එවැනි දරුවෙක් නැහැ.",
  "text: There's no such parent.": "එවැනි මවක් හෝ පියෙක් නැහැ.",
  "text: There's no such reading.": "එවැනි කියවීමක් නැහැ.",
  "text: There's no such section.": "එවැනි කොටසක් නැහැ.",
  "text: This answer has already been witnessed.": "මෙම තීරණයට දැනටමත් සාක්ෂි දරා ඇත.",
  "text: This link has been used or has expired.": "මෙම සබැඳිය භාවිත කර හෝ කල් ඉකුත් වී ඇත.",
  "text: This parent already has a child with that name.": "මෙම මවට හෝ පියාට එම නමින් දරුවෙක් දැනටමත් සිටී.",
  "text: This reading was set aside. Read the section again.": "මෙම කියවීම පසෙකට දමා ඇත. කොටස නැවත කියවන්න.",
  "text: This site can't send email yet.": "මෙම අඩවියට තවම ඊමේල් යැවිය නොහැක.",
  "text: Those details don't match an account.": "මෙම විස්තර කිසිදු ගිණුමකට ගැළපෙන්නේ නැහැ.",
  "text: You don't have permission to do that.": "එය කිරීමට ඔබට අවසර නැහැ.",
  "text: A yes is waiting for a witness": "“ඔව්” පිළිතුරකට සාක්ෂියක් අවශ්‍යයි",
  "text: Another staff member has that name. Add an initial to tell them apart.": "එම නම ඇති තවත් සේවකයෙක් සිටී. වෙන් කර හඳුනා ගැනීමට මුලකුරක් එක් කරන්න.",
  "text: Corrections": "නිවැරදි කිරීම්",
  "site/src/timeline.Say.renamed_child: {name} changed the child's name from “{was}” to “{became}”.": "{name} දරුවාගේ නම “{was}” වෙනුවට “{became}” ලෙස වෙනස් කළා.",
  "site/src/timeline.Say.renamed_parent: {name} changed the parent's name from “{was}” to “{became}”.": "{name} මවගේ හෝ පියාගේ නම “{was}” වෙනුවට “{became}” ලෙස වෙනස් කළා.",
  "site/src/timeline.Say.changed_home: {name} changed the home from “{was}” to “{became}”.": "{name} නිවස “{was}” වෙනුවට “{became}” ලෙස වෙනස් කළා.",
  "text: Sign in again to use this screen.": "මෙම තිරය භාවිත කිරීමට නැවත පිවිසෙන්න.",
  "text: Sign in as a witness": "සාක්ෂිකරු ලෙස පිවිසෙන්න",
  "text: This sign-in is for witnessing alone.": "මෙම පිවිසුම සාක්ෂි දැරීමට පමණි.",
  "text: I'm not the witness": "මම සාක්ෂිකරු නොවෙමි",
  "text: A witness is signed in here, for witnessing alone.": "මෙතැන සාක්ෂිකරුවෙක් පිවිසී සිටින්නේ සාක්ෂි දැරීමට පමණි.",
  "text: Back to witnessing": "සාක්ෂි තිරයට ආපසු",
  "text: Finish and sign out": "අවසන් කර පිටවන්න",
  "site/src/witness_screen.Say.witness_only: {name} is signed in here, for witnessing alone.": "{name} මෙතැන පිවිසී සිටින්නේ සාක්ෂි දැරීමට පමණි.",
  "text: Your changes couldn't be saved on this device.": "ඔබේ වෙනස්කම් මෙම උපාංගයේ සුරැකීමට නොහැකි විය.",
  "text: This reading has ended. Read the section again.": "මෙම කියවීම අවසන් වී ඇත. කොටස නැවත කියවන්න.",
  "text: Someone else now answers for this child.": "දැන් මෙම දරුවා වෙනුවෙන් පිළිතුරු දෙන්නේ වෙනත් කෙනෙක්.",
  "text: That parent already answers for this child.": "ඔවුන් දැනටමත් මෙම දරුවා වෙනුවෙන් පිළිතුරු දෙනවා.",
  "site/src/timeline.Say.renamed_one: {name} changed the name of {parent} from “{was}” to “{became}”.": "{name}, {parent} ගේ නම “{was}” වෙනුවට “{became}” ලෙස වෙනස් කළා.",
  "site/src/timeline.Say.changed_ones_home: {name} changed the home of {parent} from “{was}” to “{became}”.": "{name}, {parent} ගේ නිවස “{was}” වෙනුවට “{became}” ලෙස වෙනස් කළා.",
  "site/src/timeline.Say.changed_parent: {name} changed who answers from {was} to {became}.": "{name}, පිළිතුරු දෙන අය {was} වෙනුවට {became} ලෙස වෙනස් කළා.",
  "site/src/timeline.Say.ended_yes: {name} changed who answers, which ended this yes.": "{name} පිළිතුරු දෙන අය වෙනස් කළ නිසා, මෙම “ඔව්” අවසන් වුණා.",
  "site/src/timeline.Say.ended_reading: {name} changed who answers, which ended this reading.": "{name} පිළිතුරු දෙන අය වෙනස් කළ නිසා, මෙම කියවීම අවසන් වුණා.",
  "site/src/permissions_screen.Say.said_no: {parent} said no.": "{parent} “නැහැ” කිව්වා.",
  "site/src/words.Say.now_answers: {name} now answers for this child.": "දැන් මෙම දරුවා වෙනුවෙන් පිළිතුරු දෙන්නේ {name}.",
  "site/src/reading_screen.Say.read_to: Read to {parent}": "{parent} ට කියවන්න",
  "site/src/reading_screen.Say.no_from: Record a no from {parent}": "{parent} ගේ “නැහැ” සටහන් කරන්න",
  "text: Anyone who once answered for this child can still say no.": "මෙම දරුවා වෙනුවෙන් කලින් පිළිතුරු දුන් ඕනෑම කෙනෙකුට තවමත් “නැහැ” කියන්න පුළුවන්.",
  "text: This ends any yes or unfinished reading for this section at once.": "මෙයින් මෙම කොටසට ඇති ඕනෑම “ඔව්” එකක් හෝ අවසන් නොකළ කියවීමක් වහාම අවසන් වෙනවා.",
  "text: Change who answers": "පිළිතුරු දෙන අය වෙනස් කරන්න",
  "text: The new parent is already listed": "අලුතින් පිළිතුරු දෙන අය දැනටමත් ලැයිස්තුවේ සිටී",
  "text: Every earlier yes stops counting for good, even one that's waiting for a witness. A no still stands.": "සාක්ෂියක් බලාපොරොත්තුවෙන් ඇති ඒවා ද ඇතුළුව, කලින් කී සෑම “ඔව්” එකක්ම සදහටම අවලංගු වෙනවා. “නැහැ” දිගටම වලංගුයි.",
  "site/src/takeover_dialog.Say.move_too: Move {child} too": "{child} ද මාරු කරන්න",
  "site/src/takeover_dialog.Say.will_lose: {child} will lose permission for:": "{child} ට මේවා සඳහා අවසරය නැති වෙනවා:",
  "site/src/takeover_dialog.Say.loses_nothing: {child} has no permission to lose.": "{child} ට නැති වීමට අවසරයක් නැහැ.",
  "text: I heard all of these": "මේ සියල්ල මට ඇසුණා",
  "text: Confirm all": "සියල්ල තහවුරු කරන්න",
  "text: Yes": "ඔව්",
  "text: No": "නැහැ",
  "text: None of this parent's answers is waiting for you.": "මෙම මවගේ හෝ පියාගේ කිසිදු තීරණයකට ඔබේ සාක්ෂිය අවශ්‍ය නැහැ.",
  "text: Nothing was confirmed, because the list has changed. Please look at it again.": "ලැයිස්තුව වෙනස් වූ නිසා කිසිවක් තහවුරු වුණේ නැහැ. එය නැවත බලන්න.",
  "site/src/unsaved_nos.Say.whose: {parent} said no to “{section}” for {child}.": "{child} වෙනුවෙන් “{section}” සඳහා {parent} “නැහැ” කිව්වා.",
  "text: This no may not be saved.": "මේ “නැහැ” පිළිතුර සුරැකී නැති විය හැක.",
  "text: Send it again": "නැවත යවන්න",
  "text: Discard this no?": "මේ “නැහැ” පිළිතුර ඉවත දමන්නද?",
  "text: A no may not be saved": "“නැහැ” පිළිතුරක් සුරැකී නැති විය හැක",
  "text: Signing out discards every no that hasn't been saved.": "පිටවුණොත්, සුරැකී නැති සෑම “නැහැ” පිළිතුරක්ම ඉවත දැමෙනවා.",
  "text: Discard and sign out": "ඉවත දමා පිටවන්න"
}
