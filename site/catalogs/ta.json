{
  "deps/extra/data_table/data_table.Say.table_search: Search": "தேடுக",
  "deps/extra/data_table/data_table.Say.table_filter: Filter by {column}": "{column} மூலம் வடிகட்டுக",
  "deps/extra/data_table/data_table.Say.table_filter_in_use: Filter by {column} ({count, number})": "{column} மூலம் வடிகட்டுக ({count, number})",
  "deps/extra/data_table/data_table.Say.table_reset: Reset": "மீட்டமை",
  "deps/extra/data_table/data_table.Say.table_columns: Columns": "நிரல்கள்",
  "deps/extra/data_table/data_table.Say.table_sort: Sort by": "வரிசை",
  "deps/extra/data_table/data_table.Say.table_unsorted: Default order": "வழக்கமான வரிசை",
  "deps/extra/data_table/data_table.Say.table_ascending: {column}, ascending": "{column}, ஏறுவரிசை",
  "deps/extra/data_table/data_table.Say.table_descending: {column}, descending": "{column}, இறங்குவரிசை",
  "deps/extra/data_table/data_table.Say.table_no_matches: No results": "எதுவும் கிடைக்கவில்லை",
  "deps/extra/data_table/data_table.Say.table_no_matches_hint: Try other words, or fewer filters.": "வேறு சொற்களில் தேடிப் பாருங்கள்.",
  "deps/extra/data_table/data_table.Say.table_clear_filters: Clear filters": "வடிகட்டிகளை நீக்குக",
  "deps/extra/data_table/data_table.Say.table_showing: {first, number}–{last, number} of {total, number}": "{first, number}–{last, number} / {total, number}",
  "deps/extra/data_table/data_table.Say.table_page_size: Rows per page": "பக்கத்துக்கு வரிகள்",
  "deps/extra/data_table/pagination.Say.pagination_pages: Pages": "பக்கங்கள்",
  "deps/extra/data_table/pagination.Say.pagination_page: Page {page, number}": "பக்கம் {page, number}",
  "deps/extra/data_table/pagination.Say.pagination_previous: Previous page": "முந்தைய பக்கம்",
  "deps/extra/data_table/pagination.Say.pagination_next: Next page": "அடுத்த பக்கம்",
  "deps/extra/diff_view/diff_view.Say.changed_count: {count, plural, =0 {No changes} one {# paragraph changed} other {# paragraphs changed}}": "{count, plural, =0 {மாற்றம் இல்லை} other {மாறிய பந்திகள்: #}}",
  "deps/extra/diff_view/diff_view.Say.whole_text: Show the whole text": "முழு உரையையும் காட்டுக",
  "deps/extra/diff_view/diff_view.Say.unfold_paragraphs: Show {count, number} unchanged paragraphs": "மாறாத {count, number} பந்திகளைக் காட்டுக",
  "deps/extra/diff_view/diff_view.Say.paragraph_added: {kind} added": "{kind} சேர்க்கப்பட்டது",
  "deps/extra/diff_view/diff_view.Say.paragraph_removed: {kind} removed": "{kind} நீக்கப்பட்டது",
  "deps/extra/diff_view/diff_view.Say.paragraph: Paragraph": "பந்தி",
  "deps/extra/sortable/sortable.Say.sortable_handle: Move {row}": "நகர்த்துக: {row}",
  "site/src/rate_bar.Say.misunderstood: Misunderstood by {count} of {parents, plural, one {# parent} other {# parents}}": "{parents} பெற்றோரில் புரியாதவர்கள்: {count}",
  "site/src/timeline.Say.misunderstood: {name} read it aloud. It wasn't understood.": "{name} வாசித்துக் காட்டினார். பெற்றோருக்குப் புரியவில்லை.",
  "site/src/reading_screen.Say.reading_to: Reading to {parent}, for {child}": "{child} சார்பாக {parent} கேட்கிறார்",
  "site/src/timeline.Say.understood: {name} read it aloud. The reply was correct.": "{name} வாசித்துக் காட்டினார். பதில் சரியாக இருந்தது.",
  "site/src/timeline.Say.recorded_yes: {name} recorded a yes.": "{name} “ஆம்” என்று பதிவு செய்தார்.",
  "site/src/timeline.Say.recorded_no: {name} recorded a no.": "{name} “இல்லை” என்று பதிவு செய்தார்.",
  "site/src/timeline.Say.witnessed_yes: {name} witnessed the yes.": "“ஆம்” என்பதற்கு {name} சாட்சியானார்.",
  "site/src/timeline.Say.witnessed_no: {name} witnessed the no.": "“இல்லை” என்பதற்கு {name} சாட்சியானார்.",
  "site/src/timeline.Say.set_aside: {name} set this reading aside.": "{name} இந்த வாசிப்பை ஒதுக்கி வைத்தார்.",
  "site/src/words.Say.parent: Parent: {name}": "பெற்றோர்: {name}",
  "site/src/witness_screen.Say.recorded_by: Recorded by {name}": "பதிவு செய்தவர்: {name}",
  "site/src/words.Say.version: Version {number}": "பதிப்பு {number}",
  "document: Consent Read Aloud": "சம்மத வாசிப்பு",
  "text: This isn't valid.": "இது சரியாக இல்லை.",
  "text: Choose one of the options.": "ஒன்றைத் தெரிவு செய்யுங்கள்.",
  "text: Keep mine": "என்னுடையதை வைத்திரு",
  "text: Use theirs": "அவருடையதைப் பயன்படுத்து",
  "text: This changed while you were editing.": "நீங்கள் திருத்தும்போது இது மாறிவிட்டது.",
  "text: There's nothing at this address.": "இந்த முகவரியில் எதுவும் இல்லை.",
  "text: That wasn't saved, because the server can't be reached. Please try again.": "இணைப்பு இல்லாததால் சேமிக்கப்படவில்லை. மீண்டும் முயலுங்கள்.",
  "text: That wasn't saved, because this has changed since you opened it. Please check it and try again.": "நீங்கள் திறந்த பின் இது மாறியதால் சேமிக்கப்படவில்லை. சரிபார்த்து மீண்டும் முயலுங்கள்.",
  "text: Waiting for the server. Please keep this page open.": "இணைப்புக்காகக் காத்திருக்கிறது. இந்தப் பக்கத்தை மூட வேண்டாம்.",
  "text: This page couldn't be brought up to date. It will keep trying.": "இந்தப் பக்கத்தைப் புதுப்பிக்க முடியவில்லை. தொடர்ந்து முயல்கிறது.",
  "text: That didn't get through, and wasn't saved. Please try again.": "அது சேமிக்கப்படவில்லை. மீண்டும் முயலுங்கள்.",
  "text: This page is out of date. Please reload it.": "இந்தப் பக்கம் பழையது. மீண்டும் ஏற்றுங்கள்.",
  "text: The server isn't answering, so your change may not have been saved. This page will keep checking.": "இணைப்பு இல்லை. உங்கள் மாற்றம் சேமிக்கப்படாமல் இருக்கலாம். தொடர்ந்து சரிபார்க்கிறது.",
  "text: The change that this page was checking on was saved after all.": "அந்த மாற்றம் சேமிக்கப்பட்டுவிட்டது.",
  "text: Dismiss": "மூடுக",
  "text: This is required.": "இதை நிரப்ப வேண்டும்.",
  "text: Please sign in.": "உள்நுழையுங்கள்.",
  "text: The server refused that.": "அது அனுமதிக்கப்படவில்லை.",
  "text: Something went wrong.": "ஏதோ தவறு நடந்துவிட்டது.",
  "text: The server can't be reached. Please try again.": "இணைப்பு இல்லை. மீண்டும் முயலுங்கள்.",
  "text: This may or may not have been saved. Please check.": "இது சேமிக்கப்பட்டதா என்று தெரியவில்லை. சரிபாருங்கள்.",
  "text: Fill this in, with up to 300 letters.": "300 எழுத்துகளுக்குள் நிரப்புங்கள்.",
  "text: Fill this in, with up to 2,000 letters.": "2,000 எழுத்துகளுக்குள் நிரப்புங்கள்.",
  "text: Fill this in, with up to 100 letters.": "100 எழுத்துகளுக்குள் நிரப்புங்கள்.",
  "text: Your account": "உங்கள் கணக்கு",
  "text: Current password": "தற்போதைய கடவுச்சொல்",
  "text: New password": "புதிய கடவுச்சொல்",
  "text: Change password": "கடவுச்சொல்லை மாற்றுக",
  "text: Your password has been changed.": "உங்கள் கடவுச்சொல் மாற்றப்பட்டது.",
  "text: Go to the first screen": "முதல் பக்கத்துக்குச் செல்க",
  "text: Change": "மாற்றுக",
  "text: Correct the details": "விவரங்களைத் திருத்துக",
  "text: Has come back": "மீண்டும் சேர்ந்துள்ளார்",
  "text: Has left": "விலகிவிட்டார்",
  "text: Retired": "பயன்பாட்டில் இல்லை",
  "text: Open": "திறக்க",
  "text: Children": "பிள்ளைகள்",
  "text: Print": "அச்சிடுக",
  "text: Waiting for a witness": "சாட்சிக்காகக் காத்திருப்பவை",
  "text: Read aloud": "வாசித்துக் காட்டுக",
  "text: This child has left the crèche.": "இந்தப் பிள்ளை காப்பகத்திலிருந்து விலகிவிட்டார்.",
  "text: The form has no sections yet.": "படிவத்தில் இன்னும் பகுதிகள் இல்லை.",
  "text: Child": "பிள்ளை",
  "text: Parent": "பெற்றோர்",
  "text: Language": "மொழி",
  "text: Sections": "பகுதிகள்",
  "text: Form": "படிவம்",
  "text: Choose a child to read the form to their parent.": "பெற்றோருக்குப் படிவத்தை வாசித்துக் காட்ட, பிள்ளையைத் தெரிவு செய்யுங்கள்.",
  "text: Enrol a child": "பிள்ளையைச் சேர்க்க",
  "text: Write the form": "படிவத்தை எழுதுக",
  "text: No children to show.": "காட்டுவதற்குப் பிள்ளைகள் இல்லை.",
  "text: Still to read": "வாசிக்க வேண்டும்",
  "text: Only needs a witness": "சாட்சி மட்டும் தேவை",
  "text: Complete": "முடிந்தது",
  "text: Enrol": "சேர்க்க",
  "text: Child's name": "பிள்ளையின் பெயர்",
  "text: Parent's name": "பெற்றோரின் பெயர்",
  "text: Save": "சேமிக்க",
  "text: Their parent is already listed": "பெற்றோர் ஏற்கெனவே பட்டியலில் உள்ளார்",
  "text: Cancel": "ரத்து",
  "text: Home": "வீடு",
  "text: Their division and line.": "டிவிசனும் லயமும்.",
  "text: Parent's language": "பெற்றோரின் மொழி",
  "text: Choose a language": "மொழியைத் தெரிவு செய்க",
  "text: Consent Read Aloud": "சம்மத வாசிப்பு",
  "text: Read it aloud. Check that it was understood. Have the answer witnessed.": "வாசித்துக் காட்டுங்கள். புரிந்ததா என்று பாருங்கள். சாட்சியின் முன் முடிவைக் கேளுங்கள்.",
  "text: Witness": "சாட்சி",
  "text: Permissions": "அனுமதி",
  "text: Understanding": "புரிதல்",
  "text: Staff": "பணியாளர்கள்",
  "text: Sign out": "வெளியேறுக",
  "text: Account menu": "கணக்குத் தெரிவுகள்",
  "text: Sign in again": "மீண்டும் உள்நுழைக",
  "text: Everyone needs their own account, so that one can witness for another.": "ஒருவருக்கு மற்றவர் சாட்சியாக இருக்க, ஒவ்வொருவருக்கும் தனிக் கணக்கு வேண்டும்.",
  "text: Invite someone": "ஒருவரை அழைக்க",
  "text: Their name": "அவரின் பெயர்",
  "text: Their email": "அவரின் மின்னஞ்சல்",
  "text: Their role": "அவரின் பதவி",
  "text: A supervisor can demote or disable any other, including you.": "ஒரு மேற்பார்வையாளர் உங்களையும் மற்ற மேற்பார்வையாளர்களையும் பதவி இறக்கலாம் அல்லது முடக்கலாம்.",
  "text: Invite": "அழைக்க",
  "text: Make supervisor": "மேற்பார்வையாளர் ஆக்குக",
  "text: Make caregiver": "பராமரிப்பாளர் ஆக்குக",
  "text: Enable": "இயக்குக",
  "text: Disable": "முடக்குக",
  "text: Delete": "நீக்குக",
  "text: Invited": "அழைக்கப்பட்டார்",
  "text: Disabled": "முடக்கப்பட்டது",
  "text: Caregiver": "பராமரிப்பாளர்",
  "text: Supervisor": "மேற்பார்வையாளர்",
  "text: Has permission": "அனுமதி உண்டு",
  "text: The parent said no": "பெற்றோர் மறுத்தார்",
  "text: No permission yet": "இன்னும் அனுமதி இல்லை",
  "text: Only a witnessed yes gives permission.": "சாட்சியுடன் சொன்ன “ஆம்” மட்டுமே அனுமதி தரும்.",
  "text: Worth rewriting": "திருத்தி எழுதுவது நல்லது",
  "text: Too few to judge": "மதிப்பிடப் போதாது",
  "text: No first attempts yet": "இன்னும் முதல் முயற்சிகள் இல்லை",
  "text: The yes is recorded. It counts once another staff member has witnessed it.": "“ஆம்” பதிவானது. இன்னொரு பணியாளர் சாட்சியான பின்பே அது செல்லுபடியாகும்.",
  "text: The parent has agreed. They can change their mind at any time.": "பெற்றோர் சம்மதித்துள்ளார். எப்போது வேண்டுமானாலும் முடிவை மாற்றலாம்.",
  "text: The no is recorded, and counts from now.": "“இல்லை” பதிவானது. அது இப்போதிருந்தே செல்லுபடியாகும்.",
  "text: This reading stays on record, but a yes will need a new correct reply.": "இந்த வாசிப்பு பதிவில் இருக்கும். ஆனால் “ஆம்” என்பதற்கு மீண்டும் சரியான பதில் தேவை.",
  "text: Start this section again": "இந்தப் பகுதியை மீண்டும் தொடங்குக",
  "text: Set it aside": "ஒதுக்கி வைக்க",
  "text: This takes back their yes at once.": "இது அவரின் சம்மதத்தை உடனே மீளப் பெறும்.",
  "text: The parent now says no": "பெற்றோர் இப்போது மறுக்கிறார்",
  "text: Record a no": "“இல்லை” எனப் பதிக",
  "text: This section is no longer on the form.": "இந்தப் பகுதி இப்போது படிவத்தில் இல்லை.",
  "text: Read it again": "மீண்டும் வாசிக்க",
  "text: Next section": "அடுத்த பகுதி",
  "text: See the whole form": "முழுப் படிவத்தையும் பார்க்க",
  "text: Read this aloud": "இதை வாசித்துக் காட்டுங்கள்",
  "text: Ask the question": "கேள்வியைக் கேளுங்கள்",
  "text: Not understood yet. Explain it this way, and ask again.": "இன்னும் புரியவில்லை. இப்படி விளக்கி, மீண்டும் கேளுங்கள்.",
  "text: This section has been rewritten. Read the new wording to the parent.": "இந்தப் பகுதி திருத்தி எழுதப்பட்டுள்ளது. புதியதைப் பெற்றோருக்கு வாசித்துக் காட்டுங்கள்.",
  "text: That's right. The parent has understood.": "சரியான பதில். பெற்றோருக்குப் புரிந்துவிட்டது.",
  "text: Ask for their answer": "அவரின் முடிவைக் கேளுங்கள்",
  "text: Record a yes": "“ஆம்” எனப் பதிக",
  "text: A yes needs a correct reply first. A no is always accepted.": "“ஆம்” என்பதற்கு முதலில் சரியான பதில் தேவை. “இல்லை” எப்போதும் ஏற்கப்படும்.",
  "text: Let the parent reply in their own way, and then choose the closest.": "பெற்றோரைத் தாமாகப் பதில் சொல்ல விடுங்கள். பின்பு பொருத்தமானதைத் தெரிவு செய்யுங்கள்.",
  "text: Doesn't know": "தெரியாது",
  "text: Said something else": "வேறு ஏதோ சொன்னார்",
  "text: In their own words": "அவர் சொன்னபடி",
  "text: Record the reply": "பதிலைப் பதிக",
  "text: Forgot your password?": "கடவுச்சொல் மறந்துவிட்டதா?",
  "text: Email": "மின்னஞ்சல்",
  "text: Send a link": "இணைப்பை அனுப்புக",
  "text: If that address has an account, a link is on its way. We send at most one every ten minutes. If your invitation has expired, ask to be invited again.": "அந்த முகவரிக்குக் கணக்கு இருந்தால், இணைப்பு அனுப்பப்படும். பத்து நிமிடத்துக்கு ஒன்று மட்டுமே அனுப்புவோம். அழைப்பு காலாவதியாகிவிட்டால், மீண்டும் அழைக்கச் சொல்லுங்கள்.",
  "text: Back": "பின்செல்க",
  "text: Choose a password": "கடவுச்சொல்லைத் தெரிவு செய்க",
  "text: Your password has been set.": "உங்கள் கடவுச்சொல் அமைக்கப்பட்டது.",
  "text: Sign in with it": "அதைக் கொண்டு உள்நுழைக",
  "text: Password": "கடவுச்சொல்",
  "text: Set password": "கடவுச்சொல்லை அமைக்க",
  "text: Get a new link": "புதிய இணைப்பைப் பெறுக",
  "text: Saved.": "சேமிக்கப்பட்டது.",
  "text: Earlier answers still stand, so keep the meaning the same. To ask for something different, retire this section and write a new one.": "முன்பு தந்த முடிவுகள் தொடரும். ஆகவே கருத்தை மாற்ற வேண்டாம். வேறொன்றைக் கேட்க, இந்தப் பகுதியை நிறுத்திப் புதியதை எழுதுங்கள்.",
  "text: Save as a new version": "புதிய பதிப்பாகச் சேமிக்க",
  "text: The consent form": "சம்மதப் படிவம்",
  "text: Latest": "புதியது",
  "text: What they said instead": "அவர்கள் சொன்ன வேறு பதில்கள்",
  "text: What has changed since": "அதன் பின் மாறியவை",
  "text: Title": "தலைப்பு",
  "text: Words to read aloud": "வாசித்துக் காட்ட வேண்டியவை",
  "text: Use short sentences and everyday words.": "சிறிய வாக்கியங்களையும் அன்றாடச் சொற்களையும் பயன்படுத்துங்கள்.",
  "text: Question": "கேள்வி",
  "text: Ask what the section means. Avoid a question that a nod could answer.": "பகுதியின் கருத்தைக் கேளுங்கள். தலையசைத்துப் பதில் சொல்லக்கூடிய கேள்வியைத் தவிருங்கள்.",
  "text: The right reply": "சரியான பதில்",
  "text: A wrong reply": "தவறான பதில்",
  "text: Another wrong reply (optional)": "இன்னொரு தவறான பதில் (விரும்பினால்)",
  "text: A simpler explanation": "எளிய விளக்கம்",
  "text: This is read if the parent gets the question wrong.": "பெற்றோர் தவறாகப் பதில் சொன்னால் இது வாசிக்கப்படும்.",
  "text: Rewrite": "திருத்தி எழுதுக",
  "text: Use again": "மீண்டும் பயன்படுத்துக",
  "text: Retire": "நிறுத்துக",
  "text: Write a section": "ஒரு பகுதியை எழுதுக",
  "text: Ask for just one thing, and say the same in both languages.": "ஒரு விடயத்தை மட்டும் கேளுங்கள். இரு மொழிகளிலும் அதையே சொல்லுங்கள்.",
  "text: Short name": "சுருக்கப் பெயர்",
  "text: Staff who use the app in English see this name.": "ஆங்கிலத்தில் பயன்படுத்தும் பணியாளர்கள் இந்தப் பெயரைக் காண்பார்கள்.",
  "text: Add to the form": "படிவத்தில் சேர்க்க",
  "text: Parents hear the sections in this order, and answer each one separately.": "பெற்றோர் இந்த வரிசையில் பகுதிகளைக் கேட்டு, ஒவ்வொன்றுக்கும் தனியாக முடிவு சொல்வார்கள்.",
  "text: Start with four suggested sections": "நான்கு மாதிரிப் பகுதிகளுடன் தொடங்குக",
  "text: Check their wording before they're read to a parent.": "பெற்றோருக்கு வாசிக்கும் முன் அவற்றைச் சரிபாருங்கள்.",
  "text: Your session has ended.": "உங்கள் அமர்வு முடிந்துவிட்டது.",
  "text: Welcome": "வணக்கம்",
  "text: Sign in": "உள்நுழைக",
  "text: New here? Ask your supervisor to invite you.": "புதியவரா? உங்களை அழைக்கும்படி மேற்பார்வையாளரிடம் கேளுங்கள்.",
  "text: Show the sounds in English letters": "உச்சரிப்பை ஆங்கில எழுத்தில் காட்டுக",
  "text: Not read yet": "இன்னும் வாசிக்கவில்லை",
  "text: Needs explaining": "விளக்கம் தேவை",
  "text: Ready to answer": "முடிவு சொல்லத் தயார்",
  "text: Yes, needs a witness": "ஆம், சாட்சி தேவை",
  "text: No, needs a witness": "இல்லை, சாட்சி தேவை",
  "text: Yes, witnessed": "ஆம், சாட்சியுடன்",
  "text: No, witnessed": "இல்லை, சாட்சியுடன்",
  "text: What parents misunderstand": "பெற்றோருக்குப் புரியாதவை",
  "text: Only each parent's first attempt at a section counts.": "ஒரு பகுதியில் ஒவ்வொரு பெற்றோரின் முதல் முயற்சி மட்டுமே கணக்கிடப்படும்.",
  "text: Confirm only an answer that you heard from the parent yourself.": "பெற்றோர் சொல்ல நீங்களே கேட்ட முடிவை மட்டும் உறுதிப்படுத்துங்கள்.",
  "text: Let a witness sign in here": "சாட்சி இங்கே உள்நுழையட்டும்",
  "text: No answers are waiting.": "காத்திருக்கும் முடிவுகள் இல்லை.",
  "text: You're on record as the witness.": "நீங்கள் சாட்சியாகப் பதிவானீர்கள்.",
  "text: They didn't say yes": "அவர் “ஆம்” சொல்லவில்லை",
  "text: You read this section or recorded its answer, so someone else has to witness it.": "இதை வாசித்தவர் அல்லது முடிவைப் பதிந்தவர் நீங்கள். ஆகவே வேறொருவர் சாட்சியாக வேண்டும்.",
  "text: I heard them say yes": "“ஆம்” சொன்னதைக் கேட்டேன்",
  "text: I heard them say no": "“இல்லை” சொன்னதைக் கேட்டேன்",
  "text: Tamil": "தமிழ்",
  "text: Sinhala": "சிங்களம்",
  "text: Continue here": "இங்கே தொடர்க",
  "text: Discard": "கைவிடுக",
  "text: You typed this earlier, and it hasn't been saved.": "இதை முன்பு எழுதினீர்கள். இன்னும் சேமிக்கப்படவில்லை.",
  "text: No matches": "பொருத்தம் இல்லை",
  "text: OK": "சரி",
  "text: A parent with that name and home is already listed.": "அதே பெயரும் வீடும் கொண்ட பெற்றோர் ஏற்கெனவே பட்டியலில் உள்ளார்.",
  "text: A yes can be recorded only after the question is answered correctly.": "கேள்விக்குச் சரியாகப் பதில் சொன்ன பின்பே “ஆம்” எனப் பதியலாம்.",
  "text: Each of a question's replies has to be different.": "ஒரு கேள்வியின் பதில்கள் ஒவ்வொன்றும் வேறாக இருக்க வேண்டும்.",
  "text: That account has been disabled.": "அந்தக் கணக்கு முடக்கப்பட்டுள்ளது.",
  "text: That didn't go through, because this has changed since you saw it. Please check it and try again.": "நீங்கள் பார்த்த பின் இது மாறியதால் சேமிக்கப்படவில்லை. சரிபார்த்து மீண்டும் முயலுங்கள்.",
  "text: That email address already has an account. If it's yours, sign in.": "அந்த மின்னஞ்சலுக்கு ஏற்கெனவே கணக்கு உள்ளது. உங்களுடையது என்றால் உள்நுழையுங்கள்.",
  "text: That isn't a valid email address.": "அது சரியான மின்னஞ்சல் முகவரி அல்ல.",
  "text: That isn't one of this question's replies.": "அது இந்தக் கேள்வியின் பதில்களில் ஒன்றல்ல.",
  "text: That isn't your current password.": "அது உங்கள் தற்போதைய கடவுச்சொல் அல்ல.",
  "text: That password is too common.": "அந்தக் கடவுச்சொல் மிகவும் பொதுவானது.",
  "text: The form already has sections.": "படிவத்தில் ஏற்கெனவே பகுதிகள் உள்ளன.",
  "text: The parent has said no. For a yes, read the section again.": "பெற்றோர் மறுத்துள்ளார். “ஆம்” எனப் பதிய, பகுதியை மீண்டும் வாசியுங்கள்.",
  "text: The parent's answer has changed since you saw it.": "நீங்கள் பார்த்த பின் பெற்றோரின் முடிவு மாறிவிட்டது.",
  "text: The parent's answer stands, so this reading can't be set aside.": "பெற்றோரின் முடிவு நடைமுறையில் இருப்பதால், இந்த வாசிப்பை ஒதுக்க முடியாது.",
  "text: The parent's yes has already been recorded.": "பெற்றோரின் “ஆம்” ஏற்கெனவே பதிவாகியுள்ளது.",
  "text: The password is too short. It needs at least {count} characters.": "கடவுச்சொல்லில் குறைந்தது {count} எழுத்துகள் வேண்டும்.",
  "text: There have been too many attempts. Try again later.": "பல முறை முயன்றுவிட்டீர்கள். பிறகு முயலுங்கள்.",
  "text: There's no such child.": "அப்படி ஒரு பிள்ளை இல்லை.",
  "text: There's no such parent.": "அப்படி ஒரு பெற்றோர் இல்லை.",
  "text: There's no such reading.": "அப்படி ஒரு வாசிப்பு இல்லை.",
  "text: There's no such section.": "அப்படி ஒரு பகுதி இல்லை.",
  "text: This answer has already been witnessed.": "இந்த முடிவுக்கு ஏற்கெனவே சாட்சி உள்ளார்.",
  "text: This link has been used or has expired.": "இந்த இணைப்பு பயன்படுத்தப்பட்டுவிட்டது அல்லது காலாவதியாகிவிட்டது.",
  "text: This parent already has a child with that name.": "இந்தப் பெற்றோருக்கு அதே பெயரில் ஏற்கெனவே ஒரு பிள்ளை உள்ளார்.",
  "text: This reading was set aside. Read the section again.": "இந்த வாசிப்பு ஒதுக்கி வைக்கப்பட்டது. பகுதியை மீண்டும் வாசியுங்கள்.",
  "text: This site can't send email yet.": "இந்தத் தளத்தால் இன்னும் மின்னஞ்சல் அனுப்ப முடியாது.",
  "text: Those details don't match an account.": "இந்த விவரங்கள் எந்தக் கணக்குடனும் பொருந்தவில்லை.",
  "text: You don't have permission to do that.": "அதைச் செய்ய உங்களுக்கு அனுமதி இல்லை.",
  "text: A yes is waiting for a witness": "ஒரு “ஆம்” சாட்சிக்காகக் காத்திருக்கிறது",
  "text: Another staff member has that name. Add an initial to tell them apart.": "இதே பெயரில் இன்னொரு பணியாளர் உள்ளார். வேறுபடுத்த ஒரு முதலெழுத்தைச் சேருங்கள்.",
  "text: Corrections": "திருத்தங்கள்",
  "site/src/timeline.Say.renamed_child: {name} changed the child's name from “{was}” to “{became}”.": "{name} பிள்ளையின் பெயரை “{was}” என்பதிலிருந்து “{became}” என மாற்றினார்.",
  "site/src/timeline.Say.renamed_parent: {name} changed the parent's name from “{was}” to “{became}”.": "{name} பெற்றோரின் பெயரை “{was}” என்பதிலிருந்து “{became}” என மாற்றினார்.",
  "site/src/timeline.Say.changed_home: {name} changed the home from “{was}” to “{became}”.": "{name} வீட்டை “{was}” என்பதிலிருந்து “{became}” என மாற்றினார்.",
  "text: Sign in again to use this screen.": "இந்தத் திரையைப் பயன்படுத்த மீண்டும் உள்நுழையுங்கள்.",
  "text: Sign in as a witness": "சாட்சியாக உள்நுழைக",
  "text: This sign-in is for witnessing alone.": "இந்த உள்நுழைவு சாட்சியாக இருப்பதற்கு மட்டுமே.",
  "text: I'm not the witness": "நான் சாட்சி அல்ல",
  "text: A witness is signed in here, for witnessing alone.": "இங்கே ஒருவர் சாட்சியாக மட்டும் உள்நுழைந்துள்ளார்.",
  "text: Back to witnessing": "சாட்சித் திரைக்குத் திரும்புக",
  "text: Finish and sign out": "முடித்து வெளியேறுக",
  "site/src/witness_screen.Say.witness_only: {name} is signed in here, for witnessing alone.": "{name} இங்கே சாட்சியாக மட்டும் உள்நுழைந்துள்ளார்.",
  "text: Your changes couldn't be saved on this device.": "உங்கள் மாற்றங்களை இந்தச் சாதனத்தில் சேமிக்க முடியவில்லை.",
  "text: This reading has ended. Read the section again.": "இந்த வாசிப்பு முடிவடைந்துவிட்டது. பகுதியை மீண்டும் வாசியுங்கள்.",
  "text: Someone else now answers for this child.": "இப்போது இந்தப் பிள்ளைக்காக வேறொருவர் பதிலளிக்கிறார்.",
  "text: That parent already answers for this child.": "அவர் ஏற்கெனவே இந்தப் பிள்ளைக்காகப் பதிலளிக்கிறார்.",
  "site/src/timeline.Say.renamed_one: {name} changed the name of {parent} from “{was}” to “{became}”.": "{name}, {parent} என்பவரின் பெயரை “{was}” என்பதிலிருந்து “{became}” என மாற்றினார்.",
  "site/src/timeline.Say.changed_ones_home: {name} changed the home of {parent} from “{was}” to “{became}”.": "{name}, {parent} என்பவரின் வீட்டை “{was}” என்பதிலிருந்து “{became}” என மாற்றினார்.",
  "site/src/timeline.Say.changed_parent: {name} changed who answers from {was} to {became}.": "{name}, பதிலளிப்பவரை {was} என்பவரிலிருந்து {became} என மாற்றினார்.",
  "site/src/timeline.Say.ended_yes: {name} changed who answers, which ended this yes.": "{name} பதிலளிப்பவரை மாற்றியதால், இந்த “ஆம்” முடிவுக்கு வந்தது.",
  "site/src/timeline.Say.ended_reading: {name} changed who answers, which ended this reading.": "{name} பதிலளிப்பவரை மாற்றியதால், இந்த வாசிப்பு முடிவுக்கு வந்தது.",
  "site/src/permissions_screen.Say.said_no: {parent} said no.": "{parent} மறுத்துள்ளார்.",
  "site/src/words.Say.now_answers: {name} now answers for this child.": "இப்போது இந்தப் பிள்ளைக்காக {name} பதிலளிக்கிறார்.",
  "site/src/reading_screen.Say.read_to: Read to {parent}": "{parent} என்பவருக்கு வாசித்துக் காட்டுக",
  "site/src/reading_screen.Say.no_from: Record a no from {parent}": "{parent} சொன்ன “இல்லை” என்பதைப் பதிக",
  "text: Anyone who once answered for this child can still say no.": "இந்தப் பிள்ளைக்காக முன்பு பதிலளித்த எவரும் இப்போதும் “இல்லை” என்று சொல்லலாம்.",
  "text: This ends any yes or unfinished reading for this section at once.": "இந்தப் பகுதிக்கான எந்த “ஆம்” அல்லது முடிக்காத வாசிப்பும் உடனே முடிவுக்கு வரும்.",
  "text: Change who answers": "பதிலளிப்பவரை மாற்றுக",
  "text: The new parent is already listed": "புதிய பெற்றோர் ஏற்கெனவே பட்டியலில் உள்ளார்",
  "text: Every earlier yes stops counting for good, even one that's waiting for a witness. A no still stands.": "முன்பு சொன்ன ஒவ்வொரு “ஆம்” என்பதும், சாட்சிக்காகக் காத்திருப்பது உட்பட, இனி ஒருபோதும் செல்லாது. “இல்லை” தொடர்ந்து செல்லும்.",
  "site/src/takeover_dialog.Say.move_too: Move {child} too": "{child} என்ற பிள்ளையையும் மாற்றுக",
  "site/src/takeover_dialog.Say.will_lose: {child} will lose permission for:": "{child} இவற்றுக்கான அனுமதியை இழப்பார்:",
  "site/src/takeover_dialog.Say.loses_nothing: {child} has no permission to lose.": "{child} இழப்பதற்கு அனுமதி எதுவும் இல்லை.",
  "text: I heard all of these": "இவை அனைத்தையும் கேட்டேன்",
  "text: Confirm all": "அனைத்தையும் உறுதிப்படுத்துக",
  "text: Yes": "ஆம்",
  "text: No": "இல்லை",
  "text: None of this parent's answers is waiting for you.": "இந்தப் பெற்றோரின் எந்த முடிவும் உங்களுக்காகக் காத்திருக்கவில்லை.",
  "text: Nothing was confirmed, because the list has changed. Please look at it again.": "பட்டியல் மாறியதால் எதுவும் உறுதிப்படுத்தப்படவில்லை. அதை மீண்டும் பாருங்கள்.",
  "site/src/unsaved_nos.Say.whose: {parent} said no to “{section}” for {child}.": "{child} சார்பாக “{section}” என்பதற்கு {parent} “இல்லை” என்றார்.",
  "text: This no may not be saved.": "இந்த “இல்லை” சேமிக்கப்படாமல் இருக்கலாம்.",
  "text: Send it again": "மீண்டும் அனுப்புக",
  "text: Discard this no?": "இந்த “இல்லை” என்பதைக் கைவிடவா?",
  "text: A no may not be saved": "ஒரு “இல்லை” சேமிக்கப்படாமல் இருக்கலாம்",
  "text: Signing out discards every no that hasn't been saved.": "வெளியேறினால், சேமிக்கப்படாத ஒவ்வொரு “இல்லை” என்பதும் கைவிடப்படும்.",
  "text: Discard and sign out": "கைவிட்டு வெளியேறுக"
}
