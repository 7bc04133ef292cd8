// Words that are said aloud, in Tamil or Sinhala whatever the page's language is.
import messages { translate }
import storage
import ../../share/language { Language }
import ./latin

live shows_latin = storage.slot("latin letters", false)

pub view Spoken(text: Str, language: Language) {
  <span class="spoken">
    <span lang={language.tag}>{text}</span>
    if @shows_latin.value { <span class="latin">{latin.spell(text)}</span> }
  </span>
}

pub view LatinSwitch() {
  <label class="end">
    <input
      type="checkbox"
      role="switch"
      checked={@shows_latin.value}
      on.change={@shows_latin.set(checked)}
    />
    {translate("Show the sounds in English letters")}
  </label>
}

pub table do_you_agree(language: Language) -> Str {
  :tamil   => "இதற்குச் சம்மதிக்கிறீர்களா? இல்லை என்றும் சொல்லலாம்."
  :sinhala => "ඔබ මේකට එකඟද? නැහැ කියන්නත් පුළුවන්."
}
