// Words that are said aloud, in Tamil or Sinhala whatever the page's language is.
import ../../share/language { Language }

pub view Spoken(text: Str, language: Language) {
  <span class="spoken"><span lang={language.tag}>{text}</span></span>
}

pub table do_you_agree(language: Language) -> Str {
  :tamil   => "இதற்குச் சம்மதிக்கிறீர்களா? இல்லை என்றும் சொல்லலாம்."
  :sinhala => "ඔබ මේකට එකඟද? නැහැ කියන්නත් පුළුවන්."
}
