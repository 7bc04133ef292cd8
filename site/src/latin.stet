// Spells Tamil and Sinhala in Latin letters, for a caregiver who speaks a language but doesn't read
// its script. It's a rough guide to the sounds, and not a standard transliteration.
import unicode

// In both scripts, a consonant is followed by an "a" unless a mark after it changes or removes
// that.
pub fn spell(text: Str) -> Text {
  letters = joined_letters(text)
  var spelled = ""
  for i, letter in letters {
    if consonant(letter) is some(sound) {
      next_mark = if letters.get(i + 1) is some(next) { mark(next) } else { none }
      is_soft = next_mark != "" and ends_softly(spelled)
      spelled.add(if is_soft { softened(letter) else sound } else { sound })
      if next_mark is none { spelled.add("a") }
    } else if (vowel(letter) else mark(letter)) is some(sound) {
      spelled.add(sound)
    } else {
      spelled.push_char(letter)
    }
  }

  spelled
}

// This joins a mark that was typed in two halves, and leaves out the zero-width joiners, which only
// change how letters are drawn.
fn joined_letters(text: Str) -> List<Char> {
  var letters = List<Char>()
  for letter in unicode.nfc(text).chars {
    if letter is not '\u{200C}' | '\u{200D}' { letters.push(letter) }
  }

  letters
}

// Tamil softens a stop that follows a vowel or a nasal.
fn ends_softly(spelled: Str) -> Bool {
  spelled.bytes.last() is some('a' | 'e' | 'i' | 'o' | 'u' | 'm' | 'n')
}

table softened(letter: Char) -> Str? {
  'க'  => "g"
  'ச'  => "s"
  'ட'  => "d"
  'த'  => "dh"
  'ப'  => "b"
  else => none
}

table consonant(letter: Char) -> Str? {
  'க' or 'ක' or 'ඛ'                      => "k"
  'ග' or 'ඝ'                             => "g"
  'ඟ' or 'ඞ'                             => "ng"
  'ச' or 'ච' or 'ඡ'                      => "ch"
  'ஜ' or 'ජ' or 'ඣ'                      => "j"
  'ඦ'                                    => "nj"
  'ஞ' or 'ඤ'                             => "ny"
  'ඥ'                                    => "gn"
  'ட' or 'ට' or 'ඨ'                      => "t"
  'ඩ' or 'ඪ'                             => "d"
  'ඬ'                                    => "nd"
  'த' or 'ත' or 'ථ'                      => "th"
  'ද' or 'ධ'                             => "dh"
  'ඳ'                                    => "ndh"
  'ங' or 'ண' or 'ந' or 'ன' or 'ණ' or 'න' => "n"
  'ப' or 'ප' or 'ඵ'                      => "p"
  'බ' or 'භ'                             => "b"
  'ம' or 'ම'                             => "m"
  'ඹ'                                    => "mb"
  'ய' or 'ය'                             => "y"
  'ர' or 'ற' or 'ර'                      => "r"
  'ல' or 'ள' or 'ழ' or 'ල' or 'ළ'        => "l"
  'வ' or 'ව'                             => "v"
  'ஶ' or 'ஷ' or 'ශ' or 'ෂ'               => "sh"
  'ஸ' or 'ස'                             => "s"
  'ஹ' or 'හ'                             => "h"
  'ෆ'                                    => "f"
  else                                   => none
}

// A vowel that stands by itself, or a sign that ends a syllable.
table vowel(letter: Char) -> Str? {
  'அ' or 'අ' => "a"
  'ஆ' or 'ආ' => "aa"
  'ඇ'        => "ae"
  'ඈ'        => "aae"
  'இ' or 'ඉ' => "i"
  'ஈ' or 'ඊ' => "ii"
  'உ' or 'උ' => "u"
  'ஊ' or 'ඌ' => "uu"
  'ඍ'        => "ri"
  'எ' or 'එ' => "e"
  'ஏ' or 'ඒ' => "ee"
  'ஐ' or 'ඓ' => "ai"
  'ஒ' or 'ඔ' => "o"
  'ஓ' or 'ඕ' => "oo"
  'ஔ' or 'ඖ' => "au"
  'ං'        => "ng"
  'ஃ' or 'ඃ' => "h"
  else       => none
}

// These are written as numbers, since a mark would attach itself to the quote before it.
table mark(letter: Char) -> Str? {
  '\u{BCD}' or '\u{DCA}' => ""
  '\u{BBE}' or '\u{DCF}' => "aa"
  '\u{DD0}'              => "ae"
  '\u{DD1}'              => "aae"
  '\u{BBF}' or '\u{DD2}' => "i"
  '\u{BC0}' or '\u{DD3}' => "ii"
  '\u{BC1}' or '\u{DD4}' => "u"
  '\u{BC2}' or '\u{DD6}' => "uu"
  '\u{DD8}' or '\u{DF2}' => "ru"
  '\u{BC6}' or '\u{DD9}' => "e"
  '\u{BC7}' or '\u{DDA}' => "ee"
  '\u{BC8}' or '\u{DDB}' => "ai"
  '\u{BCA}' or '\u{DDC}' => "o"
  '\u{BCB}' or '\u{DDD}' => "oo"
  '\u{BCC}' or '\u{DDE}' => "au"
  else                   => none
}
