// Sections for a new crèche to start from.
import ./consent_form { Script }
import ./sections { NewSection }

pub fn all() -> List<NewSection> { [emergency(), medicine(), weighing(), photographs()] }

// We take a badly hurt child to hospital at once, and don't wait for the parent.
fn emergency() -> NewSection {
  NewSection {
    name: "Emergency treatment",
    tamil: Script {
      title: "அவசர சிகிச்சை",
      text: "உங்கள் பிள்ளைக்குக் கடுமையான நோய் அல்லது காயம் ஏற்பட்டால், உடனே வைத்தியசாலைக்குக் கொண்டு போவோம். அதே நேரம் உங்களுக்கும் தகவல் அனுப்புவோம். நீங்கள் வரும்வரை காத்திருக்க மாட்டோம்.",
      question: "நீங்கள் வேலையில் இருக்கும்போது பிள்ளைக்குப் பெரிய காயம் ஏற்பட்டால், நாங்கள் என்ன செய்வோம்?",
      right_reply: "வைத்தியசாலைக்கு உடனே கொண்டு போவீர்கள்",
      wrong_reply: "நான் வரும்வரை காத்திருப்பீர்கள்",
      other_wrong_reply: "பிள்ளையை வீட்டுக்கு அனுப்புவீர்கள்",
      explanation: "பிள்ளைக்கு ஆபத்து என்றால் தாமதிக்கக் கூடாது. நாங்கள் முதலில் வைத்தியசாலைக்குப் போவோம். நீங்கள் அங்கே வரலாம்.",
    },
    sinhala: Script {
      title: "හදිසි ප්‍රතිකාර",
      text: "ඔබේ දරුවාට බරපතළ අසනීපයක් හෝ තුවාලයක් වුණොත්, අපි වහාම රෝහලට ගෙන යනවා. ඒ වෙලාවේම ඔබටත් පණිවිඩයක් එවනවා. ඔබ එනතුරු අපි බලා ඉන්නේ නැහැ.",
      question: "ඔබ වැඩට ගිහින් ඉන්න වෙලාවේ දරුවාට ලොකු තුවාලයක් වුණොත්, අපි මොකද කරන්නේ?",
      right_reply: "වහාම රෝහලට ගෙන යනවා",
      wrong_reply: "මම එනතුරු බලා ඉන්නවා",
      other_wrong_reply: "දරුවා ගෙදර යවනවා",
      explanation: "දරුවාට අනතුරක් නම් පරක්කු වෙන්න බැහැ. අපි මුලින්ම රෝහලට යනවා. ඔබට එතැනට එන්න පුළුවන්.",
    },
  }
}

// We give only medicine that a doctor has prescribed for this child.
fn medicine() -> NewSection {
  NewSection {
    name: "Giving medicine",
    tamil: Script {
      title: "மருந்து கொடுத்தல்",
      text: "உங்கள் பிள்ளைக்கு வைத்தியர் எழுதிய மருந்தை நீங்கள் கொண்டு வந்து தந்தால், சரியான நேரத்தில் கொடுப்போம். வேறு எந்த மருந்தும் கொடுக்க மாட்டோம்.",
      question: "பிள்ளைக்கு நாங்கள் எந்த மருந்தைக் கொடுப்போம்?",
      right_reply: "என் பிள்ளைக்கு வைத்தியர் எழுதியதை மட்டும்",
      wrong_reply: "காப்பகத்தில் இருக்கும் எந்த மருந்தையும்",
      other_wrong_reply: "நான் கொண்டு வரும் எந்த மருந்தையும்",
      explanation: "மருந்தை நாங்களாகத் தெரிவு செய்ய மாட்டோம். உங்கள் பிள்ளைக்கு வைத்தியர் எழுதிய சீட்டு இருந்தால் மட்டுமே கொடுப்போம்.",
    },
    sinhala: Script {
      title: "බෙහෙත් දීම",
      text: "දොස්තර ඔබේ දරුවාට ලියා දුන් බෙහෙත් ඔබ ගෙනත් දුන්නොත්, අපි ඒවා නියම වෙලාවට දෙනවා. වෙන කිසිම බෙහෙතක් දෙන්නේ නැහැ.",
      question: "අපි දරුවාට දෙන්නේ මොන බෙහෙත්ද?",
      right_reply: "දොස්තර මගේ දරුවාට ලියා දුන් ඒවා විතරයි",
      wrong_reply: "මෙහෙ තියෙන ඕනෑම බෙහෙතක්",
      other_wrong_reply: "මම ගේන ඕනෑම බෙහෙතක්",
      explanation: "බෙහෙත් තෝරන්නේ අපි නෙවෙයි. ඔබේ දරුවාට දොස්තර ලියූ තුණ්ඩුවක් තියෙනවා නම් විතරයි අපි දෙන්නේ.",
    },
  }
}

// We weigh the child each month, and tell only the parent and the midwife.
fn weighing() -> NewSection {
  NewSection {
    name: "Monthly weighing",
    tamil: Script {
      title: "மாதாந்த எடை பார்த்தல்",
      text: "ஒவ்வொரு மாதமும் உங்கள் பிள்ளையின் எடையையும் உயரத்தையும் அளப்போம். அதை உங்களிடமும் மருத்துவமாதுவிடமும் மட்டுமே சொல்வோம்.",
      question: "உங்களைத் தவிர வேறு யாரிடம் பிள்ளையின் எடையைச் சொல்வோம்?",
      right_reply: "மருத்துவமாதுவிடம்",
      wrong_reply: "தோட்ட முகாமையாளரிடம்",
      other_wrong_reply: "யாரிடமும் இல்லை",
      explanation: "பிள்ளை நன்றாக வளர்கிறதா என்று மருத்துவமாது பார்ப்பார். அதனால் அவரிடம் சொல்வோம். தோட்ட அலுவலகத்துக்குச் சொல்ல மாட்டோம்.",
    },
    sinhala: Script {
      title: "මාසික බර කිරීම",
      text: "අපි හැම මාසයකම ඔබේ දරුවාගේ බරත් උසත් මනිනවා. ඒ ගැන කියන්නේ ඔබටත් පවුල් සෞඛ්‍ය නිලධාරිනියටත් විතරයි.",
      question: "ඔබට අමතරව, දරුවාගේ බර අපි කියන්නේ කාටද?",
      right_reply: "පවුල් සෞඛ්‍ය නිලධාරිනියට",
      wrong_reply: "වතු අධිකාරීට",
      other_wrong_reply: "කාටවත් නැහැ",
      explanation: "දරුවා හොඳින් වැඩෙනවාද කියලා බලන්නේ පවුල් සෞඛ්‍ය නිලධාරිනියයි. ඒ නිසා අපි ඇයට කියනවා. වතු කාර්යාලයට කියන්නේ නැහැ.",
    },
  }
}

// We show photographs on the wall and in reports, and a no doesn't cost the child their place.
fn photographs() -> NewSection {
  NewSection {
    name: "Photographs",
    tamil: Script {
      title: "புகைப்படங்கள்",
      text: "உங்கள் பிள்ளையைப் படம் எடுத்து, காப்பகச் சுவரிலும் எங்கள் அறிக்கைகளிலும் போட விரும்புகிறோம். நீங்கள் வேண்டாம் என்று சொன்னாலும், பிள்ளை வழக்கம் போல இங்கே வரலாம்.",
      question: "படம் எடுக்க வேண்டாம் என்று நீங்கள் சொன்னால் என்ன நடக்கும்?",
      right_reply: "பிள்ளை வழக்கம் போல வரலாம்",
      wrong_reply: "பிள்ளை இனி வர முடியாது",
      other_wrong_reply: "மாதச் சம்பளத்தில் கழிப்பார்கள்",
      explanation: "படம் எடுப்பது உங்கள் விருப்பம். வேண்டாம் என்றால் எடுக்க மாட்டோம். பிள்ளையின் இடத்துக்கோ உங்கள் வேலைக்கோ எந்தப் பாதிப்பும் இல்லை.",
    },
    sinhala: Script {
      title: "ඡායාරූප",
      text: "ඔබේ දරුවාගේ ඡායාරූප අරගෙන, අපේ බිත්තියේ සහ වාර්තාවල දාන්න අපි කැමතියි. ඔබ එපා කිව්වත්, දරුවාට වෙනදා වගේම මෙහෙ එන්න පුළුවන්.",
      question: "ඡායාරූප ගන්න එපා කියලා ඔබ කිව්වොත් මොකද වෙන්නේ?",
      right_reply: "දරුවාට වෙනදා වගේම එන්න පුළුවන්",
      wrong_reply: "දරුවාට ආයෙත් එන්න බැහැ",
      other_wrong_reply: "මගේ පඩියෙන් කපනවා",
      explanation: "ඡායාරූප ගැනීම ඔබේ කැමැත්ත. එපා කිව්වොත් අපි ගන්නේ නැහැ. දරුවාගේ තැනටවත් ඔබේ රැකියාවටවත් කිසිම බලපෑමක් නැහැ.",
    },
  }
}
