// These type the same words in two ways, wherever the server has to tell words apart.
import calls { Edit }
import random
import sim
import unicode
import server/scenarios
import ../share/parent_label { with_home }
import ../share/same_words { key, search_key }
import ./account { supervisor }
import ./consent_form { Script }
import ./creche { new_section, script }
import ./families { Family, ParentDetails }
import ./main { play }
import ./people
import ./sections { NewSection }

with scenarios

pub const samples: List<Text> = ["Selvi Raman", "கொழுந்து லயம் 4", "ශ්\u{200D}රී කෝමලී"]
const gaps: List<Text> = [" ", "  ", "\u{A0}", " \t"]
const unseen: List<Text> = ["\u{200B}", "\u{200C}", "\u{200D}", "\u{200E}", "\u{AD}", "\u{FEFF}"]

// Returns what another keyboard, or a slip of the thumb, might make of these words.
pub fn retyped(words: Str, edit rng: random.Rng) -> Text {
  var typed = if rng.below(2) == 0 { "" } else { " " }
  for letter in unicode.nfd(if rng.below(2) == 0 { unicode.upper(words) } else { words }).chars {
    if rng.below(6) == 0 { typed.add(unseen[rng.below(unseen.size)]) }
    match letter {
      ' ' => typed.add(gaps[rng.below(gaps.size)])
      '\u{200D}' => {}
      else => typed.push_char(letter)
    }
  }

  typed
}

fn family(child_name: Str, name: Str, home: Str) -> Family {
  Family { child_name, parent: ParentDetails { name, home, language: :tamil } }
}

test "however they're typed, the same words are one parent, child or reply" (seed: sim.Seed) {
  play(() => {
    var rng = random.new(seed)
    (office, words) = (supervisor(), samples[seed % 3])
    again = retyped(words, edit rng)
    _ = office.send(Server.families.enrol(family(words, words, words)))
    parent_id = office.send(Server.families.parents())[0].id
    sister = office.send(Server.families.enrol_sibling("{again} 2", parent_id))
    neighbour = family(words, words, "{again} 2")
    neighbour_id = office.send(Server.families.enrol(neighbour))
    section_id = new_section(office, "Photos")

    same_family = family("Abi", again, retyped(words, edit rng))
    renamed = Edit.of(family("{again} 2", words, words), family(again, words, words))
    unclear = Script { ..script("Photos"), right_reply: words, wrong_reply: again }
    unclear_section = NewSection { name: "Walks", tamil: script("Walks"), sinhala: unclear }
    rewritten = Edit.of(script("Tamil Photos"), unclear)
    statuses = [
      office.post_call(Server.families.enrol(same_family)).status(),
      office.post_call(Server.families.correct(neighbour_id, Edit.of(neighbour, same_family)))
        .status(),
      office.post_call(Server.families.enrol_sibling(again, parent_id)).status(),
      office.post_call(Server.families.correct(sister, renamed)).status(),
      office.post_call(Server.sections.add(unclear_section)).status(),
      office.post_call(Server.sections.rewrite(section_id, :tamil, rewritten)).status(),
    ]

    expect statuses == [400, 400, 400, 400, 400, 400]
  })
}

test "however it's typed, a name is one staff member's, whatever became of them" (seed: sim.Seed) {
  play(() => {
    var rng = random.new(seed)
    (office, words) = (supervisor(), samples[seed % 3])
    office.send(Server.people.invite(words, "ann@example.com", :caregiver))
    if rng.below(2) == 0 {
      office.send(Server.people.set_disabled(office.send(Server.people.list())[1].id, true))
    }

    statuses = [
      (retyped(words, edit rng), "bo@example.com"),
      (retyped("Devi", edit rng), "bo@example.com"),
      ("{words} P", "bo@example.com"),
      (retyped(words, edit rng), "bo@example.com"),
      (retyped("{words} P", edit rng), "BO@example.com"),
    ].map(
      ((name, email)) => office.post_call(Server.people.invite(name, email, :caregiver)).status()
    )

    expect statuses == [400, 400, 200, 400, 200]
  })
}

test "whatever a name or a home is, a search finds it by any spelling that counts as the same" (
  name: Text,
  home: Text,
  seed: sim.Seed,
) {
  var rng = random.new(seed)
  for (saved_name, saved_home) in [(name, home), (retyped(samples[seed % 3], edit rng), "ΟΔΟΣ 7")] {
    label = search_key(with_home(saved_name, saved_home))
    for saved in [saved_name, saved_home] {
      typed = retyped(saved, edit rng)
      if key(typed) == key(saved) { expect label.contains(search_key(typed)) }
    }
  }
}
