import calls { Edit }
import server/scenarios { TestClient }
import ./creche { Creche, Item, open_creche, right, wrong }
import ./families { new_sibling }
import ./main { play }
import ./sections { rewrite_tamil, script }

with scenarios

// Gives each section's Tamil rate and then its Sinhala one.
fn all_rates(office: TestClient) -> List<Text> {
  office.send(Server.understanding.overview())
    .map(it => "{it.rate.misunderstood}/{it.rate.parents}")
}

test "a parent counts once, whatever they go on to reply, in any language and for any child" {
  play(() => {
    Creche { office, ann, photos, .. } = open_creche()
    sister = Item { ..photos, child_id: new_sibling(ann, "Nila", "Selvi") }
    (first, expected) = each((right, "0/1"), (wrong, "1/1"))
    sister.reply(ann, first)
    sister.reply(ann, wrong)
    sister.set_aside(ann)
    sister.reply(ann, right, :sinhala)
    photos.reply(ann, wrong)
    photos.reply(ann, right)
    expect all_rates(office) == [expected, "0/0"]

    rewrite_tamil(office, photos.section_id, "Photos")
    photos.reply(ann, wrong)
    expect all_rates(office) == ["0/0", "0/0"]
  })
}

test "a no isn't an attempt, and a reply that comes after one may be the first" {
  play(() => {
    Creche { office, ann, photos, .. } = open_creche()
    photos.say_no(ann)
    expect all_rates(office) == ["0/0", "0/0"]
    photos.reply(ann, :unsure, :sinhala)
    expect all_rates(office) == ["0/0", "1/1"]
  })
}

test "saving a wording unchanged keeps its rate, and a retired section has none" {
  play(() => {
    Creche { office, ann, photos, .. } = open_creche()
    photos.reply(ann, wrong)
    same = Edit.of(script("Tamil Photos"), script("Tamil Photos"))
    _ = office.send(Server.sections.rewrite(photos.section_id, :tamil, same))
    expect all_rates(office) == ["1/1", "0/0"]
    office.send(Server.sections.set_retired(photos.section_id, true))
    expect all_rates(office).is_empty()
  })
}
