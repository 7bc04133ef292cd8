// The crèches that scenes start from, and the calls that their staff make.
import calls { Edit, Seen }
import server/scenarios { TestClient, kill, move_clock, power_loss, send_sigterm, start }
import ../share/language { Language }
import ./account { joined, supervisor }
import ./consent
import ./consent_form { Script }
import ./families { Family, ParentDetails }
import ./prompts { Progress, Sitting }
import ./reading { Choice, Reply }
import ./records { ChildForm, Entry, Event }
import ./sections { NewSection }
import ./takeovers { Household, Successor }

// ## Where a scene starts

// One section of one child's form.
pub data Item { child_id: Text, section_id: Text }

// Ann and Bo are caregivers. `photos` is the only section of Kavin's form, and Selvi is his mother.
pub data Creche { office: TestClient, ann: TestClient, bo: TestClient, photos: Item }

pub fn open_creche() -> Creche {
  (office, ann, bo) = (supervisor(), joined("Ann"), joined("Bo"))
  photos = Item {
    child_id: new_child(ann, "Kavin", "Selvi"),
    section_id: new_section(office, "Photos"),
  }

  Creche { office, ann, bo, photos }
}

// A larger crèche. Selvi answers for Kavin, whose sections are `photos` and `walks`, and for Mala.
pub data Estate {
  office: TestClient,
  ann: TestClient,
  bo: TestClient,
  selvi: Text,
  photos: Item,
  walks: Item,
  malas_photos: Item,
}

pub fn open_estate() -> Estate {
  Creche { office, ann, bo, photos } = open_creche()
  walks = Item { ..photos, section_id: new_section(office, "Walks") }
  malas_photos = Item { ..photos, child_id: new_sibling(ann, "Mala", "Selvi") }
  Estate { office, ann, bo, selvi: photos.parent_id(ann), photos, walks, malas_photos }
}

// Kavin's form has Photos, Walks and then this.
pub fn add_medicine(estate: Estate) -> Item {
  Item { ..estate.photos, section_id: new_section(estate.office, "Medicine") }
}

// Kumari answers for Nila, who is listed after Kavin and Mala.
pub fn add_nila(estate: Estate) -> Item {
  Item { ..estate.photos, child_id: new_child(estate.ann, "Nila", "Kumari") }
}

// For Photos, Kavin and Zara have a witnessed yes, but Zara has left. Abi's yes and Dilan's no wait
// for a witness, and three others have no answer. A retired section comes before it.
pub fn busy_creche() -> Creche {
  opened = open_creche()
  Creche { office, ann, bo, photos } = opened
  old_section = new_section(office, "Old")
  office.send(Server.sections.move(old_section, photos.section_id))
  office.send(Server.sections.set_retired(old_section, true))

  names = ["Zara", "Abi", "Dilan", "Mala", "Ravi"]
  [zara, abi, dilan, mala, _] = names.map(name => Item {
    ..photos,
    child_id: new_child(ann, name, "{name}'s mother"),
  }) else never

  _ = new_child(ann, "Nimal", "Kumari", :sinhala)
  for agreed in [copy photos, copy zara] { agreed.give_permission(ann, bo) }

  office.send(Server.families.set_left(zara.child_id, true))
  abi.agree(ann)
  dilan.say_no(ann)
  mala.reply(ann, wrong)
  opened
}

// ## The form

// Tests write the form in English, so that they're easy to follow.
pub fn script(title: Str) -> Script {
  Script {
    title,
    text: "This is about {title}.",
    question: "Who decides?",
    right_reply: "The parent",
    wrong_reply: "The manager",
    other_wrong_reply: "The supervisor",
    explanation: "It's up to you.",
  }
}

pub const right: Reply = :listed("The parent")
pub const wrong: Reply = :listed("The manager")

pub fn new_section(office: TestClient, name: Str) -> Text {
  (tamil, sinhala) = (script("Tamil {name}"), script("Sinhala {name}"))
  office.send(Server.sections.add(NewSection { name, tamil, sinhala }))
}

// Gives a section from `new_section` its second Tamil wording.
pub fn rewrite_tamil(office: TestClient, id: Str, name: Str) {
  change = Edit.of(script("Tamil {name}"), script("Plainer {name}"))
  _ = office.send(Server.sections.rewrite(id, :tamil, change))
}

// ## Families

// Enrols a child and their parent, who lives in Line 4, and returns the child's id.
pub fn new_child(staff: TestClient, name: Str, parent: Str, language: Language = :tamil) -> Text {
  details = ParentDetails { name: parent, home: "Line 4", language }
  staff.send(Server.families.enrol(Family { child_name: name, parent: details }))
}

pub fn new_sibling(staff: TestClient, name: Str, parent: Str) -> Text {
  listed = staff.send(Server.families.parents()).filter(it => it.details.name == parent)
  staff.send(Server.families.enrol_sibling(name, listed[0].id))
}

// Kavin of Line 4 has a namesake, whose mother is also called Selvi.
pub fn new_namesake(staff: TestClient) -> Text {
  parent = ParentDetails { name: "Selvi", home: "Line 9", language: :tamil }
  staff.send(Server.families.enrol(Family { child_name: "Kavin", parent }))
}

// She isn't listed until a scene enrols her, or moves a child to her.
pub const rani = ParentDetails { name: "Rani", home: "Line 7", language: :sinhala }

// What the supervisor is shown before moving the children whose sections these are.
pub fn seen_by(office: TestClient, items: [Item]) -> Seen<Household> {
  var shown = office.send(Server.takeovers.household(items[0].child_id))
  shown.children.retain(child => items.any(it => it.child_id == child.id))
  Seen.of(shown)
}

// Moves the children whose sections these are.
pub fn move(office: TestClient, items: [Item], successor: Successor) {
  office.send(Server.takeovers.change_parent(seen_by(office, items), successor))
}

// ## Readings

pub fn Item.sitting(self, staff: TestClient) -> Sitting {
  staff.send(Server.prompts.sitting(@child_id, @section_id))
}

pub fn Item.progress(self, staff: TestClient) -> Progress {
  @sitting(staff).progress else panic("it hasn't been read")
}

pub fn Item.reply(self, staff: TestClient, reply: Reply, spoken: Language = :tamil) {
  Sitting { tamil, sinhala, .. } = @sitting(staff)
  wording_id = if spoken is :tamil { tamil.wording_id } else { sinhala.wording_id }
  staff.send(Server.consent.record_reply(@child_id, wording_id, reply, @parent_id(staff)))
}

pub fn Item.say_yes(self, staff: TestClient) {
  staff.send(Server.consent.record_yes(@progress(staff).reading_id))
}

pub fn Item.say_no(self, staff: TestClient) { @say_no_as(staff, @parent_id(staff)) }

pub fn Item.say_no_as(self, staff: TestClient, parent_id: Text) {
  staff.send(Server.consent.record_no(@child_id, @section_id, parent_id))
}

pub fn Item.witness(self, staff: TestClient, heard: Choice) {
  staff.send(Server.consent.witness(@progress(staff).reading_id, heard))
}

pub fn Item.set_aside(self, staff: TestClient) {
  Progress { reading_id, stage, .. } = @progress(staff)
  staff.send(Server.consent.set_aside(reading_id, Seen.of(stage)))
}

// The parent replies correctly and says yes, which then waits for its witness.
pub fn Item.agree(self, staff: TestClient) {
  @reply(staff, right)
  @say_yes(staff)
}

// The parent agrees, and their yes is witnessed.
pub fn Item.give_permission(self, reader: TestClient, witness: TestClient) {
  @agree(reader)
  @witness(witness, :yes)
}

// ## What's on record

// The child's whole form.
pub fn Item.form(self, staff: TestClient) -> ChildForm {
  staff.send(Server.records.of_child(@child_id))
}

pub fn Item.parent_id(self, staff: TestClient) -> Text { @form(staff).parent_id }

fn Item.entry(self, staff: TestClient) -> Entry {
  @form(staff).entries.first_where(it => it.section_id == @section_id) else panic("not on the form")
}

fn events_in(entry: Entry) -> List<Event> { entry.readings.flat_map(it => copy it.events) }

pub fn Item.events(self, staff: TestClient) -> List<Event> { events_in(@entry(staff)) }

// Gives the name of whoever recorded each no.
pub fn Item.recorders_of_no(self, staff: TestClient) -> List<Text> {
  @events(staff).filter(it => it.what is :recorded(:no)).map(it => it.staff_name)
}

// Gives the name of the parent at each reading, once the child has had two.
pub fn Item.parents_at_readings(self, staff: TestClient) -> List<Text> {
  @entry(staff).readings.map(it => it.whose?.name else "")
}

// Lists each witness on the form, as in "Photos yes Bo".
pub fn witnesses(form: ChildForm) -> List<Text> {
  form.entries.flat_map(entry => events_in(entry).filter_map(event => {
    :witnessed(choice) = event.what else return none
    "{entry.heading.name} {choice.name} {event.staff_name}"
  }))
}

// ## Restarts

pub fn restart() {
  kill()
  start([])
}

pub type Stop = shut_down | crash | power_cut

pub fn restart_with_clock_set_back(stop: Stop) {
  match stop {
    :shut_down => send_sigterm()
    :crash => kill()
    :power_cut => power_loss()
  }

  move_clock(-48h)
  start([])
}
