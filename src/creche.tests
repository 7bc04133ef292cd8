// A small crèche for the scenes, and the calls that its staff make.
import calls { Seen }
import server/scenarios { TestClient, kill, move_clock, power_loss, send_sigterm, start }
import ../share/language { Language }
import ./account { joined, supervisor }
import ./consent
import ./families { new_child }
import ./prompts { Progress, Sitting }
import ./reading { Choice, Reply }
import ./records
import ./sections { new_section }

pub const right: Reply = :listed("The parent")
pub const wrong: Reply = :listed("The manager")

// One section of one child's form.
pub data Item { child_id: Text, section_id: Text }

// Ann and Bo are caregivers. `photos` is the only section of Kavin's form, and Selvi is his mother.
pub data Creche { office: TestClient, ann: TestClient, bo: TestClient, photos: Item }

pub fn open_creche() -> Creche {
  (office, ann, bo) = (supervisor(), joined("Ann"), joined("Bo"))
  photos = Item {
    child_id: new_child(ann, "Kavin", "Selvi"),
    section_id: new_section(office, "Photos"),
  }

  Creche { office, ann, bo, photos }
}

pub type Stop = shut_down | crash | power_cut

pub fn restart_with_clock_set_back(stop: Stop) {
  match stop {
    :shut_down => send_sigterm()
    :crash => kill()
    :power_cut => power_loss()
  }

  move_clock(-48h)
  start([])
}

// A witness reads the screen before pressing anything, by when its buttons are on.
pub fn take_a_look() { scenarios.wait(3s) }

pub fn Item.sitting(self, staff: TestClient) -> Sitting {
  staff.send(Server.prompts.sitting(@child_id, @section_id))
}

pub fn Item.parent_id(self, staff: TestClient) -> Text {
  staff.send(Server.records.of_child(@child_id)).parent_id
}

pub fn Item.progress(self, staff: TestClient) -> Progress {
  @sitting(staff).progress else panic("it hasn't been read")
}

pub fn Item.reply(self, staff: TestClient, reply: Reply, spoken: Language = :tamil) {
  Sitting { tamil, sinhala, .. } = @sitting(staff)
  wording_id = if spoken is :tamil { tamil.wording_id } else { sinhala.wording_id }
  staff.send(Server.consent.record_reply(@child_id, wording_id, reply, @parent_id(staff)))
}

pub fn Item.say_yes(self, staff: TestClient) {
  staff.send(Server.consent.record_yes(@progress(staff).reading_id))
}

pub fn Item.say_no(self, staff: TestClient) { @say_no_as(staff, @parent_id(staff)) }

pub fn Item.say_no_as(self, staff: TestClient, parent_id: Text) {
  staff.send(Server.consent.record_no(@child_id, @section_id, parent_id))
}

pub fn Item.witness(self, staff: TestClient, heard: Choice) {
  staff.send(Server.consent.witness(@progress(staff).reading_id, heard))
}

pub fn Item.set_aside(self, staff: TestClient) {
  Progress { reading_id, stage, .. } = @progress(staff)
  staff.send(Server.consent.set_aside(reading_id, Seen.of(stage)))
}

// The parent replies correctly and says yes, which then waits for its witness.
pub fn Item.agree(self, staff: TestClient) {
  @reply(staff, right)
  @say_yes(staff)
}
