import test_tabs
import server/scenarios
import ./account { joined, supervisor }
import ./main { play }

with scenarios

test "a new crèche's form is empty, and only a supervisor can open it" with test_tabs {
  play(() => {
    expect supervisor().open_tab("/sections").is_visible("The form has no sections yet.")
    expect joined("ann").send(Server.sections.list()) fails e and e.kind is :forbidden
  })
}
