// What has to hold on every screen.
import test_tabs { css }
import server/scenarios
import ./main { play }
import ./office { open_office }

test "the navigation leads back to an employee's sheet" with scenarios, test_tabs {
  play(() => {
    tab = open_office().ann.open_tab("/allowance")
    tab.click("My sheet")
    expect tab.address() == "/" and tab.texts(css("nav [aria-current]")) == ["My sheet"]
  })
}
