// What has to hold on every screen.
import test_tabs { BrowserTab, css }
import server/scenarios
import ./main { play }
import ./office { open_office, record_run, send_report }

test "the navigation leads back to an employee's sheet" with scenarios, test_tabs {
  play(() => {
    tab = open_office().ann.open_tab("/allowance")
    tab.click("My sheet")
    expect tab.address() == "/" and tab.texts(css("nav [aria-current]")) == ["My sheet"]
  })
}

// Follows every link that an employee, an admin and a clerk can reach, and inspects the screen
// that it leads to. Returns how many screens each of them found.
fn tour(inspect: fn(BrowserTab)) -> List<Int> {
  office = open_office()
  office.record(office.ann, "2027-02-01")
  record_run(office.clerk)
  _ = send_report(office.ann, "2027-02-08")
  [office.ann, office.admin, office.clerk].map(
    person => follow_links(person.open_tab("/"), inspect)
  )
}

fn follow_links(tab: BrowserTab, inspect: fn(BrowserTab)) -> Int {
  var found = List<Text>(), ahead: List<Text> = ["/"]
  while ahead.pop() is some(address) {
    tab.visit(address)
    for label in tab.texts(css("a:not([rel=external])")) {
      link = css("a", text: label)
      if tab.attribute(link, "href") is some(href) and found.has(href) { continue }
      tab.click(link)
      inspect(tab)
      found.push(tab.address())
      ahead.push(tab.address())
      tab.visit(address)
    }
  }

  found.size
}

test "every link leads to a screen, whose tooltips the keyboard can reach"
    with scenarios, test_tabs {
  set_time_limit(3m)
  play(() => {
    screens = tour(tab => {
      expect tab.count(css(".shell h1")) == 1 and tab.count(css(".entrance")) == 0
      expect tab.count(css(`[data-tip]:not(button):not(a):not([tabindex="0"])`)) == 0
    })

    expect screens == [5, 5, 18]
  })
}
