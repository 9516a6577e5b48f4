// Every version of an employee's contract, with who signed it.
import locale
import ../../share/contract { Contract }
import ../../share/sheet { Version }
import ./wording { week_text }

pub view Versions(all: [Version]) {
  if not all.is_empty() {
    <section>
      <h2>"Contract"</h2>
      <ul class="list versions">
        for i, version in all.reversed() {
          <li>
            <div>
              <Terms contract={version.contract}/>
              <small>
                "Version {version.number} · Saved by {version.signed.clerk} on {locale.moment_date(version.signed.at)}"
              </small>
            </div>
            if i == 0 {
              <span class="badge primary">"Current"</span>
            } else {
              <span class="badge">"Replaced"</span>
            }
          </li>
        }
      </ul>
    </section>
  }
}

pub view Terms(contract: Contract) {
  <p class="term">
    <b>"Start date {locale.date(contract.starts)}"</b>": {week_text(contract.week)}"
  </p>
  for change in contract.later.sorted_by(it => it.starts) key change.starts {
    <p class="term">"From {locale.date(change.starts)}: {week_text(change.week)}"</p>
  }
}
