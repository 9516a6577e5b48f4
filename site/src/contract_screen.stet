// The screen on which a clerk changes a contract, and first sees what that would regrade.
import calls
import router
import widgets/toasts
import ../../share/contract { Contract }
import ../../share/sheet { current_contract }
import ../../src/contracts { History, Preview }
import ./contract_form { ContractForm }
import ./effects { NetChange, Regrades }
import ./shell { Shell }
import ./versions { Terms, Versions }

view ContractScreen(id: Text) at "/team/{id}/contract" in Shell {
  live history = await Server.contracts.history(id)

  <title>"An employee's contract"</title>
  <header>
    <hgroup>
      <h1>"{@history.name}'s contract"</h1>
      <p>
        "If their days change, add a later week. Changing an earlier one can regrade past days."
      </p>
    </hgroup>
    if @history.has_sheet { <a class="button" href="/team/{id}">"Open their sheet"</a> }
  </header>
  if @history.may_change {
    <Editor id={id} history={@history}/>
  } else {
    <p class="alert">"Another clerk has to record your own contract."</p>
  }
  <Versions all={@history.versions}/>
}

view Editor(id: Str, history: History) {
  var proposed: Contract? = none
  var begun_from = history.versions.size

  fn edit_again() {
    @proposed = none
    @begun_from = history.versions.size
  }

  fn finish() {
    toasts.show("You saved {history.name}'s contract.", kind: :success)
    router.push(if history.has_sheet { "/team/{id}" } else { "/people" })
  }

  <ContractForm
    current={current_contract(history.versions)}
    is_hidden={@proposed is not none}
    on.propose={@proposed = value}
  />
  if @proposed is some(contract) {
    <Proposal
      id={id}
      contract={contract}
      begun_from={@begun_from}
      latest={history.versions.size}
      on.back={edit_again()}
      on.saved={finish()}
    />
  }
}

// `begun_from` is the version that the clerk was changing, and `latest` is the one that's saved.
view Proposal(id: Str, contract: Contract, begun_from: Int, latest: Int, on.back, on.saved) {
  // This isn't awaited, so that a refusal leaves what was typed.
  live asked = Server.contracts.preview(id, contract)

  <div class="card stack proposal">
    <div class="row">
      <h2>"If you save this"</h2>
      <button class="small end" autofocus on.click={on.back()}>"Back to editing"</button>
    </div>
    <div><Terms contract={contract}/></div>
    if latest != begun_from or (@asked is some(shown) and shown.number != begun_from + 1) {
      <p class="alert warning" role="alert">
        "This contract has changed since you began. Go back, and check yours against the current version below."
      </p>
    } else if @asked.failure is some(refusal) {
      <p class="alert warning" role="alert">{refusal.message}</p>
    } else if @asked is some(shown) {
      <Decision shown={shown} on.saved={await on.saved()}/>
    }
  </div>
}

view Decision(shown: Preview, on.saved) {
  live decision = calls.deciding_on(shown)

  fn save() {
    await Server.contracts.save(@decision.seen)
    await on.saved()
  }

  <NetChange changes={shown.changes}/>
  <Regrades
    changes={shown.changes}
    with_payroll={shown.with_payroll}
    if_none="No day's pay would change."
  />
  if not shown.with_payroll.is_empty() {
    <p class="muted">"The next pay run will correct the days that payroll already has."</p>
  }
  <div><button class="primary" on.click={await save()}>"Save this contract"</button></div>
}
