// Where a member logs a sighting, and corrects or withdraws one of theirs.
import calls { Edit }
import drafts
import editing { Draft }
import router
import widgets/dialog
import widgets/toasts
import ../../share/sighting { Report }
import ../../src/account
import ../../src/guide
import ../../src/sightings
import ./change_watch { ChangedFields, Press, watch_changes }
import ./layout { FormLayout }
import ./report_fields { ReportFields, report_parts }
import ./today

fn finish(message: Str) {
  toasts.show(message, kind: :success)
  router.push("/sightings")
}

view LogScreen(species_id: Text? = none) at "/log" in FormLayout {
  live member = await Server.account.member()
  live listings = await Server.guide.list()
  var draft = Draft<Report>.blank().preset((edit new) => {
    new.species_id.set(species_id)
    new.date.set(today.date)
  })

  <title>"Log a sighting"</title>
  <h1>"What have you seen?"</h1>
  <form
    class="card"
    edits={edit @draft}
    key={species_id else ""}
    on.submit={
      _ = await Server.sightings.log(form)
      finish("Your sighting has been logged. Thank you, {@member.name}!")
    }
  >
    <drafts.Autosave name="sighting {species_id else ""}"/>
    <ReportFields report={edit @draft} listings={@listings}/>
    <footer>
      <button
        type="button"
        on.click={
          form.reset()
          router.push("/sightings")
        }
      >
        "Cancel"
      </button>
      <button class="primary">"Log it"</button>
    </footer>
  </form>
}

view CorrectionScreen(id: Text) at "/sightings/{id}" in FormLayout {
  live report = await Server.sightings.own_report(id)
  live listings = await Server.guide.list()
  live decision = calls.deciding_on(@report)
  var draft = Draft.of(@report)
  live watch = watch_changes("correction", report_parts(@report))

  fn correct(press: Press, change: Edit<Report>) {
    await @watch.save(press, () => { _ = await Server.sightings.correct(id, change) })
  }

  fn withdraw() {
    detail = "If it has extended a season, that extension stays."
    if await dialog.confirm(
      "Withdraw this sighting?",
      detail,
      accept: "Withdraw it",
      is_destructive: true,
    ) {
      await Server.sightings.withdraw(id, @decision.seen)
      finish("Your sighting has been withdrawn.")
    }
  }

  <title>"Correct your sighting"</title>
  <h1>"Correct your sighting"</h1>
  <form
    class="card"
    edits={edit @draft}
    key={id}
    on.submit={
      await correct(@watch.press(), form)
      finish("Your sighting has been corrected.")
    }
  >
    <drafts.Autosave name={@watch.draft_name}/>
    <ReportFields report={edit @draft} listings={@listings}/>
    <ChangedFields watch={@watch}/>
    <footer>
      <button
        type="button"
        on.click={
          form.reset()
          router.push("/sightings")
        }
      >
        "Cancel"
      </button>
      <button class="primary">"Save"</button>
    </footer>
  </form>
  <div class="row">
    <button class="ghost danger" on.click={await withdraw()}>"Withdraw this sighting"</button>
  </div>
}
