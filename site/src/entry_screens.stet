// Where editors add an entry, and edit one.
import calls
import drafts
import editing { Draft }
import router
import widgets/dialog
import widgets/toasts
import ../../src/account
import ../../src/entries { NewEntry }
import ../../src/guide { Listing }
import ./entry_fields { DetailsFields, SeasonFields }
import ./layout { FormLayout }

view EditorLayout(children: view()) in FormLayout {
  live member = await Server.account.member()

  if @member.is_editor { children() } else { <h1>"Only editors can change the guide."</h1> }
}

view NewEntryScreen() at "/new-entry" in EditorLayout {
  var draft = Draft<NewEntry>.blank()

  <title>"Add a species"</title>
  <h1>"Add a species"</h1>
  <form
    class="card"
    edits={edit @draft}
    key="new"
    on.submit={
      id = await Server.entries.add(form)
      router.push("/guide/{id}")
    }
  >
    <drafts.Autosave name="entry"/>
    <DetailsFields details={edit @draft.details}/>
    <h2>"Season"</h2>
    <SeasonFields dates={edit @draft.season} kind={@draft.details.kind.value() else :flower}/>
    <footer>
      <button
        type="button"
        on.click={
          form.reset()
          router.push("/guide")
        }
      >
        "Cancel"
      </button>
      <button class="primary">"Add to the guide"</button>
    </footer>
  </form>
}

view EditEntryScreen(id: Text) at "/guide/{id}/edit" in EditorLayout {
  live listing = await Server.guide.one(id)
  live is_removable = Server.entries.is_removable(id)

  <title>"Edit {@listing.details.name}"</title>
  <hgroup>
    <h1>"Edit {@listing.details.name}"</h1>
    <p><a href="/guide/{id}">"Back to the entry"</a></p>
  </hgroup>
  <DetailsForm listing={@listing}/>
  <ReprintForm listing={@listing}/>
  if @is_removable == true { <RemoveButton listing={@listing}/> }
}

view DetailsForm(listing: Listing) {
  var draft = Draft.of(listing.details)

  <form
    class="card"
    edits={edit @draft}
    key={listing.id}
    on.submit={
      await Server.entries.describe(listing.id, form)
      toasts.show("The entry has been saved.", kind: :success)
    }
  >
    <drafts.Autosave name="details"/>
    <DetailsFields details={edit @draft}/>
    <footer><button class="primary">"Save"</button></footer>
  </form>
}

view ReprintForm(listing: Listing) {
  var draft = Draft.of(listing.seasons.list[0])

  <form
    class="card"
    edits={edit @draft}
    key={listing.id}
    on.submit={
      await Server.entries.reprint(listing.id, form)
      toasts.show("The season has been saved.", kind: :success)
    }
  >
    <hgroup>
      <h2>"Reprint the season"</h2>
      <p>
        "Use this to mend a mistake. New dates replace the printed ones, and any days that sightings have added."
      </p>
    </hgroup>
    <drafts.Autosave name="season"/>
    <SeasonFields dates={edit @draft} kind={listing.details.kind}/>
    <footer><button>"Reprint"</button></footer>
  </form>
}

view RemoveButton(listing: Listing) {
  live decision = calls.deciding_on(listing.details)

  fn remove() {
    question = "Remove {listing.details.name} from the guide?"
    if await dialog.confirm(question, accept: "Remove", is_destructive: true) {
      await Server.entries.remove(listing.id, @decision.seen)
      router.push("/guide")
    }
  }

  <div class="row">
    <button class="ghost danger" on.click={await remove()}>"Remove this entry"</button>
  </div>
}
