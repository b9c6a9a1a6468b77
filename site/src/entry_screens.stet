// Where editors add an entry, and edit one.
import calls { Edit }
import drafts
import editing { Draft }
import form_state
import router
import widgets/dialog
import widgets/toasts
import ../../share/species { Details }
import ../../src/account
import ../../src/entries { NewEntry }
import ../../src/guide { Listing }
import ./change_watch { ChangedFields, Press, watch_changes }
import ./entry_fields {
  DetailsFields, SeasonFields, SeasonRow, add_first_row, details_parts, rows_for, seasons_part,
}
import ./layout { FormLayout }
import ./wording { SeasonDates, seasons_are }

view EditorLayout(children: view()) in FormLayout {
  live member = await Server.account.member()

  if @member.is_editor { children() } else { <h1>"Only editors can change the guide."</h1> }
}

data TypedEntry { details: Details, seasons: List<SeasonRow> }

view NewEntryScreen() at "/new-entry" in EditorLayout {
  var draft = Draft<TypedEntry>.blank().preset((edit new) => add_first_row(edit new.seasons))

  fn add(typed: TypedEntry) -> Text {
    seasons = typed.seasons.map(row => row.dates)
    await Server.entries.add(NewEntry { details: typed.details, seasons })
  }

  <title>"Add a species"</title>
  <h1>"Add a species"</h1>
  <form
    class="card"
    edits={edit @draft}
    key="new"
    on.submit={
      id = await add(form)
      form.reset()
      router.push("/guide/{id}")
    }
  >
    <drafts.Autosave name="entry"/>
    <DetailsFields details={edit @draft.details}/>
    <h2>"Season"</h2>
    <SeasonFields rows={edit @draft.seasons} kind={@draft.details.kind.value() else :flower}/>
    <footer>
      <button
        type="button"
        on.click={
          form.reset()
          router.push("/guide")
        }
      >
        "Cancel"
      </button>
      <button class="primary">"Add to the guide"</button>
    </footer>
  </form>
}

view EditEntryScreen(id: Text) at "/guide/{id}/edit" in EditorLayout {
  live listing = await Server.guide.one(id)
  live is_removable = Server.entries.is_removable(id)

  <title>"Edit {@listing.details.name}"</title>
  <hgroup>
    <h1>"Edit {@listing.details.name}"</h1>
    <p><a href="/guide/{id}">"Back to the entry"</a></p>
  </hgroup>
  <DetailsForm listing={@listing}/>
  <ReprintForm listing={@listing}/>
  if @is_removable == true { <RemoveButton listing={@listing}/> }
}

view DetailsForm(listing: Listing) {
  var draft = Draft.of(listing.details)
  live watch = watch_changes("details", details_parts(listing.details))

  fn describe(press: Press, change: Edit<Details>) {
    await @watch.save(press, () => { _ = await Server.entries.describe(listing.id, change) })
  }

  <form
    class="card"
    edits={edit @draft}
    key={listing.id}
    on.submit={
      await describe(@watch.press(), form)
      toasts.show("The entry has been saved.", kind: :success)
    }
  >
    <drafts.Autosave name={@watch.draft_name}/>
    <DetailsFields details={edit @draft}/>
    <ChangedFields watch={@watch}/>
    <footer><button class="primary">"Save"</button></footer>
  </form>
}

view ReprintForm(listing: Listing) {
  var draft = Draft.of(rows_for(listing.seasons, listing.printed))
  live watch = watch_changes("season", [seasons_part(listing.seasons)])

  // Taking an Edit is what stops the form to point out someone else's change.
  fn reprint(press: Press, change: Edit<List<SeasonRow>>) {
    typed = form_state.typed(change).map(row => row.dates)
    retyped = Edit.of(listing.seasons.list, typed)
    await @watch.save(press, () => { _ = await Server.entries.reprint(listing.id, retyped) })
  }

  <form
    class="card"
    edits={edit @draft}
    key={listing.id}
    on.submit={
      await reprint(@watch.press(), form)
      form.reset()
      toasts.show("The season has been saved.", kind: :success)
    }
  >
    <hgroup>
      <h2>"Reprint the season"</h2>
      <p>
        "Use this to mend a mistake. New dates replace the printed ones, and any days that sightings have added."
      </p>
    </hgroup>
    <drafts.Autosave name={@watch.draft_name}/>
    <SeasonFields rows={edit @draft} kind={listing.details.kind}/>
    if @watch.has_news {
      <p class="alert warning" role="status">
        <span>
          "The {seasons_are(listing.seasons)} now "<SeasonDates seasons={listing.seasons}/>"."
        </span>
      </p>
    }
    <footer><button>"Reprint"</button></footer>
  </form>
}

view RemoveButton(listing: Listing) {
  live decision = calls.deciding_on(listing.details)

  fn remove() {
    question = "Remove {listing.details.name} from the guide?"
    if await dialog.confirm(question, accept: "Remove", is_destructive: true) {
      await Server.entries.remove(listing.id, @decision.seen)
      router.push("/guide")
    }
  }

  <div class="row">
    <button class="ghost danger" on.click={await remove()}>"Remove this entry"</button>
  </div>
}
