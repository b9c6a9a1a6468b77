// The address of whoever logged a sighting, which only editors are shown.
import ../../src/authors

// Fills `emails`, by sighting, and leaves the last ones there until new ones have come. This draws
// nothing. It's a view so that only an editor's page runs its query.
pub view EmailLookup(sighting_ids: List<Text>, edit emails: Map<Text, Text>) {
  live found = Server.authors.emails(sighting_ids)

  task pass_on {
    restart on @found

    if @found is some(latest) { @emails = latest }
  }
}

// This has a line and a look of its own, so a name can't pass for it.
pub view AuthorEmail(email: Text?) { <small class="author-email">{email else "…"}</small> }
