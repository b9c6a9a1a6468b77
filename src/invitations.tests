// An invitation stops working once it's deleted, or its sender is disabled or demoted.
import test_tabs { BrowserTab, css }
import server/scenarios { Reply, TestClient, anonymous, checkpoint, kill, start, wait }
import ./account
import ./helpers {
  disable_and_hide, id_of, joined, joined_by_invitation, mailed_code, new_club, race,
  send_invitation, signed_in, use_invitation,
}
import ./main { play }
import ./people
import ./reset
import ./roles { Role }

with scenarios, test_tabs

fn names_in_club(staff: TestClient) -> List<Text> {
  staff.send(Server.people.list()).map(it => it.name).sorted()
}

test "a deleted invitation frees its address, and a member's address can't be invited" {
  play(() => {
    (tab, since) = (new_club().eve.open_tab("/people"), checkpoint())
    invite_by_form(tab, "Gus", "gus@example.com")
    code = mailed_code("gus", since)
    tab.click("Delete gus@example.com")
    expect not tab.has_text(css(".list"), "gus@example.com") and not use_invitation(code)
    expect not joined("gus").send(Server.account.member()).is_editor

    invite_by_form(tab, "Someone else", "ann@example.com")
    expect tab.is_visible("That name or email address already has an account.")
    expect signed_in("ann").send(Server.account.member()).name == "ann"
  })
}

fn invite_by_form(tab: BrowserTab, name: Str, email: Str) {
  tab.type("Their name", name)
  tab.type("Their email", email)
  tab.click("Invite")
}

test "removing an admin deletes just their unused invitations, for good" {
  play(() => {
    (first, (second, _)) = (signed_in("admin"), joined_by_invitation("second", :admin))
    (a, b, _) = (
      send_invitation(second, "a", :admin),
      send_invitation(second, "b"),
      send_invitation(second, "c"),
    )
    expect use_invitation(b)
    (d, c) = (send_invitation(first, "d"), send_invitation(first, "c"))
    kill()
    start([])

    tab = first.open_tab("/people")
    (removal, undoing) = each(
      ("Disable second@example.com", "Enable second@example.com"),
      ("Make second@example.com editor", "Make second@example.com admin"),
      ("Make second@example.com member", "Make second@example.com admin"),
    )
    tab.click(removal)
    expect not use_invitation(a)
    expect tab.is_visible("Their unused invitation to a@example.com has been deleted.")
    expect not tab.has_text(css(".list"), "a@example.com")

    tab.click(undoing)
    since = checkpoint()
    wait(15m)
    anonymous().send(Server.reset.send_link("a@example.com"))
    wait(1m)
    expect since.outgoing_calls("MAIL a@example.com").is_empty() and not use_invitation(a)
    expect names_in_club(first) == ["Admin", "b", "c", "d", "second"]
    expect use_invitation(c) and use_invitation(d)
    expect signed_in("b").send(Server.account.member()).name == "b"
  })
}

test "an editor's invitation still works once they're made an admin" {
  play(() => {
    (eve, _) = joined_by_invitation("eve", :editor)
    code = send_invitation(eve, "e")
    signed_in("admin").open_tab("/people").click("Make eve@example.com admin")
    expect eve.send(Server.account.member()).is_admin and use_invitation(code)
  })
}

test "the message names every address, even one that has been disabled and hidden" {
  play(() => {
    (admin, (eve, _)) = (signed_in("admin"), joined_by_invitation("eve", :editor))
    _ = (send_invitation(eve, "a"), send_invitation(eve, "b"))
    disable_and_hide(eve, id_of(eve, "a"))
    tab = admin.open_tab("/people")
    tab.click("Disable eve@example.com")
    wait(1m)
    expect tab.is_visible(
      "Their unused invitations to a@example.com, b@example.com have been deleted."
    )
    expect names_in_club(admin) == ["Admin", "eve"]
  })
}

test "an invitation that's sent as its sender is removed doesn't outlast that" {
  play(() => {
    (admin, (flo, flo_id)) = (signed_in("admin"), joined_by_invitation("flo", :admin))
    is_demoted = each(false, true)
    simulate(only: [], () => {
      statuses = race(
        () => flo.post_call(Server.people.invite("a", "a@example.com", :admin)),
        () => remove(admin, flo_id, is_demoted),
      )
      expect statuses[0] is 200 | 401 | 403 and statuses[1] == 200
      expect names_in_club(admin) == ["Admin", "flo"]
    })
  })
}

test "of a link that's used as its sender is removed, either the account stays or the link fails" {
  play(() => {
    (admin, (flo, flo_id)) = (signed_in("admin"), joined_by_invitation("flo", :admin))
    (code, is_demoted) = (send_invitation(flo, "a"), each(false, true))
    simulate(only: [], () => {
      statuses = race(
        () => anonymous().post_call(Server.reset.set_password(code, "a-password")),
        () => remove(admin, flo_id, is_demoted),
      )
      expect statuses[0] is 200 | 400 and statuses[1] == 200
      expect names_in_club(admin).has("a") == (statuses[0] == 200)
    })
  })
}

fn remove(admin: TestClient, id: Str, is_demoted: Bool) -> Reply {
  if is_demoted {
    admin.post_call(Server.people.set_role(id, :editor))
  } else {
    admin.post_call(Server.people.set_disabled(id, true))
  }
}

// ## Against a plain list

type Sender = eve | flo
type Guest = gus | hal | ida

type Step =
  | invite(Sender, Guest, Role)
  | accept(Guest)
  | delete(Guest)
  | set_role(Sender, Role)
  | set_disabled(Sender, Bool)
  | restart

type Steps = List<Step> where it.size <= 16

data Account { id: Text, client: TestClient, role: Role }
data Unused { guest: Guest, sender: Sender, code: Text }

// An invitation works until it's used, replaced or deleted, or its sender is disabled or demoted.
fn expect_as_the_list_has_it(steps: [Step]) {
  admin = signed_in("admin")
  var accounts = [(Sender.eve, Role.editor), (Sender.flo, Role.admin)].map(((sender, role)) => {
    (client, id) = joined_by_invitation(sender.name, role)
    Account { id, client, role }
  })

  var unused = List<Unused>(), joined = List<Guest>(), codes = List<Text>()

  for step in steps {
    match step {
      :invite(sender, guest, role) => {
        since = checkpoint()
        inviting = Server.people.invite(guest.name, "{guest.name}@example.com", role)
        if accounts[Int(sender)].client.post_call(inviting).status() == 200 {
          code = mailed_code(guest.name, since)
          unused.retain(it => it.guest != guest)
          unused.push(Unused { guest, sender, code })
          codes.push(code)
        }
      }
      :accept(guest) => if unused.first_where(it => it.guest == guest) is some(invitation) {
        expect use_invitation(invitation.code)
        joined.push(guest)
        codes.retain(it => it != invitation.code)
        unused.retain(it => it.guest != guest)
      }
      :delete(guest) => if unused.any(it => it.guest == guest) {
        admin.send(Server.people.withdraw(id_of(admin, guest.name)))
        unused.retain(it => it.guest != guest)
      }
      :set_role(sender, role) => {
        edit account = accounts[Int(sender)]
        expect admin.post_call(Server.people.set_role(account.id, role)).status() == 200
        if Int(role) < Int(account.role) { unused.retain(it => it.sender != sender) }
        account.role = role
      }
      :set_disabled(sender, is_disabled) => {
        edit account = accounts[Int(sender)]
        expect admin.post_call(Server.people.set_disabled(account.id, is_disabled)).status() == 200
        if is_disabled {
          unused.retain(it => it.sender != sender)
        } else {
          account.client = signed_in(sender.name)
        }
      }
      :restart => {
        kill()
        start([])
      }
    }

    guests = (joined + unused.map(it => it.guest)).map(it => Text(it.name))
    expect names_in_club(admin) == (["Admin", "eve", "flo"] + guests).sorted()
  }

  for code in codes {
    expect use_invitation(code) == unused.any(it => it.code == code)
  }
}

test "just the invitations that the list has still work" (steps: Steps) {
  set_time_limit(2m)
  play(() => {
    expect_as_the_list_has_it(
      [Step.invite(:eve, :gus, :member), :invite(:flo, :hal, :admin)] + steps
    )
  })
}

test "any change to a sender's account ends their invitations just if it takes something away" {
  set_time_limit(2m)
  play(() => {
    change = each(Role.all.map(it => Step.set_role(:eve, it)) + [Step.set_disabled(:eve, true)])
    expect_as_the_list_has_it([
      :invite(:eve, :gus, :member),
      :invite(:flo, :hal, :member),
      :invite(:eve, :hal, :member),
      :invite(:flo, :ida, :admin),
      :set_role(:eve, each(Role.editor, Role.admin)),
      change,
    ])
  })
}
