// An invitation stops working once its sender is disabled or demoted.
import test_tabs { css }
import server/scenarios { TestClient, anonymous, checkpoint, kill, start, wait }
import ./account { mailed_code, signed_in }
import ./main { play }
import ./people { invited }
import ./reset
import ./roles { Role }

with scenarios, test_tabs

// Returns the code in the link that they're mailed.
fn invite(sender: TestClient, name: Str, role: Role = :member) -> Text {
  since = checkpoint()
  sender.send(Server.people.invite(name, "{name}@example.com", role))
  mailed_code(name, since)
}

// Opens the link, and returns whether it worked.
fn accept(code: Str) -> Bool {
  anonymous().post_call(Server.reset.set_password(code, "a-password")).status() == 200
}

fn names_in_club(staff: TestClient) -> List<Text> {
  staff.send(Server.people.list()).map(it => it.name).sorted()
}

test "removing an admin deletes just their unused invitations, for good" {
  play(() => {
    (first, (second, _)) = (signed_in("admin"), invited("second", :admin))
    (a, b, _) = (invite(second, "a", :admin), invite(second, "b"), invite(second, "c"))
    expect accept(b)
    (d, c) = (invite(first, "d"), invite(first, "c"))
    kill()
    start([])

    tab = first.open_tab("/people")
    (removal, undoing) = each(
      ("Disable second@example.com", "Enable second@example.com"),
      ("Make second@example.com editor", "Make second@example.com admin"),
      ("Make second@example.com member", "Make second@example.com admin"),
    )
    tab.click(removal)
    expect not accept(a)
    expect tab.is_visible("Their unused invitation to a@example.com has been deleted.")
    expect not tab.has_text(css(".list"), "a@example.com")

    tab.click(undoing)
    since = checkpoint()
    wait(15m)
    anonymous().send(Server.reset.send_link("a@example.com"))
    wait(1m)
    expect since.outgoing_calls("MAIL a@example.com").is_empty() and not accept(a)
    expect names_in_club(first) == ["Admin", "b", "c", "d", "second"]
    expect accept(c) and accept(d)
    expect signed_in("b").send(Server.account.member()).name == "b"
  })
}

test "an editor's invitation still works once they're made an admin" {
  play(() => {
    (eve, _) = invited("eve", :editor)
    code = invite(eve, "e")
    signed_in("admin").open_tab("/people").click("Make eve@example.com admin")
    expect eve.send(Server.account.member()).is_admin and accept(code)
  })
}
