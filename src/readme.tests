// README.md's example, step by step, with the figures that it gives.
import test_tabs { BrowserTab, css, open_tab }
import server/scenarios { checkpoint }
import ./account { mailed_code, sign_in_by_form, signed_in }
import ./main { play }

with scenarios, test_tabs

test "the README's example goes from a new server to a paid birthday" {
  play(() => {
    admin = signed_in("admin").open_tab("/")
    add_roots(admin)
    ann = invite_ann(admin)

    ann.click("Plots")
    submit(ann, "Add a plot", [("Name", "Ridge")], "Save")
    planting = [("Species", "Acacia"), ("Trees planted", "1000"), ("Planted on", "2026-02-01")]
    submit(ann, "Record a planting", planting, "Save")
    expect ann.is_visible("Awaiting approval") and figures(ann) == ["0", "$0.00", "$0.00", "$0.00"]

    admin.visit("/review")
    expect figures(admin) == ["1,000", "$2,500.00", "$3,000.00"]
    expect admin.has_text(css(".alert"), "recorded 393 days after its date")
    admin.click("Approve Ridge, Group 1")
    admin.click("Approve it")
    ann.reload()
    expect figures(ann) == ["1,000", "$0.00", "$0.00", "$2,500.00"] and ann.is_visible("Count due")

    submit(ann, "Hand in Group 1's 1st count", [("Trees alive", "800")], "Hand in")
    admin.reload()
    expect figures(admin) == ["800", "200", "$400.00"]
    admin.click("Accept Ridge, Group 1")
    admin.click("Accept it")

    admin.click("Grants")
    expect admin.texts(css(".to-pay strong")) == ["$400.00"]
    submit(admin, "Record a payment to Roots", [("Reference", "TR-1")], "Record $400.00")

    ann.reload()
    expect ann.texts(css(".birthday .badge"))[0] == "Paid"
    ann.click("Overview")
    expect figures(ann)
      == ["800", "$400.00", "$0.00", "$1,600.00", "$3,000.00", "$2,000.00", "$1,000.00"]
    expect ann.texts(css(".grant-parts dd")) == ["$400.00", "$0.00", "$1,600.00", "$500.00"]
  })
}

fn add_roots(admin: BrowserTab) {
  admin.click("Partners")
  terms = [
    ("Name", "Roots"),
    ("1st birthday", "0.50"),
    ("2nd birthday", "0.75"),
    ("3rd birthday", "1.25"),
    ("Budget", "3000"),
  ]
  submit(admin, "Add a partner", terms, "Save")
}

// Returns her tab, in a browser of her own, once she has signed in.
fn invite_ann(admin: BrowserTab) -> BrowserTab {
  since = checkpoint()
  admin.click("People")
  who = [("Their name", "Ann"), ("Their email", "ann@example.com"), ("Their partner", "Roots")]
  submit(admin, "Invite someone", who, "Invite")
  ann = open_tab("/reset#{mailed_code("ann", since)}", browser: "private")
  ann.type("Password", "a-password")
  ann.click("Set password")
  ann.click("Sign in with it")
  sign_in_by_form(ann, "ann", "a-password")
  ann
}

// Opens a dialog by one button, fills in its fields, and sends it by another.
fn submit(tab: BrowserTab, opener: Str, fields: [(Str, Str)], sender: Str) {
  tab.click(opener)
  for (label, typed) in fields { tab.type(label, typed) }
  tab.click(sender)
}

fn figures(tab: BrowserTab) -> List<Text> { tab.texts(css(".stats dd:first-of-type")) }
