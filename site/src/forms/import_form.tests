import test_tabs { BrowserTab, css }
import ../register/edits { importing, sheet }
import ../register/records { Person }
import ../ui/steps { open_small_office }

with test_tabs

fn paste(tab: BrowserTab, text: Str) {
  tab.click("Import")
  tab.type(css("textarea"), text)
}

// Pastes these rows under the usual heading, and returns each sentence of the preview.
fn preview(tab: BrowserTab, rows: [Text]) -> List<Text> {
  paste(tab, sheet(rows))
  tab.texts(css(".additions li, .forecast"))
}

test "an inventory adds what's new, and leaves the rest alone" {
  tab = open_small_office("/installations")
  paste(
    tab,
    """
      Program, Edition, computer, User
      draw, 2020, LOBBY, Cy
      Write, 10, Cy-desk,
      Write, 9, Cy-desk, Cy
      Write, 9, cy-desk, Cy
      Draw, 2016, Ann-tablet, ann
      ,,,
      ,,Spare,
      """.replace(",", each(",", "\t")),
  )
  expect tab.texts(css(".additions li")) == [
    "Adds 1 person, 3 computers and 3 installations. Nothing is removed.",
    "Draw will have these editions, oldest first: 2016, 2020, 2024.",
    "Write will have these editions, oldest first: 9, 10.",
    "The user of LOBBY isn't changed.",
  ]
  expect tab.texts(css(".forecast")) == ["The shortfall goes from 0 to 2."]
  tab.click("Add to register")
  expect steps.rows(tab).has("Draw 2016 | Ann-tablet | Ann | Named")
  tab.click(css("header nav .badge"))
  expect steps.rows(tab)
    == ["Write 9 | Cy-desk | Cy | Uncovered", "Write 10 | Cy-desk | Cy | Uncovered"]
}

test "the preview says once that a name was read as no user" {
  tab = open_small_office("/installations")
  expect preview(tab, ["K1,Shared,Draw,2024", "K2,shared,Draw,2024", "K3,SHARED,Draw,2024"]) == [
    "Adds 0 people, 3 computers and 3 installations. Nothing is removed.",
    "“Shared” was read as no user.",
    "The shortfall goes from 0 to 3.",
  ]
}

test "a name that means no user neither takes a computer nor disputes one" {
  tab = open_small_office("/installations")
  rows: List<Text> = ["Tab,Administrator,Draw,2024", "Tab,Ann,Draw,2024", "Lobby,Shared,Draw,2020"]
  expect preview(tab, rows) == [
    "Adds 0 people, 1 computer and 1 installation. Nothing is removed.",
    "“Shared”, “Administrator” were read as no user.",
    "The shortfall stays at 0.",
  ]
  tab.click("Add to register")
  expect steps.rows(tab).has("Draw 2024 | Tab | Ann | Named")
}

test "a person who is already called Guest is still that person" {
  tab = open_small_office("/installations", [:save_person(none, Person { name: "Guest" })])
  expect preview(tab, ["K1,guest,Draw,2024"]) == [
    "Adds 0 people, 1 computer and 1 installation. Nothing is removed.",
    "The shortfall goes from 0 to 1.",
  ]
  tab.click("Add to register")
  expect steps.rows(tab).has("Draw 2024 | K1 | Guest | Uncovered")
}

test "a new computer with several users is shared, whoever comes first" {
  order = each("Ann Bo Cy", "Ann Cy Bo", "Bo Ann Cy", "Bo Cy Ann", "Cy Ann Bo", "Cy Bo Ann")
  tab = open_small_office("/installations")
  expect preview(tab, order.words().list().map(user => "Hot,{user},Draw,2024")) == [
    "Adds 0 people, 1 computer and 1 installation. Nothing is removed.",
    "Hot will be shared, because several people use it.",
    "The shortfall goes from 0 to 1.",
  ]
  tab.click("Add to register")
  expect steps.rows(tab).has("Draw 2024 | Hot | Shared | Uncovered")
}

test "the preview names each newly shared computer once, and a listed one keeps its user" {
  tab = open_small_office("/installations")
  rows: List<Text> = [
    "Hot,Ann,,", "HOT,Bo,,", "Tab,Cy,,", "Tab,Di,,", "Bo-desk,Ann,,", "Bo-desk,Bo,,",
    "Own,Cy,,", "Own,,,", "Own,CY,,",
  ]
  expect preview(tab, rows) == [
    "Adds 1 person, 3 computers and 0 installations. Nothing is removed.",
    "Hot, Tab will be shared, because several people use each.",
    "The user of Bo-desk isn't changed.",
    "The shortfall stays at 0.",
  ]
}

test "the page's own export adds nothing when it's imported" {
  tab = open_small_office("/installations")
  tab.click("Export CSV")
  paste(tab, tab.downloads()[0].text())
  expect tab.texts(css(".additions li"))
    == ["Adds 0 people, 0 computers and 0 installations. Nothing is removed."]
}

test "an inch mark is an ordinary character, and survives an export" {
  tab = open_small_office("/installations")
  paste(tab, sheet([`27" iMac,Ann,Draw,2024`]).replace(",", each(",", "\t")))
  expect tab.texts(css(".forecast")) == ["The shortfall stays at 0."]
  tab.click("Add to register")
  expect steps.rows(tab).has(`Draw 2024 | 27" iMac | Ann | Named`)

  tab.click("Export CSV")
  paste(tab, tab.downloads()[0].text())
  expect tab.texts(css(".additions li"))
    == ["Adds 0 people, 0 computers and 0 installations. Nothing is removed."]
}

test "an inventory that can't be read says where the mistake is" {
  (text, reason) = each(
    ("Computer,Program\nPC,Draw", "The first line has no Edition column."),
    ("Computer,Program,Edition\nPC,Draw,1\n,Draw,1", "Line 3 has no computer."),
    ("Computer,Program,Edition\nPC,Draw,", "Line 2 needs both a program and an edition."),
  )
  tab = open_small_office("/installations")
  paste(tab, text)
  expect tab.is_visible(reason) and tab.is_disabled("Add to register")
}

test "a repeated heading is skipped, in either mode" {
  set_time_limit(120s)
  tab = open_small_office("/installations")
  rows: List<Text> = ["K1,Cy,Draw,2024", "computer, USER ,Program,Edition", "K2,Di,Draw,2024"]
  expect preview(tab, rows) == [
    "Adds 2 people, 2 computers and 2 installations. Nothing is removed.",
    "The shortfall goes from 0 to 2.",
  ]
  tab.click("Add to register")
  _ = preview(tab, rows)
  tab.click("Update to match")
  expect tab.is_disabled("Update register") and tab.is_visible("Nothing would change.")
}

test "a heading with its columns in another order is refused, in either mode" {
  set_time_limit(120s)
  (mode, submit) = each(("Add only", "Add to register"), ("Update to match", "Update register"))
  tab = open_small_office("/installations")
  before = tab.stored(:unsent, "register")
  _ = preview(tab, ["K1,Cy,Draw,2024", "User,Computer,Program,Edition", "Di,K2,Draw,2024"])
  tab.click(mode)
  expect tab.texts(css("dialog .alert"))
    == ["Line 3 is a heading, but its columns aren't the first line's, in the same order."]
  expect tab.is_disabled(submit) and tab.stored(:unsent, "register") == before
}

test "a user column under another heading is ignored" {
  tab = open_small_office("/installations")
  paste(tab, "Computer;Username;Program;Edition\nAnn-tab;Ann;Draw;2024")
  expect tab.texts(css(".additions li"))
    == ["Adds 0 people, 1 computer and 1 installation. Nothing is removed."]
  tab.click("Add to register")
  expect steps.rows(tab).has("Draw 2024 | Ann-tab | Shared | Uncovered")
  expect tab.texts(css("header nav .badge")) == ["1"]
}

test "a name with other inner spaces is another person, and one with outer spaces isn't" {
  tab = open_small_office("/installations", [importing(["K1,Cy Lee,Draw,2024"])])
  expect preview(tab, ["K2,Cy  Lee,Draw,2024", "K3, cy lee ,Draw,2024"]) == [
    "Adds 1 person, 2 computers and 2 installations. Nothing is removed.",
    "The shortfall goes from 1 to 3.",
  ]
}
