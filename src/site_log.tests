import test_tabs { BrowserTab, css, open_blank_tab }
import time
import server/scenarios { kill, start, wait }
import ./account { sign_in_by_form, signed_in }
import ./helpers { holder, lena_and_ann, new_site }
import ./main { play, play_after }
import ./old_data { save_old_log }
import ./people

with scenarios

// Each row without its time, oldest first.
fn rows(tab: BrowserTab) -> List<Text> {
  cells = tab.texts(css("tbody td"))
  List.filled_by(cells.size / 5, row => cells[row * 5 + 1..row * 5 + 5].join(" / ")).reversed()
}

test "the log tells the story of a pass, and only to coordinators" with test_tabs {
  play(() => {
    site = new_site()
    (lena, ann) = (site.leader("Lena", [site.saw], 1), holder("Ann", site.saw))
    max = site.leader("Max", [site.saw, site.scaffold], 2)
    lena.check_out()
    max.check_out()
    max.confirm_tool_down(1)
    ann.end_pass(1)
    tab = site.admin.open_tab("/log")
    expect rows(tab) == [
      "Lena / Training changed / Saw, limit 1 / Admin",
      "Lena / Checked in / Main site / Lena",
      "Ann / Requested / Main site: Saw #1 / Ann",
      "Ann / Covered / Main site: Saw #1, with Lena / Ann",
      "Max / Training changed / Saw, Scaffold, limit 2 / Admin",
      "Max / Checked in / Main site / Max",
      "Lena / Checked out / Main site / Lena",
      "Ann / Moved / Main site: Saw #1, with Max / Lena",
      "Max / Checked out / Main site / Max",
      "Ann / Told to stop / Main site: Saw #1 / Max",
      "Ann / Tool down / Main site: Saw #1 / Max",
      "Ann / Pass ended / Main site: Saw #1 / Ann",
    ]

    today = Server.site_log.for_day(Clock.now() - 1h, Clock.now() + 1h)
    expect lena.client.send(today) fails e and e.kind is :forbidden
  })
}

test "disabling a leader is logged with all that follows from it" with test_tabs {
  play(() => {
    (site, lena, _) = lena_and_ann()
    entry_count = site.log().size
    site.admin.send(Server.people.set_disabled(lena.id, true))
    expect rows(site.admin.open_tab("/log"))[entry_count..] == [
      "Lena / Checked out / Main site / Admin",
      "Lena / Training changed / No longer a leader / Admin",
      "Ann / Told to stop / Main site: Saw #1 / Admin",
    ]
  })
}

test "the log is divided into the reader's days" with test_tabs {
  play(() => {
    site = new_site()
    _ = holder("Ann", site.saw)
    kill()
    wait(13h)
    start([])

    // Both are on March 1 in UTC, at 09:00 and 22:00.
    tab = open_blank_tab()
    tab.set_time_zone("Asia/Tokyo")
    tab.visit("/log")
    sign_in_by_form(tab, "admin", "a-password")
    expect tab.value("Day") == "2027-03-02"
    expect rows(tab) == ["Ann / Pass ended / Main site: Saw #1 / Time limit"]
    expect tab.texts(css("tbody td"))[0].starts_with("7:00")
    tab.type("Day", "2027-03-01")
    expect rows(tab) == ["Ann / Requested / Main site: Saw #1 / Ann"]
    tab.type("Day", "2027-02-28")
    expect tab.is_visible("Nothing happened on this day.")
  })
}

test "a change of name shows on the board, and the log keeps the old one" with test_tabs {
  play(() => {
    site = new_site()
    tab = holder("Ann", site.saw).client.open_tab("/account")
    tab.type("Your name on the board", "Ann B.")
    tab.click("Change name")
    expect site.line() == "Ann B. paused"
    expect rows(site.admin.open_tab("/log"))
      == ["Ann / Requested / Main site: Saw #1 / Ann", "Ann B. / Renamed / Was Ann / Ann B."]
  })
}

test "inviting someone again under another name is logged as a change of name" with test_tabs {
  play(() => {
    site = new_site()
    site.admin.send(Server.people.invite("Ann", "ann@example.com", :volunteer))
    site.admin.send(Server.people.invite("Zoe", "ann@example.com", :volunteer))
    expect rows(site.admin.open_tab("/log")) == ["Zoe / Renamed / Was Ann / Admin"]
  })
}

fn people_on(tab: BrowserTab) -> List<Text> { tab.texts(css("tbody td:nth-child(2)")) }

test "a large day opens a part at a time, from either end" with test_tabs {
  set_time_limit(2m)

  // P0 is on the day before, and three of these make a part.
  play_after(
    () => save_old_log(List.filled(9, 340_000), Moment.epoch() + 24h - 1m),
    () => {
      start([])
      tab = signed_in("admin").open_tab("/log")
      tab.type("Day", "1970-01-02")
      expect people_on(tab) == ["P8", "P7", "P6"] and tab.is_disabled("Newer")
      tab.click("Older")
      expect people_on(tab) == ["P5", "P4", "P3"]
      expect tab.has_text(css(".log-parts"), "Entries 4 to 6 of this day's 8.")
      tab.click("Older")
      expect people_on(tab) == ["P2", "P1"] and tab.is_disabled("Older")
      tab.click("Newest")
      expect people_on(tab) == ["P8", "P7", "P6"]
      tab.click("Oldest")
      expect people_on(tab) == ["P3", "P2", "P1"]
      tab.click("Newer")
      expect people_on(tab) == ["P6", "P5", "P4"]
      expect tab.has_text(css(".log-parts"), "Entries 3 to 5 of this day's 8.")

      tab.type("Day", "1970-01-01")
      expect people_on(tab) == ["P0"] and tab.count(css(".log-parts")) == 0
    },
  )
}

test "the screen says from when the log is complete, and calls no dropped day quiet"
    with test_tabs {
  set_time_limit(2m)

  // P0 and P1 don't fit. P1 was the only entry of January 2, at its very start.
  play_after(
    () => save_old_log(List.filled(82, 1_000_000), apart: 24h),
    () => {
      start([])
      tab = signed_in("admin").open_tab("/log")
      for (day, has_gone) in [("1969-12-31", true), ("1970-01-02", true), ("2027-03-01", false)] {
        tab.type("Day", day)
        expect tab.has_text(css("main .alert"), "The log is complete from Jan 2, 1970, 12:00:01")
        expect tab.is_visible("The log no longer goes back this far.") == has_gone
        expect tab.is_visible("Nothing happened on this day.") != has_gone
      }
    },
  )
}

test "a small log loses nothing, however old it is" with test_tabs {
  set_time_limit(2m)
  two_years_ago = time.parse("2025-03-01T00:00:00Z") else panic("that's a time")
  play_after(
    () => save_old_log(List.filled(1_000, 120), two_years_ago),
    () => {
      start([])
      site = new_site()
      (_, tab) = (holder("Ann", site.saw), site.admin.open_tab("/log"))
      part = site.admin.send(Server.site_log.for_day(two_years_ago, two_years_ago + 24h))
      expect part.entries.size == 1_000
      tab.type("Day", "2025-03-01")
      expect people_on(tab)[0] == "P999" and tab.count(css("main .alert, .log-parts")) == 0
    },
  )
}

test "another part opens at its first page, and another day keeps the search" with test_tabs {
  set_time_limit(2m)
  play_after(
    () => save_old_log(List.filled(80, 25_000)),
    () => {
      start([])
      tab = signed_in("admin").open_tab("/log")
      tab.type("Day", "1970-01-01")
      tab.click("Next page")
      tab.click("Older")
      expect people_on(tab)[0] == "P39"

      tab.type(css("[type=search]"), "P77")
      wait(1s)

      // Typing would clear the field first, which the date picker doesn't.
      for key in ["up", "down"] { tab.press_in("Day", key) }

      expect people_on(tab) == ["P77"]
    },
  )
}
