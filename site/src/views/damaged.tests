import random
import test_tabs { BrowserTab, TabStorageArea, css, open_tab }
import ./helpers { download_by, go_to }
import ./stages { Stage }

with test_tabs

const cut_short = `{"notes":"2019-01-01 survey 1 at 50 ha","harvests":"2019-06-01;1;40`
const new_note = "2020-01-01 survey 2 at 5 ha"
const notice = "The saved records couldn't be read."

fn open_damaged(text: Str, area: TabStorageArea = :unsent) -> BrowserTab {
  tab = open_tab("/")
  tab.store(area, "records", text)
  tab.reload()
  tab
}

// Downloads each text that the page offers.
fn offered_by(tab: BrowserTab) -> List<Text> {
  List.filled_by(
    tab.count(css(".damaged")),
    at => download_by(tab, button_in(at, "Download the damaged text")).text,
  )
}

fn button_in(notice_at: Int, label: Str) -> Text {
  css(".damaged:nth-of-type({notice_at + 1}) button", text: label)
}

fn enter_new_records(tab: BrowserTab) {
  tab.click("Enter your own")
  tab.paste("Field notes", new_note)
}

fn notes_after_reload(tab: BrowserTab) -> Text {
  tab.reload()
  go_to(tab, "records")
  tab.value("Field notes")
}

test "damaged records are announced and offered until they're discarded" {
  set_time_limit(120s)

  // Earlier versions of the page saved to :local.
  tab = open_damaged(cut_short, area: each(TabStorageArea.unsent, TabStorageArea.local))
  for stage in Stage.all {
    go_to(tab, stage.name)
    expect tab.is_visible(notice)
  }

  expect offered_by(tab) == [cut_short]
  enter_new_records(tab)
  expect notes_after_reload(tab) == new_note
  expect tab.is_visible(notice) and offered_by(tab) == [cut_short]

  tab.click("Discard the damaged text")
  tab.click("Discard")
  expect not tab.is_visible(notice) and tab.value("Field notes") == new_note
  expect notes_after_reload(tab) == new_note and not tab.is_visible(notice)
}

test "there's no notice on a first visit, or after Clear" {
  tab = open_tab("/")
  expect not tab.is_visible(notice)
  enter_new_records(tab)
  tab.click("Clear")
  tab.click("Discard")
  expect notes_after_reload(tab) == "" and not tab.is_visible(notice)
}

test "an edit doesn't erase an earlier version's damaged records" {
  tab = open_damaged(cut_short, area: :local)
  enter_new_records(tab)
  expect tab.stored(:local, "records") == cut_short
}

test "text that an earlier version set aside is offered too" {
  tab = open_tab("/")
  tab.store(each(TabStorageArea.unsent, TabStorageArea.local), "records.unread", cut_short)
  tab.reload()
  expect offered_by(tab) == [cut_short]
}

test "the download is exactly what was saved" {
  text = each("", "\u{feff}talhão\r\n\r\u{0} ≈ 🌱\n", `{"notes":"","tolerance":101}`, "null")
  expect offered_by(open_damaged(text)) == [text]
}

test "records that had no room to be saved stay when the damaged text goes" {
  set_time_limit(120s)
  tab = open_damaged(cut_short)
  tab.set_storage_full(true)
  enter_new_records(tab)
  expect offered_by(tab) == [cut_short] and tab.stored(:unsent, "records") == cut_short
  tab.set_storage_full(false)
  tab.click("Discard the damaged text")
  tab.click("Discard")
  expect notes_after_reload(tab) == new_note and not tab.is_visible(notice)
}

test "discarding spares what another tab saved while the question was open" {
  set_time_limit(120s)
  asking = open_damaged(cut_short)
  other = open_tab("/")
  asking.click("Discard the damaged text")
  enter_new_records(other)
  other.store(:local, "records", "other damage")
  asking.click("Discard")
  expect offered_by(other) == ["other damage"]
  expect notes_after_reload(asking) == new_note and offered_by(asking) == ["other damage"]
}

type Step = damage | edit_notes | clear | show_example | reload | think_better | discard

fn start_over(tab: BrowserTab, buttons: [Str]) {
  button = buttons.first_where(it => tab.is_visible(it) and tab.is_enabled(it)) else return
  tab.click(button)
  if tab.is_visible("Discard these records?") { tab.click("Discard") }
}

// Chromium drops the eleventh download in a burst, so along the way a text is known by its length.
fn lengths_announced(tab: BrowserTab) -> List<Int> {
  tab.texts(css(".damaged > span"))
    .flat_map(it => it.words().list().filter_map(word => word.to_int()))
}

test "the page offers just the damaged texts that haven't been discarded" {
  set_time_limit(120s)

  // A session takes seconds in Chromium, so there are only a few, and each is long.
  var dice = random.new(each(0..12))
  steps = List.filled(3, Step.damage) + Step.all
  tab = open_damaged("?")
  var owed: List<Text> = ["?"]
  for at in 0..16 {
    step = steps[dice.below(steps.size)]
    match step {
      :damage => {
        area = if dice.below(3) > 0 { TabStorageArea.unsent } else { TabStorageArea.local }
        is_heard = dice.below(2) == 0

        // No page could bring back a text that something else has written over.
        if owed.any(text => tab.stored(area, "records") == text) { continue }
        text = "?".repeat(at + 2)
        tab.store(area, "records", text, is_heard: is_heard)
        owed.push(text)
        if not is_heard { edit_notes(tab, "# over damage {at}") }
      }
      :edit_notes => edit_notes(tab, "# edit {at}")
      :clear => start_over(tab, ["Enter your own", "Clear"])
      :show_example => start_over(tab, ["Show the example"])
      :reload => tab.reload()
      :think_better | :discard => if lengths_announced(tab).last() is some(length) {
        tab.click(button_in(owed.size - 1, "Discard the damaged text"))
        tab.click(if step == :discard { "Discard" } else { "Cancel" })
        if step == :discard { owed.retain(text => text.size != length) }
      }
    }

    expect lengths_announced(tab).sorted() == owed.map(text => Int(text.size))
  }

  expect offered_by(tab).sorted() == owed
}

fn edit_notes(tab: BrowserTab, text: Str) {
  go_to(tab, "records")
  tab.type("Field notes", text)
}
