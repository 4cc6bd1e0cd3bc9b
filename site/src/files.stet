// Opening and downloading files.
import browser
import json
import widgets/toasts
import ./rules/household_csv { BadRow, Column, Counts, Unclear }
import ./rules/order_csv
import ./rules/plan { Plan, Sites }
import ./rules/plan_file
import ./workspace

pub type Incoming = households(Sites) | unclear(Question) | whole(Plan)

// A file that doesn't say where its counts are, and what the planner has answered so far.
pub data Question { text: Text, columns: List<Column>, answer: Answer? = none }
pub data Answer { counts: Counts, outcome: Outcome }
pub type Outcome = gives(Sites) | refused(BadRow)

// This is none until there's an answer that the file can be read by.
pub fn Question.sites(self) -> Sites? {
  if (try @answer).outcome is :gives(sites) { sites } else { none }
}

// What will replace the planner's work, once they agree to it.
pub var incoming: Incoming? = none

pub action import_households(file: File) {
  queue if running

  text = await read_text(file) else return
  sites = household_csv.read(text) catch failure {
    match failure {
      BadRow(bad) => refuse(bad.message())
      Unclear(unclear) => @incoming = :unclear(Question { text, columns: unclear.columns })
    }

    return
  }

  @incoming = :households(sites)
}

pub fn answer(counts: Counts) {
  if edit @incoming is some(:unclear(question)) {
    question.answer = Answer { counts, outcome: outcome_of(question.text, counts) }
  }
}

fn outcome_of(text: Str, counts: Counts) -> Outcome {
  sites = household_csv.read(text, answer: counts) catch failure {
    match failure {
      BadRow(bad) => return :refused(bad)
      Unclear(_) => panic("an answer settles where the counts are")
    }
  }

  :gives(sites)
}

pub action open_plan(file: File) {
  queue if running

  text = await read_text(file) else return
  opened = plan_file.read(text) catch bad {
    refuse(bad.problem)
    return
  }

  ask_to_open(opened)
}

pub fn ask_to_open(whole: Plan) { @incoming = :whole(whole) }

pub fn ask_to_start_empty() {
  ask_to_open(Plan { title: "New winter order", items: [], kits: [], sites: [] })
}

pub fn accept_incoming() {
  accepted = replace(edit @incoming, none) else return
  match accepted {
    :households(sites) => workspace.change(:by_consent, draft => draft.sites = copy sites)
    :unclear(question) => if question.sites() is some(sites) {
      workspace.change(:by_consent, draft => draft.sites = copy sites)
    }
    :whole(whole) => workspace.change(:by_consent, draft => draft = copy whole)
  }
}

pub fn decline_incoming() { @incoming = none }

pub fn download_plan() {
  Files.download(File([json.encode(workspace.current)], "{workspace.current.title}.json"))
}

pub fn download_order() {
  download_sheet(order_csv.write(workspace.bill, workspace.current.budget), "order.csv")
}

pub fn download_households() {
  download_sheet(household_csv.write(workspace.current.sites), "households.csv")
}

fn read_text(file: File) -> Text? {
  text = await Files.read_text(file)
  if text is none {
    refuse("That file couldn't be read as UTF-8 text. From a spreadsheet, save it as “CSV UTF-8”.")
  }

  text
}

// The notice stays until it's dismissed, since it says what to mend in the file.
fn refuse(reason: Str) { toasts.show(reason, kind: :error, duration: 0s) }

// Excel needs the byte order mark to read Arabic names.
fn download_sheet(text: Str, name: Str) { Files.download(File(["\u{feff}{text}"], name)) }
