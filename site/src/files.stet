// Opening and downloading files.
import browser
import widgets/toasts
import ./rules/household_csv
import ./rules/plan { Sites }
import ./workspace

pub type Incoming = households(Sites)

// What will replace the planner's work, once they agree to it.
pub var incoming: Incoming? = none

pub action import_households(file: File) {
  queue if running

  text = await read_text(file) else return
  sites = household_csv.read(text) catch bad {
    refuse("Nothing was imported. Line {bad.line}: {bad.problem}")
    return
  }

  @incoming = :households(sites)
}

pub fn accept_incoming() {
  accepted = replace(edit @incoming, none) else return
  match accepted {
    :households(sites) => workspace.change(draft => draft.sites = copy sites)
  }
}

pub fn decline_incoming() { @incoming = none }

pub fn download_households() {
  download_sheet(household_csv.write(workspace.current.sites), "households.csv")
}

fn read_text(file: File) -> Text? {
  text = await Files.read_text(file)
  if text is none {
    refuse("That file couldn't be read as UTF-8 text. From a spreadsheet, save it as “CSV UTF-8”.")
  }

  text
}

// The notice stays until it's dismissed, since it says what to mend in the file.
fn refuse(reason: Str) { toasts.show(reason, kind: :error, duration: 0s) }

// Excel needs the byte order mark to read Arabic names.
fn download_sheet(text: Str, name: Str) { Files.download(File(["\u{feff}{text}"], name)) }
