// Finds a club's sheets in its folder, and reads them in order.
import io
import ../club { Club }
import ../csv_rows { BadSheet }
import ../disqualifications { Disqualifications, has_no_overturned_result, heeds_times }
import ../sheets { has_no_races }

pub data BadFile { name: Text, message: Text }

pub BadFile is Shown {
  fn text(self) -> Text { "{@name}: {@message}" }
}

// What's read from a club's folder. A gala's sheet is one that's listed in the results folder.
type ClubFile = swimmers | main_results | results_folder | gala_results(listed: Text) | conversions

const results_folder_name = "results"

// Where it is within the club's folder.
fn ClubFile.name(self) -> Text {
  match self {
    :swimmers => "swimmers.csv"
    :main_results => "results.csv"
    :results_folder => results_folder_name
    :gala_results(listed) => "{results_folder_name}/{listed}"
    :conversions => "conversions.csv"
  }
}

// These forms aren't interchangeable. Only a name that's written out in the literal may be a link
// that leaves the club's folder and comes back. Only `inside` takes a name with a slash, but it
// drops the folder's trailing slash, which the messages about the other files keep.
fn ClubFile.path_in(self, folder: Path) -> Path {
  name = @name()
  match self {
    :swimmers | :main_results | :conversions => "{folder}/{name}"
    :results_folder => "{folder}/results"
    :gala_results(_) => folder.inside(name) else fail BadFile { name, message: "it isn't a path" }
  }
}

fn read_sheet(folder: Path, file: ClubFile, add: fn(Str) fails BadSheet) {
  sheet = io.read_text(file.path_in(folder))
  add(sheet) catch e { fail BadFile { name: file.name(), message: e.message } }
}

const optional_files: List<ClubFile> = [:main_results, :results_folder, :conversions]

// With the wrong capitals, one of those would be read on some disks, and taken to be left out on
// others. Only a listing shows how a name is really spelled.
fn check_capitals(folder: Path) {
  for name in io.list_names(folder) {
    right = name.lower_ascii()
    if name != right and optional_files.any(file => file.name() == right) {
      fail BadFile { name, message: "it has to be named {right}, with no capitals" }
    }
  }
}

fn is_sheet_name(name: Str) -> Bool {
  not name.starts_with(".") and name.lower_ascii().ends_with(".csv")
}

// The names in the club's `results` folder, in order of their character codes, if it has one.
fn list_results(folder: Path) -> List<Text> {
  // No name is left out, and a folder that can't be listed isn't taken for an empty one.
  claim every io.list_names(_) returned names { succeeds and result == names }
  claim every io.list_names(_) failed e { fails or e.reason is :missing | :not_folder }
  claim io.list_names called

  // It's only passed over if nothing has that name, or the name leads to something that's there.
  claim if succeeds {
    io.list_names(_) returned _ or io.exists(_) returned false or io.stat(_) returned some(_)
  }

  path = ClubFile.results_folder.path_in(folder)
  io.list_names(path) catch e {
    // A broken link may stand for a folder of sheets, so it isn't taken for no folder.
    has_no_folder = match e.reason {
      :missing => not io.exists(path)
      // The file may be only on the way to a link's target.
      :not_folder => io.stat(path) is not none
      else => false
    }

    if not has_no_folder { fail e }
    []
  }
}

type Kind = file | folder

// Refuses a pipe or a device, since reading one might never end. A broken link passes for a file,
// so it goes on to fail as a sheet.
fn require_file_or_folder(folder: Path, file: ClubFile) -> Kind {
  claim if succeeds and result is :folder {
    any io.stat(_) returned found { found?.kind == :folder }
  }

  path = file.path_in(folder)
  match io.stat(path)?.kind {
    some(:folder) => :folder
    some(:file) | none => :file
    else => fail io.error(path, :not_file)
  }
}

fn read_results_sheet(
  edit club: Club,
  edit known: Disqualifications,
  folder: Path,
  file: ClubFile,
) {
  // The file's whole text is added to the club, with no mistake.
  claim if succeeds {
    any io.read_text(path, _) returned text {
      path.bytes == file.path_in(folder).bytes and sheets.add_results(sheet: text) returned _
    }
  }

  claim if heeds_times(old club, old known.times) { heeds_times(club, known.times) }

  read_sheet(folder, file, sheet => sheets.add_results(edit club, edit known, sheet))
}

// This name from the `results` folder isn't a sheet's, or else that sheet has been read in full.
spec fn was_read_or_skipped(folder: Path, listed: Str) -> Bool {
  file = ClubFile.gala_results(listed)
  not is_sheet_name(listed)
    or require_file_or_folder(folder, file) returned :folder
    or read_results_sheet(folder: folder, file: file) returned _
}

// Each sheet is looked at only in its turn, so that the first mistake is the one that's reported.
pub fn read_results(edit club: Club, folder: Path) {
  // No sheet is passed over, and there's at least one.
  claim if succeeds {
    io.exists(ClubFile.main_results.path_in(folder)) returned false
      or read_results_sheet(folder: folder, file: :main_results) returned _
  }

  claim if succeeds {
    any list_results(_) returned names {
      every listed in names { was_read_or_skipped(folder, listed) }
    }
  }

  claim if succeeds { read_results_sheet returned _ }

  claim if has_no_races(old club) { has_no_overturned_result(club) }

  var known = Disqualifications {}
  main_sheet = ClubFile.main_results.path_in(folder)
  var has_sheet = io.exists(main_sheet)  // A broken link exists, and fails when it's read.
  if has_sheet {
    read_results_sheet(edit club, edit known, folder, :main_results)
  }

  names = list_results(folder)
  for at, listed in names {
    invariant every done in names[..at] { was_read_or_skipped(folder, done) }
    invariant if has_no_races(old club) { heeds_times(club, known.times) }

    file = ClubFile.gala_results(listed)
    if not is_sheet_name(listed) or require_file_or_folder(folder, file) is :folder { continue }
    read_results_sheet(edit club, edit known, folder, file)
    has_sheet = true
  }

  if not has_sheet { fail io.error(main_sheet, :missing) }
}

pub fn read_club(folder: Path) -> Club {
  claim if succeeds { has_no_overturned_result(result) }

  var club = Club()
  read_sheet(folder, :swimmers, sheet => sheets.add_swimmers(edit club, sheet))
  check_capitals(folder)
  read_results(edit club, folder)
  read_sheet(
    folder,
    :conversions,
    sheet => sheets.add_conversions(edit club, sheet),
  ) catch io.Error { reason: :missing, .. } {}
  club
}
