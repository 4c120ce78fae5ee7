// Keeps an index for each history file in a folder, and makes reports from them.
import grants
import io
import ./histories { drive_names }
import ./index { Index, Indexes }
import ./recovery { survey_with_retries }
import ./report { Report, Surveyed, Unreadable }
import ./trend { Period }

// There's no report, since one on no drives would read as good news.
pub data NoHistories {}

pub NoHistories is Shown {
  fn text(self) -> LogLine { "the folder has no history files" }
}

pub type Rack { folder: Path, indexes: Map<Text, Index> }  // by drive name

pub fn Rack.new(folder: Path) -> Rack { Rack { folder, indexes: Map() } }

// Reports on the files as they are now. `grant` lets the library read the rack's folder. It's a
// parameter since a grant can't be kept in a record.
pub fn Rack.report(edit self, grant: grants.Readable, period: Period) -> Report {
  claim if succeeds { result.period == period }

  // A report has a drive, and one history is enough for it, whatever that holds.
  claim if succeeds { result.surveyed.size + result.unreadable.size > 0 }
  claim if fails NoHistories(_) {
    any drive_names(folder) returned names { folder == @folder and names.is_empty() }
  }

  // Each history file's drive is in the report once, and nothing else is.
  claim if succeeds {
    any drive_names(folder) returned names {
      folder == @folder and is_permutation(drives_in(result), names)
    }
  }

  // Each is listed with what its own survey gave, or else that survey couldn't read the file.
  claim if succeeds {
    every drive in result.surveyed {
      any survey_with_retries(_, _, _, name, asked) returned survey {
        name == drive.name and asked == period and survey == drive.survey
      }
    }
  }

  claim if succeeds {
    every drive in result.unreadable { survey_with_retries(name: drive.name) failed io.Error(_) }
  }

  // No drive is surveyed from another folder's file.
  claim before survey_with_retries(_, _, folder, _, _) { folder == old @folder }

  // No file is read in a way that gets around the limit on its size, which main.stet claims.
  claim never uses files except [io.list_names, io.read, Indexes]

  names = drive_names(@folder)
  if names.is_empty() { fail NoHistories {} }

  present = Set.of(names)
  @indexes.retain((name, _) => present.has(name))

  var made = Report { period }
  for at, name in names {
    invariant is_permutation(drives_in(made), names[..at])

    survey = survey_with_retries(edit @indexes, grant, @folder, name, period) catch io.Error(e) {
      made.unreadable.push(Unreadable { name, reason: "{e.reason.error()}" })
      continue
    }

    made.surveyed.push(Surveyed { name, survey })
  }

  made
}

spec fn drives_in(made: Report) -> [Text] {
  made.surveyed.map(drive => drive.name) + made.unreadable.map(drive => drive.name)
}
