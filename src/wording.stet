// How replies are written.
import ./reports { File, RunId }
import ./versions { Version }

// The most lines in a list that grows with the history.
pub const max_lines = 100_000

// A reply's lines, and whether more were left out.
pub data Listing { lines: List<Text> = [], has_more: Bool = false }

// Returns false if the listing is full.
pub fn Listing.add(edit self, take line: Text) -> Bool {
  @has_more = @lines.size >= max_lines
  if not @has_more { @lines.push(line) }
  not @has_more
}

pub fn Listing.text(self) -> Text {
  var text = "OK {@lines.size}"
  if @has_more { text.add(" more") }
  for line in @lines { text.add("\n{line}") }

  text
}

pub fn time_text(moment: Moment) -> Text { "{moment}".replace(".000Z", "Z") }
pub fn run_text(run: RunId) -> Text { "{run.job}/{time_text(run.started)}" }

// Describes the version that was found in `file`.
pub fn version_text(file: File, version: Version) -> Text {
  var text: Text = match version.write {
    some(write) => "writer={run_text(write.run)} written={time_text(write.at)}"
    none => "writer=outside"
  }

  if version.first_name != file { text.add(" as={version.first_name}") }
  if not version.renamers.is_empty() {
    text.add(" renamed_by={version.renamers.to_list().join(",")}")
  }

  text
}
