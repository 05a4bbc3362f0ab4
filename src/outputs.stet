// Writes the pages, and guards against writing one over the other or over a class's list.
import io

const standard_output: Path = "/dev/stdout"

// With no path, the sheet goes to standard output, and the key isn't written.
pub data Outputs { sheet: Path?, key: Path? }

pub type Unsaved = sheet(io.Error) | key(io.Error) | same_file

Unsaved is Shown {
  fn text(self) -> LogLine {
    match self {
      :sheet(e) => "couldn't write the sheet: {e}"
      :key(e) => "couldn't write the key: {e}"
      :same_file => "couldn't write the key: --key is the same file as the sheet"
    }
  }
}

pub fn Outputs.would_overwrite(self, list: Path) -> Bool {
  leads_to(@sheet else standard_output, list) or (@key is some(path) and leads_to(path, list))
}

// A name that can't be followed isn't the list. Writing to it fails later, in the usual way.
fn leads_to(output: Path, list: Path) -> Bool {
  io.is_same_file(output, list) catch io.Error { reason: :not_folder | :denied | :invalid, .. } {
    false
  }
}

// Writes the sheet and then any key, or a set's two documents.
pub fn Outputs.save(self, sheet_text: Str, draw_key: fn() -> Text) {
  sheet_places = save_sheet(@sheet, sheet_text) catch e { fail Unsaved.sheet(e) }
  if @key is some(path) {
    save_key(path, sheet_places, draw_key()) catch io.Error(e) { fail Unsaved.key(e) }
  }
}

// Returns the names of where the sheet went. Standard output may be the very file that `out` names,
// which can only be seen before the save replaces it.
fn save_sheet(out: Path?, text: Str) -> List<Path> {
  var places: List<Path> = [out else standard_output]
  if out is some(path) and io.is_same_file(path, standard_output) { places.push(standard_output) }
  io.save_or_print(out, add => add(text))
  places
}

// Call this after the sheet is saved, since only a file that exists can be known by another name.
fn save_key(path: Path, sheet_places: [Path], text: Str) {
  if sheet_places.any(place => io.is_same_file(path, place)) { fail Unsaved.same_file }
  io.save_or_print(path, add => add(text))
}
