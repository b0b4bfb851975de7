// Turns the files on the command line into characters.
import cli
import io
import ./drawings { BadDrawing, Character, Poses }

// This is far more than the largest character needs, so a larger file isn't a drawing.
const max_file_bytes = 1 << 20

pub data LoadFailure { message: LogLine }

// A character's poses, and where each begins: the index of its file, and the number of its line.
data Sheet { name: Text, poses: Poses, starts: List<(Size, Int)> }

pub fn load(files: [cli.File]) -> List<Character> {
  var characters = List<Character>(), too_wide = List<(Size, Int)>()
  for sheet in gather(files) {
    character = Character.new(sheet.name, sheet.poses) catch e {
      (file_index, first_line_number) = sheet.starts[e.pose_index]
      too_wide.push((file_index, first_line_number + e.row))
      continue
    }

    characters.push(character)
  }

  // One character's files may be listed on both sides of another's.
  if too_wide.min() is some((file_index, line_number)) {
    fail refusal(files[file_index], BadDrawing { line_number, mistake: :too_wide })
  }

  characters
}

// A file with several poses is a character. The files that hold one drawing each are the poses of
// one more, which takes the name and the place of the first of them.
fn gather(files: [cli.File]) -> List<Sheet> {
  var sheets = List<Sheet>(), loose_index: Size? = none
  for file_index, file in files {
    sheet = read_file(file, file_index)
    if sheet.poses.size == 1 and loose_index is some(index) {
      edit gathered = sheets[index]
      if gathered.poses.size == drawings.max_poses {
        fail LoadFailure { message: "{file}: {drawings.Mistake.too_many_poses.message}" }
      }

      gathered.poses.push(sheet.poses[0])
      gathered.starts.push(sheet.starts[0])
    } else {
      if sheet.poses.size == 1 { loose_index = sheets.size }
      sheets.push(sheet)
    }
  }

  sheets
}

fn read_file(file: cli.File, file_index: Size) -> Sheet {
  content = io.read(file.path(), max_bytes: max_file_bytes) catch e {
    fail LoadFailure { message: "can't read {e}" }
  }

  text = drawings.decode(content) catch e { fail refusal(file, e) }
  reading = drawings.read_text(text) catch e { fail refusal(file, e) }
  starts = reading.first_line_numbers.map(number => (file_index, number))
  Sheet { name: name_of(file.text()), poses: reading.poses, starts }
}

fn refusal(file: cli.File, bad: BadDrawing) -> LoadFailure {
  LoadFailure { message: "{file}, line {bad.line_number}: {bad.mistake.message}" }
}

// The file's name without its folder or extension.
fn name_of(path: Str) -> Text {
  file_name = path.cut_last('/').1 else path
  (stem, _) = file_name.cut_last('.')
  if stem.is_empty() { file_name } else { stem }
}

expect name_of("club/sam.v2.txt") == "sam.v2"
expect name_of("../cat") == "cat"
expect name_of(".cat") == ".cat"
