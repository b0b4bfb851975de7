// Turns the files on the command line into characters.
import cli
import io
import ./drawings { Character, Poses }
import ./turns

// This is far more than the largest character needs, so a larger file isn't a drawing.
const max_file_bytes = 1 << 20

pub data LoadFailure { message: LogLine }

// A file with several poses is a character. The files that hold one drawing each are the poses of
// one more, which takes the name and the place of the first of them.
pub fn load(files: [cli.File]) -> List<Character> {
  var sheets = List<(Text, Poses)>(), loose_index: Size? = none
  for file in files {
    poses = read_file(file)
    if poses.size == 1 and loose_index is some(index) {
      edit gathered = sheets[index].1
      if gathered.size == turns.max_figures {
        fail LoadFailure { message: "{file}: {drawings.Mistake.too_many_poses.message}" }
      }

      gathered.push(poses[0])
    } else {
      if poses.size == 1 { loose_index = sheets.size }
      sheets.push((name_of(file.text()), poses))
    }
  }

  sheets.map(((name, poses)) => Character.new(name, poses))
}

fn read_file(file: cli.File) -> Poses {
  content = io.read(file.path(), max_bytes: max_file_bytes) catch e {
    fail LoadFailure { message: "can't read {e}" }
  }

  drawings.read_poses(drawings.decode(content)) catch e {
    fail LoadFailure { message: "{file}, line {e.line_number}: {e.mistake.message}" }
  }
}

// The file's name without its folder or extension.
fn name_of(path: Str) -> Text {
  file_name = path.cut_last('/').1 else path
  (stem, _) = file_name.cut_last('.')
  if stem.is_empty() { file_name } else { stem }
}

expect name_of("club/sam.v2.txt") == "sam.v2"
expect name_of("../cat") == "cat"
expect name_of(".cat") == ".cat"
