// A class is a folder with a folder for each student, which holds recording.txt and recover.
import io
import ./recording { Recording }

pub data Student {
  recording: Recording,
  program: Text,  // This is absolute, since each check runs in a folder of its own.
}

// The students' names, sorted. A link counts, so that one that can't be followed is reported.
pub fn names_in(class: Path) -> List<Text> {
  io.list(class)
    .filter(entry => entry.stat.kind is not :file and not entry.name.starts_with("."))
    .map(entry => entry.name)
}

pub fn load(folder: Path) -> Student {
  // A Folder refuses a link or a pipe that was handed in under this name.
  text = io.Folder.open_to_read(folder).read("recording.txt")
  Student { recording: recording.parse(text), program: "{io.real_path(folder)}/recover" }
}
