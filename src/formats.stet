// The two kinds of file that readers hand in.
import ./copies
import ./json_marks
import ./marks { Mark }
import ./story { Story }

pub type Format = marked_copy(reader: Str) | json

// A file's name says which kind it is.
pub fn Format.of(file_name: Str) -> Format {
  if copies.reader_of(file_name) is some(reader) { :marked_copy(reader) } else { :json }
}

// Returns all of the file's marks, or fails with its problems.
pub fn Format.read(self, story: Story, file_name: Str, contents: Str) -> List<Mark> {
  match self {
    :marked_copy(reader) => copies.read(story, file_name, reader, contents)
    :json => json_marks.read(story, file_name, contents)
  }
}
